test "a row covers its own voltage, and the next row takes over just above it" {
  rules = SpacingTable.parse("15, 1; 60, 2.5")
  expect rules.required_gap(0) == 1 and rules.required_gap(15) == 1
  expect rules.required_gap(15.01) == 2.5 and rules.required_gap(60) == 2.5
  expect rules.required_gap(60.01) is none
  expect SpacingTable.new().required_gap(0) is none
}

test "a file may have comments, blank lines and Windows line endings" {
  rules =
    SpacingTable.parse("# volts, mm; from the team\r\n\r\n15,1\r\n 60 , 2.50 # low voltage\r\n")
  expect rules.written() == "15, 1; 60, 2.5"
  expect SpacingTable.parse(rules.written()) == rules
}

test "a row that can't be read exactly is refused, and never rounded" {
  bad = each("15", "15, 1, 2", "15;1,5", "volts, mm", "-1, 1", "15, -1", "15, 100.01", "15, 1.005")
  expect SpacingTable.parse(bad) fails BadRow { .. }
}

test "rows that are out of order, repeated or that relax the gap are refused" {
  expect SpacingTable.parse(each("60, 2; 15, 2", "15, 1; 15, 2", "15, 3; 60, 2")) fails BadRow {
    ..,
  }
}

test "a comment ends at a lone carriage return, as a Mac's spreadsheet writes" {
  expect SpacingTable.parse("15, 1 # low\r800, 40\r").written() == "15, 1; 800, 40"
}

test "every row of a file is read, however its lines end" (rules: SpacingTable) {
  (remark, ending) = (each("", " # 1, 2; 3", "#"), each("\n", "\r\n", "\r", "\n\r"))
  lines = rules.rows.map(row => "{row.up_to}, {row.gap}{remark}{ending}")
  expect SpacingTable.parse("{remark}{ending}{lines.join("")}") == rules
}
