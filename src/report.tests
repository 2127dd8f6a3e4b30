import ./design { Design }
import ./grid { Spot }
import ./layout { Layout }
import ./sketch { Doodle, at, bolted_module, example_module, rated, review_of, sketch }
import ./spacing_table { SpacingTable }

fn report_on(take drawn: Layout, rules: Str = "15, 1") -> Text {
  drawn.set_design(Design { series: 2, parallel: 2 })
  drawn.set_spacing(SpacingTable.parse(rules))
  write(review_of(drawn), "pack")
}

test "the report on a good pack" {
  expect report_on(sketch("-+/-+", "aa/aa", "ab/ab")) == """
    Connection report for pack

    Result:     PASS
    Count:      4 cells (2 upright, 2 flipped)
    Makes:      2S2P, 7.2 V
    Intended:   2S2P, of 3.6 V cells at a pitch of 22 mm
    Terminals:  negative on B2, positive on B1

    Current not checked

    Problems: none

    Parallel groups
    From (-)  To (+)  Count  Cells
    B2        T1      2      r1c2 r2c2
    T1        B1      2      r1c1 r2c1

    Plates
    Plate  Voltage  Setback  Covers
    T1     3.6 V    0.5 mm   r1c1 r1c2 r2c1 r2c2
    B1     7.2 V    0.5 mm   r1c1 r2c1
    B2     0 V      0.5 mm   r1c2 r2c2

    Measuring taps
    Tap  Plate  Face    Spot  Voltage
    V0   B2     bottom  r1c2  0 V
    V1   T1     top     r1c1  3.6 V
    V2   B1     bottom  r1c1  7.2 V

    Lugs: none

    Necks: not checked

    Neighboring plates, highest voltage first
    Plates  Voltage  Gap   Needs  Result  Closest at
    B1 B2   7.2 V    1 mm  1 mm   ok      r1c1 r1c2

    Spacing table
    Up to  Smallest gap
    15 V   1 mm

    Voltages are nominal. Spots are named by row and column, as seen from above.

    """
}

test "a failing report counts every cell, lists each problem and makes up no voltage" {
  text = report_on(sketch("-++/++", "aa/aa", "ab/ab"))
  expect text.contains("FAIL") and not text.contains("PASS")
  expect text.contains("5 cells (4 upright, 1 flipped)") and text.contains("Measuring taps: none")
  expect text.contains("""
    1. Short: the cells between B1 and T1 face both ways (at r1c1 r2c1)
    2. Reversed cell: r2c1 faces against the other cells
    3. Unconnected cell: r1c3 has no plate on either end
    """)
  expect text.contains("T1     unknown") and text.contains("not judged")
}

test "a gap that fails is marked" {
  drawn = sketch("-+/-+", "aa/aa", "ab/ab")
  expect report_on(drawn, "15, 2").contains("7.2 V    1 mm  2 mm   TOO CLOSE")
  expect report_on(drawn, "5, 1").contains("ABOVE THE TABLE")
}

// The rows under a section's headings, with one space between words.
fn rows_of(text: Str, title: Str) -> List<Text> {
  rest = text.cut_text("\n{title}\n").1 else return []
  rest.cut_text("\n\n").0.lines()[1..].map(line => line.words().list().join(" "))
}

test "the report says what the drawing makes, and not what was intended" {
  expect report_on(sketch("+++-", "aaaa", "aaab")).contains("2S of 1 to 3 cells, 7.2 V")
  expect report_on(sketch("+++", "aaa", "aaa")).contains("1S3P, 3.6 V")
  expect report_on(sketch("+-+", "aab", "abb")).contains("3S1P, 10.8 V")
}

test "a fixed tap and the whole spacing table are listed" {
  var drawn = sketch("-+/-+", "aa/aa", "ab/ab")
  drawn.toggle_tap(:top, Spot { row: 2, column: 2 })
  text = report_on(drawn, "15, 1; 60, 2.5")
  expect rows_of(text, "Measuring taps")[1] == "V1 T1 top r2c2 3.6 V"
  expect rows_of(text, "Spacing table") == ["15 V 1 mm", "60 V 2.5 mm"]
}

test "each plate's lugs are listed" {
  var drawn = sketch("-+/-+", "aa/aa", "ab/ab")
  drawn.set_lugs(:top, [Spot { row: 2, column: 1 }], true)
  drawn.set_lugs(:bottom, [Spot { row: 2, column: 2 }, Spot { row: 1, column: 2 }], true)
  expect rows_of(report_on(drawn), "Lugs") == ["T1 top r2c1", "B2 bottom r1c2 r2c2"]
}

test "the report gives both settings, and every plate's neck with its place" {
  var drawn = rated(example_module(), 60)
  drawn.set_lugs(:bottom, [at("r4c1"), at("r5c1"), at("r6c1")], true)
  text = write(review_of(drawn), "pack")
  expect text.contains("\nPeak current 60 A, plate rating 5 A/mm\n")
  expect not text.contains("not checked") and not text.contains("judged")
  expect text.contains(
    "2. Current: B4 carries 60 A through 11.54 mm, which needs 12 mm (at r3c6 r4c6)"
  )

  rows = rows_of(text, "Necks, most loaded first")
  expect rows[0] == "B4 60 A through 11.54 mm 12 mm TOO NARROW r3c6-r4c6"
  expect rows[1]
    == "T1 60 A through 49.38 mm 12 mm ok r1c1-r1c2 r1c2-r2c1 r2c1-r2c2 r2c1-r3c2 r3c1-r3c2"
  expect rows[11..] == ["B1 - - NO LUG", "B5 - - no neck"]
}

test "the report says when current isn't judged, and gives no neck" {
  var drawn = bolted_module(60)
  if each(true, false) { drawn.flip_cells([at("r1c1")]) } else { drawn.remove_cells([at("r1c1")]) }
  text = write(review_of(drawn), "pack")
  expect text.contains("Peak current 60 A, plate rating 5 A/mm. Current not judged\n")
  expect text.contains("Necks: current isn't judged until") and not text.contains(" A through ")
}

test "any report lists every plate, and each cell between the plates that it joins" (
  doodle: Doodle,
) {
  drawn = doodle.layout()
  found = review_of(drawn)
  text = write(found, "pack")

  plates = drawn.plate_ids().map(id => {
    level = found.circuit.level(id)
    volts = level.map(cells => format_volts(drawn.design.cell_volts * cells)) else "unknown"
    "{id} {volts} {format_length(drawn.plate(id).setback)} {grid.names(drawn.plate(id).spots)}"
  })

  expect rows_of(text, "Plates") == plates

  var between = Map<Text, List<Spot>>()
  for spot in drawn.cells.keys().sorted() {
    top = drawn.plate_at(:top, spot) else continue
    bottom = drawn.plate_at(:bottom, spot) else continue
    ends = if drawn.cells[spot] is :upright { "{bottom} {top}" } else { "{top} {bottom}" }
    between.get_or_insert(ends, []).push(spot)
  }

  expect rows_of(text, "Parallel groups").sorted()
    == between.map((ends, spots) => "{ends} {spots.size} {grid.names(spots)}").sorted()
}
