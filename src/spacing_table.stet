// The team's spacing table: the smallest gap that's allowed between two plates, by the voltage
// between them.
import ./design { Millimeters, Volts }

pub type Limit = Volts where 0 <= it <= 100_000
pub type Gap = Millimeters where 0 <= it <= 100

// A row covers voltages above the last row's, up to and including its own.
pub data Row { up_to: Limit, gap: Gap }

pub type SpacingTable { pub readonly rows: List<Row> = [] }
  claim every i in 0..@rows.size {
    every j in 0..i {
      @rows[j].up_to < @rows[i].up_to and @rows[j].gap <= @rows[i].gap
    }
  }

pub data BadRow { row: Text, reason: Text }

pub BadRow is Shown {
  fn text(self) -> Text { "spacing row \"{@row}\": {@reason}" }
}

pub fn SpacingTable.new() -> SpacingTable { SpacingTable {} }

const line_breaks = ascii_set("\r\n")

// Rows such as "60, 1.5" are separated by line breaks or semicolons, and # begins a comment.
pub fn SpacingTable.parse(text: Str) -> SpacingTable {
  var parsed = SpacingTable {}
  for line in text.split_in(line_breaks) {
    for written in line.cut('#').0.split(';') {
      if not written.is_blank() { parsed.add_row(written.trim()) }
    }
  }

  parsed
}

fn SpacingTable.add_row(edit self, written: Str) {
  row = parse_row(written) else fail BadRow {
    row: written,
    reason: "expected VOLTS, MM, up to 100000 V and 100 mm, with at most two decimal places",
  }

  if @rows.last() is some(last) and (row.up_to <= last.up_to or row.gap < last.gap) {
    fail BadRow {
      row: written,
      reason: "each row needs a higher voltage than the last, and no smaller a gap",
    }
  }

  @rows.push(row)
}

fn parse_row(written: Str) -> Row? {
  (volts, some(gap)) = written.cut(',') else return none
  Row {
    up_to: try Limit.of(try Volts.read(volts.trim())),
    gap: try Gap.of(try Millimeters.read(gap.trim())),
  }
}

// The table on one line, as `parse` reads it.
pub fn SpacingTable.written(self) -> Text {
  @rows
    .map(
      row => "{row.up_to.text().without_trailing_zeros()}, {row.gap.text().without_trailing_zeros()}"
    )
    .join("; ")
}

pub spec fn SpacingTable.covers(self, hundredths_of_volts: Int) -> Bool {
  any row in @rows { hundredths_of_volts <= row.up_to.units }
}

// Some row vouches for this gap, at this voltage or a higher one.
pub spec fn SpacingTable.allows(self, hundredths_of_volts: Int, hundredths_of_mm: Int) -> Bool {
  any row in @rows {
    hundredths_of_volts <= row.up_to.units and row.gap.units <= hundredths_of_mm
  }
}

// Returns none for a voltage that's above the last row, since nothing says what's safe there.
pub fn SpacingTable.required_gap(self, volts: Volts) -> Gap? {
  claim every gap: Millimeters {
    (result is some(needed) and needed <= gap) == @allows(volts.units, gap.units)
  }

  @rows[try @rows.find_where(row => volts <= row.up_to)].gap
}

pub fn SpacingTable.widest_gap(self) -> Gap { @rows.last()?.gap else 0 }

pub proof fn more_volts_never_need_less_room(rules: SpacingTable, low: Volts, high: Volts) {
  require low <= high
  claim if rules.required_gap(high) is some(wide) {
    rules.required_gap(low) is some(narrow) and narrow <= wide
  }
}
