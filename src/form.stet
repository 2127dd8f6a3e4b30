// The settings, as the user types them.
import ./design {
  Amperes, CellVolts, Count, Design, Duty, Millimeters, PeakCurrent, Pitch, Rating, Setback, Volts,
}
import ./layout { Layout }
import ./spacing_table { SpacingTable }

pub table Field | title: Str              | hint: Str {
  series        | "Groups in series"      | "a whole number from 1 to 999999"
  parallel      | "Cells in each group"   | "a whole number from 1 to 999999"
  cell_volts    | "Nominal cell voltage"  | "volts, from 0.01 to 99.99"
  pitch         | "Cell pitch"            | "millimeters, from 5 to 200"
  setback       | "Setback of new plates" | "millimeters, from 0.05 to a quarter of the pitch"
  spacing       | "Spacing table"         | "VOLTS, MM; VOLTS, MM; …"
  peak_current  | "Peak current"          | "amperes, from 0.01 to 9999.99"
  plate_rating  | "Plate rating"          | "amperes per millimeter, from 0.01 to 9999.99"
}

// `typed` has an entry for each Field.
pub data Form { typed: [Text; 8], error: Text = "" }

data BadField { field: Field }

BadField is Shown {
  fn text(self) -> Text { "{@field.title} has to be {@field.hint}" }
}

pub fn Form.of(drawn: Layout) -> Form {
  chosen = drawn.design
  Form {
    typed: [
      "{chosen.series}",
      "{chosen.parallel}",
      chosen.cell_volts.text().without_trailing_zeros(),
      chosen.pitch.text().without_trailing_zeros(),
      chosen.setback.text().without_trailing_zeros(),
      drawn.spacing.written(),
      chosen.duty.map(duty => Text(duty.peak.text().without_trailing_zeros())) else "",
      chosen.duty.map(duty => Text(duty.rating.text().without_trailing_zeros())) else "",
    ],
  }
}

fn Form.parsed<T: Owned>(self, field: Field, parse: fn(Str) -> T?) -> T {
  parse(@typed[Int(field)].trim()) else fail BadField { field }
}

fn Form.unless_blank<T: Owned>(self, field: Field, parse: fn(Str) -> T?) -> T? {
  if @typed[Int(field)].is_blank() { none } else { some(@parsed(field, parse)) }
}

// The layout with these settings.
pub fn Form.applied_to(self, take drawn: Layout) -> Layout {
  drawn.set_design(Design {
    series: @parsed(:series, text => Count.of(try text.to_int())),
    parallel: @parsed(:parallel, text => Count.of(try text.to_int())),
    cell_volts: @parsed(:cell_volts, text => CellVolts.of(try Volts.read(text))),
    pitch: @parsed(:pitch, text => Pitch.of(try Millimeters.read(text))),
    setback: @parsed(:setback, text => Setback.of(try Millimeters.read(text))),
    duty: Duty.of(
      @unless_blank(:peak_current, text => PeakCurrent.of(try Amperes.read(text))),
      @unless_blank(:plate_rating, text => Rating.of(try Amperes.read(text))),
    ),
  })

  drawn.set_spacing(SpacingTable.parse(@typed[Int(Field.spacing)]))
  drawn
}
