// Everything that the program works out about a drawing.
import ./circuit { Circuit }
import ./design { Volts, format_volts }
import ./faults
import ./layout { Layout, PlateId }
import ./problem { Problem }
import ./soundness

// A review keeps the layout that it's about, so the two can't get out of step.
pub type Review {
  pub readonly layout: Frozen<Layout>,
  pub readonly circuit: Circuit,
  pub readonly chain: List<PlateId>?,
  pub readonly problems: List<Problem>,
  pub readonly passes: Bool,
}

pub fn Review.of(take drawn: Frozen<Layout>) -> Review {
  claim result.layout.cells == drawn.cells
    and circuit.is_wiring_of(result.circuit.cells, drawn.value)
  claim if result.passes {
    result.chain is some(plates)
      and plates.size == drawn.design.series + 1
      and soundness.is_sound(result.circuit.cells, plates, drawn.design.parallel)
  }

  found = Circuit.of(drawn.value)
  chain = found.chain()
  problems = faults.find(drawn.value, found).sorted_by(each => Int(each.kind))
  passes = problems.is_empty()
    and chain is some(plates)
    and plates.size == drawn.design.series + 1
    and soundness.check(found.cells, plates, drawn.design.parallel)

  Review { layout: drawn, circuit: found, chain, problems, passes }
}

pub fn Review.verdict(self) -> Str {
  if @passes { "PASS" } else { "FAIL" }
}

// A plate's nominal voltage, above the lowest plate that it's joined to.
pub fn Review.volts(self, plate: PlateId) -> Volts? {
  @layout.design.volts_across(try @circuit.level(plate))
}

// What the drawing really makes, such as "4S3P, 14.4 V".
pub fn Review.pack(self) -> Text {
  plates = @chain else return "no single chain"
  sizes = @circuit.islands[0].groups.map(group => group.spots.size).sorted()
  (fewest, most) = (sizes[0], sizes[sizes.size - 1])
  series = plates.size - 1
  shape = if fewest == most { "{series}S{most}P" } else { "{series}S of {fewest} to {most} cells" }
  "{shape}, {format_volts(@layout.design.volts_across(series))}"
}
