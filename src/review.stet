// Everything that the program works out about a drawing.
import ./circuit { Circuit, is_wiring_of }
import ./clearance { Clearance, Span }
import ./current { Loads }
import ./design { Volts, format_volts }
import ./faults
import ./grid { Spot }
import ./layout { Layout, PlateId, Side }
import ./problem { Problem }
import ./soundness
import ./taps { Tap }

// A review keeps the layout that it's about, so the two can't get out of step.
pub type Review {
  pub readonly layout: Frozen<Layout>,
  pub readonly circuit: Circuit,
  pub readonly chain: List<PlateId>? = none,
  pub readonly clearances: List<Clearance>,
  // This is none if current isn't checked, or can't be judged yet.
  pub readonly loads: Loads? = none,
  pub readonly taps: List<Tap> = [],
  pub readonly problems: List<Problem>,
  pub readonly passes: Bool,
}

pub fn Review.of(take drawn: Frozen<Layout>) -> Review {
  claim identical(result.layout, drawn) and is_wiring_of(result.circuit.cells, drawn.value)
  claim if result.passes {
    result.chain is some(plates)
      and plates.size == drawn.design.series + 1
      and (every step in 0..plates.size { result.circuit.level(plates[step]) == step })
      and result.taps.map(tap => tap.plate) == plates
      and soundness.is_sound(result.circuit.cells, plates, drawn.design.parallel)
  }

  claim if result.passes { clearance.is_well_spaced(drawn.value, result.circuit) }
  claim if result.passes {
    result.chain is some(plates) and clearance.is_within_table(plates, drawn.value)
  }

  claim if result.passes and drawn.design.duty is some(duty) {
    result.chain is some(plates) and current.is_carried(drawn.value, duty, plates)
  }

  claim if result.passes { result.problems.is_empty() }

  // Pass or fail, every pair of neighbors is listed, with the voltage between its own plates.
  claim result.clearances.map(each => each.pair) == clearance.neighboring_pairs(drawn.value)
  claim every each in result.clearances { each.has_own_voltage(drawn.value, result.circuit) }
  claim if result.loads is some(loads) {
    result.chain is some(plates) and loads.has_true_necks(drawn.value, plates)
  }

  circuit = Circuit.of(drawn.value)
  clearances = clearance.neighboring_pairs(drawn.value)
    .map(pair => clearance.judge(pair, drawn.value, circuit))

  // Without a single chain, nothing more can be judged.
  chain = circuit.chain() else {
    problems = list_problems(drawn.value, circuit, clearances)
    return Review { layout: drawn, circuit, clearances, problems, passes: false }
  }

  above_table = clearance.spans_above_table(chain, drawn.value)
  loads = current.judge(drawn.value, circuit, chain)
  problems = list_problems(drawn.value, circuit, clearances, above_table, loads)

  // Each of these would also be a problem. Asking again is what lets the verdict be proved.
  passes = problems.is_empty()
    and chain.size == drawn.design.series + 1
    and has_levels_in_order(circuit, chain)
    and soundness.check(circuit.cells, chain, drawn.design.parallel)
    and clearances.all(each => each.outcome is :wide_enough(_))
    and above_table.is_empty()
    and (drawn.design.duty is none or loads?.are_fine() == true)

  placed = taps.place(drawn.value, chain)
  Review { layout: drawn, circuit, chain, clearances, loads, taps: placed, problems, passes }
}

fn list_problems(
  drawn: Layout,
  circuit: Circuit,
  clearances: [Clearance],
  above_table: [Span] = [],
  loads: Loads? = none,
) -> List<Problem> {
  problems = faults.find(drawn, circuit)
    + clearance.problems(clearances, above_table, drawn)
    + (loads?.problems(drawn) else [])
  problems.sorted_by(each => each.kind.rank)
}

fn has_levels_in_order(circuit: Circuit, plates: [PlateId]) -> Bool {
  for step, plate in plates {
    if circuit.level(plate) != step { return false }
  }

  true
}

pub fn Review.verdict(self) -> Str {
  if @passes { "PASS" } else { "FAIL" }
}

// A plate's nominal voltage, above the lowest plate that it's joined to.
pub fn Review.volts(self, plate: PlateId) -> Volts? {
  claim result?.units == @circuit.level(plate).map(level => level * @layout.design.cell_volts.units)

  @layout.design.volts_across(try @circuit.level(plate))
}

// Which of `count` shades a plate gets for its voltage. Plates above the intended pack's get the
// last.
pub fn Review.shade(self, plate: PlateId, count: Int) -> Int? {
  min((try @circuit.level(plate)) * (count - 1) / @layout.design.series, count - 1)
}

pub fn Review.tap_on(self, plate: PlateId) -> Tap? { @taps.get(try @circuit.level(plate)) }

// The joins of every neck on this face that's too narrow.
pub fn Review.overloaded_joins(self, side: Side) -> List<(Spot, Spot)> {
  loads = @loads else return []
  loads.narrow_necks().filter(neck => neck.plate.side == side).flat_map(neck => neck.joins)
}

// What the drawing really makes, such as "4S3P, 14.4 V".
pub fn Review.pack(self) -> Text {
  plates = @chain else return "no single chain"
  sizes = @circuit.islands[0].groups.map(group => group.spots.size).sorted()
  (fewest, most) = (sizes[0], sizes[sizes.size - 1])
  series = plates.size - 1
  shape = if fewest == most { "{series}S{most}P" } else { "{series}S of {fewest} to {most} cells" }
  "{shape}, {format_volts(@layout.design.volts_across(series))}"
}
