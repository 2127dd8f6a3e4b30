// Judges each gap between neighboring plates by the voltage between those two plates, and checks
// that the table covers all the voltage on each face.
import ./circuit { Circuit }
import ./design { Volts, format_length, format_volts }
import ./layout { Layout, PlateId, Side }
import ./neighbors { Meeting, Pair }
import ./problem { Problem }
import ./spacing_table { Gap }

// A gap is `unjudged` if there's no table, or if the circuit doesn't fix the voltage across it.
pub type Outcome = wide_enough(Gap) | too_narrow(Gap) | above_table | unjudged

pub data Clearance { pair: Pair, volts: Volts?, outcome: Outcome }

// The lowest and the highest plate on a face. `first` is the one with the lower number.
pub data Span { first: PlateId, second: PlateId, volts: Volts }

// The table allows this gap, for the difference between the two plates' levels.
spec fn allows(drawn: Layout, circuit: Circuit, first: PlateId, second: PlateId, gap: Int) -> Bool {
  circuit.level(first) is some(a)
    and circuit.level(second) is some(b)
    and drawn.spacing.allows(drawn.design.cell_volts.units * max(a - b, b - a), gap)
}

spec fn is_allowed(pair: Pair, drawn: Layout, circuit: Circuit) -> Bool {
  allows(drawn, circuit, pair.first, pair.second, pair.gap.units)
}

// Take any two plates on a face, and any tile of each. Either the table allows the gap there, or
// the tiles are more than a pitch apart, and farther than any of its rows asks for.
pub spec fn is_well_spaced(drawn: Layout, circuit: Circuit) -> Bool {
  every at: Meeting {
    if at.is_near(drawn, drawn.design.pitch.units)
        or (any row in drawn.spacing.rows { at.is_near(drawn, row.gap.units) }) {
      allows(drawn, circuit, at.ours, at.theirs, at.gap(drawn))
    }
  }
}

// The table covers the voltage between any two of the chain's plates that share a face, however far
// apart they are.
pub spec fn is_within_table(chain: [PlateId], drawn: Layout) -> Bool {
  every high in 0..chain.size {
    every low in 0..high {
      if chain[low].side == chain[high].side {
        drawn.spacing.covers(drawn.design.cell_volts.units * (high - low))
      }
    }
  }
}

// The voltage that's listed for a gap is the difference between its two plates'.
pub spec fn Clearance.has_own_voltage(self, drawn: Layout, circuit: Circuit) -> Bool {
  if @volts is some(volts) {
    circuit.level(@pair.first) is some(a)
      and circuit.level(@pair.second) is some(b)
      and volts.units == drawn.design.cell_volts.units * max(a - b, b - a)
  }
}

pub fn judge(pair: Pair, drawn: Layout, circuit: Circuit) -> Clearance {
  claim result.pair == pair and result.has_own_voltage(drawn, circuit)
  claim (result.outcome is :wide_enough(_))
    == (circuit.are_joined(pair.first, pair.second) and is_allowed(pair, drawn, circuit))

  volts = volts_between(pair, drawn, circuit)
    else return Clearance { pair, volts: none, outcome: :unjudged }
  outcome: Outcome = match drawn.spacing.required_gap(volts) {
    some(needed) => if needed <= pair.gap { :wide_enough(needed) } else { :too_narrow(needed) }
    none => if drawn.spacing.rows.is_empty() { :unjudged } else { :above_table }
  }

  Clearance { pair, volts, outcome }
}

fn volts_between(pair: Pair, drawn: Layout, circuit: Circuit) -> Volts? {
  if not circuit.are_joined(pair.first, pair.second) { return none }
  (a, b) = (try circuit.level(pair.first), try circuit.level(pair.second))
  drawn.design.volts_across((a - b).abs())
}

// Plates that are farther apart than the table's widest gap can't be too close for any of its rows.
// Those within a pitch are always looked at, since they may be above its last row.
pub fn neighboring_pairs(drawn: Layout) -> List<Pair> {
  claim any reach: Int {
    reach >= drawn.design.pitch.units
      and (every row in drawn.spacing.rows { reach >= row.gap.units })
      and neighbors.misses_nothing(result, drawn, reach)
      and every pair in result { neighbors.is_narrowest(pair, drawn, reach) }
  }

  neighbors.within(drawn, max(drawn.design.pitch, drawn.spacing.widest_gap()))
}

pub fn Clearance.is_violation(self) -> Bool { @outcome is :too_narrow(_) | :above_table }

// In a chain that runs straight, neighbors on a face are two cells apart. More than that means that
// the chain has doubled back.
pub fn Clearance.is_high(self, drawn: Layout) -> Bool {
  @volts is some(volts) and volts > drawn.design.volts_across(2)
}

// The highest voltage comes first, and then the narrowest gap.
pub fn by_severity(clearances: [Clearance]) -> List<Clearance> {
  clearances.sorted_by(
    each => (each.volts is none, -(each.volts else 0).units, each.pair.gap.units)
  )
}

pub Clearance is Shown {
  fn text(self) -> Text {
    voltage = if @volts is some(volts) { format_volts(volts) } else { "an unknown voltage" }
    finding = match @outcome {
      :wide_enough(needed) | :too_narrow(needed) => "needs {format_length(needed)}"
      :above_table => "is above the table's last row"
      :unjudged => "isn't judged"
    }

    "{@pair.first} to {@pair.second} is {format_length(@pair.gap)} at {voltage}, which {finding}"
  }
}

pub fn spans_above_table(chain: [PlateId], drawn: Layout) -> List<Span> {
  claim if result.is_empty() { is_within_table(chain, drawn) }

  Side.all.filter_map(side => span_above_table(side, chain, drawn))
}

fn span_above_table(side: Side, chain: [PlateId], drawn: Layout) -> Span? {
  low = try chain.find_where(plate => plate.side == side)
  high = try chain.find_last_where(plate => plate.side == side)
  volts = drawn.design.volts_across(high - low)
  if drawn.spacing.required_gap(volts) is not none { return none }
  (first, second) = if chain[low].index < chain[high].index { (low, high) } else { (high, low) }
  Span { first: chain[first], second: chain[second], volts }
}

pub fn problems(clearances: [Clearance], above_table: [Span], drawn: Layout) -> List<Problem> {
  if drawn.spacing.rows.is_empty() {
    return [
      Problem { kind: :spacing, detail: "there's no spacing table, so no gap has been checked" },
    ]
  }

  gaps = by_severity(clearances.filter(each => each.is_violation())).map(each => {
    (here, there) = each.pair.spots
    Problem { kind: :spacing, detail: "{each}", spots: [here, there], side: each.pair.first.side }
  })

  gaps + above_table.filter(span => not span.is_among(clearances)).map(span => span.problem(drawn))
}

fn Span.is_among(self, clearances: [Clearance]) -> Bool {
  clearances.any(each => each.pair.first == @first and each.pair.second == @second)
}

fn Span.problem(self, drawn: Layout) -> Problem {
  Problem {
    kind: :spacing,
    detail: "{@first} to {@second} is at {format_volts(@volts)}, which is above the table's last row",
    spots: [drawn.plate(@first).spots[0], drawn.plate(@second).spots[0]],
    side: @first.side,
  }
}
