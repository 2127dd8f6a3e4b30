// Judges whether each plate can carry the peak current, and whether the lugs are on the terminals.
import ./circuit { Circuit }
import ./design { Amperes, Duty, Millimeters, format_amperes, format_length }
import ./grid { Spot }
import ./layout { Layout, PlateId }
import ./mesh { Mesh }
import ./problem { Problem }
import ./splits

// A plate's split with the most current for its width.
pub data Neck {
  plate: PlateId,
  // The spots on either side of each join that the split crosses.
  joins: List<(Spot, Spot)>,
  width: Millimeters,
  // The exact current, in cells' shares. `amperes` and `needed` are rounded up from it.
  shares: Int,
  amperes: Amperes,
  needed: Millimeters,
}

// The most loaded neck comes first.
pub data Findings { without_lug: List<PlateId>, with_stray_lug: List<PlateId>, necks: List<Neck> }

// Returns none unless the settings are given, and there's a chain whose groups are all of the
// intended size.
pub fn judge(drawn: Layout, found: Circuit, chain: [PlateId]) -> Findings? {
  duty = try drawn.design.duty
  if found.islands[0].groups.any(group => group.spots.size != drawn.design.parallel) { return none }

  terminals = [chain[0], chain[chain.size - 1]]
  ids = drawn.plate_ids()
  without_lug = ids.filter(id => terminals.has(id) and drawn.plate(id).lugs.is_empty())
  with_stray_lug = ids.filter(id => not terminals.has(id) and not drawn.plate(id).lugs.is_empty())

  var necks = List<Neck>()
  for id in ids {
    if without_lug.has(id) { continue }
    if Neck.of(drawn, duty, id, terminals.has(id)) is some(neck) { necks.push(neck) }
  }

  necks.sort_with((a, b) => a.shares * b.width.units > b.shares * a.width.units)
  Findings { without_lug, with_stray_lug, necks }
}

fn Neck.of(drawn: Layout, duty: Duty, id: PlateId, is_terminal: Bool) -> Neck? {
  split = try splits.most_loaded(Mesh.of(drawn, id, is_terminal))
  spots = drawn.plate(id).spots
  (peaks, parallel) = (duty.peak.units * split.shares, drawn.design.parallel)
  Neck {
    plate: id,
    joins: split.joins.map(join => (spots[join.from], spots[join.to])),
    width: split.width,
    shares: split.shares,
    amperes: Amperes.units(peaks.ceil_div(parallel)),
    needed: Millimeters.units((100 * peaks).ceil_div(parallel * duty.rating.units)),
  }
}

pub fn Neck.is_too_narrow(self) -> Bool { @width < @needed }

// The spots beside the neck.
pub fn Neck.spots(self) -> List<Spot> {
  Set.of(@joins.map(join => join.0) + @joins.map(join => join.1)).keys().sorted()
}

pub fn Neck.load(self) -> Text { "{format_amperes(@amperes)} through {format_length(@width)}" }

pub Neck is Shown {
  fn text(self) -> Text { "{@load()}, which needs {format_length(@needed)}" }
}

pub fn Findings.narrow_necks(self) -> List<Neck> { @necks.filter(neck => neck.is_too_narrow()) }

pub fn Findings.are_fine(self) -> Bool {
  @without_lug.is_empty() and @with_stray_lug.is_empty() and @narrow_necks().is_empty()
}

pub fn Findings.problems(self, drawn: Layout) -> List<Problem> {
  @without_lug.map(
    id => problem_of(id, "is a terminal, and has no lug", drawn.plate(id).spots[..1])
  )
    + @with_stray_lug.map(
      id => problem_of(id, "has a lug, but isn't a terminal", drawn.plate(id).lugs)
    )
    + @narrow_necks().map(neck => problem_of(neck.plate, "carries {neck}", neck.spots()))
}

fn problem_of(id: PlateId, finding: Str, spots: [Spot]) -> Problem {
  Problem { kind: :current, detail: "{id} {finding}", spots, side: id.side }
}
