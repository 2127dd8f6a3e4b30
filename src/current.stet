// Judges whether each plate can carry the peak current, and whether the lugs are on the terminals.
import ./circuit { Circuit }
import ./design { Amperes, Duty, Millimeters, format_amperes, format_length }
import ./grid { Spot }
import ./layout { Layout, PlateId }
import ./mesh { Mesh }
import ./problem { Problem }
import ./splits { Split }

// A plate's split with the most current for its width.
pub data Neck {
  plate: PlateId,
  // The spots on either side of each join that the split crosses.
  joins: List<(Spot, Spot)>,
  width: Millimeters,
  // The exact current, in cells' shares. `amperes` and `needed` are rounded up from it.
  shares: Int,
  amperes: Amperes,
  needed: Millimeters,
}

// What judging the current found. The most loaded neck comes first.
pub data Loads { without_lug: List<PlateId>, with_stray_lug: List<PlateId>, necks: List<Neck> }

spec fn is_end_of(chain: [PlateId], id: PlateId) -> Bool {
  chain.first() == id or chain.last() == id
}

// Each terminal has a lug, no other plate has one, and no split of any plate is too narrow.
pub spec fn is_carried(drawn: Layout, duty: Duty, chain: [PlateId]) -> Bool {
  every id: PlateId {
    if drawn.face(id.side).plates.get(id.index) is some(plate) {
      (plate.lugs.size > 0) == is_end_of(chain, id)
        and can_carry(drawn, duty, id, is_end_of(chain, id))
    }
  }
}

spec fn can_carry(drawn: Layout, duty: Duty, id: PlateId, is_terminal: Bool) -> Bool {
  opaque
  any metal: Mesh {
    metal.is_of(drawn, id, is_terminal) and is_wide_enough(metal, duty, drawn.design.parallel)
  }
}

// No split's current is above what the rating allows for its width. Nothing is rounded here.
spec fn is_wide_enough(metal: Mesh, duty: Duty, parallel: Int) -> Bool {
  every inside: List<Bool> {
    shares = splits.shares_of(metal, inside)
    if splits.counts(metal, inside) and shares > 0 {
      100 * duty.peak.units * shares
        <= parallel * duty.rating.units * splits.width_of(metal.joins, inside)
    }
  }
}

// The neck is a real split of its plate, with its true current and width, and no split is worse.
pub spec fn Neck.is_true(self, drawn: Layout, duty: Duty, is_terminal: Bool) -> Bool {
  opaque
  (peaks, parallel) = (duty.peak.units * @shares, drawn.design.parallel)
  is_rounded_up(@amperes.units, peaks, parallel)
    and is_rounded_up(@needed.units, 100 * peaks, parallel * duty.rating.units)
    and drawn.face(@plate.side).plates.get(@plate.index) is some(plate)
    and any metal: Mesh {
      metal.is_of(drawn, @plate, is_terminal)
        and any split: Split { @is_worst_of(metal, split, plate.spots) }
    }
}

spec fn is_rounded_up(shown: Int, amount: Int, divisor: Int) -> Bool {
  (shown - 1) * divisor < amount <= shown * divisor
}

spec fn Neck.is_worst_of(self, metal: Mesh, split: Split, spots: [Spot]) -> Bool {
  split.is_real(metal)
    and splits.is_limit(metal, split.shares, split.width.units)
    and (@shares, @width, @joins.size) == (split.shares, split.width, split.joins.size)
    and every at, join in split.joins {
      spots.get(join.from) == @joins[at].0 and spots.get(join.to) == @joins[at].1
    }
}

pub spec fn Loads.has_true_necks(self, drawn: Layout, chain: [PlateId]) -> Bool {
  drawn.design.duty is some(duty)
    and every neck in @necks { neck.is_true(drawn, duty, is_end_of(chain, neck.plate)) }
}

// Returns none unless the settings are given, and there's a chain whose groups are all of the
// intended size.
pub fn judge(drawn: Layout, circuit: Circuit, chain: [PlateId]) -> Loads? {
  claim if result is some(loads) { loads.has_true_necks(drawn, chain) }
  claim if result is some(loads) and loads.are_fine() {
    drawn.design.duty is some(given) and is_carried(drawn, given, chain)
  }

  duty = try drawn.design.duty
  if circuit.islands[0].groups.any(group => group.spots.size != drawn.design.parallel) {
    return none
  }

  terminals = [chain[0], chain[chain.size - 1]]
  ids = drawn.plate_ids()
  without_lug = ids.filter(id => terminals.has(id) and drawn.plate(id).lugs.is_empty())
  with_stray_lug = ids.filter(id => not terminals.has(id) and not drawn.plate(id).lugs.is_empty())

  var necks = List<Neck>()
  for done, id in ids {
    invariant every each in necks { each.is_true(drawn, duty, is_end_of(chain, each.plate)) }
    invariant every earlier in ids[..done] {
      without_lug.has(earlier)
        or (any each in necks { each.is_too_narrow() })
        or can_carry(drawn, duty, earlier, is_end_of(chain, earlier))
    }

    if without_lug.has(id) { continue }
    if Neck.of(drawn, duty, id, terminals.has(id)) is some(neck) { necks.push(neck) }
  }

  necks.sort_with((a, b) => a.shares * b.width.units > b.shares * a.width.units)
  Loads { without_lug, with_stray_lug, necks }
}

fn Neck.of(drawn: Layout, duty: Duty, id: PlateId, is_terminal: Bool) -> Neck? {
  claim if result is some(neck) { neck.plate == id and neck.is_true(drawn, duty, is_terminal) }
  claim (result is some(neck) and neck.is_too_narrow()) or can_carry(drawn, duty, id, is_terminal)

  split = try splits.most_loaded(Mesh.of(drawn, id, is_terminal))
  spots = drawn.plate(id).spots
  (peaks, parallel) = (duty.peak.units * split.shares, drawn.design.parallel)
  Neck {
    plate: id,
    joins: split.joins.map(join => (spots[join.from], spots[join.to])),
    width: split.width,
    shares: split.shares,
    amperes: Amperes.units(peaks.ceil_div(parallel)),
    needed: Millimeters.units((100 * peaks).ceil_div(parallel * duty.rating.units)),
  }
}

pub fn Neck.is_too_narrow(self) -> Bool { @width < @needed }

// The spots beside the neck.
pub fn Neck.spots(self) -> List<Spot> {
  Set.of(@joins.map(join => join.0) + @joins.map(join => join.1)).keys().sorted()
}

pub fn Neck.load(self) -> Text { "{format_amperes(@amperes)} through {format_length(@width)}" }

pub Neck is Shown {
  fn text(self) -> Text { "{@load()}, which needs {format_length(@needed)}" }
}

pub fn Loads.narrow_necks(self) -> List<Neck> { @necks.filter(neck => neck.is_too_narrow()) }

pub fn Loads.are_fine(self) -> Bool {
  @without_lug.is_empty() and @with_stray_lug.is_empty() and @narrow_necks().is_empty()
}

pub fn Loads.problems(self, drawn: Layout) -> List<Problem> {
  @without_lug.map(
    id => problem_of(id, "is a terminal, and has no lug", drawn.plate(id).spots[..1])
  )
    + @with_stray_lug.map(
      id => problem_of(id, "has a lug, but isn't a terminal", drawn.plate(id).lugs)
    )
    + @narrow_necks().map(neck => problem_of(neck.plate, "carries {neck}", neck.spots()))
}

fn problem_of(id: PlateId, finding: Str, spots: [Spot]) -> Problem {
  Problem { kind: :current, detail: "{id} {finding}", spots, side: id.side }
}
