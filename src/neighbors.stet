// Finds the plates that lie near each other on a face, and measures the gaps between them.
//
// Each spot is a hexagonal tile, one pitch across its flats. A plate is its tiles, cut back all
// round by its setback. So two plates are at least as far apart as their nearest tiles plus both
// setbacks, and exactly that far apart where flat edges face each other.
import ./design { Millimeters, Pitch }
import ./grid { Direction, Spot, adjoin, halves_between }
import ./layout { Layout, PlateId }
import ./tiles

part neighbors_proof

// `first` is the earlier plate of its face, and `spots` is where the two come closest.
pub data Pair { first: PlateId, second: PlateId, gap: Millimeters, spots: (Spot, Spot) }

// Where one tile is from another, in rows and half pitches, and the distance between their edges.
data Offset { rows: Int, halves: Int, distance: Millimeters }

// A tile of one plate, and a tile of another.
pub spec data Meeting { ours: PlateId, here: Spot, theirs: PlateId, there: Spot }

spec fn Meeting.is_real(self, drawn: Layout) -> Bool {
  @ours.side == @theirs.side
    and @ours != @theirs
    and drawn.covers(@ours, @here)
    and drawn.covers(@theirs, @there)
}

pub spec fn Meeting.is_near(self, drawn: Layout, reach: Int) -> Bool {
  @is_real(drawn) and tiles.distance(drawn.design.pitch, @here, @there) <= reach
}

pub spec fn Meeting.gap(self, drawn: Layout) -> Int {
  tiles.distance(drawn.design.pitch, @here, @there)
    + setback_of(drawn, @ours)
    + setback_of(drawn, @theirs)
}

spec fn setback_of(drawn: Layout, id: PlateId) -> Int {
  plates = if id.side is :top { drawn.top.plates } else { drawn.bottom.plates }
  if id.index < plates.size { plates[id.index].setback.units } else { 0 }
}

spec fn Meeting.plates(self) -> (PlateId, PlateId) {
  if @ours.index < @theirs.index { (@ours, @theirs) } else { (@theirs, @ours) }
}

// Wherever two plates are near, they're in a pair, whose gap is no wider than it is there.
pub spec fn misses_nothing(pairs: [Pair], drawn: Layout, reach: Int) -> Bool {
  every at: Meeting {
    if at.is_near(drawn, reach) {
      any pair in pairs {
        (pair.first, pair.second) == at.plates() and pair.gap.units <= at.gap(drawn)
      }
    }
  }
}

// The pair's gap is the one at the spots that it names, and its plates are nowhere any closer.
pub spec fn is_narrowest(pair: Pair, drawn: Layout, reach: Int) -> Bool {
  (any at: Meeting { at.is_near(drawn, reach) and describes(pair, at, drawn) })
    and every at: Meeting {
      if at.is_real(drawn) and (pair.first, pair.second) == at.plates() {
        pair.gap.units <= at.gap(drawn)
      }
    }
}

spec fn describes(pair: Pair, at: Meeting, drawn: Layout) -> Bool {
  (pair.first, pair.second) == at.plates()
    and pair.spots == (at.here, at.there)
    and pair.gap.units == at.gap(drawn)
}

// The pairs whose tiles are no more than `reach` apart.
pub fn within(drawn: Layout, reach: Millimeters) -> List<Pair> {
  proved require reach >= 0
  claim misses_nothing(result, drawn, reach.units)
  claim every pair in result { is_narrowest(pair, drawn, reach.units) }

  offsets = later_offsets(drawn.design.pitch, reach)
  ids = drawn.plate_ids()
  var closest = Map<(PlateId, PlateId), Pair>()
  for done, id in ids {
    invariant every at: Meeting {
      if ids[..done].has(at.ours) and is_looked_at(at, drawn, offsets) {
        is_noted(at, drawn, closest)
      }
    }

    look_from_plate(edit closest, drawn, id, offsets)
  }

  proof nothing_is_missed(closest, drawn, offsets, reach.units)
  closest.values()
}

type Closest = Map<(PlateId, PlateId), Pair>

fn look_from_plate(edit closest: Closest, drawn: Layout, id: PlateId, offsets: [Offset]) {
  proved require are_exact(offsets, drawn.design.pitch) and has_real_pairs(closest, drawn, offsets)
  claim only_narrows(old closest, closest) and has_real_pairs(closest, drawn, offsets)
  claim every at: Meeting {
    if at.ours == id and is_looked_at(at, drawn, offsets) { is_noted(at, drawn, closest) }
  }

  spots = drawn.plate(id).spots
  for done, spot in spots {
    invariant every at: Meeting {
      if at.ours == id and spots[..done].has(at.here) and is_looked_at(at, drawn, offsets) {
        is_noted(at, drawn, closest)
      }
    }

    if not is_surrounded(drawn, id, spot) { look_from_spot(edit closest, drawn, id, spot, offsets) }
  }
}

fn look_from_spot(
  edit closest: Closest,
  drawn: Layout,
  id: PlateId,
  spot: Spot,
  offsets: [Offset],
) {
  proved require drawn.covers(id, spot)
  proved require are_exact(offsets, drawn.design.pitch) and has_real_pairs(closest, drawn, offsets)
  claim only_narrows(old closest, closest) and has_real_pairs(closest, drawn, offsets)
  claim has_looked_from(id, spot, drawn, offsets, closest)

  for done, offset in offsets {
    invariant only_narrows(old closest, closest) and has_real_pairs(closest, drawn, offsets)
    invariant has_looked_from(id, spot, drawn, offsets[..done], closest)

    pair = pair_at(drawn, id, spot, offset) else continue
    edit best = closest.get_or_insert((pair.first, pair.second), pair)
    if pair.gap < best.gap { best = pair }
  }
}

// The middle of a plate is never its closest point to another.
fn is_surrounded(drawn: Layout, id: PlateId, spot: Spot) -> Bool {
  claim if result { is_inner(drawn, id, spot) }

  Direction.all.all(way => spot.neighbor(way) is some(next) and drawn.plate_at(id.side, next) == id)
}

fn pair_at(drawn: Layout, id: PlateId, spot: Spot, offset: Offset) -> Pair? {
  proved require drawn.covers(id, spot) and is_exact(offset, drawn.design.pitch)
  claim every at: Meeting {
    if at.ours == id and at.here == spot and spans(offset, at, drawn) {
      result is some(pair) and describes(pair, at, drawn)
    }
  }

  claim if result is some(pair) {
    at = meeting_of(pair, id)
    spans(offset, at, drawn) and describes(pair, at, drawn)
  }

  there = try Spot.covering(spot.row + offset.rows, spot.across() + offset.halves)
  other = try drawn.plate_at(id.side, there)
  if other == id { return none }
  (first, second) = if id.index < other.index { (id, other) } else { (other, id) }
  gap = offset.distance + drawn.plate(id).setback + drawn.plate(other).setback
  Pair { first, second, gap, spots: (spot, there) }
}

// The tiles in reach that come later in reading order. The earlier ones see this one in their turn.
fn later_offsets(pitch: Pitch, reach: Millimeters) -> List<Offset> {
  proved require reach >= 0
  claim are_exact(result, pitch) and every offset in result { offset.distance <= reach }
  claim every step: Step {
    if step.is_due(pitch, reach.units) { step.is_in(result, pitch) }
  }

  // Rows are more than half a pitch apart, and a tile is less than two pitches across.
  bound = 2 * (reach.units / pitch.units + 3)
  prove every step: Step {
    if step.is_due(pitch, reach.units) { step.rows <= bound and -bound <= step.halves <= bound }
  } by {
    tiles.is_out_of_reach(pitch, step.rows, step.halves, reach.units)
  }

  var offsets = List<Offset>()
  for rows in 0..=bound {
    for halves in -bound..=bound {
      invariant are_exact(offsets, pitch) and every offset in offsets { offset.distance <= reach }
      invariant every step: Step {
        if step.is_due(pitch, reach.units)
            and (step.rows < rows or (step.rows == rows and step.halves < halves)) {
          step.is_in(offsets, pitch)
        }
      }

      if (rows + halves) % 2 != 0 or (rows == 0 and halves <= 0) { continue }
      distance = tiles.measure(pitch, rows, halves.abs())
      if distance <= reach { offsets.push(Offset { rows, halves, distance }) }
    }
  }

  offsets
}
