// Finds the plates that lie near each other on a face, and measures the gaps between them.
//
// Each spot is a hexagonal tile, one pitch across its flats. A plate is its tiles, cut back all
// round by its setback. So two plates are at least as far apart as their nearest tiles plus both
// setbacks, and exactly that far apart where flat edges face each other.
import ./design { Millimeters, Pitch }
import ./grid { Direction, Spot }
import ./layout { Layout, PlateId }
import ./tiles

// `first` is the earlier plate of its face, and `spots` is where the two come closest.
pub data Pair { first: PlateId, second: PlateId, gap: Millimeters, spots: (Spot, Spot) }

// Where one tile is from another, in rows and half pitches, and the distance between their edges.
data Offset { rows: Int, halves: Int, distance: Millimeters }

// The pairs whose tiles are no more than `reach` apart.
pub fn within(drawn: Layout, reach: Millimeters) -> List<Pair> {
  offsets = later_offsets(drawn.design.pitch, reach)
  var closest = Map<(PlateId, PlateId), Pair>()
  for id in drawn.plate_ids() {
    for spot in drawn.plate(id).spots {
      if is_surrounded(drawn, id, spot) { continue }
      for offset in offsets {
        pair = pair_at(drawn, id, spot, offset) else continue
        edit best = closest.get_or_insert((pair.first, pair.second), pair)
        if pair.gap < best.gap { best = pair }
      }
    }
  }

  closest.values()
}

// The middle of a plate is never its closest point to another.
fn is_surrounded(drawn: Layout, id: PlateId, spot: Spot) -> Bool {
  Direction.all.all(way => spot.neighbor(way) is some(next) and drawn.plate_at(id.side, next) == id)
}

fn pair_at(drawn: Layout, id: PlateId, spot: Spot, offset: Offset) -> Pair? {
  there = try Spot.covering(spot.row + offset.rows, spot.across() + offset.halves)
  other = try drawn.plate_at(id.side, there)
  if other == id { return none }
  (first, second) = if id.index < other.index { (id, other) } else { (other, id) }
  gap = offset.distance + drawn.plate(id).setback + drawn.plate(other).setback
  Pair { first, second, gap, spots: (spot, there) }
}

// The tiles in reach that come later in reading order. The earlier ones see this one in their turn.
fn later_offsets(pitch: Pitch, reach: Millimeters) -> List<Offset> {
  // Rows are more than half a pitch apart, and a tile is less than two pitches across.
  bound = 2 * (reach.units / pitch.units + 3)
  var offsets = List<Offset>()
  for rows in 0..=bound {
    for halves in -bound..=bound {
      if (rows + halves) % 2 != 0 or (rows == 0 and halves <= 0) { continue }
      distance = tiles.measure(pitch, rows, halves.abs())
      if distance <= reach { offsets.push(Offset { rows, halves, distance }) }
    }
  }

  offsets
}
