// The true shape of a plate, in millimeters from the grid's top left, as seen from above.
import math { pi }
import ./face { Plate }
import ./grid { Direction, Spot }

pub data Point { x: F64, y: F64 }

// Cutting a plate back leaves its outer corners sharp, and turns each inner one into an arc, whose
// radius is the setback.
pub type Corner = sharp(Point) | rounded(from: Point, to: Point)

// One side of one tile.
data Edge { spot: Spot, facing: Direction }

// There's metal on the tile, and none beyond this side of it.
spec fn Edge.is_border_of(self, covered: Set<Spot>) -> Bool {
  covered.has(@spot) and every other in covered {
    other.row - @spot.row != @facing.rows or grid.halves_between(@spot, other) != @facing.halves
  }
}

// From a tile's center to its corners.
pub fn tile_radius(pitch: F64) -> F64 { pitch / F64(3).sqrt() }

pub fn center(spot: Spot, pitch: F64) -> Point {
  Point { x: F64(spot.across()) * pitch / 2.0, y: (F64(spot.row) * 1.5 - 0.5) * tile_radius(pitch) }
}

// The plate's outer rim and the rim of each hole in it, in no particular order.
pub fn rims(plate: Plate, pitch: F64) -> List<List<Corner>> {
  // Each side of the plate's border is traced exactly once, and no other side is.
  claim every edge: Edge {
    if edge.is_border_of(Set.of(plate.spots)) { turn(edge) called }
  }

  claim before turn(edge) {
    edge.is_border_of(Set.of(plate.spots)) and turn(edge) never called
  }

  covered = Set.of(plate.spots)
  var traced = Set<Edge>(), found = List<List<Corner>>()
  for done, spot in plate.spots {
    invariant is_record_of_turns(traced)
    invariant every edge: Edge {
      if edge.is_border_of(covered) and plate.spots[..done].has(edge.spot) { traced.has(edge) }
    }

    for facings_done, facing in Direction.all {
      invariant is_record_of_turns(traced)
      invariant every edge: Edge {
        is_done = plate.spots[..done].has(edge.spot)
          or (edge.spot == spot and Int(edge.facing) < facings_done)
        if edge.is_border_of(covered) and is_done { traced.has(edge) }
      }

      var edge = Edge { spot, facing }, rim = List<Corner>()
      if covered_neighbor(covered, spot, facing) is not none { continue }
      spec earlier = traced
      spec start = edge
      while traced.add(edge) {
        invariant is_record_of_turns(traced) and edge.is_border_of(covered)
        invariant every other in earlier { traced.has(other) }
        invariant edge == start or traced.has(start)

        (corner, next) = turn(edge, covered, pitch, F64(plate.setback))
        rim.push(corner)
        edge = next
      }

      if not rim.is_empty() { found.push(rim) }
    }
  }

  found
}

spec fn is_record_of_turns(traced: Set<Edge>) -> Bool {
  every edge: Edge { traced.has(edge) == (turn(edge) called) }
}

// The corner at the clockwise end of this edge, and the edge that follows it.
fn turn(edge: Edge, covered: Set<Spot>, pitch: F64, setback: F64) -> (Corner, Edge) {
  claim if edge.is_border_of(covered) { result.1.is_border_of(covered) }

  middle = center(edge.spot, pitch)
  sixths = F64(Int(edge.facing))
  ahead = edge.facing.turned(1)
  spot = covered_neighbor(covered, edge.spot, ahead) else {
    tip = middle.moved(sixths + 0.5, tile_radius(pitch - 2.0 * setback))
    return (:sharp(tip), Edge { ..edge, facing: ahead })
  }

  notch = middle.moved(sixths + 0.5, tile_radius(pitch))
  corner =
    Corner.rounded(from: notch.moved(sixths, -setback), to: notch.moved(sixths - 1.0, -setback))
  (corner, Edge { spot, facing: edge.facing.turned(-1) })
}

fn covered_neighbor(covered: Set<Spot>, spot: Spot, direction: Direction) -> Spot? {
  next = try spot.neighbor(direction)
  if covered.has(next) { next } else { none }
}

// The angle is in sixths of a turn, clockwise from east.
fn Point.moved(self, sixths: F64, distance: F64) -> Point {
  angle = sixths * pi / 3.0
  Point { x: @x + distance * angle.cos(), y: @y + distance * angle.sin() }
}
