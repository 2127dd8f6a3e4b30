// The true shape of a plate, in millimeters from the grid's top left, as seen from above.
import math { pi }
import ./face { Plate }
import ./grid { Direction, Spot }

pub data Point { x: F64, y: F64 }

// Cutting a plate back leaves its outer corners sharp, and turns each inner one into an arc, whose
// radius is the setback.
pub type Corner = sharp(Point) | rounded(from: Point, to: Point)

// One side of one tile.
data Edge { spot: Spot, facing: Direction }

// From a tile's center to its corners.
pub fn tile_radius(pitch: F64) -> F64 { pitch / F64(3).sqrt() }

pub fn center(spot: Spot, pitch: F64) -> Point {
  Point { x: F64(spot.across()) * pitch / 2.0, y: (F64(spot.row) * 1.5 - 0.5) * tile_radius(pitch) }
}

// The plate's outer rim and the rim of each hole in it, in no particular order.
pub fn rims(plate: Plate, pitch: F64) -> List<List<Corner>> {
  covered = Set.of(plate.spots)
  var traced = Set<Edge>(), found = List<List<Corner>>()
  for spot in plate.spots {
    for facing in Direction.all {
      var edge = Edge { spot, facing }, rim = List<Corner>()
      if covered_neighbor(covered, spot, facing) is not none { continue }
      while traced.add(edge) {
        (corner, next) = turn(edge, covered, pitch, F64(plate.setback))
        rim.push(corner)
        edge = next
      }

      if not rim.is_empty() { found.push(rim) }
    }
  }

  found
}

// The corner at the clockwise end of this edge, and the edge that follows it.
fn turn(edge: Edge, covered: Set<Spot>, pitch: F64, setback: F64) -> (Corner, Edge) {
  middle = center(edge.spot, pitch)
  sixths = F64(Int(edge.facing))
  ahead = edge.facing.turned(1)
  spot = covered_neighbor(covered, edge.spot, ahead) else {
    tip = middle.moved(sixths + 0.5, tile_radius(pitch - 2.0 * setback))
    return (:sharp(tip), Edge { ..edge, facing: ahead })
  }

  notch = middle.moved(sixths + 0.5, tile_radius(pitch))
  corner =
    Corner.rounded(from: notch.moved(sixths, -setback), to: notch.moved(sixths - 1.0, -setback))
  (corner, Edge { spot, facing: edge.facing.turned(-1) })
}

fn covered_neighbor(covered: Set<Spot>, spot: Spot, direction: Direction) -> Spot? {
  next = try spot.neighbor(direction)
  if covered.has(next) { next } else { none }
}

// The angle is in sixths of a turn, clockwise from east.
fn Point.moved(self, sixths: F64, distance: F64) -> Point {
  angle = sixths * pi / 3.0
  Point { x: @x + distance * angle.cos(), y: @y + distance * angle.sin() }
}
