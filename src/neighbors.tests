import math { pi }
import ./design { Design }
import ./grid { Block }
import ./sketch { Patch, sketch }
import ./spacing_table

fn gaps(drawn: Layout, reach: Millimeters = 22) -> List<Text> {
  within(drawn, reach).map(pair => "{pair.first} {pair.second} {pair.gap}")
}

test "plates that adjoin are apart by their two setbacks" {
  var drawn = sketch("", "ab", "")
  expect gaps(drawn) == ["T1 T2 1.00"]
  drawn.set_setback(PlateId { side: :top, index: 1 }, 2.25)
  expect gaps(drawn) == ["T1 T2 2.75"]
}

test "a bare spot adds a pitch in a line, and a tile's side at a corner" {
  expect gaps(sketch("", "a.b", "")) == ["T1 T2 23.00"]
  expect gaps(sketch("", "a/.b", "")) == ["T1 T2 13.70"]
  expect gaps(sketch("", "", "a/./b")) == ["B1 B2 13.70"]
}

test "plates out of reach, or on different faces, aren't neighbors" {
  expect gaps(sketch("", "a..b", "")).is_empty()
    and gaps(sketch("", "a..b", ""), 44) == ["T1 T2 45.00"]
  expect gaps(sketch("", "a", ".b")).is_empty()
}

// The model measures from each corner of each tile to each edge of every other, in floats.
type Point = (F64, F64)

fn corner(spot: Spot, index: Int, pitch: F64) -> Point {
  shift = if spot.row % 2 == 0 { 0.5 } else { 0.0 }
  (angle, radius) = (pi / 6.0 + pi / 3.0 * F64(index), pitch / F64(3).sqrt())
  (
    (F64(spot.column) + shift) * pitch + radius * angle.cos(),
    F64(spot.row) * 1.5 * radius + radius * angle.sin(),
  )
}

fn distance_to_edge(point: Point, from: Point, to: Point) -> F64 {
  (dx, dy, px, py) = (to.0 - from.0, to.1 - from.1, point.0 - from.0, point.1 - from.1)
  along = ((px * dx + py * dy) / (dx * dx + dy * dy)).clamp(0.0, 1.0)
  ((px - along * dx).powi(2) + (py - along * dy).powi(2)).sqrt()
}

fn model_distance(ours: [Spot], theirs: [Spot], pitch: F64) -> F64 {
  var least = F64.infinity()
  for a in ours {
    for b in theirs {
      for i in 0..6 {
        for j in 0..6 {
          least = min(
            least,
            distance_to_edge(corner(a, i, pitch), corner(b, j, pitch), corner(b, j + 1, pitch)),
          )
        }
      }
    }
  }

  least
}

fn compare_with_model(drawn: Layout, reach: Millimeters) {
  pairs = within(drawn, reach)
  for later, second in drawn.top.plates {
    for earlier, first in drawn.top.plates[..later] {
      tiles = model_distance(first.spots, second.spots, F64(drawn.design.pitch))
      match pairs.first_where(pair => pair.first.index == earlier and pair.second.index == later) {
        some(pair) => {
          shortfall = tiles + F64(first.setback + second.setback) - F64(pair.gap)
          expect -0.000001 < shortfall < 0.01 and tiles < F64(reach) + 0.01
        }
        none => expect tiles > F64(reach)
      }
    }
  }
}

test "two tiles are found and measured at every offset" {
  (pitch, row) = (each(Millimeters(5), Millimeters(22), Millimeters.units(4705)), each(1, 2))
  for spot in (Block {
    from: Spot { row: 3, column: 1 },
    to: Spot { row: 28, column: 48 },
  }).spots() {
    var drawn = Layout.new()
    drawn.set_design(Design { pitch })
    drawn.lay_plate(:top, [Spot { row, column: 24 }])
    drawn.lay_plate(:top, [spot])
    compare_with_model(drawn, 100)
  }
}

test "plates of any shape are found and measured" (
  patches: List<Patch<6>>,
  reach: spacing_table.Gap,
) {
  var drawn = Layout.new()
  for patch in patches.first_items(6) { drawn.lay_plate(:top, patch.spots()) }
  compare_with_model(drawn, reach)
}

test "a setback can't close the gap, or cut a plate apart" {
  var drawn = sketch("", "ab", "")
  id = PlateId { side: :top, index: 0 }
  expect drawn.set_setback(id, 0) fails layout.BadSetback { .. }
  expect drawn.set_setback(id, 5.51) fails layout.BadSetback { .. }
  drawn.set_setback(id, 5.5)
  expect drawn.set_design(Design { pitch: 21.99 }) fails layout.BadSetback { .. }
  expect gaps(drawn) == ["T1 T2 6.00"]
}
