import ./design { Millimeters }
import ./layout { Layout }
import ./neighbors
import ./sketch { Patch, sketch }

fn rims_of(picture: Str) -> List<List<Corner>> { rims(sketch("", picture, "").top.plates[0], 22.0) }

fn points(plate: Plate) -> List<Point> {
  rims(plate, 22.0).flat_map(rim => rim).flat_map(corner => match corner {
    :sharp(tip) => [tip]
    :rounded(from, to) => [from, to]
  })
}

test "one spot is a hexagon, less its setback on each side" {
  xs = points(sketch("", "a", "").top.plates[0]).map(point => point.x.to_fixed(3))
  expect xs == ["21.500", "11.000", "0.500", "0.500", "11.000", "21.500"]
}

test "inner corners are rounded, and a hole has a rim of its own" {
  expect rims_of("aa").map(rim => (rim.size, rim.count(corner => corner is :rounded(_, _))))
    == [(10, 2)]
  expect rims_of(".aa/a.a/.aa").map(rim => rim.size).sorted() == [6, 18]
}

type Quarters = Int where 1 <= it <= 22

test "drawn plates are never closer than the gap that was judged" (
  plates: List<(Patch<5>, Quarters)>,
) {
  var drawn = Layout.new()
  for (patch, setback) in plates.first_items(5) {
    drawn.lay_plate(:top, patch.spots())
    drawn.set_setback(
      drawn.plate_at(:top, patch.from.spot()) else panic("it was just laid"),
      Millimeters.units(25 * setback),
    )
  }

  for pair in neighbors.within(drawn, 100) {
    theirs = points(drawn.plate(pair.second))
    for a in points(drawn.plate(pair.first)) {
      expect theirs.all(
        b => ((a.x - b.x).powi(2) + (a.y - b.y).powi(2)).sqrt() > F64(pair.gap) - 0.000001
      )
    }
  }
}
