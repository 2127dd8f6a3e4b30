import ./design { Design }
import ./sketch { sketch }

const first_plate = PlateId { side: :top, index: 0 }

fn joins_in(drawn: Layout) -> List<Text> {
  spots = drawn.plate(first_plate).spots
  Mesh.of(drawn, first_plate, false).joins
    .map(join => "{spots[join.from]} {spots[join.to]} {join.width}")
    .sorted()
}

test "a join's width goes by how many of its ends are on the edge" {
  expect joins_in(sketch("", "aab/aaa", "")) == [
    "r1c1 r1c2 10.50", "r1c1 r2c1 10.50", "r1c2 r2c1 9.46", "r1c2 r2c2 10.50", "r2c1 r2c2 10.50",
    "r2c2 r2c3 11.54",
  ]
}

test "a hole's edge counts as the plate's does" {
  joins = joins_in(sketch("", ".aa/a.a/.aa", ""))
  expect joins.size == 6 and joins.all(join => join.ends_with(" 11.54"))
}

test "a join is rounded down once, and the widest setback leaves some of it" {
  (pitch, setback, width) = each((1837, 50, "9.47"), (1835, 50, "9.45"), (500, 125, "0.35"))
  var drawn = sketch("", "aa", "")
  drawn.set_design(Design { pitch: Millimeters.units(pitch) })
  drawn.set_setback(first_plate, Millimeters.units(setback))
  expect joins_in(drawn) == ["r1c1 r1c2 {width}"]
}

test "only cells in a group feed or draw, and only a terminal's lugs are outlets" {
  var drawn = sketch("+-.+", "aaaa", "ab")
  drawn.set_lugs(:top, [Spot { row: 1, column: 3 }], true)
  is_terminal = each(false, true)
  metal = Mesh.of(drawn, first_plate, is_terminal)
  expect metal.feeds == [1, -1, 0, 0] and metal.is_outlet == [false, false, is_terminal, false]
}
