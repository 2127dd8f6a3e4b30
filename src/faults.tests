import ./design { Count, Design }
import ./grid { Direction }
import ./layout { Side }
import ./sketch {
  Doodle, Place, at, example_as_it_comes, good_pack, is_in_overfull_short, problems_of, sketch,
}

fn problems_in(take drawn: Layout, series: Count = 4, parallel: Count = 3) -> List<Text> {
  drawn.set_design(Design { series, parallel })
  find(drawn, Circuit.of(drawn)).map(each => "{each}")
}

test "a good pack has no problems, and an empty board has one" {
  expect problems_in(good_pack()).is_empty()
  expect problems_in(Layout.new()) == ["Chain length: 0 groups in series, instead of 4"]
}

test "a reversed cell is named, and shorts its group" {
  var drawn = good_pack()
  drawn.flip_cells([Spot { row: 2, column: 3 }])
  expect problems_in(drawn) == [
    "Short: the cells between B2 and T2 face both ways",
    "Reversed cell: r2c3 faces against the other cells",
  ]
}

test "in a group of two, the rest of the chain says which cell is reversed" {
  expect problems_in(sketch("+-/++", "aa/aa", "ab/ab"), 2, 2)[1].contains("r2c2")
  expect problems_in(sketch("++/+-", "aa/aa", "ab/ab"), 2, 2)[1].contains("r1c2")
}

test "a whole group that's reversed isn't a short, but is found" {
  expect problems_in(sketch("+++", "aab", "abb"), 3, 1)
    == ["Reversed cell: r1c2 faces against the other cells"]
}

test "joining two plates by mistake doesn't get their cells called reversed" {
  var drawn = example_as_it_comes()
  drawn.extend_plate(:top, at("r1c2"), at("r1c3"))
  expect problems_in(drawn, 12, 3) == [
    "Short: the cells between B2 and T1 face both ways",
    "Group size: 6 cells between B2 and T1, instead of 3",
  ]

  drawn.flip_cells([at("r5c5")])
  expect problems_in(drawn, 12, 3).filter(line => line.starts_with("Reversed"))
    == ["Reversed cell: r5c5 faces against the other cells"]
}

test "shorts are listed in the order that they're found, overfull or not" {
  (from, to, flipped) = each(("r1c2", "r1c3", "r5c5"), ("r5c4", "r5c5", "r1c2"))
  var drawn = example_as_it_comes()
  drawn.extend_plate(:top, at(from), at(to))
  drawn.flip_cells([at(flipped)])
  expect problems_of(drawn)[..2]
    == ["B2 and T1", "B7 and T5"].map(plates => "Short: the cells between {plates} face both ways")
}

fn listed_as_reversed(drawn: Layout) -> List<Spot> {
  find(drawn, Circuit.of(drawn))
    .filter(each => each.kind is :reversed_cell)
    .flat_map(each => each.spots)
}

data Stroke { side: Side, from: Place<6>, way: Direction }

test "whatever plates the pen joins, no good cell is called reversed" (strokes: [Stroke; 10]) {
  var drawn = example_as_it_comes()
  for stroke in strokes {
    from = stroke.from.spot()
    drawn.extend_plate(stroke.side, from, from.neighbor(stroke.way) else continue)
    expect listed_as_reversed(drawn) == []
  }
}

test "only an overfull short's own cells are left off the reversed ones" (doodle: Doodle) {
  var drawn = doodle.layout()
  drawn.set_design(Design { ..drawn.design, parallel: 16 })  // No group can have more.
  against_the_rest = listed_as_reversed(drawn)
  for parallel in 1..16 {
    drawn.set_design(Design { ..drawn.design, parallel })
    expect listed_as_reversed(drawn)
      == against_the_rest.filter(spot => not is_in_overfull_short(drawn, spot))
  }
}

test "in a group of the right size, one reversed cell is named, and so are all three" {
  var drawn = example_as_it_comes()
  drawn.flip_cells([at("r1c2")])
  expect problems_in(drawn, 12, 3) == [
    "Short: the cells between B2 and T1 face both ways",
    "Reversed cell: r1c2 faces against the other cells",
  ]

  drawn.flip_cells([at("r2c2"), at("r3c2")])
  expect problems_in(drawn, 12, 3)
    == [1, 2, 3].map(row => "Reversed cell: r{row}c2 faces against the other cells")
}

test "joining the terminals is a short" {
  expect problems_in(sketch("+-+-/....", "aabb", "abba/aaaa"), 4, 1)
    == ["Short: the cells drive a current around B2, T1, B1, T2"]
}

test "a cell with a bare end is unconnected, and leaves its group short of a cell" {
  expect problems_in(sketch("+++", "aa.", "a.."), 1, 3) == [
    "Unconnected cell: r1c2 has no plate on its bottom end",
    "Unconnected cell: r1c3 has no plate on either end",
    "Group size: 1 cell between B1 and T1, instead of 3",
  ]
}

test "groups that are too large and too small don't make up for each other" {
  expect problems_in(sketch("+++-", "aaaa", "aaab"), 2, 2) == [
    "Group size: 3 cells between B1 and T1, instead of 2",
    "Group size: 1 cell between B2 and T1, instead of 2",
  ]
}

test "two strings that only meet at the terminals are a branch" {
  expect problems_in(sketch("+-/+-", "aa/bb", "ab/ab"), 2, 1) == [
    "Branch: the chain forks at B1, whose cells lead to T1, T2",
    "Branch: the chain forks at B2, whose cells lead to T1, T2",
  ]
}

test "a second pack and a plate with no cells are found" {
  expect problems_in(sketch("+-.+.", "aa.bc", "ab.c."), 2, 1) == [
    "Stray plate: T3 touches no cell",
    "Separate part: no cell joins B3, T2 to the rest of the pack",
  ]
}

test "a chain of the wrong length is found" {
  expect problems_in(good_pack(), 5) == ["Chain length: 4 groups in series, instead of 5"]
}
