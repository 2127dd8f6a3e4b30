fn neighbors(spot: Spot) -> Text {
  Direction.all.filter_map(direction => spot.neighbor(direction)).map(each => "{each}").join(" ")
}

test "even rows sit half a pitch to the right" {
  expect neighbors(Spot { row: 2, column: 2 }) == "r2c3 r3c3 r3c2 r2c1 r1c2 r1c3"
  expect neighbors(Spot { row: 3, column: 2 }) == "r3c3 r4c2 r4c1 r3c1 r2c1 r2c2"
}

test "the grid ends at its corners" {
  expect neighbors(Spot { row: 1, column: 1 }) == "r1c2 r2c1"
  expect neighbors(Spot { row: 999, column: 999 }) == "r999c998 r998c998 r998c999"
}

test "a spot is its neighbor's neighbor" (spot: Spot, direction: Direction) {
  if spot.neighbor(direction) is some(next) {
    expect Direction.all.any(back => next.neighbor(back) == spot)
  }
}

test "a block is the same from any corner" {
  block = Block { from: Spot { row: 3, column: 1 }, to: Spot { row: 2, column: 2 } }
  expect "{block.spots()}" == "[r2c1, r2c2, r3c1, r3c2]"
  expect block.has(Spot { row: 2, column: 1 }) and not block.has(Spot { row: 1, column: 1 })
}
