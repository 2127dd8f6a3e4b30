// The staggered grid. Rows and columns count from 1 at the top left, as seen from above, and even
// rows sit half a pitch to the right, so each spot has six neighbors.

pub const max_coordinate = 999

pub type Coordinate = Int where 1 <= it <= max_coordinate

// Spots sort in reading order.
pub data Spot { row: Coordinate, column: Coordinate }

pub Spot is Ordered

pub Spot is Shown {
  fn text(self) -> Text { "r{@row}c{@column}" }
}

// These go clockwise. `halves` is the move to the right, in half pitches.
pub table Direction | rows: Int | halves: Int {
  east              | 0         | 2
  south_east        | 1         | 1
  south_west        | 1         | -1
  west              | 0         | -2
  north_west        | -1        | -1
  north_east        | -1        | 1
}

pub fn Direction.turned(self, sixths: Int) -> Direction {
  Direction.all[(Int(self) + sixths).floor_mod(6)]
}

pub fn Spot.at(row: Int, column: Int) -> Spot? {
  Spot { row: try Coordinate.of(row), column: try Coordinate.of(column) }
}

// Reads a name such as "r1c2".
pub fn Spot.parse(name: Str) -> Spot? {
  (row, some(column)) = (try name.strip_prefix("r")).cut('c') else return none
  Spot.at(try row.to_int(), try column.to_int())
}

pub fn names(spots: [Spot]) -> Text { spots.map(spot => "{spot}").join(" ") }

// How far a spot's center is from the grid's left edge, in half pitches.
pub fn Spot.across(self) -> Int { 2 * @column - @row % 2 }

// The spot that covers the half pitch to the left of `across`.
pub fn Spot.covering(row: Int, across: Int) -> Spot? {
  claim every spot: Spot {
    (result == spot) == (spot.row == row and spot.across() <= across <= spot.across() + 1)
  }

  Spot.at(row, (across + row.floor_mod(2)).floor_div(2))
}

pub fn Spot.neighbor(self, direction: Direction) -> Spot? {
  Spot.covering(@row + direction.rows, @across() + direction.halves)
}

// How many half pitches `to` is to the right of `from`.
pub spec fn halves_between(from: Spot, to: Spot) -> Int {
  2 * (to.column - from.column)
    + (if to.row % 2 == 0 { 1 } else { 0 })
    - (if from.row % 2 == 0 { 1 } else { 0 })
}

// The two spots share a side.
pub spec fn adjoin(a: Spot, b: Spot) -> Bool {
  (rows, halves) = (b.row - a.row, halves_between(a, b))
  if rows == 0 { halves is -2 | 2 } else { rows is -1 | 1 and halves is -1 | 1 }
}

pub fn Spot.neighbors(self) -> List<Spot> {
  claim every other: Spot { result.has(other) == adjoin(self, other) }

  Direction.all.filter_map(direction => @neighbor(direction))
}

// The rectangle of spots that has these two corners.
pub data Block { from: Spot, to: Spot }

pub fn Block.has(self, spot: Spot) -> Bool {
  min(@from.row, @to.row) <= spot.row <= max(@from.row, @to.row)
    and min(@from.column, @to.column) <= spot.column <= max(@from.column, @to.column)
}

pub fn Block.spots(self) -> List<Spot> {
  var spots = List<Spot>()
  for row in min(@from.row, @to.row)..=max(@from.row, @to.row) {
    for column in min(@from.column, @to.column)..=max(@from.column, @to.column) {
      spots.push(Spot { row, column })
    }
  }

  spots
}
