// The part of the grid that's on the screen, and where each spot of it goes. Spots are laid like
// bricks, which gives each the same six neighbors that a round cell has.
import extra/tui { Frame }
import /src/grid { Block, Spot, max_coordinate }

// A brick's size in characters, including one wall each way.
pub const half_width = 3
pub const brick_width = 2 * half_width
const brick_height = 2

// Room for the numbers of the rows and the columns.
pub const left_margin = 3
const top_margin = 1

pub data Window { first: Spot, last: Spot }

// Keeps the cursor near the middle, but doesn't scroll past the drawing's end.
fn visible_range(cursor: Int, extent: Int, room: Int) -> (Int, Int) {
  count = max(room, 1)
  end = min(max(extent, cursor + 1), max_coordinate)
  first = max(min(cursor - count / 2, end - count + 1), 1)
  (first, min(first + count - 1, max_coordinate))
}

pub fn Window.around(cursor: Spot, extent: Spot, frame: Frame) -> Window {
  rows = (frame.rows - top_margin - 1) / brick_height
  columns = (frame.columns - left_margin - half_width - 1) / brick_width
  (top, bottom) = visible_range(cursor.row, extent.row, rows)
  (left, right) = visible_range(cursor.column, extent.column, columns)
  Window { first: Spot { row: top, column: left }, last: Spot { row: bottom, column: right } }
}

pub fn Window.block(self) -> Block { Block { from: @first, to: @last } }

// Where a point that's `across` half pitches from the grid's left edge is on the screen.
pub fn Window.x(self, across: Int) -> Int {
  left_margin + half_width * (across - 2 * (@first.column - 1))
}

// The line of the wall above this row.
pub fn Window.y(self, row: Int) -> Int { top_margin + brick_height * (row - @first.row) }
