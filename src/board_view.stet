// Draws one face of the module in characters. Spots are laid like bricks, which gives each the same
// six neighbors that a round cell has. Both faces are seen from above, so that they line up.
import extra/tui { Frame, Style }
import ./app { App }
import ./grid { Spot, max_coordinate }
import ./layout { PlateId, Side }

// A brick's size in characters, including one wall each way.
const half_width = 3
const brick_width = 2 * half_width
const brick_height = 2

// Room for the numbers of the rows and the columns.
const left_margin = 3
const top_margin = 1

// The part of the grid that's on the screen.
data Window { first: Spot, last: Spot }

// Keeps the cursor near the middle, but doesn't scroll past the drawing's end.
fn visible_range(cursor: Int, extent: Int, room: Int) -> (Int, Int) {
  count = max(room, 1)
  end = min(max(extent, cursor + 1), max_coordinate)
  first = max(min(cursor - count / 2, end - count + 1), 1)
  (first, min(first + count - 1, max_coordinate))
}

fn Window.around(cursor: Spot, extent: Spot, frame: Frame) -> Window {
  rows = (frame.rows - top_margin - 1) / brick_height
  columns = (frame.columns - left_margin - half_width - 1) / brick_width
  (top, bottom) = visible_range(cursor.row, extent.row, rows)
  (left, right) = visible_range(cursor.column, extent.column, columns)
  Window { first: Spot { row: top, column: left }, last: Spot { row: bottom, column: right } }
}

// Where a point that's `across` half pitches from the grid's left edge is on the screen.
fn Window.x(self, across: Int) -> Int {
  left_margin + half_width * (across - 2 * (@first.column - 1))
}

// The line of the wall above this row.
fn Window.y(self, row: Int) -> Int { top_margin + brick_height * (row - @first.row) }

pub fn draw(edit frame: Frame, state: App, side: Side) {
  window = Window.around(state.cursor, state.layout.extent(), frame)
  draw_rulers(edit frame, window)
  draw_walls(edit frame, window, state, side)
  for spot in (grid.Block { from: window.first, to: window.last }).spots() {
    draw_spot(edit frame, window, state, side, spot)
  }
}

fn draw_rulers(edit frame: Frame, window: Window) {
  style = Style { dim: true }
  for column in window.first.column..=window.last.column {
    frame.put(window.x(2 * column - 1), 0, "{column}", style)
  }

  for row in window.first.row..=window.last.row {
    frame.put(0, window.y(row) + 1, "{row}".pad_start(left_margin), style)
  }
}

table junction(up: Bool, down: Bool, left: Bool, right: Bool) -> Str {
  true  | true  | true  | true  => "┼"
  true  | true  | true  | false => "┤"
  true  | true  | false | true  => "├"
  true  | false | true  | true  => "┴"
  false | true  | true  | true  => "┬"
  true  | false | true  | false => "╯"
  true  | false | false | true  => "╰"
  false | true  | true  | false => "╮"
  false | true  | false | true  => "╭"
  false | false | true  | true  => "─"
  _     | _     | _     | _     => " "
}

// Draws a wall wherever a plate ends. Each turn of the loop takes the point where four half bricks
// meet, and draws it with the walls that run down and to the right from it.
fn draw_walls(edit frame: Frame, window: Window, state: App, side: Side) {
  for row in window.first.row..=window.last.row + 1 {
    for across in 2 * window.first.column - 2..=2 * window.last.column + 1 {
      above_left = plate_covering(state, side, row - 1, across)
      above = plate_covering(state, side, row - 1, across + 1)
      below_left = plate_covering(state, side, row, across)
      below = plate_covering(state, side, row, across + 1)

      (x, y) = (window.x(across), window.y(row))
      corner =
        junction(above_left != above, below_left != below, above_left != below_left, above != below)
      frame.put(x, y, corner, Style {})
      if above != below { frame.put(x + 1, y, "─".repeat(half_width - 1), Style {}) }
      if below_left != below and row <= window.last.row { frame.put(x, y + 1, "│", Style {}) }
    }
  }
}

fn plate_covering(state: App, side: Side, row: Int, across: Int) -> PlateId? {
  state.layout.plate_at(side, try Spot.covering(row, across))
}

fn draw_spot(edit frame: Frame, window: Window, state: App, side: Side, spot: Spot) {
  orientation = state.layout.cells.get(spot)
  end: Str = match orientation {
    some(cell) => if cell.positive_side == side { "(+)" } else { "(-)" }
    none => " · "
  }

  is_selected = side == state.side and state.selection().has(spot)
  style = Style { dim: orientation is none, reverse: is_selected }
  before = if spot == state.cursor { ">" } else { " " }
  frame.put(window.x(spot.across()) - 2, window.y(spot.row) + 1, "{before}{end} ", style)
}
