// Draws one face of the module in characters. Spots are laid like bricks, which gives each the same
// six neighbors that a round cell has. Both faces are seen from above, so that they line up.
import extra/tui { Frame, Style }
import ./app { App }
import ./design { Volts }
import ./grid { Block, Direction, Spot, max_coordinate }
import ./layout { PlateId, Side }

// A brick's size in characters, including one wall each way.
const half_width = 3
const brick_width = 2 * half_width
const brick_height = 2

// Room for the numbers of the rows and the columns.
const left_margin = 3
const top_margin = 1

// The part of the grid that's on the screen.
data Window { first: Spot, last: Spot }

// Keeps the cursor near the middle, but doesn't scroll past the drawing's end.
fn visible_range(cursor: Int, extent: Int, room: Int) -> (Int, Int) {
  count = max(room, 1)
  end = min(max(extent, cursor + 1), max_coordinate)
  first = max(min(cursor - count / 2, end - count + 1), 1)
  (first, min(first + count - 1, max_coordinate))
}

fn Window.around(cursor: Spot, extent: Spot, frame: Frame) -> Window {
  rows = (frame.rows - top_margin - 1) / brick_height
  columns = (frame.columns - left_margin - half_width - 1) / brick_width
  (top, bottom) = visible_range(cursor.row, extent.row, rows)
  (left, right) = visible_range(cursor.column, extent.column, columns)
  Window { first: Spot { row: top, column: left }, last: Spot { row: bottom, column: right } }
}

fn Window.block(self) -> Block { Block { from: @first, to: @last } }

// Where a point that's `across` half pitches from the grid's left edge is on the screen.
fn Window.x(self, across: Int) -> Int {
  left_margin + half_width * (across - 2 * (@first.column - 1))
}

// The line of the wall above this row.
fn Window.y(self, row: Int) -> Int { top_margin + brick_height * (row - @first.row) }

pub fn draw(edit frame: Frame, state: App, side: Side) {
  window = Window.around(state.cursor, state.layout().extent(), frame)
  draw_rulers(edit frame, window)
  warnings = warnings_for(state)
  draw_walls(edit frame, window, state, side, warnings)
  lugs = Set.of(state.layout().lugs(side).filter(lug => window.block().has(lug)))
  for spot in window.block().spots() {
    draw_spot(edit frame, window, state, side, spot, lugs.has(spot))
  }

  draw_narrow_necks(edit frame, window, state, side)
  draw_voltages(edit frame, window, state, side, warnings)
  flag_problems(edit frame, window, state, side)
}

fn draw_rulers(edit frame: Frame, window: Window) {
  style = Style { dim: true }
  for column in window.first.column..=window.last.column {
    frame.put(window.x(2 * column - 1), 0, "{column}", style)
  }

  for row in window.first.row..=window.last.row {
    frame.put(0, window.y(row) + 1, "{row}".pad_start(left_margin), style)
  }
}

table junction(up: Bool, down: Bool, left: Bool, right: Bool) -> Str {
  true  | true  | true  | true  => "┼"
  true  | true  | true  | false => "┤"
  true  | true  | false | true  => "├"
  true  | false | true  | true  => "┴"
  false | true  | true  | true  => "┬"
  true  | false | true  | false => "╯"
  true  | false | false | true  => "╰"
  false | true  | true  | false => "╮"
  false | true  | false | true  => "╭"
  false | false | true  | true  => "─"
  _     | _     | _     | _     => " "
}

const alarm = Style { color: :numbered(231), background: :numbered(160), bold: true }

// The walls differ in shape as well as in color, for terminals that have none.
table Wall     | level: Str | upright: Str | style: Style {
  plain        | "─"        | "│"          | Style {}
  high_voltage | "━"        | "┃"          | Style { color: :yellow, bold: true }
  too_close    | "═"        | "║"          | alarm
}

// The walls that aren't plain, by the plates on either side.
type Warnings = Map<(PlateId?, PlateId?), Wall>

fn warnings_for(state: App) -> Warnings {
  var warnings = Map<(PlateId?, PlateId?), Wall>()
  for each in state.review.clearances {
    if not each.is_violation() and not each.is_high(state.layout()) { continue }
    wall: Wall = if each.is_violation() { :too_close } else { :high_voltage }
    warnings[(each.pair.first, each.pair.second)] = wall
    warnings[(each.pair.second, each.pair.first)] = wall
  }

  warnings
}

// Draws a wall wherever a plate ends. Each turn of the loop takes the point where four half bricks
// meet, and draws it with what lies below it and to its right.
fn draw_walls(edit frame: Frame, window: Window, state: App, side: Side, warnings: Warnings) {
  for row in window.first.row..=window.last.row + 1 {
    for across in 2 * window.first.column - 2..=2 * window.last.column + 1 {
      above_left = plate_covering(state, side, row - 1, across)
      above = plate_covering(state, side, row - 1, across + 1)
      below_left = plate_covering(state, side, row, across)
      below = plate_covering(state, side, row, across + 1)
      (x, y) = (window.x(across), window.y(row))

      fill = plate_style(state, below)
      frame.put(x, y, " ".repeat(half_width), fill)
      if row <= window.last.row { frame.put(x, y + 1, " ".repeat(half_width), fill) }

      corner =
        junction(above_left != above, below_left != below, above_left != below_left, above != below)
      if corner != " " { frame.put(x, y, corner, Style {}) }
      if above != below {
        wall = warnings.get((above, below)) else Wall.plain
        frame.put(x + 1, y, wall.level.repeat(half_width - 1), wall.style)
        if corner == Wall.plain.level { frame.put(x, y, wall.level, wall.style) }
      }

      if below_left != below and row <= window.last.row {
        wall = warnings.get((below_left, below)) else Wall.plain
        frame.put(x, y + 1, wall.upright, wall.style)
      }
    }
  }
}

fn plate_covering(state: App, side: Side, row: Int, across: Int) -> PlateId? {
  state.layout().plate_at(side, try Spot.covering(row, across))
}

fn draw_spot(edit frame: Frame, window: Window, state: App, side: Side, spot: Spot, has_lug: Bool) {
  orientation = state.layout().cells.get(spot)
  pole: Str = match orientation {
    some(cell) => if cell.positive_side == side { "+" } else { "-" }
    none => "·"
  }

  end = if has_lug { "[{pole}]" } else if orientation is none { " {pole} " } else { "({pole})" }
  plate = state.layout().plate_at(side, spot)
  is_selected = side == state.side and state.selection().has(spot)
  style = Style {
    ..plate_style(state, plate),
    bold: has_lug,
    dim: orientation is none and not has_lug,
    reverse: is_selected,
  }

  before = if spot == state.cursor { ">" } else { " " }
  after = if plate is some(id) and state.review.tap_on(id)?.spot == spot { "◆" } else { " " }
  frame.put(window.x(spot.across()) - 2, window.y(spot.row) + 1, "{before}{end}{after}", style)
}

// A dashed line runs across the metal, where a wall would be if the plate were cut there.
fn draw_narrow_necks(edit frame: Frame, window: Window, state: App, side: Side) {
  for (here, there) in state.review.overloaded_joins(side) {
    if not window.block().has(here) and not window.block().has(there) { continue }
    left = min(here.across(), there.across())
    if here.row == there.row {
      frame.put(window.x(left + 1), window.y(here.row) + 1, "╎", alarm)
    } else {
      frame.put(window.x(left) + 1, window.y(there.row), "╌".repeat(half_width - 1), alarm)
    }
  }
}

// A drawing that's half done is full of problems, so this only flags reversed cells, overfull
// shorts, narrow gaps, problems of current and the problem that the user has gone to.
fn flag_problems(edit frame: Frame, window: Window, state: App, side: Side) {
  for index, each in state.review.problems {
    is_flagged = each.kind is :reversed_cell | :spacing | :current
      or each.is_overfull_short
      or index == state.shown_problem
    if not is_flagged or each.side == side.other() { continue }
    for spot in each.spots.filter(spot => window.block().has(spot)) {
      frame.put(window.x(spot.across()) + 2, window.y(spot.row) + 1, "!", alarm)
    }
  }
}

// From blue at the negative terminal to brown at the positive one, in the terminal's 256 colors.
const voltage_colors: [u8; 8] = [18, 25, 30, 29, 28, 64, 94, 130]
const no_voltage_color: u8 = 239

fn plate_style(state: App, plate: PlateId?) -> Style {
  id = plate else return Style {}
  color = match state.review.shade(id, voltage_colors.size) {
    some(shade) => voltage_colors[shade]
    none => no_voltage_color
  }

  Style { color: :numbered(231), background: :numbered(color) }
}

const upward = [Direction.north_west, Direction.north_east]
const downward = [Direction.south_west, Direction.south_east]

// Labels each plate in view. A label that has to cover a warning takes on its colors.
fn draw_voltages(edit frame: Frame, window: Window, state: App, side: Side, warnings: Warnings) {
  var visible = Map<PlateId, List<Spot>>()
  for spot in window.block().spots() {
    if state.layout().plate_at(side, spot) is some(id) { visible.get_or_insert(id, []).push(spot) }
  }

  for id, spots in visible {
    (spot, is_below) = label_place(state, id, spots)
    covered = plates_beside(state, side, spot, if is_below { downward } else { upward })
      .filter_map(other => warnings.get((id, other)))
      .max_by(wall => Int(wall))
    style = covered?.style else Style { ..plate_style(state, id), bold: true }
    label = if state.review.volts(id) is some(volts) { short_volts(volts) } else { "?V" }
    y = window.y(if is_below { spot.row + 1 } else { spot.row })
    frame.put(window.x(spot.across()) - label.size / 2, y, label, style)
  }
}

// A spot, and whether the label goes below it and not above. The best place is between two of the
// plate's own rows, and the next best is in a wall that no other plate shares.
fn label_place(state: App, id: PlateId, spots: [Spot]) -> (Spot, Bool) {
  inner =
    spots.first_where(spot => plates_beside(state, id.side, spot, upward).all(other => other == id))
  if inner is some(spot) { return (spot, false) }
  for (is_below, directions) in [(false, upward), (true, downward)] {
    free = spots.first_where(
      spot => plates_beside(state, id.side, spot, directions).all(other => other is none)
    )
    if free is some(spot) { return (spot, is_below) }
  }

  (spots[0], false)
}

fn plates_beside(state: App, side: Side, spot: Spot, directions: [Direction]) -> List<PlateId?> {
  directions.map(direction => state.layout().plate_at(side, try spot.neighbor(direction)))
}

// A voltage in the width of one brick. It loses its V first, and then its decimal places.
fn short_volts(volts: Volts) -> Text {
  exact = volts.text().without_trailing_zeros()
  if exact.size < brick_width - 1 { return "{exact}V" }
  if exact.size < brick_width { exact } else { "~{volts.to_int(:half_even)}" }
}

expect [short_volts(3.6), short_volts(345.6), short_volts(105.85)] == ["3.6V", "345.6", "~106"]
