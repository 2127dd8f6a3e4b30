// Draws one face of the module in characters. Both faces are seen from above, so that they line up.
import extra/tui { Frame, Style }
import ./app { App }
import ./board/window { Window, brick_width, half_width, left_margin }
import ./design { Volts }
import ./grid { Direction, Spot }
import ./layout { PlateId, Side }

pub fn draw(edit frame: Frame, state: App, side: Side) {
  window = Window.around(state.cursor, state.layout().extent(), frame)
  draw_rulers(edit frame, window)
  warnings = warnings_for(state)
  var signs = Map<(Int, Int), Warning>()
  draw_walls(edit frame, edit signs, window, state, side, warnings)
  lugs = Set.of(state.layout().lugs(side).filter(lug => window.block().has(lug)))
  for spot in window.block().spots() {
    draw_spot(edit frame, window, state, side, spot, lugs.has(spot))
  }

  draw_narrow_necks(edit frame, edit signs, window, state, side)
  draw_voltages(edit frame, edit signs, window, state, side, warnings)
  flag_problems(edit frame, window, state, side)
}

fn draw_rulers(edit frame: Frame, window: Window) {
  style = Style { dim: true }
  for column in window.first.column..=window.last.column {
    frame.put(window.x(2 * column - 1), 0, "{column}", style)
  }

  for row in window.first.row..=window.last.row {
    frame.put(0, window.y(row) + 1, "{row}".pad_start(left_margin), style)
  }
}

table junction(up: Bool, down: Bool, left: Bool, right: Bool) -> Str {
  true  | true  | true  | true  => "┼"
  true  | true  | true  | false => "┤"
  true  | true  | false | true  => "├"
  true  | false | true  | true  => "┴"
  false | true  | true  | true  => "┬"
  true  | false | true  | false => "╯"
  true  | false | false | true  => "╰"
  false | true  | true  | false => "╮"
  false | true  | false | true  => "╭"
  false | false | true  | true  => "─"
  _     | _     | _     | _     => " "
}

const alarm = Style { color: :numbered(231), background: :numbered(160), bold: true }

// The walls differ in shape as well as in color, for terminals that have none.
table Wall     | level: Str | upright: Str | style: Style {
  plain        | "─"        | "│"          | Style {}
  high_voltage | "━"        | "┃"          | Style { color: :yellow, bold: true }
  too_close    | "═"        | "║"          | alarm
  narrow_neck  | "╌"        | "╎"          | alarm
}

// A wall that isn't plain, and the plates on either side. A neck has its own plate on both.
data Warning { wall: Wall, plates: (PlateId, PlateId) }

// The warning that each character of the frame shows, by its column and line.
type Signs = Map<(Int, Int), Warning>

// Draws one character of a wall, which is plain if there's no warning.
fn put_wall(
  edit frame: Frame,
  edit signs: Signs,
  x: Int,
  y: Int,
  warning: Warning?,
  is_upright: Bool = false,
) {
  wall = warning?.wall else Wall.plain
  frame.put(x, y, if is_upright { wall.upright } else { wall.level }, wall.style)
  if warning is some(shown) and x < frame.columns and y < frame.rows { signs[(x, y)] = shown }
}

// The warnings about gaps, by the plates on either side.
type Warnings = Map<(PlateId?, PlateId?), Warning>

fn warnings_for(state: App) -> Warnings {
  var warnings = Map<(PlateId?, PlateId?), Warning>()
  for each in state.review.clearances {
    if not each.is_violation() and not each.is_high(state.layout()) { continue }
    wall: Wall = if each.is_violation() { :too_close } else { :high_voltage }
    warning = Warning { wall, plates: (each.pair.first, each.pair.second) }
    warnings[(each.pair.first, each.pair.second)] = warning
    warnings[(each.pair.second, each.pair.first)] = warning
  }

  warnings
}

// Draws a wall wherever a plate ends. Each turn of the loop takes the point where four half bricks
// meet, and draws it with what lies below it and to its right.
fn draw_walls(
  edit frame: Frame,
  edit signs: Signs,
  window: Window,
  state: App,
  side: Side,
  warnings: Warnings,
) {
  for row in window.first.row..=window.last.row + 1 {
    for across in 2 * window.first.column - 2..=2 * window.last.column + 1 {
      above_left = plate_covering(state, side, row - 1, across)
      above = plate_covering(state, side, row - 1, across + 1)
      below_left = plate_covering(state, side, row, across)
      below = plate_covering(state, side, row, across + 1)
      (x, y) = (window.x(across), window.y(row))

      fill = plate_style(state, below)
      frame.put(x, y, " ".repeat(half_width), fill)
      if row <= window.last.row { frame.put(x, y + 1, " ".repeat(half_width), fill) }

      corner =
        junction(above_left != above, below_left != below, above_left != below_left, above != below)
      if corner != " " { frame.put(x, y, corner, Style {}) }
      if above != below {
        first = if corner == Wall.plain.level { x } else { x + 1 }
        for column in first..x + half_width {
          put_wall(edit frame, edit signs, column, y, warnings.get((above, below)))
        }
      }

      if below_left != below and row <= window.last.row {
        put_wall(
          edit frame,
          edit signs,
          x,
          y + 1,
          warnings.get((below_left, below)),
          is_upright: true,
        )
      }
    }
  }
}

fn plate_covering(state: App, side: Side, row: Int, across: Int) -> PlateId? {
  state.layout().plate_at(side, try Spot.covering(row, across))
}

fn draw_spot(edit frame: Frame, window: Window, state: App, side: Side, spot: Spot, has_lug: Bool) {
  orientation = state.layout().cells.get(spot)
  pole: Str = match orientation {
    some(cell) => if cell.positive_side == side { "+" } else { "-" }
    none => "·"
  }

  end = if has_lug { "[{pole}]" } else if orientation is none { " {pole} " } else { "({pole})" }
  plate = state.layout().plate_at(side, spot)
  is_selected = side == state.side and state.selection().has(spot)
  style = Style {
    ..plate_style(state, plate),
    bold: has_lug,
    dim: orientation is none and not has_lug,
    reverse: is_selected,
  }

  before = if spot == state.cursor { ">" } else { " " }
  after = if plate is some(id) and state.review.tap_on(id)?.spot == spot { "◆" } else { " " }
  frame.put(window.x(spot.across()) - 2, window.y(spot.row) + 1, "{before}{end}{after}", style)
}

// A dashed line runs across the metal, where a wall would be if the plate were cut there.
fn draw_narrow_necks(edit frame: Frame, edit signs: Signs, window: Window, state: App, side: Side) {
  for (here, there) in state.review.overloaded_joins(side) {
    if not window.block().has(here) and not window.block().has(there) { continue }
    plate = state.layout().plate_at(side, here) else panic("a join is on a plate")
    warning = Warning { wall: :narrow_neck, plates: (plate, plate) }
    (left, y) = (min(here.across(), there.across()), window.y(there.row))
    if here.row == there.row {
      put_wall(edit frame, edit signs, window.x(left + 1), y + 1, warning, is_upright: true)
    } else {
      for x in window.x(left) + 1..window.x(left + 1) {
        put_wall(edit frame, edit signs, x, y, warning)
      }
    }
  }
}

fn flag_problems(edit frame: Frame, window: Window, state: App, side: Side) {
  for index, each in state.review.problems {
    is_flagged = each.kind.is_always_flagged or index == state.shown_problem
    if not is_flagged or each.side == side.other() { continue }
    for spot in each.spots.filter(spot => window.block().has(spot)) {
      frame.put(window.x(spot.across()) + 2, window.y(spot.row) + 1, "!", alarm)
    }
  }
}

// From blue at the negative terminal to brown at the positive one, in the terminal's 256 colors.
const voltage_colors: [u8; 8] = [18, 25, 30, 29, 28, 64, 94, 130]
const no_voltage_color: u8 = 239

fn plate_style(state: App, plate: PlateId?) -> Style {
  id = plate else return Style {}
  color = match state.review.shade(id, voltage_colors.size) {
    some(shade) => voltage_colors[shade]
    none => no_voltage_color
  }

  Style { color: :numbered(231), background: :numbered(color) }
}

const upward = [Direction.north_west, Direction.north_east]
const downward = [Direction.south_west, Direction.south_east]

// A plate's voltage, on the line of the wall above or below one of its spots.
// `middle` is the column of that spot's pole.
data Label { text: Text, spot: Spot, is_below: Bool, middle: Int, y: Int }

fn Label.new(text: Str, window: Window, spot: Spot, is_below: Bool) -> Label {
  y = window.y(if is_below { spot.row + 1 } else { spot.row })
  Label { text, spot, is_below, middle: window.x(spot.across()), y }
}

fn Label.left(self) -> Int { @middle - @text.size / 2 }

fn Label.right(self) -> Int { @left() + @text.size - 1 }

fn Label.covers_any(self, left: Int, right: Int, y: Int) -> Bool {
  @y == y and @left() <= right and left <= @right()
}

// Labels each plate in view. Every label starts in its usual place, which no other wants, and only
// moves to one that's free. So none is ever crowded out.
fn draw_voltages(
  edit frame: Frame,
  edit signs: Signs,
  window: Window,
  state: App,
  side: Side,
  warnings: Warnings,
) {
  var visible = Map<PlateId, List<Spot>>()
  for spot in window.block().spots() {
    if state.layout().plate_at(side, spot) is some(id) { visible.get_or_insert(id, []).push(spot) }
  }

  var labels = visible.map((id, spots) => usual_label(window, state, id, spots))
  for index, id in visible.keys() {
    if not hidden_by(labels[index], signs).is_empty() {
      places = places_for(labels[index], window, state, id, visible[id])
      labels[index] = clearest_place(labels[index], places, labels, window, signs)
    }

    label = labels[index]
    style = label_style(state, id, label, warnings)
    put_label(edit frame, edit signs, window, label, style, labels)
  }
}

// The best place is between two of the plate's own rows, and the next best is in a wall that no
// other plate shares.
fn usual_label(window: Window, state: App, id: PlateId, spots: [Spot]) -> Label {
  text = if state.review.volts(id) is some(volts) { short_volts(volts) } else { "?V" }
  inner =
    spots.first_where(spot => plates_beside(state, id.side, spot, upward).all(other => other == id))
  if inner is some(spot) { return Label(text, window, spot, is_below: false) }
  for (is_below, directions) in [(false, upward), (true, downward)] {
    free = spots.first_where(
      spot => plates_beside(state, id.side, spot, directions).all(other => other is none)
    )
    if free is some(spot) { return Label(text, window, spot, is_below) }
  }

  Label(text, window, spots[0], is_below: false)
}

// The label above and below each of its plate's spots. It can't go wholly along the top of another
// plate, where it would be read as that one's.
fn places_for(label: Label, window: Window, state: App, id: PlateId, spots: [Spot]) -> List<Label> {
  below = spots.filter(spot => {
    under = plates_beside(state, id.side, spot, downward)
    under[0] != under[1] or under[0] is none or under[0] == id
  })

  spots.map(spot => Label(label.text, window, spot, is_below: false))
    + below.map(spot => Label(label.text, window, spot, is_below: true))
}

// Moves a label to the place where it hides the fewest warnings, and touches no other label. In a
// tie, it stays where it is.
fn clearest_place(
  label: Label,
  places: [Label],
  labels: [Label],
  window: Window,
  signs: Signs,
) -> Label {
  free = places.filter(place => {
    (left, right, y) = (place.left(), place.right(), place.y)
    y < window.height and not labels.any(other => other.covers_any(left - 1, right + 1, y))
  })

  ([label] + free).min_by(place => hidden_by(place, signs).size) else panic("it isn't empty")
}

// Draws a label, and right beside it, the shape of each warning that it hides.
fn put_label(
  edit frame: Frame,
  edit signs: Signs,
  window: Window,
  label: Label,
  style: Style,
  labels: [Label],
) {
  hidden = hidden_by(label, signs)
  frame.put(label.left(), label.y, label.text, style)
  for x in label.left()..=label.right() { _ = signs.swap_remove((x, label.y)) }
  for (column, warning) in hidden {
    room = places_beside(label, column).first_where(((x, y)) => {
      x < frame.columns
        and not (signs.get((x, y)) is some(other) and other.wall != warning.wall)
        and not labels.any(each => each.covers_any(x, x, y))
    })

    if room is some((x, y)) { put_wall(edit frame, edit signs, x, y, warning) }
  }
}

// The warnings that a label covers, each with a column where it does, unless they still show as
// their line leaves the label. A line may skip one column there, to turn a corner.
fn hidden_by(label: Label, signs: Signs) -> List<(Int, Warning)> {
  var covered = List<(Int, Warning)>(), showing = List<Warning>()
  for y in label.y - 1..=label.y + 1 {
    for x in label.left() - 2..=label.right() + 2 {
      warning = signs.get((x, y)) else continue
      if label.covers_any(x, x, y) { covered.push((x, warning)) } else { showing.push(warning) }
    }
  }

  covered.dedup_by(((_, warning)) => warning)
  covered.filter(((_, warning)) => not showing.has(warning))
}

// Where a sign that's hidden at column `x` can go: at the label's nearer end, or else its other.
// Each end may have the next label's sign, so the last resort is either side of the spot's pole.
fn places_beside(label: Label, x: Int) -> [(Int, Int); 4] {
  (before, after, y) = (label.left() - 1, label.right() + 1, label.y)
  (middle, pole_y) = (label.middle, if label.is_below { y - 1 } else { y + 1 })
  (near, far) = if x < middle { (before, after) } else { (after, before) }
  [(near, y), (far, y), (middle - 1, pole_y), (middle + 1, pole_y)]
}

// A label in a wall that's a warning takes on its colors.
fn label_style(state: App, id: PlateId, label: Label, warnings: Warnings) -> Style {
  covered = plates_beside(
    state,
    id.side,
    label.spot,
    if label.is_below { downward } else { upward },
  )
    .filter_map(other => warnings.get((id, other))?.wall)
    .max_by(wall => Int(wall))
  covered?.style else Style { ..plate_style(state, id), bold: true }
}

fn plates_beside(state: App, side: Side, spot: Spot, directions: [Direction]) -> List<PlateId?> {
  directions.map(direction => state.layout().plate_at(side, try spot.neighbor(direction)))
}

// A voltage in the width of one brick. It loses its V first, and then its decimal places.
fn short_volts(volts: Volts) -> Text {
  exact = volts.text().without_trailing_zeros()
  if exact.size < brick_width - 1 { return "{exact}V" }
  if exact.size < brick_width { exact } else { "~{volts.to_int(:half_even)}" }
}

expect [short_volts(3.6), short_volts(345.6), short_volts(105.85)] == ["3.6V", "345.6", "~106"]
