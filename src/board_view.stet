// Draws one face of the module in characters. Both faces are seen from above, so that they line up.
import extra/tui { Frame, Style }
import ./app { App }
import ./board/canvas { Canvas, Wall, Warning, alarm }
import ./board/scene { Scene }
import ./board/window { Window, brick_width, half_width, left_margin }
import ./design { Volts }
import ./grid { Direction, Spot }
import ./layout { PlateId, Side }

pub fn draw(edit frame: Frame, state: App, side: Side) {
  window = Window.around(state.cursor, state.layout().extent(), frame)
  draw_rulers(edit frame, window)
  scene = Scene.of(state, side, window)

  // The canvas has the frame until the end, which saves copying it.
  var canvas = Canvas(replace(edit frame, Frame.new((0, 0))))
  draw_walls(edit canvas, scene)
  draw_spots(edit canvas.frame, scene)
  draw_narrow_necks(edit canvas, scene)
  draw_labels(edit canvas, scene)
  flag_problems(edit canvas.frame, scene)
  frame = canvas.frame
}

fn draw_rulers(edit frame: Frame, window: Window) {
  style = Style { dim: true }
  for column in window.first.column..=window.last.column {
    frame.put(window.x(2 * column - 1), 0, "{column}", style)
  }

  for row in window.first.row..=window.last.row {
    frame.put(0, window.y(row) + 1, "{row}".pad_start(left_margin), style)
  }
}

table junction(up: Bool, down: Bool, left: Bool, right: Bool) -> Str {
  true  | true  | true  | true  => "┼"
  true  | true  | true  | false => "┤"
  true  | true  | false | true  => "├"
  true  | false | true  | true  => "┴"
  false | true  | true  | true  => "┬"
  true  | false | true  | false => "╯"
  true  | false | false | true  => "╰"
  false | true  | true  | false => "╮"
  false | true  | false | true  => "╭"
  false | false | true  | true  => "─"
  _     | _     | _     | _     => " "
}

// Draws a wall wherever a plate ends. Each turn of the loop takes the point where four half bricks
// meet, and draws it with what lies below it and to its right.
fn draw_walls(edit canvas: Canvas, scene: Scene) {
  window = scene.window
  for row in window.first.row..=window.last.row + 1 {
    for across in 2 * window.first.column - 2..=2 * window.last.column + 1 {
      above_left = plate_covering(scene, row - 1, across)
      above = plate_covering(scene, row - 1, across + 1)
      below_left = plate_covering(scene, row, across)
      below = plate_covering(scene, row, across + 1)
      (x, y) = (window.x(across), window.y(row))

      fill = scene.plate_style(below)
      canvas.frame.put(x, y, " ".repeat(half_width), fill)
      if row <= window.last.row { canvas.frame.put(x, y + 1, " ".repeat(half_width), fill) }

      corner =
        junction(above_left != above, below_left != below, above_left != below_left, above != below)
      if corner != " " { canvas.frame.put(x, y, corner, Style {}) }
      if above != below {
        first = if corner == Wall.plain.level { x } else { x + 1 }
        for column in first..x + half_width {
          canvas.put_wall(column, y, scene.warning_between(above, below))
        }
      }

      if below_left != below and row <= window.last.row {
        canvas.put_wall(x, y + 1, scene.warning_between(below_left, below), is_upright: true)
      }
    }
  }
}

fn plate_covering(scene: Scene, row: Int, across: Int) -> PlateId? {
  scene.plate_at(try Spot.covering(row, across))
}

fn draw_spots(edit frame: Frame, scene: Scene) {
  in_view = scene.window.block()
  lugs = Set.of(scene.state.layout().lugs(scene.side).filter(lug => in_view.has(lug)))
  for spot in in_view.spots() { draw_spot(edit frame, scene, spot, lugs.has(spot)) }
}

fn draw_spot(edit frame: Frame, scene: Scene, spot: Spot, has_lug: Bool) {
  Scene { state, side, window, .. } = scene
  orientation = state.layout().cells.get(spot)
  pole: Str = match orientation {
    some(cell) => if cell.positive_side == side { "+" } else { "-" }
    none => "·"
  }

  end = if has_lug { "[{pole}]" } else if orientation is none { " {pole} " } else { "({pole})" }
  plate = scene.plate_at(spot)
  is_selected = side == state.side and state.selection().has(spot)
  style = Style {
    ..scene.plate_style(plate),
    bold: has_lug,
    dim: orientation is none and not has_lug,
    reverse: is_selected,
  }

  before = if spot == state.cursor { ">" } else { " " }
  after = if plate is some(id) and state.review.tap_on(id)?.spot == spot { "◆" } else { " " }
  frame.put(window.x(spot.across()) - 2, window.y(spot.row) + 1, "{before}{end}{after}", style)
}

// A dashed line runs across the metal, where a wall would be if the plate were cut there.
fn draw_narrow_necks(edit canvas: Canvas, scene: Scene) {
  window = scene.window
  for (here, there) in scene.state.review.overloaded_joins(scene.side) {
    if not window.block().has(here) and not window.block().has(there) { continue }
    plate = scene.plate_at(here) else panic("a join is on a plate")
    warning = Warning { wall: :narrow_neck, plates: (plate, plate) }
    (left, y) = (min(here.across(), there.across()), window.y(there.row))
    if here.row == there.row {
      canvas.put_wall(window.x(left + 1), y + 1, warning, is_upright: true)
    } else {
      for x in window.x(left) + 1..window.x(left + 1) { canvas.put_wall(x, y, warning) }
    }
  }
}

fn flag_problems(edit frame: Frame, scene: Scene) {
  Scene { state, side, window, .. } = scene
  for index, each in state.review.problems {
    is_flagged = each.kind.is_always_flagged or index == state.shown_problem
    if not is_flagged or each.side == side.other() { continue }
    for spot in each.spots.filter(spot => window.block().has(spot)) {
      frame.put(window.x(spot.across()) + 2, window.y(spot.row) + 1, "!", alarm)
    }
  }
}

const upward = [Direction.north_west, Direction.north_east]
const downward = [Direction.south_west, Direction.south_east]

// A plate's voltage, on the line of the wall above or below one of its spots.
// `middle` is the column of that spot's pole.
data Label { text: Text, spot: Spot, is_below: Bool, middle: Int, y: Int }

fn Label.new(text: Str, window: Window, spot: Spot, is_below: Bool) -> Label {
  y = window.y(if is_below { spot.row + 1 } else { spot.row })
  Label { text, spot, is_below, middle: window.x(spot.across()), y }
}

fn Label.left(self) -> Int { @middle - @text.size / 2 }

fn Label.right(self) -> Int { @left() + @text.size - 1 }

fn Label.covers_any(self, left: Int, right: Int, y: Int) -> Bool {
  @y == y and @left() <= right and left <= @right()
}

// Labels each plate in view. Every label starts in its usual place, which no other wants, and only
// moves to one that's free. So none is ever crowded out.
fn draw_labels(edit canvas: Canvas, scene: Scene) {
  var visible = Map<PlateId, List<Spot>>()
  for spot in scene.window.block().spots() {
    if scene.plate_at(spot) is some(id) { visible.get_or_insert(id, []).push(spot) }
  }

  var labels = visible.map((id, spots) => usual_label(scene, id, spots))
  for index, id in visible.keys() {
    if not hidden_by(labels[index], canvas).is_empty() {
      places = places_for(labels[index].text, scene, id, visible[id])
      labels[index] = clearest_place(labels[index], places, labels, canvas)
    }

    label = labels[index]
    put_label(edit canvas, label, label_style(scene, id, label), labels)
  }
}

// The best place is between two of the plate's own rows, and the next best is in a wall that no
// other plate shares.
fn usual_label(scene: Scene, id: PlateId, spots: [Spot]) -> Label {
  text = if scene.state.review.volts(id) is some(volts) { short_volts(volts) } else { "?V" }
  inner = spots.first_where(spot => plates_beside(scene, spot, upward).all(other => other == id))
  if inner is some(spot) { return Label(text, scene.window, spot, is_below: false) }
  for (is_below, directions) in [(false, upward), (true, downward)] {
    free =
      spots.first_where(spot => plates_beside(scene, spot, directions).all(other => other is none))
    if free is some(spot) { return Label(text, scene.window, spot, is_below) }
  }

  Label(text, scene.window, spots[0], is_below: false)
}

// The text above and below each of its plate's spots. It can't go wholly along the top of another
// plate, where it would be read as that one's.
fn places_for(text: Str, scene: Scene, id: PlateId, spots: [Spot]) -> List<Label> {
  below = spots.filter(spot => {
    under = plates_beside(scene, spot, downward)
    under[0] != under[1] or under[0] is none or under[0] == id
  })

  spots.map(spot => Label(text, scene.window, spot, is_below: false))
    + below.map(spot => Label(text, scene.window, spot, is_below: true))
}

// Moves a label to the place where it hides the fewest warnings, and touches no other label. In a
// tie, it stays where it is.
fn clearest_place(label: Label, places: [Label], labels: [Label], canvas: Canvas) -> Label {
  free = places.filter(place => {
    (left, right, y) = (place.left(), place.right(), place.y)
    y < canvas.frame.rows and not labels.any(other => other.covers_any(left - 1, right + 1, y))
  })

  ([label] + free).min_by(place => hidden_by(place, canvas).size) else panic("it isn't empty")
}

// Draws a label, and right beside it, the shape of each warning that it hides.
fn put_label(edit canvas: Canvas, label: Label, style: Style, labels: [Label]) {
  hidden = hidden_by(label, canvas)
  canvas.cover(label.left(), label.y, label.text, style)
  for (column, warning) in hidden {
    room = places_beside(label, column).first_where(((x, y)) => {
      x < canvas.frame.columns
        and not (canvas.warning_at(x, y) is some(other) and other.wall != warning.wall)
        and not labels.any(each => each.covers_any(x, x, y))
    })

    // Below a million volts, a label lies along just two sides of its spot, so it hides at most two
    // warnings. Nothing else takes the two places by that spot's pole. So there's room unless the
    // frame is too narrow for even one spot.
    if room is some((x, y)) { canvas.put_wall(x, y, warning) }
  }
}

// The warnings that a label covers, each with a column where it does, unless they still show as
// their line leaves the label. A line may skip one column there, to turn a corner.
fn hidden_by(label: Label, canvas: Canvas) -> List<(Int, Warning)> {
  var covered = List<(Int, Warning)>(), showing = List<Warning>()
  for y in label.y - 1..=label.y + 1 {
    for x in label.left() - 2..=label.right() + 2 {
      warning = canvas.warning_at(x, y) else continue
      if label.covers_any(x, x, y) { covered.push((x, warning)) } else { showing.push(warning) }
    }
  }

  covered.dedup_by(((_, warning)) => warning)
  covered.filter(((_, warning)) => not showing.has(warning))
}

// Where a shape that's hidden at column `x` can go: at the label's nearer end, or else its other.
// Each end may have the next label's shape, so the last resort is either side of the spot's pole.
fn places_beside(label: Label, x: Int) -> [(Int, Int); 4] {
  (before, after, y) = (label.left() - 1, label.right() + 1, label.y)
  (middle, pole_y) = (label.middle, if label.is_below { y - 1 } else { y + 1 })
  (near, far) = if x < middle { (before, after) } else { (after, before) }
  [(near, y), (far, y), (middle - 1, pole_y), (middle + 1, pole_y)]
}

// A label in a wall that's a warning takes on its colors.
fn label_style(scene: Scene, id: PlateId, label: Label) -> Style {
  covered = plates_beside(scene, label.spot, if label.is_below { downward } else { upward })
    .filter_map(other => scene.warning_between(id, other)?.wall)
    .max_by(wall => Int(wall))
  covered?.style else Style { ..scene.plate_style(id), bold: true }
}

fn plates_beside(scene: Scene, spot: Spot, directions: [Direction]) -> List<PlateId?> {
  directions.map(direction => scene.plate_at(try spot.neighbor(direction)))
}

// A voltage in the width of one brick. It loses its V first, and then its decimal places.
fn short_volts(volts: Volts) -> Text {
  exact = volts.text().without_trailing_zeros()
  if exact.size < brick_width - 1 { return "{exact}V" }
  if exact.size < brick_width { exact } else { "~{volts.to_int(:half_even)}" }
}

expect [short_volts(3.6), short_volts(345.6), short_volts(105.85)] == ["3.6V", "345.6", "~106"]
