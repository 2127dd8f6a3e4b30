// Puts each plate's voltage on the board, where it doesn't hide a warning.
import extra/tui { Style }
import /src/design { Volts }
import /src/grid { Direction, Spot }
import /src/layout { PlateId }
import ./canvas { Canvas, Warning }
import ./scene { Scene }
import ./window { Window, brick_width }

const upward = [Direction.north_west, Direction.north_east]
const downward = [Direction.south_west, Direction.south_east]

// A plate's voltage, on the line of the wall above or below one of its spots.
// `middle` is the column of that spot's pole.
data Label { text: Text, spot: Spot, is_below: Bool, middle: Int, y: Int }

fn Label.new(text: Str, window: Window, spot: Spot, is_below: Bool) -> Label {
  y = window.y(if is_below { spot.row + 1 } else { spot.row })
  Label { text, spot, is_below, middle: window.x(spot.across()), y }
}

fn Label.left(self) -> Int { @middle - @text.size / 2 }

fn Label.right(self) -> Int { @left() + @text.size - 1 }

fn Label.covers_any(self, left: Int, right: Int, y: Int) -> Bool {
  @y == y and @left() <= right and left <= @right()
}

// Labels each plate in view. Every label starts in its usual place, which no other wants, and only
// moves to one that's free. So none is ever crowded out.
pub fn draw_labels(edit canvas: Canvas, scene: Scene) {
  var visible = Map<PlateId, List<Spot>>()
  for spot in scene.window.block().spots() {
    if scene.plate_at(spot) is some(id) { visible.get_or_insert(id, []).push(spot) }
  }

  var labels = visible.map((id, spots) => usual_label(scene, id, spots))
  for index, id in visible.keys() {
    if not hidden_by(labels[index], canvas).is_empty() {
      places = places_for(labels[index].text, scene, id, visible[id])
      labels[index] = clearest_place(labels[index], places, labels, canvas)
    }

    label = labels[index]
    put_label(edit canvas, label, label_style(scene, id, label), labels)
  }
}

// The best place is between two of the plate's own rows, and the next best is in a wall that no
// other plate shares.
fn usual_label(scene: Scene, id: PlateId, spots: [Spot]) -> Label {
  text = if scene.state.review.volts(id) is some(volts) { short_volts(volts) } else { "?V" }
  inner = spots.first_where(spot => plates_beside(scene, spot, upward).all(other => other == id))
  if inner is some(spot) { return Label(text, scene.window, spot, is_below: false) }
  for (is_below, directions) in [(false, upward), (true, downward)] {
    free =
      spots.first_where(spot => plates_beside(scene, spot, directions).all(other => other is none))
    if free is some(spot) { return Label(text, scene.window, spot, is_below) }
  }

  Label(text, scene.window, spots[0], is_below: false)
}

// The text above and below each of its plate's spots. It can't go wholly along the top of another
// plate, where it would be read as that one's.
fn places_for(text: Str, scene: Scene, id: PlateId, spots: [Spot]) -> List<Label> {
  below = spots.filter(spot => {
    under = plates_beside(scene, spot, downward)
    under[0] != under[1] or under[0] is none or under[0] == id
  })

  spots.map(spot => Label(text, scene.window, spot, is_below: false))
    + below.map(spot => Label(text, scene.window, spot, is_below: true))
}

// Moves a label to the place where it hides the fewest warnings, and touches no other label. In a
// tie, it stays where it is.
fn clearest_place(label: Label, places: [Label], labels: [Label], canvas: Canvas) -> Label {
  free = places.filter(place => {
    (left, right, y) = (place.left(), place.right(), place.y)
    y < canvas.frame.rows and not labels.any(other => other.covers_any(left - 1, right + 1, y))
  })

  ([label] + free).min_by(place => hidden_by(place, canvas).size) else panic("it isn't empty")
}

// Draws a label, and right beside it, the shape of each warning that it hides.
fn put_label(edit canvas: Canvas, label: Label, style: Style, labels: [Label]) {
  hidden = hidden_by(label, canvas)
  canvas.cover(label.left(), label.y, label.text, style)
  for (column, warning) in hidden {
    room = places_beside(label, column).first_where(((x, y)) => {
      x < canvas.frame.columns
        and not (canvas.warning_at(x, y) is some(other) and other.wall != warning.wall)
        and not labels.any(each => each.covers_any(x, x, y))
    })

    // Below a million volts, a label lies along just two sides of its spot, so it hides at most two
    // warnings. Nothing else takes the two places by that spot's pole. So there's room unless the
    // frame is too narrow for even one spot.
    if room is some((x, y)) { canvas.put_wall(x, y, warning) }
  }
}

// The warnings that a label covers, each with a column where it does, unless they still show as
// their line leaves the label. A line may skip one column there, to turn a corner.
fn hidden_by(label: Label, canvas: Canvas) -> List<(Int, Warning)> {
  var covered = List<(Int, Warning)>(), showing = List<Warning>()
  for y in label.y - 1..=label.y + 1 {
    for x in label.left() - 2..=label.right() + 2 {
      warning = canvas.warning_at(x, y) else continue
      if label.covers_any(x, x, y) { covered.push((x, warning)) } else { showing.push(warning) }
    }
  }

  covered.dedup_by(((_, warning)) => warning)
  covered.filter(((_, warning)) => not showing.has(warning))
}

// Where a shape that's hidden at column `x` can go: at the label's nearer end, or else its other.
// Each end may have the next label's shape, so the last resort is either side of the spot's pole.
fn places_beside(label: Label, x: Int) -> [(Int, Int); 4] {
  (before, after, y) = (label.left() - 1, label.right() + 1, label.y)
  (middle, pole_y) = (label.middle, if label.is_below { y - 1 } else { y + 1 })
  (near, far) = if x < middle { (before, after) } else { (after, before) }
  [(near, y), (far, y), (middle - 1, pole_y), (middle + 1, pole_y)]
}

// A label in a wall that's a warning takes on its colors.
fn label_style(scene: Scene, id: PlateId, label: Label) -> Style {
  covered = plates_beside(scene, label.spot, if label.is_below { downward } else { upward })
    .filter_map(other => scene.warning_between(id, other)?.wall)
    .max_by(wall => Int(wall))
  covered?.style else Style { ..scene.plate_style(id), bold: true }
}

fn plates_beside(scene: Scene, spot: Spot, directions: [Direction]) -> List<PlateId?> {
  directions.map(direction => scene.plate_at(try spot.neighbor(direction)))
}

// A voltage in the width of one brick. It loses its V first, and then its decimal places.
pub fn short_volts(volts: Volts) -> Text {
  exact = volts.text().without_trailing_zeros()
  if exact.size < brick_width - 1 { return "{exact}V" }
  if exact.size < brick_width { exact } else { "~{volts.to_int(:half_even)}" }
}

expect [short_volts(3.6), short_volts(345.6), short_volts(105.85)] == ["3.6V", "345.6", "~106"]
