// One face as an SVG picture or cutting file, at full scale. Each face is drawn as someone who
// works on it sees it, so the bottom is mirrored from left to right.
import markup
import ./design { format_length, format_volts }
import ./face { Plate }
import ./grid { Spot }
import ./layout { Layout, PlateId, Side }
import ./outline { Corner, Point }
import ./report
import ./review { Review }
import ./taps { Tap }

// These are in pitches, so a picture looks the same for any size of cell.
const margin = 0.8
const heading_height = 1.9
const least_width = 9.0
const cell_radius = 0.45

const alarm_color = "#c62828"

// `width` and `height` are the module's, in millimeters.
data Sheet { side: Side, extent: Spot, pitch: F64, width: F64, height: F64 }

fn Sheet.of(drawn: Layout, side: Side) -> Sheet {
  extent = drawn.extent()
  pitch = F64(drawn.design.pitch)
  bottom = outline.center(extent, pitch).y + outline.tile_radius(pitch)
  Sheet { side, extent, pitch, width: (F64(extent.column) + 0.5) * pitch, height: bottom }
}

// The whole sheet's width and height, with its margins and heading.
fn Sheet.size(self) -> (Text, Text) {
  width = max(@width, least_width * @pitch) + 2.0 * margin * @pitch
  (mm(width), mm(@height + (heading_height + margin) * @pitch))
}

pub fn picture(found: Review, side: Side, name: Str) -> Text {
  sheet = Sheet.of(found.layout, side)
  plates = found.layout.plate_ids().filter(id => id.side == side)
  cells = found.layout.cells.keys().sorted()
  shapes = cells.map(spot => sheet.can(spot)) + plates.map(id => sheet.plate(found, id))
  marks = cells.map(spot => sheet.pole(found, spot))
    + sheet.narrow_gaps(found)
    + found.overloaded_joins(side).map(((here, there)) => sheet.dashes(here, there))
    + plates.map(id => sheet.plate_label(found, id))
    + found.taps.filter(tap => tap.plate.side == side).map(tap => sheet.tap(tap))
    + found.layout.lugs(side).map(spot => sheet.lug(spot))
  words = sheet.heading(found, name) + sheet.rulers()

  (width, height) = sheet.size()
  picture: Html = """
    <svg xmlns="http://www.w3.org/2000/svg" width="{width}mm" height="{height}mm" viewBox="0 0 {width} {height}" font-family="sans-serif">
    <rect width="{width}" height="{height}" fill="white"/>
    {shapes}{marks}{words}</svg>

    """
  picture.xml()
}

// Just the plates' edges, where the picture has them, since a cutter follows all that's drawn. So
// the verdict goes in the title, which isn't drawn.
pub fn cutting_file(found: Review, side: Side) -> Text {
  // Each of the face's plates is drawn once.
  claim Sheet.edges.calls.size == found.layout.face(side).plates.size
  claim every plate in found.layout.face(side).plates { Sheet.edges(_, plate) called }

  sheet = Sheet.of(found.layout, side)
  edges = found.layout.face(side).plates.map(plate => sheet.edges(plate))
  (width, height) = sheet.size()
  file: Html = """
    <svg xmlns="http://www.w3.org/2000/svg" width="{width}mm" height="{height}mm" viewBox="0 0 {width} {height}">
    <title>{verdict_line(found)}</title>
    {edges}</svg>

    """
  file.xml()
}

fn verdict_line(found: Review) -> Text {
  "{found.verdict()}: {report.cell_count(found)}, {found.pack()}"
}

fn mm(length: F64) -> Text { length.to_fixed(3) }

// Where a point of the module is on the sheet.
fn Sheet.place(self, point: Point) -> Point {
  x = if @side is :top { point.x } else { @width - point.x }
  Point { x: x + margin * @pitch, y: point.y + heading_height * @pitch }
}

// A point that's `drop` pitches below the center of a spot.
fn Sheet.below(self, spot: Spot, drop: F64 = 0.0) -> Point {
  at = @place(outline.center(spot, @pitch))
  Point { ..at, y: at.y + drop * @pitch }
}

fn Sheet.text(
  self,
  at: Point,
  words: Str,
  size: F64,
  color: Str = "black",
  anchor: Str = "middle",
) -> Html {
  """
    <text x="{mm(at.x)}" y="{mm(at.y)}" font-size="{mm(size * @pitch)}" fill="{color}" text-anchor="{anchor}">{words}</text>

    """
}

fn Sheet.can(self, spot: Spot) -> Html {
  at = @below(spot)
  """
    <circle cx="{mm(at.x)}" cy="{mm(at.y)}" r="{mm(cell_radius * @pitch)}" fill="#c4c4c4"/>

    """
}

fn Sheet.pole(self, found: Review, spot: Spot) -> Html {
  is_positive = found.layout.cells[spot].positive_side == @side
  @text(@below(spot, 0.1), if is_positive { "+" } else { "−" }, 0.32)
}

// Plates go from blue at the negative terminal to orange at the positive one.
const plate_colors: [Str; 6] = ["#7fb2f0", "#7fd4e0", "#8fdcae", "#cfe484", "#f6d46e", "#f8a968"]

fn Sheet.plate(self, found: Review, id: PlateId) -> Html {
  path = @plate_path(found.layout.plate(id))
  color: Str = if found.shade(id, plate_colors.size) is some(shade) {
    plate_colors[shade]
  } else {
    "#e6e6e6"
  }

  """
    <path d="{path}" fill="{color}" fill-opacity="0.7" fill-rule="evenodd" stroke="black" stroke-width="0.1"/>

    """
}

fn Sheet.edges(self, plate: Plate) -> Html {
  """
    <path d="{@plate_path(plate)}" fill="none" stroke="black" stroke-width="0.1"/>

    """
}

fn Sheet.plate_path(self, plate: Plate) -> Text {
  outline.rims(plate, @pitch).map(rim => @rim_path(rim, F64(plate.setback))).join(" ")
}

fn Sheet.rim_path(self, rim: [Corner], setback: F64) -> Text {
  sweep = if @side is :top { 0 } else { 1 }
  steps = rim.map(corner => match corner {
    :sharp(tip) => @coordinates(tip)
    :rounded(from, to) =>
      "{@coordinates(from)} A {mm(setback)} {mm(setback)} 0 0 {sweep} {@coordinates(to)}"
  })

  "M {steps.join(" L ")} Z"
}

fn Sheet.coordinates(self, point: Point) -> Text {
  at = @place(point)
  "{mm(at.x)} {mm(at.y)}"
}

fn Sheet.plate_label(self, found: Review, id: PlateId) -> Html {
  volts = if found.volts(id) is some(known) { format_volts(known) } else { "? V" }
  @text(@below(found.layout.plate(id).spots[0], -0.16), "{id} {volts}", 0.13)
}

fn Sheet.tap(self, tap: Tap) -> Html {
  @text(@below(tap.spot, 0.3), "◆ {tap.name()}", 0.14, "#4a148c")
}

fn Sheet.lug(self, spot: Spot) -> Html { @text(@below(spot, -0.31), "■ lug", 0.14, "#0d47a1") }

// A bar across each gap that fails.
fn Sheet.narrow_gaps(self, found: Review) -> List<Html> {
  found.clearances
    .filter(each => each.pair.first.side == @side and each.is_violation())
    .map(each => @bar(each.pair.spots.0, each.pair.spots.1))
}

fn Sheet.bar(self, here: Spot, there: Spot) -> Html {
  (a, b) = (@below(here), @below(there))
  (from, to) = (between(a, b, 0.3), between(a, b, 0.7))
  """
    <line x1="{mm(from.x)}" y1="{mm(from.y)}" x2="{mm(to.x)}" y2="{mm(to.y)}" stroke="{alarm_color}" stroke-width="{mm(0.12 * @pitch)}"/>

    """
}

// A dashed line along the side that two spots share.
fn Sheet.dashes(self, here: Spot, there: Spot) -> Html {
  (a, b) = (@below(here), @below(there))
  middle = between(a, b, 0.5)
  half_side = outline.tile_radius(1.0) / 2.0
  (dx, dy) = ((a.y - b.y) * half_side, (b.x - a.x) * half_side)
  """
    <line x1="{mm(middle.x - dx)}" y1="{mm(middle.y - dy)}" x2="{mm(middle.x + dx)}" y2="{mm(middle.y + dy)}" stroke="{alarm_color}" stroke-width="{mm(0.06 * @pitch)}" stroke-dasharray="{mm(0.065 * @pitch)}"/>

    """
}

fn between(a: Point, b: Point, part: F64) -> Point {
  Point { x: a.x + (b.x - a.x) * part, y: a.y + (b.y - a.y) * part }
}

fn Sheet.heading(self, found: Review, name: Str) -> List<Html> {
  view = if @side is :top {
    "top face, seen from above"
  } else {
    "bottom face, seen from below (columns run from right to left)"
  }

  key = "Scale 1:1, pitch {format_length(found.layout.design.pitch)}. ◆ is a measuring tap. A red bar is a gap that fails."
  var basis = report.current_basis(found)
  if found.loads is not none { basis.add(". A dashed red line is a neck that fails.") }
  x = margin * @pitch
  [
    @text(Point { x, y: 0.5 * @pitch }, "{name}: {view}", 0.22, anchor: "start"),
    @text(
      Point { x, y: 0.85 * @pitch },
      verdict_line(found),
      0.22,
      if found.passes { "#1b5e20" } else { alarm_color },
      "start",
    ),
    @text(Point { x, y: 1.15 * @pitch }, key, 0.16, anchor: "start"),
    @text(Point { x, y: 1.4 * @pitch }, basis, 0.16, anchor: "start"),
  ]
}

fn Sheet.rulers(self) -> List<Html> {
  var labels = List<Html>()
  for column in 1..=@extent.column {
    labels.push(@text(@below(Spot { row: 1, column }, -0.7), "c{column}", 0.16, "#555555"))
  }

  for row in 1..=@extent.row {
    at = Point { ..@below(Spot { row, column: 1 }, 0.05), x: margin * @pitch / 2.0 }
    labels.push(@text(at, "r{row}", 0.16, "#555555"))
  }

  labels
}
