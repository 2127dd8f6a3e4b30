// Reads an exported picture as a cutting machine would, in real millimeters. It shares no code with
// the program, and panics at any markup that it doesn't know, since that might move the metal.
import math { tau }

pub data Point { x: F64, y: F64 }

pub fn Point.distance_to(self, other: Point) -> F64 {
  ((@x - other.x).powi(2) + (@y - other.y).powi(2)).sqrt()
}

fn Point.angle_to(self, other: Point) -> F64 { (other.y - @y).atan2(other.x - @x) }

// `turn` is in radians, and is positive if it's clockwise on the sheet.
pub data Arc { center: Point, radius: F64, turn: F64 }

// One stretch of a cut, which is straight unless it has an arc.
pub data Cut { from: Point, to: Point, arc: Arc? = none }

// `part` runs from 0 at the start to 1 at the end.
pub fn Cut.point_at(self, part: F64) -> Point {
  arc = @arc else return Point {
    x: @from.x + (@to.x - @from.x) * part,
    y: @from.y + (@to.y - @from.y) * part,
  }

  angle = arc.center.angle_to(@from) + arc.turn * part
  Point { x: arc.center.x + arc.radius * angle.cos(), y: arc.center.y + arc.radius * angle.sin() }
}

pub fn Cut.distance_to(self, point: Point) -> F64 {
  part = if @arc is some(arc) {
    0.5 + short_turn(arc.center, @point_at(0.5), point) / arc.turn
  } else {
    (dx, dy) = (@to.x - @from.x, @to.y - @from.y)
    ((point.x - @from.x) * dx + (point.y - @from.y) * dy) / (dx * dx + dy * dy)
  }

  @point_at(part.clamp(0.0, 1.0)).distance_to(point)
}

fn short_turn(center: Point, from: Point, to: Point) -> F64 {
  turn = center.angle_to(to) - center.angle_to(from)
  turn - (turn / tau).round() * tau
}

// The shorter arc from one point to the other. If it's clockwise, its center is on the right.
fn arc_between(from: Point, to: Point, radius: F64, is_clockwise: Bool) -> Arc {
  chord = from.distance_to(to)
  if chord > 2.0 * radius { panic("an arc doesn't reach its end") }
  rise = (radius.powi(2) - (chord / 2.0).powi(2)).sqrt() / chord
  right = if is_clockwise { rise } else { -rise }
  center = Point {
    x: (from.x + to.x) / 2.0 - right * (to.y - from.y),
    y: (from.y + to.y) / 2.0 + right * (to.x - from.x),
  }

  Arc { center, radius, turn: short_turn(center, from, to) }
}

// A piece of metal, with the cuts around it and around its holes.
pub data Piece { cuts: List<Cut> }

// Points along every cut, in order.
pub fn Piece.edge_points(self) -> List<Point> {
  @cuts.flat_map(cut => [cut.from, cut.point_at(0.5)])
}

// Counts the cuts that cross a line to the right. An arc counts as its chord, so this is only right
// for a point that's not between the two.
pub fn Piece.covers(self, point: Point) -> Bool {
  crossings = @cuts.count(cut => {
    (from, to) = (cut.from, cut.to)
    (from.y > point.y) != (to.y > point.y)
      and point.x < from.x + (to.x - from.x) * (point.y - from.y) / (to.y - from.y)
  })

  crossings % 2 == 1
}

pub fn Piece.gap_to(self, other: Piece) -> F64 {
  min(least_distance(@cuts, other.edge_points()), least_distance(other.cuts, @edge_points()))
}

pub fn least_distance(cuts: [Cut], points: [Point]) -> F64 {
  var least = F64.infinity()
  for cut in cuts {
    for point in points { least = min(least, cut.distance_to(point)) }
  }

  least
}

pub data Circle { center: Point, radius: F64 }
pub data Label { at: Point, words: Text }

pub data Picture {
  width: F64 = 0.0,
  height: F64 = 0.0,
  pieces: List<Piece> = [],
  circles: List<Circle> = [],
  labels: List<Label> = [],
  lines: List<Cut> = [],
  dashed_lines: List<Cut> = [],
}

pub fn Picture.read(source: Str) -> Picture {
  var picture = Picture {}
  for line in source.lines() {
    tag = Tag.read(line)
    match tag.name {
      "svg" => (picture.width, picture.height) = tag.size_at_full_scale()
      "path" => picture.pieces.push(tag.piece())
      "circle" =>
        picture.circles.push(Circle { center: tag.point("cx", "cy"), radius: tag.number("r") })
      "text" => picture.labels.push(Label { at: tag.point("x", "y"), words: tag.words })
      "line" if tag.attributes.has("stroke-dasharray") => picture.dashed_lines.push(tag.line())
      "line" => picture.lines.push(tag.line())
      "rect" | "/svg" => {}
      else => panic("an unknown element: {line}")
    }
  }

  picture
}

// Each outline is one closed line, around a plate or a hole.
pub data CuttingFile { title: Text, width: F64, height: F64, outlines: List<List<Cut>> }

// The file may hold nothing but a title and closed black lines, 0.1 mm wide and with no fill.
pub fn CuttingFile.read(source: Str) -> CuttingFile {
  lines = source.lines()
  root = Tag.read(lines[0])
  expect root.name == "svg" and root.words == "" and lines.last() == "</svg>"
  expect root.attributes.keys() == ["xmlns", "width", "height", "viewBox"]
  expect root.attributes["xmlns"] == "http://www.w3.org/2000/svg"

  title = lines[1].strip_prefix("<title>")?.strip_suffix("</title>") else panic("there's no title")
  expect not title.contains("<")

  paths = lines[2..lines.size - 1].map(line => Tag.read(line))
  for path in paths {
    expect path.name == "path" and path.words == "" and path.attributes.size == 4
    expect ["fill", "stroke", "stroke-width"].map(key => path.attributes[key])
      == ["none", "black", "0.1"]
  }

  (width, height) = root.size_at_full_scale()
  CuttingFile { title, width, height, outlines: paths.flat_map(path => path.outlines()) }
}

// `left` and `right` are from the sheet's left edge.
pub data Bounds { left: F64, right: F64, width: F64, height: F64 }

// This goes by the ends of the cuts, so it's only right if no arc bulges past them all.
pub fn Bounds.of(cuts: [Cut]) -> Bounds {
  (xs, ys) = (cuts.map(cut => cut.from.x), cuts.map(cut => cut.from.y))
  ((left, right), (top, bottom)) = (range_of(xs), range_of(ys))
  Bounds { left, right, width: right - left, height: bottom - top }
}

fn range_of(values: [F64]) -> (F64, F64) {
  (some(least), some(most)) = (values.min(), values.max()) else panic("an outline is empty")
  (least, most)
}

// A file has three decimal places, so a length between two of its points can be this far off.
pub const rounding = 0.002

pub fn is_about(measured: F64, wanted: F64) -> Bool { (measured - wanted).abs() < rounding }

data Tag { name: Text, attributes: Map<Text, Text>, words: Text }

const known_attributes = """
  xmlns width height viewBox x y cx cy r x1 y1 x2 y2 d
  fill fill-opacity fill-rule stroke stroke-width stroke-dasharray font-family font-size text-anchor
  """

fn Tag.read(line: Str) -> Tag {
  (inside, some(rest)) = line.trim_prefix("<").cut('>') else panic("not an element: {line}")
  (name, written) = inside.cut(' ')
  var attributes = Map<Text, Text>()
  for pair in (written else "").split('"').list().chunks(2) {
    [before, value] = pair else continue
    key = before.trim().trim_suffix("=")
    if not known_attributes.words().has(key) { panic("an unknown attribute: {line}") }
    attributes[key] = value
  }

  Tag { name, attributes, words: rest.trim_suffix("</text>") }
}

fn number(word: Str) -> F64 { word.to_float() else panic("not a number: {word}") }

fn Tag.number(self, key: Str) -> F64 { number(@attributes[key]) }

fn Tag.point(self, x: Str, y: Str) -> Point { Point { x: @number(x), y: @number(y) } }

fn Tag.line(self) -> Cut { Cut { from: @point("x1", "y1"), to: @point("x2", "y2") } }

fn Tag.size_at_full_scale(self) -> (F64, F64) {
  ["0", "0", width, height] = @attributes["viewBox"].words().list() else panic("an odd viewBox")
  expect @attributes["width"] == "{width}mm" and @attributes["height"] == "{height}mm"
  (number(width), number(height))
}

fn Tag.piece(self) -> Piece {
  expect @attributes["fill-rule"] == "evenodd"
  Piece { cuts: @outlines().flat_map(cuts => cuts) }
}

fn Tag.outlines(self) -> List<List<Cut>> {
  rims = @attributes["d"].strip_suffix("Z") else panic("a path isn't closed")
  rims.split('Z').map(rim => cuts_around(rim))
}

fn cuts_around(rim: Str) -> List<Cut> {
  words = rim.words().list()
  ["M", start_x, start_y, ..] = words else panic("a rim has no start: {rim}")
  start = Point { x: number(start_x), y: number(start_y) }
  var cuts = List<Cut>(), from = start, done = 3
  while done < words.size {
    (cut, size) = match words[done..] {
      ["L", x, y, ..] => (Cut { from, to: Point { x: number(x), y: number(y) } }, 3)
      ["A", radius, other_radius, "0", "0", sweep, x, y, ..] if radius == other_radius => {
        to = Point { x: number(x), y: number(y) }
        (Cut { from, to, arc: arc_between(from, to, number(radius), sweep == "1") }, 8)
      }
      else => panic("an unknown command: {rim}")
    }

    from = cut.to
    done += size
    cuts.push(cut)
  }

  cuts + [Cut { from, to: start }]
}
