// The distance between two spots. Each is a hexagonal tile, one pitch across its flats.
import ./design { Millimeters, Pitch }
import ./grid { Spot, halves_between }

// In claims, lengths are in hundredths of a millimeter, and are rounded down.
pub spec fn distance(pitch: Pitch, a: Spot, b: Spot) -> Int {
  distance_at(pitch, b.row - a.row, halves_between(a, b))
}

pub spec fn distance_at(pitch: Pitch, rows: Int, halves: Int) -> Int {
  length(pitch, least_twelfths(max(rows, -rows), max(halves, -halves)))
}

// The distance between two tiles is that from one's center to a hexagon of twice the size around
// the other's. Its square is a whole number of twelfths of a square pitch, so only the root is
// rounded, and that's rounded down.
pub fn measure(pitch: Pitch, rows: Int, halves: Int) -> Millimeters {
  proved require rows >= 0 and halves >= 0
  claim result.units == distance_at(pitch, rows, halves)

  twelfths = if rows == 0 {
    3 * (halves - 2).pow(2)  // Across the upright flats.
  } else if rows == halves {
    12 * (rows - 1).pow(2)  // Across the slanted flats.
  } else if rows < halves {
    3 * (halves - 2).pow(2) + (3 * rows - 2).pow(2)  // From a corner at the side.
  } else {
    3 * halves.pow(2) + (3 * rows - 4).pow(2)  // From the lowest corner.
  }

  prove twelfths == least_twelfths(rows, halves)
  square = pitch.units.pow(2) * twelfths / 12
  prove square == pitch.units * pitch.units * twelfths / 12
  proof root_is_greatest(square, square.isqrt() + 1)
  Millimeters.units(square.isqrt())
}

// `x` is in half pitches, and `y` is in thirds of the distance between rows.
pub spec data Vector { x: Int, y: Int }

// The square of a vector's length, in twelfths of a square pitch.
spec fn twelfths_of(x: Int, y: Int) -> Int { 3 * x * x + y * y }

// From a tile to one that's below it or to its right.
spec fn shortest_line(rows: Int, halves: Int) -> Vector {
  if rows == 0 { return Vector { x: halves - 2, y: 0 } }
  if rows == halves { return Vector { x: halves - 1, y: 3 * rows - 3 } }
  if rows < halves { return Vector { x: halves - 2, y: 3 * rows - 2 } }
  Vector { x: halves, y: 3 * rows - 4 }
}

spec fn least_twelfths(rows: Int, halves: Int) -> Int {
  opaque

  claim result >= 0

  line = shortest_line(rows, halves)
  twelfths_of(line.x, line.y)
}

spec fn length(pitch: Pitch, twelfths: Int) -> Int {
  opaque

  claim result >= 0

  root(pitch.units * pitch.units * twelfths / 12)
}

// The square root, rounded down, of a number of any size.
spec fn root(square: Int) -> Int {
  claim result >= 0 and square < (result + 1) * (result + 1)
  claim if square >= 0 { result * result <= square }

  if square <= 0 { return 0 }
  below = root(square - 1)
  if (below + 1) * (below + 1) <= square { below + 1 } else { below }
}

// The point that's `point / scale` from a tile's center is on that tile.
spec fn is_on_tile(point: Vector, scale: Int) -> Bool {
  (x, y) = (max(point.x, -point.x), max(point.y, -point.y))
  x <= scale and x + y <= 2 * scale
}

// No point of one tile is nearer than `distance` to any point of another, however fine the scale.
pub proof fn no_points_are_closer(
  pitch: Pitch,
  a: Spot,
  b: Spot,
  on_a: Vector,
  on_b: Vector,
  scale: Int,
) {
  require a != b, scale >= 1, is_on_tile(on_a, scale), is_on_tile(on_b, scale)

  spec x = halves_between(a, b) * scale + on_b.x - on_a.x
  spec y = 3 * (b.row - a.row) * scale + on_b.y - on_a.y
  spec claimed = distance(pitch, a, b)
  claim 12 * claimed * claimed * scale * scale <= pitch.units * pitch.units * twelfths_of(x, y)

  (rows, halves) = (b.row - a.row, halves_between(a, b))
  no_line_is_shorter(rows, halves, on_b.x - on_a.x, on_b.y - on_a.y, scale)
  length_is_rounded_down(
    pitch,
    least_twelfths(max(rows, -rows), max(halves, -halves)),
    twelfths_of(x, y),
    scale,
  )
}

// Tiles that are this many rows or half pitches apart are out of reach.
pub proof fn is_out_of_reach(pitch: Pitch, rows: Int, halves: Int, reach: Int) {
  require rows >= 0, reach >= 0

  spec is_far = max(rows, max(halves, -halves)) > 2 * (reach / pitch.units + 3)
  claim if is_far { distance_at(pitch, rows, halves) > reach }

  if not is_far { return }
  (pitches, across) = (reach / pitch.units + 1, max(halves, -halves))
  length_grows(pitch, 12 * pitches * pitches, least_twelfths(rows, across))
  length_of_whole_pitches(pitch, pitches)
}

// Moving a tile one step toward another, along a row or down to the next, takes it no farther away.
pub proof fn step_comes_closer(pitch: Pitch, rows: Int, halves: Int) {
  require rows >= 0, halves >= 0, (rows + halves) % 2 == 0, rows > 1 or halves > 2
  claim if halves > rows {
    distance_at(pitch, rows, halves - 2) <= distance_at(pitch, rows, halves)
  } else {
    distance_at(pitch, rows - 1, halves - 1) <= distance_at(pitch, rows, halves)
  }

  (down, across) = if halves > rows {
    (rows, halves - 2)
  } else {
    (rows - 1, max(halves - 1, 1 - halves))
  }

  length_grows(pitch, least_twelfths(down, across), least_twelfths(rows, halves))
}

proof fn no_line_is_shorter(rows: Int, halves: Int, x: Int, y: Int, scale: Int) {
  require scale >= 1, (rows + halves) % 2 == 0, rows != 0 or halves != 0
  require is_on_tile(Vector { x, y }, 2 * scale)
  decreases (if rows < 0 { 1 } else { 0 }) + (if halves < 0 { 1 } else { 0 })
  claim least_twelfths(max(rows, -rows), max(halves, -halves)) * scale * scale
    <= twelfths_of(halves * scale + x, 3 * rows * scale + y)

  if rows < 0 {
    no_line_is_shorter(-rows, halves, x, -y, scale)
  } else if halves < 0 {
    no_line_is_shorter(rows, -halves, -x, y, scale)
  } else {
    line = shortest_line(rows, halves)
    detour = Vector { x: (halves - line.x) * scale + x, y: (3 * rows - line.y) * scale + y }
    detour_adds_length(line, detour, scale)
  }
}

// Any other line is the shortest one plus a detour that doesn't point back along it.
proof fn detour_adds_length(line: Vector, detour: Vector, scale: Int) {
  require scale >= 1, line.x >= 0, line.y >= 0
  require line.y == 0 or detour.x + detour.y >= 0
  require 3 * line.x <= line.y or detour.x >= 0
  require 3 * line.x >= line.y or detour.y >= 0
  claim twelfths_of(line.x, line.y) * scale * scale
    <= twelfths_of(line.x * scale + detour.x, line.y * scale + detour.y)
}

proof fn length_is_rounded_down(pitch: Pitch, least: Int, actual: Int, scale: Int) {
  require least >= 0, scale >= 1, least * scale * scale <= actual
  claim 12 * length(pitch, least) * length(pitch, least) * scale * scale
    <= pitch.units * pitch.units * actual

  (area, found) = (pitch.units * pitch.units, length(pitch, least))
  mul_monotonic(12 * found * found, area * least, scale * scale)
}

proof fn length_grows(pitch: Pitch, fewer: Int, more: Int) {
  require 0 <= fewer <= more
  claim length(pitch, fewer) <= length(pitch, more)
}

proof fn length_of_whole_pitches(pitch: Pitch, pitches: Int) {
  require pitches >= 0
  claim length(pitch, 12 * pitches * pitches) >= pitches * pitch.units

  side = pitches * pitch.units
  root_is_greatest(side * side, side)
}

proof fn root_is_greatest(square: Int, side: Int) {
  require square >= 0, side >= 0
  claim (side <= root(square)) == (side * side <= square)
}
