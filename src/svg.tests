import math { pi }
import ./cutter { Bounds, Cut, CuttingFile, Picture, Piece, is_about, rounding }
import ./design { Design, Millimeters }
import ./sketch { Doodle, bolted_module, example_module, folded_pack, good_pack, review_of, sketch }
import ./spacing_table { SpacingTable }

fn picture_of(drawn: Layout, side: Side) -> Text { picture(review_of(drawn), side, "a<b") }

// The text between the tags of each label, from left to right.
fn labels(source: Str, wanted: fn(Str) -> Bool) -> List<Text> {
  var found = List<(F64, Text)>()
  for line in source.lines() {
    rest = line.strip_prefix(`<text x="`) else continue
    words = (rest.cut('>').1 else "").trim_suffix("</text>")
    if wanted(words) {
      found.push((rest.cut('"').0.to_float() else panic("x is a number"), words))
    }
  }

  found.sorted_by(each => each.0).map(each => each.1)
}

test "each face has every cell, its own plates and taps, the count and the verdict" {
  (top, bottom) = (picture_of(good_pack(), :top), picture_of(good_pack(), :bottom))
  for source in [top, bottom] {
    expect source.count("<circle") == 12 and source.contains("a&lt;b")
    expect source.contains("PASS: 12 cells (6 upright, 6 flipped), 4S3P, 14.4 V")
  }

  expect top.count("<path") == 2 and bottom.count("<path") == 3
  expect labels(top, words => words.starts_with("T")) == ["T1 3.6 V", "T2 10.8 V"]
  expect labels(top, words => words.starts_with("◆")) == ["◆ V1", "◆ V3"]
}

test "the bottom face is mirrored, and shows the other ends" {
  expect labels(picture_of(good_pack(), :bottom), words => words.starts_with("B"))
    == ["B3 14.4 V", "B2 7.2 V", "B1 0 V"]

  drawn = sketch("++-", "", "")
  expect labels(picture_of(drawn, :top), words => words == "+" or words == "−") == ["+", "+", "−"]
  expect labels(picture_of(drawn, :bottom), words => words == "+" or words == "−")
    == ["+", "−", "−"]
}

test "a gap that fails is marked on its own face, and both faces say FAIL" {
  var drawn = folded_pack()
  drawn.set_spacing(SpacingTable.parse("21.6, 1; 30, 2"))
  (top, bottom) = (picture_of(drawn, :top), picture_of(drawn, :bottom))
  expect top.count("<line") == 0 and bottom.count("<line") == 1
  expect top.contains("FAIL") and bottom.contains("FAIL")
}

test "both faces say what current was judged by, or that it wasn't" {
  side = each(Side.all)
  expect picture_of(example_module(), side).contains(">Current not checked<")

  var drawn = bolted_module(60)
  expect picture_of(drawn, side).contains(">Peak current 60 A, plate rating 5 A/mm. A dashed")
  drawn.flip_cells([Spot { row: 1, column: 1 }])
  expect picture_of(drawn, side).contains("5 A/mm. Current not judged<")
}

test "a neck is marked on its own face, and only if it fails" {
  (peak, side) = (each<design.PeakCurrent>(57.7, 57.71), each(Side.all))
  expect Picture.read(picture_of(bolted_module(peak), side)).dashed_lines.size
    == if peak > 57.7 and side is :bottom { 1 } else { 0 }
}

// The rest of this file measures the pictures and cutting files, since plates are cut from them.

fn cutting_file_of(drawn: Layout, side: Side) -> CuttingFile {
  CuttingFile.read(cutting_file(review_of(drawn), side))
}

// A picture, with where the grid lies on it. `origin` is worked out from the cells that it shows.
data Measured { picture: Picture, side: Side, pitch: F64, origin: cutter.Point }

fn Measured.of(drawn: Layout, side: Side) -> Measured {
  var sheet = Measured {
    picture: Picture.read(picture_of(drawn, side)),
    side,
    pitch: F64(drawn.design.pitch),
    origin: cutter.Point { x: 0.0, y: 0.0 },
  }

  shown = average(sheet.picture.circles.map(circle => circle.center))
  wanted = average(drawn.cells.keys().map(spot => sheet.center(spot)))
  sheet.origin = cutter.Point { x: shown.x - wanted.x, y: shown.y - wanted.y }
  sheet
}

fn average(points: [cutter.Point]) -> cutter.Point {
  count = F64(points.size)
  cutter.Point { x: points.sum(point => point.x) / count, y: points.sum(point => point.y) / count }
}

fn Measured.center(self, spot: Spot) -> cutter.Point {
  columns = F64(spot.column) + if spot.row % 2 == 0 { 0.5 } else { 0.0 }
  cutter.Point {
    x: @origin.x + @pitch * if @side is :top { columns } else { -columns },
    y: @origin.y + @pitch * F64(spot.row) * F64(3).sqrt() / 2.0,
  }
}

// The point that's this many pitches from a spot's center, at an angle in twelfths of a turn.
fn Measured.around(self, spot: Spot, twelfths: Int, pitches: F64) -> cutter.Point {
  (center, angle, length) = (@center(spot), F64(twelfths) * pi / 6.0, pitches * @pitch)
  cutter.Point { x: center.x + length * angle.cos(), y: center.y + length * angle.sin() }
}

fn Measured.is_near(self, point: cutter.Point, spot: Spot) -> Bool {
  point.distance_to(@center(spot)) < @pitch / 2.0
}

// The sides of these spots' hexagons that no two of them share.
fn Measured.border(self, spots: [Spot]) -> Piece {
  to_corner = 1.0 / F64(3).sqrt()
  var cuts = List<Cut>()
  for spot in spots {
    for way in 0..12 by 2 {
      if spots.any(other => @is_near(@around(spot, way, 1.0), other)) { continue }
      cuts.push(Cut {
        from: @around(spot, way - 1, to_corner),
        to: @around(spot, way + 1, to_corner),
      })
    }
  }

  Piece { cuts }
}

fn Measured.piece_at(self, spot: Spot) -> Piece {
  [piece] = @picture.pieces.filter(each => each.covers(@center(spot)))
    else panic("{spot} isn't under exactly one piece")
  piece
}

fn Measured.words_at(self, spot: Spot) -> List<Text> {
  @picture.labels.filter(label => @is_near(label.at, spot)).map(label => label.words)
}

fn Measured.has_room_for(self, point: cutter.Point, radius: F64) -> Bool {
  radius < point.x < @picture.width - radius and radius < point.y < @picture.height - radius
}

fn Measured.check_cells(self, drawn: Layout) {
  expect @picture.circles.size == drawn.cells.size
  for spot, orientation in drawn.cells {
    expect @picture.circles.any(can => can.center.distance_to(@center(spot)) < rounding)
    pole = if (orientation is :upright) == (@side is :top) { "+" } else { "−" }
    expect @words_at(spot).filter(words => words is "+" | "−") == [pole]
  }

  for can in @picture.circles {
    expect can.radius < @pitch / 2.0 and @has_room_for(can.center, can.radius)
  }
}

// A column's name is above its spot in the first row, and a row's is level with it.
fn Measured.check_rulers(self, drawn: Layout) {
  for spot, _ in drawn.cells {
    (x, y) = (@center(Spot { ..spot, row: 1 }).x, @center(spot).y)
    expect @picture.labels.any(
      label => label.words == "c{spot.column}" and (label.at.x - x).abs() < rounding
    )
    expect @picture.labels.any(
      label => label.words == "r{spot.row}" and (label.at.y - y).abs() < @pitch / 4.0
    )
  }
}

// Each plate is one piece, which covers just its own spots, and whose edge runs all the way round
// at its setback from their border.
fn Measured.check_metal(self, drawn: Layout) {
  plates = drawn.face(@side).plates
  expect @picture.pieces.size == plates.size
  for plate in plates {
    (piece, border, setback) = (@piece_at(plate.spots[0]), @border(plate.spots), F64(plate.setback))
    for spot in drawn.cells.keys() + plates.flat_map(each => each.spots) {
      expect piece.covers(@center(spot)) == plate.spots.has(spot)
    }

    for point in piece.edge_points() {
      expect (cutter.least_distance(border.cuts, [point]) - setback).abs() < rounding
      expect @has_room_for(point, 0.0)
    }

    for middle in border.cuts.map(cut => cut.point_at(0.5)) {
      expect (cutter.least_distance(piece.cuts, [middle]) - setback).abs() < rounding
      expect not piece.covers(middle)
    }
  }
}

// The cutting file has the picture's sheet and verdict, and just the cuts that `check_metal`
// measured.
fn Measured.check_cutting_file(self, drawn: Layout) {
  file = cutting_file_of(drawn, @side)
  expect file.width == @picture.width and file.height == @picture.height
  expect file.title == @picture.labels.first_where(label => label.words.contains("upright"))?.words
  cuts = file.outlines.flat_map(each => each)
  expect cuts == @picture.pieces.flat_map(piece => piece.cuts)

  // No edge is cut twice: there's one straight cut for each side of a plate's border.
  sides = drawn.face(@side).plates.sum(plate => @border(plate.spots).cuts.size)
  expect cuts.count(cut => cut.arc is none) == sides
}

// The gap that the report's table of neighbors gives for two plates.
fn reported_gap(written: Str, first: PlateId, second: PlateId) -> F64? {
  row = try written.lines().first_where(line => line.starts_with("{first} {second} "))
  row.cut_text(" mm").0.words().last()?.to_float() else panic("no gap in {row}")
}

fn Measured.check_gaps(self, found: Review) {
  (drawn, written) = (found.layout, report.write(found, "pack"))
  plates = drawn.plate_ids().filter(id => id.side == @side)
  pieces = plates.map(id => @piece_at(drawn.plate(id).spots[0]))
  for second in plates {
    for first in plates[..second.index] {
      measured = pieces[first.index].gap_to(pieces[second.index])
      gap = reported_gap(written, first, second) else {
        expect measured > @pitch and drawn.spacing.rows.all(row => measured > F64(row.gap))
        continue
      }

      // A sharp corner is cut back by 2 / √3 setbacks, of which the report counts one.
      setbacks = F64(drawn.plate(first).setback + drawn.plate(second).setback)
      expect -rounding < measured - gap < 0.155 * setbacks + 0.01 + rounding
    }
  }
}

fn Measured.check_marks(self, found: Review) {
  for id in found.layout.plate_ids().filter(each => each.side == @side) {
    piece = @piece_at(found.layout.plate(id).spots[0])
    volts = if found.volts(id) is some(known) { known.text().without_trailing_zeros() } else { "?" }
    names = @picture.labels.filter(label => label.words.ends_with(" V") and piece.covers(label.at))
    expect names.map(label => label.words) == ["{id} {volts} V"]
  }

  taps = found.taps.filter(tap => tap.plate.side == @side)
  expect @picture.labels.count(label => label.words.starts_with("◆")) == taps.size
  expect taps.all(tap => @words_at(tap.spot).has("◆ V{tap.number}"))

  lugs = found.layout.face(@side).plates.flat_map(plate => plate.lugs)
  expect @picture.labels.count(label => label.words.starts_with("■")) == lugs.size
  expect lugs.all(lug => @words_at(lug).has("■ lug"))

  // Each problem that names a gap has a bar across it.
  failed = found.problems.filter(each => {
    each.kind is :spacing and each.side == @side and each.detail.contains(" mm at ")
  })

  expect @picture.lines.size == failed.size
  for each in failed {
    across = Cut { from: @center(each.spots[0]), to: @center(each.spots[1]) }
    expect @picture.lines.any(bar => {
      bar.distance_to(across.point_at(0.5)) < rounding and across.distance_to(bar.from) < rounding
    })
  }
}

// Each join of a failing neck has a line from one corner that its spots share to the other.
fn Measured.check_necks(self, found: Review) {
  joins = (found.loads?.necks else [])
    .filter(neck => neck.plate.side == @side and neck.width < neck.needed)
    .flat_map(neck => neck.joins)
  expect @picture.dashed_lines.size == joins.size
  for (here, there) in joins {
    expect @picture.dashed_lines.any(line => {
      lengths = [line.from.distance_to(line.to)] + [here, there].flat_map(
        spot => [line.from, line.to].map(end => end.distance_to(@center(spot)))
      )
      lengths.all(length => (length - @pitch / F64(3).sqrt()).abs() < rounding)
    })
  }
}

fn measure_both_faces(drawn: Layout) {
  found = review_of(drawn)
  for side in Side.all {
    sheet = Measured.of(drawn, side)
    sheet.check_cells(drawn)
    sheet.check_rulers(drawn)
    sheet.check_metal(drawn)
    sheet.check_cutting_file(drawn)
    sheet.check_gaps(found)
    sheet.check_marks(found)
    sheet.check_necks(found)
  }
}

test "a pack is drawn to scale, with each mark in its place" {
  var drawn = each(good_pack(), folded_pack(), bolted_module(300))
  drawn.set_spacing(SpacingTable.parse(each("21.6, 1; 30, 2", "5, 1")))
  drawn.toggle_tap(:bottom, Spot { row: 2, column: 3 })
  drawn.set_lugs(:bottom, [Spot { row: 1, column: 1 }, Spot { row: 2, column: 3 }], true)
  drawn.set_lugs(:top, [Spot { row: 1, column: 2 }], true)
  measure_both_faces(drawn)
}

test "holes, thin necks and facing corners are drawn to scale, at the ends of each range" {
  shape = each(".aa/aba/.aa", "aaaaa/abbba/ab.ba/abbba/aaaaa", "ab/ab/ab/ab", "a.b/..../c..d/.e")
  pitch = each(Millimeters(5), Millimeters.units(1837), Millimeters(200))
  var drawn = sketch("+-/.+/..-", shape, shape)
  drawn.set_design(Design { pitch })
  extremes = [Millimeters.units(5), drawn.design.widest_setback()]
  setbacks = [each(extremes), each(extremes)]
  for id in drawn.plate_ids() { drawn.set_setback(id, setbacks[id.index % 2]) }
  measure_both_faces(drawn)
}

test "the sheet reaches metal in the grid's far corner" {
  var drawn = sketch("+", "", "")
  for side in Side.all {
    drawn.lay_plate(side, [Spot { row: 998, column: 999 }, Spot { row: 999, column: 999 }])
    drawn.lay_plate(side, [Spot { row: 999, column: 998 }])
  }

  measure_both_faces(drawn)
}

test "any drawing is drawn to scale, and no gap is narrower than its report says" (doodle: Doodle) {
  var drawn = doodle.layout()

  // It takes a cell to find the grid on the sheet.
  if drawn.cells.is_empty() { drawn.place_cells([Spot { row: 1, column: 1 }], :upright) }
  measure_both_faces(drawn)
}

test "the example's plates are cut where the pictures have them, with the bottom mirrored" {
  t1 = Bounds.of(cutting_file_of(example_module(), :top).outlines[0])
  expect is_about(t1.left, 18.1) and is_about(t1.right, 72.1) and is_about(t1.height, 62.354)

  b1 = Bounds.of(cutting_file_of(example_module(), :bottom).outlines[0])
  expect is_about(b1.left, 128.6) and is_about(b1.right, 159.6) and is_about(b1.height, 61.199)
}

test "a face with no plates has nothing to cut" {
  drawn = each(Layout.new(), sketch("+-", "", "aa"))
  expect cutting_file_of(drawn, :top).outlines == []
}
