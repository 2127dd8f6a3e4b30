// These read the board's characters, as someone with no colors would.
import random
import ./board/canvas { Wall }
import ./board/labels { short_volts }
import ./board/window { half_width }
import ./design { CellVolts, Design }
import ./grid { Direction, Spot }
import ./layout { Layout, PlateId }
import ./sketch {
  Doodle, at, chain_along, example_as_it_comes, is_in_overfull_short, rated, sketch, winding,
}
import ./spacing_table { SpacingTable }

data Board { window: Window, lines: List<List<Char>> }

fn Board.of(state: App, side: Side, size: (Int, Int) = (60, 20)) -> Board {
  var frame = Frame.new(size)
  draw(edit frame, state, side)
  Board.read(frame, Window.around(state.cursor, state.layout().extent(), frame))
}

fn Board.read(frame: Frame, window: Window) -> Board {
  lines = frame.runs().map(runs => runs.map(run => run.text).join(""))
  Board { window, lines: lines.map(line => line.pad_end(frame.columns).char_list()) }
}

fn Board.line(self, y: Int) -> Text { @lines[y].map(each => "{each}").join("").trim() }

fn flagged_spots(drawn: Layout, side: Side) -> List<Spot> {
  board = Board.of(App.new(drawn, "pack"), side)
  window = board.window
  window.block().spots().filter(spot => {
    board.lines[window.y(spot.row) + 1][window.x(spot.across()) + 2] == '!'
  })
}

test "joining two plates by mistake flags all the cells that it shorts" {
  var drawn = example_as_it_comes()
  drawn.extend_plate(:top, at("r1c2"), at("r1c3"))
  expect grid.names(flagged_spots(drawn, each(Side.all))) == "r1c2 r1c3 r2c2 r2c3 r3c2 r3c3"
}

test "every cell of an overfull short is flagged, on both faces" (doodle: Doodle) {
  var drawn = doodle.layout()
  for parallel in 1..=4 {
    drawn.set_design(Design { ..drawn.design, parallel })
    shorted = drawn.cells.keys().filter(spot => is_in_overfull_short(drawn, spot))
    for side in Side.all {
      expect Set.of(flagged_spots(drawn, side)).has_all(Set.of(shorted))
    }
  }
}

test "a label moves off a short wall that's heavy or double" {
  (rows, wall) = each(("15, 1; 60, 2", "══"), ("60, 1", "━━"))
  var drawn = sketch("+-./-+./.+-", "aa./cb./.cb", "ab./db./.cc")
  drawn.set_design(Design { series: 6, parallel: 1 })
  drawn.set_spacing(SpacingTable.parse(rows))
  board = Board.of(App.new(drawn, "pack"), :bottom)
  expect board.line(3).starts_with("╰──┬{wall}") and board.line(5).contains("21.6V")
}

test "a label moves off a neck, unless it's short enough to leave some dashes" {
  var drawn = sketch("++", "aa/a", "aa/a")
  drawn.set_design(Design { series: 1, parallel: 2, cell_volts: 3.65 })
  for side in Side.all { drawn.set_lugs(side, [at("r2c1")], true) }
  state = App.new(rated(drawn, 150), "pack")
  (top, bottom) = (Board.of(state, :top), Board.of(state, :bottom))
  expect top.line(3) == "╰──╮╌╌ ╌╌╭──╯" and top.line(1).contains("3.65V")
  expect bottom.line(3) == "╰──╮╌0V╌╌╭──╯"
}

fn Board.has(self, x: Int, y: Int, choices: Str) -> Bool {
  @lines.get(y)?.get(x) is some(shown) and choices.contains("{shown}")
}

// A label, as it's read off the board.
data Words { text: Text, left: Int, right: Int, y: Int }

fn Words.is_near(self, x: Int, y: Int, columns: Int, lines: Int) -> Bool {
  @left - columns <= x <= @right + columns and (y - @y).abs() <= lines
}

fn Board.labels(self) -> List<Words> {
  var found = List<Words>()
  for y in 1..@lines.size by 2 {
    var text = ""
    for x in 0..=@lines[y].size {
      if @has(x, y, "0123456789.~?V") {
        text.push_char(@lines[y][x])
      } else if not text.is_empty() {
        found.push(Words { text, left: x - text.size, right: x - 1, y })
        text = ""
      }
    }
  }

  found
}

// Each plate in view has one whole label, above or below a spot of its own, and there are no
// others.
fn Board.expect_every_label(self, state: App, side: Side) {
  labels = @labels()
  plates = Set.of(@window.block().spots().filter_map(spot => state.layout().plate_at(side, spot)))
  expect labels.size == plates.size
  for id in plates {
    text = if state.review.volts(id) is some(volts) { short_volts(volts) } else { "?V" }
    expect labels.any(
      label => label.text == text and state.layout().plate(id).spots.any(spot => {
        label.is_near(@window.x(spot.across()), @window.y(spot.row) + 1, 0, 1)
      })
    )
  }
}

// A label that lies wholly along the top of one plate is read as that plate's voltage.
fn Board.expect_no_misleading_label(self, state: App, side: Side) {
  for label in @labels() {
    under = [label.left, label.right].map(x => {
      spot = try @window.block().spots().first_where(spot => {
        @window.y(spot.row) == label.y and (@window.x(spot.across()) - x).abs() < half_width
      })

      state.layout().plate_at(side, spot)
    })

    if under[0] is some(id) and under[1] == id {
      expect label.text == short_volts(state.review.volts(id) else panic("it's in the chain"))
    }
  }
}

// The characters of the side that two spots share.
fn Board.between(self, here: Spot, there: Spot) -> List<(Int, Int)> {
  x = (@window.x(here.across()) + @window.x(there.across())).floor_div(2)
  y = (@window.y(here.row) + @window.y(there.row)) / 2 + 1
  if here.row == there.row { [(x, y)] } else { [(x, y), (x + 1, y)] }
}

fn Board.has_near(self, label: Words, columns: Int, shapes: Str) -> Bool {
  for x in label.left - columns..=label.right + columns {
    if [-1, 0, 1].any(down => @has(x, label.y + down, shapes)) { return true }
  }

  false
}

// If any of these sides is in view, the wall shows on one, or right beside a label that covers one.
// It may be in several places, so it also has to show close to each label that covers some.
fn Board.expect_sign(self, sides: [(Spot, Spot)], shapes: Str) {
  if not sides.any(((a, b)) => @window.block().has(a) or @window.block().has(b)) { return }
  places = sides.flat_map(((here, there)) => @between(here, there))
  covering = @labels().filter(label => places.any(((x, y)) => label.is_near(x, y, 0, 0)))
  expect places.any(((x, y)) => @has(x, y, shapes))
    or covering.any(label => @has_near(label, 1, shapes))
  expect covering.all(label => @has_near(label, 2, shapes))
}

fn shared_sides(drawn: Layout, first: PlateId, second: PlateId) -> List<(Spot, Spot)> {
  drawn.plate(first).spots.flat_map(here => {
    here.neighbors()
      .filter(there => drawn.plate(second).spots.has(there))
      .map(there => (here, there))
  })
}

fn expect_every_label_and_warning(drawn: Layout, cursor: Spot, size: (Int, Int)) {
  var state = App.new(drawn, "pack")
  for _ in 1..cursor.row { state.act(:down) }
  for _ in 1..cursor.column { state.act(:step(:east)) }
  for side in Side.all {
    board = Board.of(state, side, size)
    board.expect_every_label(state, side)
    board.expect_no_misleading_label(state, side)
    for gap in state.review.clearances.filter(gap => gap.pair.first.side == side) {
      sides = shared_sides(drawn, gap.pair.first, gap.pair.second)
      if gap.is_violation() {
        board.expect_sign(sides, "═║")
      } else if gap.is_high(drawn) {
        board.expect_sign(sides, "━┃")
      }
    }

    for neck in state.review.loads?.narrow_necks() else [] {
      if neck.plate.side == side { board.expect_sign(neck.joins, "╌╎") }
    }
  }
}

fn group_along(spots: [Spot]) -> Layout {
  var drawn = sketch("", "", "")
  drawn.set_design(Design { series: 1, parallel: spots.size })
  drawn.place_cells(spots, :upright)
  for side in Side.all { drawn.lay_plate(side, spots) }
  drawn
}

// A board of this size has room for at least one spot.
type Columns = Int where 13 <= it <= 80
type Lines = Int where 4 <= it <= 24

test "on a pack of any shape, each plate in view has its label, and each warning a sign" (
  seed: u64,
  cell_volts: CellVolts,
  size: (Columns, Lines),
) {
  var rng = random.new(seed)
  spots = winding(List.filled_by(60, _ => Direction.all[rng.below(6)]))
  for shape in [chain_along(spots, :upright), group_along(spots)] {
    var drawn = rated(shape, 500)
    drawn.set_design(Design { ..drawn.design, cell_volts })
    drawn.set_spacing(SpacingTable.parse("{cell_volts * 8}, 1; 9000, 2"))
    chain = App.new(drawn, "pack").review.chain else panic("it's one chain")
    for id in [chain[0], chain[chain.size - 1]] {
      drawn.set_lugs(id.side, [drawn.plate(id).spots[0]], true)
    }

    expect_every_label_and_warning(drawn, spots[rng.below(spots.size)], size)
    expect_every_label_and_warning(drawn, spots[0], (80, 24))
  }
}

// No real pack is this crowded: every spot is a plate with a wide label, and every wall a warning.
test "with no room to move a label, each shape that it covers is right beside it" (seed: u64) {
  plates = "abcde/fghij/klmno/pqrst"
  var drawn = sketch("+++++/".repeat(4), plates, plates)
  drawn.set_design(Design { cell_volts: 3.65 })
  state = App.new(drawn, "pack")

  var rng = random.new(seed), canvas = Canvas(Frame.new((40, 10)))
  var scene = Scene.of(state, :top, Window.around(state.cursor, drawn.extent(), canvas.frame))
  walls = state.review.clearances
    .filter(gap => gap.pair.first.side is :top)
    .map(gap => (gap.pair.first, gap.pair.second, Wall.all[1 + rng.below(3)]))
  for (first, second, wall) in walls { scene.warn_between(first, second, wall) }

  draw_walls(edit canvas, scene)
  draw_labels(edit canvas, scene)
  board = Board.read(canvas.frame, scene.window)
  board.expect_every_label(state, :top)
  for (first, second, wall) in walls {
    board.expect_sign(shared_sides(drawn, first, second), wall.level + wall.upright)
  }
}
