// These read the board's characters, as someone with no colors would.
import ./design { Design }
import ./layout { Layout }
import ./sketch { Doodle, at, example_as_it_comes, is_in_overfull_short, rated, sketch }
import ./spacing_table { SpacingTable }

data Board { window: Window, lines: List<List<Char>> }

fn Board.of(state: App, side: Side, size: (Int, Int) = (60, 20)) -> Board {
  var frame = Frame.new(size)
  draw(edit frame, state, side)
  lines = frame.runs().map(runs => runs.map(run => run.text).join("").pad_end(size.0).char_list())
  Board { window: Window.around(state.cursor, state.layout().extent(), frame), lines }
}

fn Board.line(self, y: Int) -> Text { @lines[y].map(each => "{each}").join("").trim() }

fn flagged_spots(drawn: Layout, side: Side) -> List<Spot> {
  board = Board.of(App.new(drawn, "pack"), side)
  window = board.window
  window.block().spots().filter(spot => {
    board.lines[window.y(spot.row) + 1][window.x(spot.across()) + 2] == '!'
  })
}

test "joining two plates by mistake flags all the cells that it shorts" {
  var drawn = example_as_it_comes()
  drawn.extend_plate(:top, at("r1c2"), at("r1c3"))
  expect grid.names(flagged_spots(drawn, each(Side.all))) == "r1c2 r1c3 r2c2 r2c3 r3c2 r3c3"
}

test "every cell of an overfull short is flagged, on both faces" (doodle: Doodle) {
  var drawn = doodle.layout()
  for parallel in 1..=4 {
    drawn.set_design(Design { ..drawn.design, parallel })
    shorted = drawn.cells.keys().filter(spot => is_in_overfull_short(drawn, spot))
    for side in Side.all {
      expect Set.of(flagged_spots(drawn, side)).has_all(Set.of(shorted))
    }
  }
}

test "a label moves off a short wall that's heavy or double" {
  (rows, wall) = each(("15, 1; 60, 2", "══"), ("60, 1", "━━"))
  var drawn = sketch("+-./-+./.+-", "aa./cb./.cb", "ab./db./.cc")
  drawn.set_design(Design { series: 6, parallel: 1 })
  drawn.set_spacing(SpacingTable.parse(rows))
  board = Board.of(App.new(drawn, "pack"), :bottom)
  expect board.line(3).starts_with("╰──┬{wall}") and board.line(5).contains("21.6V")
}

test "a label moves off a neck, unless it's short enough to leave some dashes" {
  var drawn = sketch("++", "aa/a", "aa/a")
  drawn.set_design(Design { series: 1, parallel: 2, cell_volts: 3.65 })
  for side in Side.all { drawn.set_lugs(side, [at("r2c1")], true) }
  state = App.new(rated(drawn, 150), "pack")
  (top, bottom) = (Board.of(state, :top), Board.of(state, :bottom))
  expect top.line(3) == "╰──╮╌╌ ╌╌╭──╯" and top.line(1).contains("3.65V")
  expect bottom.line(3) == "╰──╮╌0V╌╌╭──╯"
}
