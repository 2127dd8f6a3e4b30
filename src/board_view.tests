// These read the board's characters, as someone with no colors would.
import ./design { Design }
import ./layout { Layout }
import ./sketch { Doodle, at, example_as_it_comes, is_in_overfull_short }

data Board { window: Window, lines: List<List<Char>> }

fn Board.of(state: App, side: Side, size: (Int, Int) = (60, 20)) -> Board {
  var frame = Frame.new(size)
  draw(edit frame, state, side)
  lines = frame.runs().map(runs => runs.map(run => run.text).join("").pad_end(size.0).char_list())
  Board { window: Window.around(state.cursor, state.layout().extent(), frame), lines }
}

fn flagged_spots(drawn: Layout, side: Side) -> List<Spot> {
  board = Board.of(App.new(drawn, "pack"), side)
  window = board.window
  window.block().spots().filter(spot => {
    board.lines[window.y(spot.row) + 1][window.x(spot.across()) + 2] == '!'
  })
}

test "joining two plates by mistake flags all the cells that it shorts" {
  var drawn = example_as_it_comes()
  drawn.extend_plate(:top, at("r1c2"), at("r1c3"))
  expect grid.names(flagged_spots(drawn, each(Side.all))) == "r1c2 r1c3 r2c2 r2c3 r3c2 r3c3"
}

test "every cell of an overfull short is flagged, on both faces" (doodle: Doodle) {
  var drawn = doodle.layout()
  for parallel in 1..=4 {
    drawn.set_design(Design { ..drawn.design, parallel })
    shorted = drawn.cells.keys().filter(spot => is_in_overfull_short(drawn, spot))
    for side in Side.all {
      expect Set.of(flagged_spots(drawn, side)).has_all(Set.of(shorted))
    }
  }
}
