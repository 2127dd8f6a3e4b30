// Draws one face of the module in characters. Both faces are seen from above, so that they line up.
import extra/tui { Frame, Style }
import ./app { App }
import ./board/canvas { Canvas }
import ./board/labels { draw_labels }
import ./board/scene { Scene }
import ./board/spots { draw_spots, flag_problems }
import ./board/walls { draw_narrow_necks, draw_walls }
import ./board/window { Window, left_margin }
import ./layout { Side }

pub fn draw(edit frame: Frame, state: App, side: Side) {
  window = Window.around(state.cursor, state.layout().extent(), frame)
  draw_rulers(edit frame, window)
  scene = Scene.of(state, side, window)

  // The canvas has the frame until the end, which saves copying it.
  var canvas = Canvas(replace(edit frame, Frame.new((0, 0))))
  draw_walls(edit canvas, scene)
  draw_spots(edit canvas.frame, scene)
  draw_narrow_necks(edit canvas, scene)
  draw_labels(edit canvas, scene)
  flag_problems(edit canvas.frame, scene)
  frame = canvas.frame
}

fn draw_rulers(edit frame: Frame, window: Window) {
  style = Style { dim: true }
  for column in window.first.column..=window.last.column {
    frame.put(window.x(2 * column - 1), 0, "{column}", style)
  }

  for row in window.first.row..=window.last.row {
    frame.put(0, window.y(row) + 1, "{row}".pad_start(left_margin), style)
  }
}
