// Draws what's on each spot: a cell's pole, a lug, a tap, the cursor and a problem's `!`.
import extra/tui { Frame, Style }
import /src/grid { Spot }
import ./canvas { alarm }
import ./scene { Scene }

pub fn draw_spots(edit frame: Frame, scene: Scene) {
  in_view = scene.window.block()
  lugs = Set.of(scene.state.layout().lugs(scene.side).filter(lug => in_view.has(lug)))
  for spot in in_view.spots() { draw_spot(edit frame, scene, spot, lugs.has(spot)) }
}

fn draw_spot(edit frame: Frame, scene: Scene, spot: Spot, has_lug: Bool) {
  Scene { state, side, window, .. } = scene
  orientation = state.layout().cells.get(spot)
  pole: Str = match orientation {
    some(cell) => if cell.positive_side == side { "+" } else { "-" }
    none => "·"
  }

  end = if has_lug { "[{pole}]" } else if orientation is none { " {pole} " } else { "({pole})" }
  plate = scene.plate_at(spot)
  is_selected = side == state.side and state.selection().has(spot)
  style = Style {
    ..scene.plate_style(plate),
    bold: has_lug,
    dim: orientation is none and not has_lug,
    reverse: is_selected,
  }

  before = if spot == state.cursor { ">" } else { " " }
  after = if plate is some(id) and state.review.tap_on(id)?.spot == spot { "◆" } else { " " }
  frame.put(window.x(spot.across()) - 2, window.y(spot.row) + 1, "{before}{end}{after}", style)
}

pub fn flag_problems(edit frame: Frame, scene: Scene) {
  Scene { state, side, window, .. } = scene
  for index, each in state.review.problems {
    is_flagged = each.kind.is_always_flagged or index == state.shown_problem
    if not is_flagged or each.side == side.other() { continue }
    for spot in each.spots.filter(spot => window.block().has(spot)) {
      frame.put(window.x(spot.across()) + 2, window.y(spot.row) + 1, "!", alarm)
    }
  }
}
