// Draws the lines between spots: the edges of plates, and the necks that are too narrow.
import extra/tui { Style }
import /src/grid { Spot }
import /src/layout { PlateId }
import ./canvas { Canvas, Wall, Warning }
import ./scene { Scene }
import ./window { half_width }

table junction(up: Bool, down: Bool, left: Bool, right: Bool) -> Str {
  true  | true  | true  | true  => "┼"
  true  | true  | true  | false => "┤"
  true  | true  | false | true  => "├"
  true  | false | true  | true  => "┴"
  false | true  | true  | true  => "┬"
  true  | false | true  | false => "╯"
  true  | false | false | true  => "╰"
  false | true  | true  | false => "╮"
  false | true  | false | true  => "╭"
  false | false | true  | true  => "─"
  _     | _     | _     | _     => " "
}

// Draws a wall wherever a plate ends. Each turn of the loop takes the point where four half bricks
// meet, and draws it with what lies below it and to its right.
pub fn draw_walls(edit canvas: Canvas, scene: Scene) {
  window = scene.window
  for row in window.first.row..=window.last.row + 1 {
    for across in 2 * window.first.column - 2..=2 * window.last.column + 1 {
      above_left = plate_covering(scene, row - 1, across)
      above = plate_covering(scene, row - 1, across + 1)
      below_left = plate_covering(scene, row, across)
      below = plate_covering(scene, row, across + 1)
      (x, y) = (window.x(across), window.y(row))

      fill = scene.plate_style(below)
      canvas.frame.put(x, y, " ".repeat(half_width), fill)
      if row <= window.last.row { canvas.frame.put(x, y + 1, " ".repeat(half_width), fill) }

      corner =
        junction(above_left != above, below_left != below, above_left != below_left, above != below)
      if corner != " " { canvas.frame.put(x, y, corner, Style {}) }
      if above != below {
        first = if corner == Wall.plain.level { x } else { x + 1 }
        for column in first..x + half_width {
          canvas.put_wall(column, y, scene.warning_between(above, below))
        }
      }

      if below_left != below and row <= window.last.row {
        canvas.put_wall(x, y + 1, scene.warning_between(below_left, below), is_upright: true)
      }
    }
  }
}

fn plate_covering(scene: Scene, row: Int, across: Int) -> PlateId? {
  scene.plate_at(try Spot.covering(row, across))
}

// A dashed line runs across the metal, where a wall would be if the plate were cut there.
pub fn draw_narrow_necks(edit canvas: Canvas, scene: Scene) {
  window = scene.window
  for (here, there) in scene.state.review.overloaded_joins(scene.side) {
    if not window.block().has(here) and not window.block().has(there) { continue }
    plate = scene.plate_at(here) else panic("a join is on a plate")
    warning = Warning { wall: :narrow_neck, plates: (plate, plate) }
    (left, y) = (min(here.across(), there.across()), window.y(there.row))
    if here.row == there.row {
      canvas.put_wall(window.x(left + 1), y + 1, warning, is_upright: true)
    } else {
      for x in window.x(left) + 1..window.x(left + 1) { canvas.put_wall(x, y, warning) }
    }
  }
}
