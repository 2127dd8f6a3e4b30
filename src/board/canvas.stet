// The kinds of wall, and a frame that knows where it shows warnings, so that labels can avoid them.
import extra/tui { Frame, Style }
import /src/layout { PlateId }

pub const alarm = Style { color: :numbered(231), background: :numbered(160), bold: true }

// The walls differ in shape as well as in color, for terminals that have none.
pub table Wall | level: Str | upright: Str | style: Style {
  plain        | "─"        | "│"          | Style {}
  high_voltage | "━"        | "┃"          | Style { color: :yellow, bold: true }
  too_close    | "═"        | "║"          | alarm
  narrow_neck  | "╌"        | "╎"          | alarm
}

// A wall that isn't plain. The plates on either side tell it from other warnings of the same shape.
// A neck has its own plate on both.
pub data Warning { wall: Wall, plates: (PlateId, PlateId) }

pub type Canvas {
  pub frame: Frame,
  // By column and line.
  shown_warnings: Map<(Int, Int), Warning> = Map(),
}

pub fn Canvas.new(take frame: Frame) -> Canvas { Canvas { frame } }

pub fn Canvas.warning_at(self, x: Int, y: Int) -> Warning? { @shown_warnings.get((x, y)) }

// Draws one character of a wall, which is plain if there's no warning.
pub fn Canvas.put_wall(edit self, x: Int, y: Int, warning: Warning?, is_upright: Bool = false) {
  wall = warning?.wall else Wall.plain
  @frame.put(x, y, if is_upright { wall.upright } else { wall.level }, wall.style)
  if warning is some(shown) and x < @frame.columns and y < @frame.rows {
    @shown_warnings[(x, y)] = shown
  }
}

// Draws ASCII text over whatever walls are there.
pub fn Canvas.cover(edit self, x: Int, y: Int, text: Str, style: Style) {
  @frame.put(x, y, text, style)
  for column in x..x + text.size { _ = @shown_warnings.swap_remove((column, y)) }
}
