// What there is to draw: one face of the module, seen through a window.
import extra/tui { Style }
import /src/app { App }
import /src/grid { Spot }
import /src/layout { PlateId, Side }
import ./canvas { Wall, Warning }
import ./window { Window }

pub type Scene {
  pub readonly state: read App,
  pub readonly side: Side,
  pub readonly window: Window,
  // By the plates on either side of the gap, in both orders.
  gap_warnings: Map<(PlateId, PlateId), Warning> = Map(),
}

pub fn Scene.of(state: App, side: Side, window: Window) -> Scene {
  var scene = Scene { state, side, window }
  for gap in state.review.clearances {
    if not gap.is_violation() and not gap.is_high(state.layout()) { continue }
    wall: Wall = if gap.is_violation() { :too_close } else { :high_voltage }
    scene.warn_between(gap.pair.first, gap.pair.second, wall)
  }

  scene
}

pub fn Scene.warn_between(edit self, first: PlateId, second: PlateId, wall: Wall) {
  warning = Warning { wall, plates: (first, second) }
  @gap_warnings[(first, second)] = warning
  @gap_warnings[(second, first)] = warning
}

pub fn Scene.warning_between(self, first: PlateId?, second: PlateId?) -> Warning? {
  @gap_warnings.get((try first, try second))
}

pub fn Scene.plate_at(self, spot: Spot) -> PlateId? { @state.layout().plate_at(@side, spot) }

// From blue at the negative terminal to brown at the positive one, in the terminal's 256 colors.
const voltage_colors: [u8; 8] = [18, 25, 30, 29, 28, 64, 94, 130]
const no_voltage_color: u8 = 239

pub fn Scene.plate_style(self, plate: PlateId?) -> Style {
  id = plate else return Style {}
  color = match @state.review.shade(id, voltage_colors.size) {
    some(shade) => voltage_colors[shade]
    none => no_voltage_color
  }

  Style { color: :numbered(231), background: :numbered(color) }
}
