// Layouts for tests, written as pictures. Rows are separated by slashes. In `cells`, + and - are
// the ends that face up. On a face, spots with the same letter are one plate. A dot is nothing.
import ./design { Design }
import ./grid { Spot }
import ./layout { Layout, Side }
import ./spacing_table { SpacingTable }

fn marks(picture: Str) -> Map<Char, List<Spot>> {
  var found = Map<Char, List<Spot>>()
  for row, line in picture.split('/').list() {
    for column, mark in line.char_list() {
      if mark != '.' {
        found.get_or_insert(mark, []).push(Spot { row: row + 1, column: column + 1 })
      }
    }
  }

  found
}

pub fn sketch(cells: Str, top: Str, bottom: Str) -> Layout {
  var drawn = Layout.new()
  drawn.set_spacing(SpacingTable.parse("1000, 1"))  // Every gap meets this.
  for mark, spots in marks(cells) {
    drawn.place_cells(spots, if mark == '+' { :upright } else { :flipped })
  }

  for _, spots in marks(top) { drawn.lay_plate(Side.top, spots) }
  for _, spots in marks(bottom) { drawn.lay_plate(Side.bottom, spots) }
  drawn
}

// Four columns of three cells, which is the pack that a new layout asks for.
pub fn good_pack() -> Layout { sketch("+-+-/+-+-/+-+-", "aabb/aabb/aabb", "abbc/abbc/abbc") }

// Eight cells in a chain that doubles back, so that its terminals, B1 and B4, lie side by side.
pub fn folded_pack() -> Layout {
  var drawn = sketch("+-+-/-+-+", "aabb/ddcc", "abbc/eddc")
  drawn.set_design(Design { series: 8, parallel: 1 })
  drawn
}
