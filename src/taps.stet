// Places the measuring taps: one on each plate of the chain, so that the voltage of every group is
// the difference between two taps.
import ./face { Plate }
import ./grid { Spot }
import ./layout { Layout, PlateId }

// Tap 0 is on the negative terminal.
pub data Tap { number: Size, plate: PlateId, spot: Spot }

pub fn Tap.name(self) -> Text { "V{@number}" }

pub fn place(drawn: Layout, chain: [PlateId]) -> List<Tap> {
  claim result.size == chain.size
  claim every step in 0..chain.size {
    result[step].number == step
      and result[step].plate == chain[step]
      and drawn.plate(chain[step]).spots.has(result[step].spot)
  }

  first_row = drawn.first_row() else panic("a chain has plates")
  last_row = drawn.extent().row
  List.filled_by(chain.size, number => Tap {
    number,
    plate: chain[number],
    spot: spot_on(drawn.plate(chain[number]), first_row, last_row),
  })
}

// Unless the engineer has chosen a spot, a tap goes as near as it can to the module's first or last
// row, which is where the harness runs.
fn spot_on(plate: Plate, first_row: Int, last_row: Int) -> Spot {
  claim plate.spots.has(result)

  if plate.tap is some(chosen) and plate.spots.has(chosen) { return chosen }
  plate.spots.min_by(spot => min(spot.row - first_row, last_row - spot.row))
    else panic("a plate covers a spot")
}
