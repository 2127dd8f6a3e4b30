// A plate as its current sees it: what's fed in at each spot, and the joins that carry it away. A
// spot is known here by its position among the plate's.
import ./design { Millimeters, Pitch, Setback }
import ./face { Plate }
import ./grid { Direction, Spot }
import ./layout { Layout, PlateId, Side }

// The side between two adjoining spots. `from` is the earlier in reading order.
pub data Join { from: Size, to: Size, width: Millimeters }

pub data Mesh {
  // How many cells' shares of the current are fed in at each spot. One that's drawn counts as -1.
  feeds: List<Int>,
  // Where any amount can come or go, which is at a terminal's lugs.
  is_outlet: List<Bool>,
  joins: List<Join>,
}

pub fn Mesh.of(drawn: Layout, id: PlateId, is_terminal: Bool) -> Mesh {
  plate = drawn.plate(id)
  lugs = Set.of(plate.lugs)
  Mesh {
    feeds: plate.spots.map(spot => feed_at(drawn, id.side, spot)),
    is_outlet: plate.spots.map(spot => is_terminal and lugs.has(spot)),
    joins: joins_of(plate, drawn.design.pitch),
  }
}

// A cell whose other end is bare is in no group, and carries nothing.
fn feed_at(drawn: Layout, side: Side, spot: Spot) -> Int {
  orientation = drawn.cells.get(spot) else return 0
  if drawn.plate_at(side.other(), spot) is none { return 0 }
  if orientation.positive_side == side { 1 } else { -1 }
}

type Positions = Map<Spot, Size>

const onward = [Direction.east, Direction.south_east, Direction.south_west]

fn joins_of(plate: Plate, pitch: Pitch) -> List<Join> {
  var positions = Map<Spot, Size>()
  for position, spot in plate.spots { positions[spot] = position }

  var joins = List<Join>()
  for from, spot in plate.spots {
    for way in onward {
      to = position_beside(positions, spot, way) else continue

      // A third spot meets the two at each end of their join.
      open_ends = [-1, 1].count(turn => position_beside(positions, spot, way.turned(turn)) is none)
      joins.push(Join { from, to, width: join_width(pitch, plate.setback, open_ends) })
    }
  }

  joins
}

fn position_beside(positions: Positions, spot: Spot, way: Direction) -> Size? {
  positions.get(try spot.neighbor(way))
}

// `open_ends` is how many of the join's ends lie on the plate's edge, or a hole's.
fn join_width(pitch: Pitch, setback: Setback, open_ends: Int) -> Millimeters {
  (pitch * 43 + (pitch * 7 - setback * 100) * open_ends).div(100, :floor)
}
