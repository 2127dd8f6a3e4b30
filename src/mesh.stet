// A plate as its current sees it: what's fed in at each spot, and the joins that carry it away. A
// spot is known here by its position among the plate's.
import ./design { Millimeters, Pitch, Setback }
import ./face { Plate }
import ./grid { Direction, Spot, adjoin }
import ./layout { Layout, PlateId, Side }

// The side between two adjoining spots. `from` is the earlier in reading order.
pub data Join { from: Size, to: Size, width: Millimeters }

pub data Mesh {
  // How many cells' shares of the current are fed in at each spot. One that's drawn counts as -1.
  feeds: List<Int>,
  // Where any amount can come or go, which is at a terminal's lugs.
  is_outlet: List<Bool>,
  joins: List<Join>,
}

pub spec fn Mesh.is_of(self, drawn: Layout, id: PlateId, is_terminal: Bool) -> Bool {
  drawn.face(id.side).plates.get(id.index) is some(plate)
    and @feeds.size == plate.spots.size
    and @is_outlet.size == plate.spots.size
    and (every at, spot in plate.spots {
      @feeds[at] == true_feed(drawn, id.side, spot)
        and @is_outlet[at] == (is_terminal and plate.lugs.has(spot))
    })
    and are_joins_of(@joins, plate, drawn.design.pitch)
}

spec fn true_feed(drawn: Layout, side: Side, spot: Spot) -> Int {
  if drawn.cells.get(spot) is some(cell) and drawn.plate_at(side.other(), spot) is not none {
    if (cell is :upright) == (side is :top) { 1 } else { -1 }
  } else {
    0
  }
}

// Each side that two of the plate's spots share is listed once, with its true width.
spec fn are_joins_of(joins: [Join], plate: Plate, pitch: Pitch) -> Bool {
  opaque
  (every join in joins { is_true_join(join, plate, pitch) })
    and has_no_repeat(joins)
    and every from in 0..plate.spots.size { has_joins_from(joins, plate.spots, from) }
}

spec fn leads_to(a: Spot, b: Spot) -> Bool {
  adjoin(a, b) and (a.row < b.row or (a.row == b.row and a.column < b.column))
}

spec fn is_true_join(join: Join, plate: Plate, pitch: Pitch) -> Bool {
  plate.spots.get(join.from) is some(a)
    and plate.spots.get(join.to) is some(b)
    and leads_to(a, b)
    and join.width.units
      == true_width(pitch.units, plate.setback.units, ends_on_edge(plate.spots, a, b))
}

// An end of a join is inside the plate if the third spot that meets there is the plate's too.
spec fn ends_on_edge(spots: [Spot], a: Spot, b: Spot) -> Int {
  2 - spots.count(third => adjoin(a, third) and adjoin(b, third))
}

spec fn true_width(pitch: Int, setback: Int, ends: Int) -> Int {
  ((43 + 7 * ends) * pitch).floor_div(100) - ends * setback
}

spec fn has_no_repeat(joins: [Join]) -> Bool {
  every i in 0..joins.size {
    every j in 0..i { joins[i].from != joins[j].from or joins[i].to != joins[j].to }
  }
}

spec fn has_joins_from(joins: [Join], spots: [Spot], from: Int) -> Bool {
  every to, b in spots {
    if spots.get(from) is some(a) and leads_to(a, b) {
      any join in joins { join.from == from and join.to == to }
    }
  }
}

pub fn Mesh.of(drawn: Layout, id: PlateId, is_terminal: Bool) -> Mesh {
  claim result.is_of(drawn, id, is_terminal)

  plate = drawn.plate(id)
  lugs = Set.of(plate.lugs)
  Mesh {
    feeds: plate.spots.map(spot => feed_at(drawn, id.side, spot)),
    is_outlet: plate.spots.map(spot => is_terminal and lugs.has(spot)),
    joins: joins_of(plate, drawn.design.pitch),
  }
}

// A cell whose other end is bare is in no group, and carries nothing.
fn feed_at(drawn: Layout, side: Side, spot: Spot) -> Int {
  orientation = drawn.cells.get(spot) else return 0
  if drawn.plate_at(side.other(), spot) is none { return 0 }
  if orientation.positive_side == side { 1 } else { -1 }
}

type Positions = Map<Spot, Size>

spec fn are_positions_in(positions: Positions, spots: [Spot]) -> Bool {
  (every at, spot in spots { positions.get(spot) == at })
    and (every spot, at in positions { at < spots.size and spots[at] == spot })
}

fn positions_in(spots: [Spot]) -> Positions {
  claim are_positions_in(result, spots)

  var positions = Map<Spot, Size>()
  for at, spot in spots {
    if positions.has(spot) { panic("a plate lists each spot once") }
    positions[spot] = at
  }

  positions
}

fn joins_of(plate: Plate, pitch: Pitch) -> List<Join> {
  claim are_joins_of(result, plate, pitch)

  positions = positions_in(plate.spots)
  var joins = List<Join>()
  for from in 0..plate.spots.size {
    invariant every join in joins { join.from < from and is_true_join(join, plate, pitch) }

    joins.append(joins_from(plate, pitch, positions, from))
  }

  joins
}

const onward = [Direction.east, Direction.south_east, Direction.south_west]

fn joins_from(plate: Plate, pitch: Pitch, positions: Positions, from: Size) -> List<Join> {
  proved require are_positions_in(positions, plate.spots) and from < plate.spots.size
  claim every join in result { join.from == from and is_true_join(join, plate, pitch) }
  claim has_no_repeat(result) and has_joins_from(result, plate.spots, from)

  onward.filter_map(way => join_toward(plate, pitch, positions, from, way))
}

spec fn is_step(from: Spot, way: Direction, to: Spot) -> Bool {
  to.row - from.row == way.rows and grid.halves_between(from, to) == way.halves
}

fn join_toward(
  plate: Plate,
  pitch: Pitch,
  positions: Positions,
  from: Size,
  way: Direction,
) -> Join? {
  proved require are_positions_in(positions, plate.spots) and from < plate.spots.size
  proved require way is :east | :south_east | :south_west
  claim every to, there in plate.spots {
    (result?.to == to) == is_step(plate.spots[from], way, there)
  }

  claim if result is some(join) { join.from == from and is_true_join(join, plate, pitch) }

  spot = plate.spots[from]
  to = try position_beside(positions, spot, way)
  open_ends =
    [way.turned(-1), way.turned(1)].count(aside => position_beside(positions, spot, aside) is none)
  proof ends_are_beside(positions, plate.spots, spot, way, plate.spots[to])
  Join { from, to, width: join_width(pitch, plate.setback, open_ends) }
}

fn position_beside(positions: Positions, spot: Spot, way: Direction) -> Size? {
  positions.get(try spot.neighbor(way))
}

// `open_ends` is how many of the join's ends lie on the plate's edge, or a hole's.
fn join_width(pitch: Pitch, setback: Setback, open_ends: Int) -> Millimeters {
  claim result.units == true_width(pitch.units, setback.units, open_ends)

  (pitch * 43 + (pitch * 7 - setback * 100) * open_ends).div(100, :floor)
}

// The only spots that adjoin both of a join's are a sixth of a turn to either side of it.
proof fn ends_are_beside(positions: Positions, spots: [Spot], a: Spot, way: Direction, b: Spot) {
  require are_positions_in(positions, spots), is_step(a, way, b)
  claim ends_on_edge(spots, a, b)
    == [way.turned(-1), way.turned(1)].count(aside => position_beside(positions, a, aside) is none)

  (left, right) =
    (position_beside(positions, a, way.turned(-1)), position_beside(positions, a, way.turned(1)))
  prove every at, third in spots {
    (adjoin(a, third) and adjoin(b, third)) == (left == at or right == at)
  }
}
