// The plates on one face of the module.
import graph
import ./design { Setback }
import ./grid { Direction, Spot }

// A plate covers whole spots, whether or not they hold cells. `tap` is where the engineer wants its
// measuring tap.
pub data Plate { spots: List<Spot>, setback: Setback, tap: Spot? = none }

// Each plate is one connected piece, and no two share a spot. They're kept in reading order, so a
// drawing has the same names for its plates however it was made.
pub type Face { pub readonly plates: List<Plate> = [], owners: Map<Spot, Size> = Map() }

pub fn Face.new() -> Face { Face {} }

// Where plates overlap, the later one gets the spot. A plate that's in pieces becomes several.
pub fn Face.of(drawn: [Plate]) -> Face {
  var paint = Map<Spot, Size>()
  for index, plate in drawn {
    for spot in plate.spots { paint[spot] = index }
  }

  var face = Face {}
  for start in paint.keys().sorted() {
    if face.owners.has(start) { continue }
    piece = graph.reachable([start], spot => neighbors_with_same_paint(paint, spot))
    for spot in piece { face.owners[spot] = face.plates.size }
    whole = drawn[paint[start]]
    tap = if whole.tap is some(chosen) and piece.has(chosen) { whole.tap } else { none }
    face.plates.push(Plate { spots: piece.keys().sorted(), setback: whole.setback, tap })
  }

  face
}

fn neighbors_with_same_paint(paint: Map<Spot, Size>, spot: Spot) -> List<Spot> {
  Direction.all
    .filter_map(direction => spot.neighbor(direction))
    .filter(next => paint.get(next) == paint.get(spot))
}

// The position in `plates` of the plate that covers this spot.
pub fn Face.owner(self, spot: Spot) -> Size? { @owners.get(spot) }

// Lays a new plate, in place of any metal that was on its spots.
pub fn Face.lay(edit self, take plate: Plate) { self = Face.of(@plates + [plate]) }

pub fn Face.erase(edit self, spots: [Spot]) {
  erased = Set.of(spots)
  self = Face.of(@plates.map(plate => {
    Plate { ..plate, spots: plate.spots.filter(spot => not erased.has(spot)) }
  }))
}

// Draws the plate at `from` on to `to`. If another plate is there, the two become one, with the
// wider of their setbacks.
pub fn Face.extend(edit self, from: Spot, to: Spot) {
  var plate = @plates[@owner(from) else return]
  if @owner(to) is some(other) {
    plate.spots.extend(@plates[other].spots)
    plate.setback = max(plate.setback, @plates[other].setback)
    plate.tap = plate.tap else @plates[other].tap
  } else {
    plate.spots.push(to)
  }

  @lay(plate)
}

pub fn Face.set_setback(edit self, index: Size, setback: Setback) {
  @plates[index].setback = setback
}

// Fixes a plate's tap at this spot, or lets it go if it's already there.
pub fn Face.toggle_tap(edit self, spot: Spot) {
  edit plate = @plates[@owner(spot) else return]
  plate.tap = if plate.tap == spot { none } else { spot }
}
