// The plates on one face of the module.
import ./design { Setback }
import ./grid { Spot }
import ./pieces { Owners, has_whole_pieces, is_one_piece }

// A plate covers whole spots, whether or not they hold cells. `tap` is where the engineer wants its
// measuring tap, and `lugs` is where cables are bolted on.
pub data Plate { spots: List<Spot>, setback: Setback, tap: Spot? = none, lugs: List<Spot> = [] }

// The plates are kept in reading order, so a drawing has the same names for them however it was
// made.
pub type Face { pub readonly plates: List<Plate> = [], owners: Owners = Map() }
  // `owners` says just what `plates` does, so no two plates share a spot.
  claim is_index_of(@owners, @plates)
  // Each plate is one piece of metal, and its lugs and a tap that's fixed are on it.
  claim every plate in @plates { is_one_piece(plate.spots) }
  claim every plate in @plates {
    if plate.tap is some(spot) { plate.spots.has(spot) }
  }

  claim every plate in @plates { plate.has_own_lugs() }

spec fn Plate.has_own_lugs(self) -> Bool {
  every lug in @lugs { @spots.has(lug) }
}

spec fn is_index_of(owners: Owners, plates: [Plate]) -> Bool {
  (every index, plate in plates {
    every spot in plate.spots { owners.get(spot) == index }
  }) and (every spot, index in owners { index < plates.size and plates[index].spots.has(spot) })
}

pub fn Face.new() -> Face { Face {} }

// Where plates overlap, the later one gets the spot. A plate that's in pieces becomes several.
pub fn Face.of(drawn: [Plate]) -> Face {
  var paint = Map<Spot, Size>()
  for index, plate in drawn {
    for spot in plate.spots { paint[spot] = index }
  }

  // A lug only stays if its own plate still has the spot.
  var bolted = Set<Spot>()
  for index, plate in drawn {
    bolted.extend(plate.lugs.filter(lug => paint.get(lug) == index))
  }

  var plates = List<Plate>(), owners = Map<Spot, Size>()
  for start in paint.keys().sorted() {
    invariant is_index_of(owners, plates) and has_whole_pieces(owners, paint)
    invariant every plate in plates { is_one_piece(plate.spots) and plate.has_own_lugs() }
    invariant every plate in plates {
      if plate.tap is some(spot) { plate.spots.has(spot) }
    }

    if owners.has(start) { continue }
    spots = pieces.assign(edit owners, paint, start, plates.size)
    whole = drawn[paint[start]]
    tap = if whole.tap is some(chosen) and spots.has(chosen) { whole.tap } else { none }
    lugs = spots.filter(spot => bolted.has(spot))
    plates.push(Plate { spots, setback: whole.setback, tap, lugs })
  }

  Face { plates, owners }
}

// The position in `plates` of the plate that covers this spot.
pub fn Face.owner(self, spot: Spot) -> Size? {
  claim every index: Size {
    (result == index) == (index < @plates.size and @plates[index].spots.has(spot))
  }

  @owners.get(spot)
}

// Lays a new plate, in place of any metal that was on its spots.
pub fn Face.lay(edit self, take plate: Plate) { self = Face.of(@plates + [plate]) }

pub fn Face.erase(edit self, spots: [Spot]) {
  erased = Set.of(spots)
  self = Face.of(@plates.map(plate => {
    Plate { ..plate, spots: plate.spots.filter(spot => not erased.has(spot)) }
  }))
}

// Draws the plate at `from` on to `to`. If another plate is there, the two become one, with the
// wider of their setbacks.
pub fn Face.extend(edit self, from: Spot, to: Spot) {
  var plate = @plates[@owner(from) else return]
  if @owner(to) is some(other) {
    plate.spots.extend(@plates[other].spots)
    plate.setback = max(plate.setback, @plates[other].setback)
    plate.tap = plate.tap else @plates[other].tap
    plate.lugs.extend(@plates[other].lugs)
  } else {
    plate.spots.push(to)
  }

  @lay(plate)
}

pub fn Face.set_setback(edit self, index: Size, setback: Setback) {
  @plates[index].setback = setback
}

// Fixes a plate's tap at this spot, or lets it go if it's already there.
pub fn Face.toggle_tap(edit self, spot: Spot) {
  edit plate = @plates[@owner(spot) else return]
  plate.tap = if plate.tap == spot { none } else { spot }
}

// Puts a lug on each of these spots that has metal, or takes it off.
pub fn Face.set_lugs(edit self, spots: [Spot], is_on: Bool) {
  chosen = Set.of(spots)
  for index in Set.of(spots.filter_map(spot => @owner(spot))) {
    edit plate = @plates[index]
    had = Set.of(plate.lugs)
    plate.lugs = plate.spots.filter(spot => if chosen.has(spot) { is_on } else { had.has(spot) })
  }
}
