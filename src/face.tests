import ./grid { Direction }
import ./sketch { Patch, Place }

type Step = lay(Patch<4>) | erase(Patch<4>) | extend(Place<4>, Direction)

fn in_first_row(columns: [grid.Coordinate]) -> List<Spot> {
  columns.map(column => Spot { row: 1, column })
}

fn strip(columns: [grid.Coordinate]) -> Plate {
  Plate { spots: in_first_row(columns), setback: 0.5 }
}

fn outline(face: Face) -> Text {
  "{face.plates.map(plate => plate.spots.map(spot => spot.column))}"
}

test "plates that lie side by side stay separate, in reading order" {
  expect outline(Face.of([strip([4, 3]), strip([1, 2])])) == "[[1, 2], [3, 4]]"
}

test "cutting through a plate leaves two" {
  var face = Face.of([strip([1, 2, 3])])
  face.erase(in_first_row([2]))
  expect outline(face) == "[[1], [3]]"
}

test "a plate that's laid across another cuts it" {
  var face = Face.of([strip([1, 2, 3])])
  face.lay(strip([2]))
  expect outline(face) == "[[1], [2], [3]]"
}

test "a plate that's drawn into another joins it" {
  var face = Face.of([strip([1]), strip([3, 4])])
  face.extend(Spot { row: 1, column: 1 }, Spot { row: 1, column: 2 })
  expect outline(face) == "[[1, 2], [3, 4]]"
  face.extend(Spot { row: 1, column: 2 }, Spot { row: 1, column: 3 })
  expect outline(face) == "[[1, 2, 3, 4]]"
}

test "pieces keep their setback, and joined plates take the wider one" {
  var face = Face.of([strip([1]), Plate { ..strip([2, 3, 4]), setback: 2 }])
  face.erase(in_first_row([3]))
  face.extend(Spot { row: 1, column: 1 }, Spot { row: 1, column: 2 })
  expect outline(face) == "[[1, 2], [4]]" and face.plates.all(plate => plate.setback == 2)
}

fn is_connected(spots: [Spot]) -> Bool {
  var reached = Set.of(spots.first_items(1))
  for _ in spots {
    for spot in spots {
      if Direction.all.any(way => spot.neighbor(way) is some(next) and reached.has(next)) {
        _ = reached.add(spot)
      }
    }
  }

  reached.size == spots.size > 0
}

test "after any edits, each plate is one piece and each spot has one plate" (steps: List<Step>) {
  var face = Face.new()
  for step in steps.first_items(30) {
    match step {
      :lay(patch) => face.lay(Plate { spots: patch.spots(), setback: 0.5 })
      :erase(patch) => face.erase(patch.spots())
      :extend(a, way) => if a.spot().neighbor(way) is some(next) { face.extend(a.spot(), next) }
    }

    expect face.owners.size == face.plates.sum(plate => plate.spots.size)
    for index, plate in face.plates {
      expect is_connected(plate.spots) and plate.spots.all(spot => face.owner(spot) == index)
    }
  }
}

test "joined plates keep a fixed tap, and if both have one, it's the pen's" {
  (left, right) = (Spot { row: 1, column: 1 }, Spot { row: 1, column: 4 })
  (ours, theirs, kept) = each<(Spot?, Spot?, Spot?)>(
    (none, some(right), some(right)),
    (some(left), none, some(left)),
    (some(left), some(right), some(left)),
  )
  var face = Face.of([Plate { ..strip([1, 2]), tap: ours }, Plate { ..strip([3, 4]), tap: theirs }])
  face.extend(Spot { row: 1, column: 2 }, Spot { row: 1, column: 3 })
  expect face.plates.map(plate => plate.tap) == [kept]
}

test "lugs survive joining and splitting, and go with their metal" {
  var face = Face.of([strip([1, 2]), strip([3, 4, 5])])
  face.set_lugs(in_first_row([1, 3, 5, 6]), true)
  face.extend(Spot { row: 1, column: 3 }, Spot { row: 1, column: 2 })
  expect face.plates.map(plate => grid.names(plate.lugs)) == ["r1c1 r1c3 r1c5"]
  face.erase(in_first_row([3]))
  face.extend(Spot { row: 1, column: 2 }, Spot { row: 1, column: 3 })
  expect face.plates.map(plate => grid.names(plate.lugs)) == ["r1c1", "r1c5"]
  face.lay(strip([4, 5]))
  expect face.plates.map(plate => grid.names(plate.lugs)) == ["r1c1", ""]
}

// The model has no plates, only the metal on each spot. Metal with the same `sheet` is one piece.
data Metal { sheet: Int, setback: Setback, has_tap: Bool = false, has_lug: Bool = false }
data Model { metal: Map<Spot, Metal> = Map() }

const new_sheet = -1

fn Model.piece_at(self, spot: Spot) -> List<Spot> {
  @metal.keys().filter(other => @metal[other].sheet == @metal.get(spot)?.sheet).sorted()
}

// Gives each piece of a sheet that's been cut a number of its own, in reading order.
fn Model.renumber(edit self) {
  var numbers = Map<Spot, Int>(), count = 0
  for start in @metal.keys().sorted() {
    if numbers.has(start) { continue }
    var waiting: List<Spot> = [start]
    while waiting.pop() is some(spot) {
      if numbers.has(spot) or @metal.get(spot)?.sheet != @metal[start].sheet { continue }
      numbers[spot] = count
      waiting.append(Direction.all.filter_map(way => spot.neighbor(way)))
    }

    count += 1
  }

  for spot, edit metal in @metal { metal.sheet = numbers[spot] }
}

fn Model.extend(edit self, from: Spot, to: Spot) {
  pen = @metal.get(from) else return
  if not @metal.has(to) { @metal[to] = Metal { ..pen, has_tap: false, has_lug: false } }
  if @metal[to].sheet == pen.sheet { return }

  (ours, theirs) = (@piece_at(from), @piece_at(to))
  if ours.any(spot => @metal[spot].has_tap) {
    for spot in theirs { @metal[spot].has_tap = false }
  }

  setback = max(pen.setback, @metal[to].setback)
  for spot in ours + theirs {
    @metal[spot] = Metal { ..@metal[spot], sheet: pen.sheet, setback }
  }
}

fn Model.plates(self) -> List<Plate> {
  sheets = Set.of(@metal.map((_, metal) => metal.sheet))
  List.filled_by(sheets.size, sheet => {
    spots = @metal.keys().filter(spot => @metal[spot].sheet == sheet).sorted()
    Plate {
      spots,
      setback: @metal[spots[0]].setback,
      tap: spots.first_where(spot => @metal[spot].has_tap),
      lugs: spots.filter(spot => @metal[spot].has_lug),
    }
  })
}

type Edit = draw(Step) | toggle_tap(Place<4>) | trim(Place<4>, Setback) | set_lugs(Patch<4>, Bool)

fn apply_to_both(edit face: Face, edit model: Model, change: Edit) {
  match change {
    :draw(:lay(patch)) => {
      spots = patch.spots()
      face.lay(Plate { spots, setback: 0.5 })
      for spot in spots { model.metal[spot] = Metal { sheet: new_sheet, setback: 0.5 } }
    }
    :draw(:erase(patch)) => {
      spots = patch.spots()
      face.erase(spots)
      model.metal.retain((spot, _) => not spots.has(spot))
    }
    :draw(:extend(a, way)) => if a.spot().neighbor(way) is some(next) {
      face.extend(a.spot(), next)
      model.extend(a.spot(), next)
    }
    :toggle_tap(a) => {
      face.toggle_tap(a.spot())
      for spot in model.piece_at(a.spot()) {
        model.metal[spot].has_tap = spot == a.spot() and not model.metal[spot].has_tap
      }
    }
    :trim(a, setback) => {
      if face.owner(a.spot()) is some(index) { face.set_setback(index, setback) }
      for spot in model.piece_at(a.spot()) { model.metal[spot].setback = setback }
    }
    :set_lugs(patch, is_on) => {
      spots = patch.spots()
      face.set_lugs(spots, is_on)
      for spot, edit metal in model.metal {
        if spots.has(spot) { metal.has_lug = is_on }
      }
    }
  }

  model.renumber()
}

test "any edits leave the plates, setbacks, taps and lugs that the model has" (
  changes: List<Edit>,
) {
  var face = Face.new(), model = Model {}

  // Each column starts as a plate with a lug, and two have taps, so that a short run can join them.
  for column in 1..=4 {
    (top, bottom) = (Place<4> { row: 1, column }, Place<4> { row: 4, column })
    apply_to_both(edit face, edit model, :draw(:lay(Patch { from: top, to: bottom })))
    apply_to_both(edit face, edit model, :set_lugs(Patch { from: top, to: top }, true))
    if column <= 2 { apply_to_both(edit face, edit model, :toggle_tap(bottom)) }
  }

  for change in changes.first_items(30) {
    apply_to_both(edit face, edit model, change)
    expect face.plates == model.plates()
  }
}
