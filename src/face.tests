import ./grid { Block }

type Near = Int where 1 <= it <= 4
data Point { row: Near, column: Near }
type Step = lay(Point, Point) | erase(Point, Point) | extend(Point, Direction)

fn Point.spot(self) -> Spot { Spot { row: @row, column: @column } }

fn in_first_row(columns: [grid.Coordinate]) -> List<Spot> {
  columns.map(column => Spot { row: 1, column })
}

fn strip(columns: [grid.Coordinate]) -> Plate {
  Plate { spots: in_first_row(columns), setback: 0.5 }
}

fn outline(face: Face) -> Text {
  "{face.plates.map(plate => plate.spots.map(spot => spot.column))}"
}

test "plates that lie side by side stay separate, in reading order" {
  expect outline(Face.of([strip([4, 3]), strip([1, 2])])) == "[[1, 2], [3, 4]]"
}

test "cutting through a plate leaves two" {
  var face = Face.of([strip([1, 2, 3])])
  face.erase(in_first_row([2]))
  expect outline(face) == "[[1], [3]]"
}

test "a plate that's laid across another cuts it" {
  var face = Face.of([strip([1, 2, 3])])
  face.lay(strip([2]))
  expect outline(face) == "[[1], [2], [3]]"
}

test "a plate that's drawn into another joins it" {
  var face = Face.of([strip([1]), strip([3, 4])])
  face.extend(Spot { row: 1, column: 1 }, Spot { row: 1, column: 2 })
  expect outline(face) == "[[1, 2], [3, 4]]"
  face.extend(Spot { row: 1, column: 2 }, Spot { row: 1, column: 3 })
  expect outline(face) == "[[1, 2, 3, 4]]"
}

test "pieces keep their setback, and joined plates take the wider one" {
  var face = Face.of([strip([1]), Plate { ..strip([2, 3, 4]), setback: 2 }])
  face.erase(in_first_row([3]))
  face.extend(Spot { row: 1, column: 1 }, Spot { row: 1, column: 2 })
  expect outline(face) == "[[1, 2], [4]]" and face.plates.all(plate => plate.setback == 2)
}

fn is_one_piece(spots: [Spot]) -> Bool {
  var reached = Set.of(spots.first_items(1))
  for _ in spots {
    for spot in spots {
      if Direction.all.any(way => spot.neighbor(way) is some(next) and reached.has(next)) {
        _ = reached.add(spot)
      }
    }
  }

  reached.size == spots.size > 0
}

test "after any edits, each plate is one piece and each spot has one plate" (steps: List<Step>) {
  var face = Face.new()
  for step in steps.first_items(30) {
    match step {
      :lay(a, b) =>
        face.lay(Plate { spots: Block { from: a.spot(), to: b.spot() }.spots(), setback: 0.5 })
      :erase(a, b) => face.erase(Block { from: a.spot(), to: b.spot() }.spots())
      :extend(a, way) => if a.spot().neighbor(way) is some(next) { face.extend(a.spot(), next) }
    }

    expect face.owners.size == face.plates.sum(plate => plate.spots.size)
    for index, plate in face.plates {
      expect is_one_piece(plate.spots) and plate.spots.all(spot => face.owner(spot) == index)
    }
  }
}
