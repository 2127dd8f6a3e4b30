// These compare the review with a slow model that's written from the specification alone.
import ./design { CellVolts, Design }
import ./grid { Spot }
import ./layout { Orientation, Side }
import ./sketch { Place, chain_along, good_pack, review_of, sketch, winding }
import ./spacing_table { SpacingTable }

// The plates under a cell's negative and positive ends.
type Ends = (PlateId, PlateId)

fn plate_under(drawn: Layout, side: Side, spot: Spot) -> PlateId? {
  plates = if side is :top { drawn.top.plates } else { drawn.bottom.plates }
  PlateId { side, index: try plates.find_where(plate => plate.spots.has(spot)) }
}

fn connected_cells(drawn: Layout) -> List<Ends> {
  drawn.cells.filter_map((spot, orientation) => {
    (top, bottom) = (try plate_under(drawn, :top, spot), try plate_under(drawn, :bottom, spot))
    if orientation is :upright { (bottom, top) } else { (top, bottom) }
  })
}

// Every voltage, in cells, that a walk of limited length from `start` finds on each plate.
fn voltages_from(start: PlateId, cells: [Ends]) -> Set<(PlateId, Int)> {
  var seen = Set.of([(start, 0)])
  for _ in 0..2 * cells.size {
    for (plate, level) in seen.keys() {
      for (negative, positive) in cells {
        if negative == plate { _ = seen.add((positive, level + 1)) }
        if positive == plate { _ = seen.add((negative, level - 1)) }
      }
    }
  }

  seen
}

fn is_shorted(plate: PlateId, cells: [Ends]) -> Bool {
  voltages_from(plate, cells).any(((other, level)) => other == plate and level != 0)
}

fn model_level(plate: PlateId, cells: [Ends]) -> Int? {
  seen = voltages_from(plate, cells)
  if seen.size == 1 or is_shorted(plate, cells) { return none }
  -(try seen.map(((_, level)) => level).min())
}

// Some row of the table covers the voltage between any two plates on one face.
fn model_is_covered(drawn: Layout, cells: [Ends]) -> Bool {
  drawn.plate_ids().all(plate => voltages_from(plate, cells).all(((other, level)) => {
    other.side != plate.side
      or drawn.spacing.rows.any(row => drawn.design.cell_volts * level <= row.up_to)
  }))
}

// Starts at the plate with no positive end on it, and takes one whole group at a time.
fn model_passes(drawn: Layout) -> Bool {
  (cells, wanted) = (connected_cells(drawn), drawn.design)
  if drawn.cells.size != wanted.series * wanted.parallel or cells.size != drawn.cells.size {
    return false
  }

  if drawn.top.plates.size + drawn.bottom.plates.size != wanted.series + 1 { return false }
  var plate = cells.first_where(cell => cells.all(other => other.1 != cell.0))?.0 else return false
  var visited = Set.of([plate])
  for _ in 0..wanted.series {
    group = cells.filter(cell => cell.0 == plate)
    if group.size != wanted.parallel or group.any(cell => cell != group[0]) { return false }
    plate = group[0].1
    if not visited.add(plate) { return false }
  }

  model_is_covered(drawn, cells)
}

// Returns whether the drawing passes.
fn compare_with_model(drawn: Layout) -> Bool {
  found = review_of(drawn)
  cells = connected_cells(drawn)
  kinds = found.problems.map(each => each.kind)
  expect found.passes == model_passes(drawn) and found.passes == kinds.is_empty()
  expect kinds.any(kind => kind is :short | :overfull_short)
    == drawn.plate_ids().any(id => is_shorted(id, cells))
  expect kinds.count(kind => kind is :unconnected_cell) == drawn.cells.size - cells.size
  for id in drawn.plate_ids() { expect found.circuit.level(id) == model_level(id, cells) }
  found.passes
}

// Every way to divide a block of two by two among plates, and two with a spot left bare.
const small_faces: List<Text> = [
  "aa/aa", "aa/ab", "aa/ba", "ab/aa", "ba/aa", "aa/bb", "ab/ab", "ab/ba", "aa/bc", "ab/ac", "ab/bc",
  "ab/cb", "ab/cc", "ab/cd", "aa/a.", ".a/bb",
]

test "every small drawing is judged as the model judges it" {
  set_time_limit(120s)
  var passed = 0
  for flips in 0..16 {
    ends =
      List.filled_by(4, i => if (flips >> i) % 2 == 0 { '+' } else { '-' }).map(end => Char(end))
    for top in small_faces {
      for bottom in small_faces {
        var drawn = sketch("{ends[0]}{ends[1]}/{ends[2]}{ends[3]}", top, bottom)
        for (series, parallel) in [(1, 4), (2, 2), (4, 1)] {
          drawn.set_design(Design { series, parallel })
          if compare_with_model(drawn) { passed += 1 }
        }
      }
    }
  }

  expect passed > 20
}

type Slip =
  | flip(Place<5>)
  | remove(Place<5>)
  | place(Place<5>)
  | erase(Side, Place<5>)
  | lay(Side, Place<5>)
  | smear(Side, Place<5>, grid.Direction)

test "a good pack with a few slips is judged as the model judges it" (slips: List<Slip>) {
  var drawn = good_pack()
  expect compare_with_model(drawn)
  for slip in slips.first_items(6) {
    match slip {
      :flip(at) => drawn.flip_cells([at.spot()])
      :remove(at) => drawn.remove_cells([at.spot()])
      :place(at) => drawn.place_cells([at.spot()], :upright)
      :erase(side, at) => drawn.erase_metal(side, [at.spot()])
      :lay(side, at) => drawn.lay_plate(side, [at.spot()])
      :smear(side, at, way) => if at.spot().neighbor(way) is some(next) {
        drawn.extend_plate(side, at.spot(), next)
      }
    }

    _ = compare_with_model(drawn)
  }
}

test "a chain of any shape is judged as the model judges it, wherever its table stops" (
  steps: [grid.Direction; 10],
  first: Orientation,
  cell_volts: CellVolts,
) {
  var drawn = chain_along(winding(steps), first)
  drawn.set_design(Design { ..drawn.design, cell_volts })
  for covered in max(drawn.design.series - 2, 1)..=drawn.design.series {
    for last_row in [cell_volts * covered, cell_volts * covered - 0.01] {
      drawn.set_spacing(SpacingTable.parse("{last_row}, 1"))
      _ = compare_with_model(drawn)
    }
  }
}
