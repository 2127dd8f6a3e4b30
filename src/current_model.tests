// These compare the necks with a slow model, which is written from the rule alone and tries every
// split of each plate.
import random
import ./design { Design, Duty, Millimeters, PeakCurrent, Pitch }
import ./grid { Block, Spot }
import ./layout { Layout, PlateId, Side }
import ./review { Review }
import ./sketch { at, review_of }
import ./spacing_table { SpacingTable }

// Their centers are one pitch apart.
fn touch(a: Spot, b: Spot) -> Bool {
  halves = 2 * (a.column - b.column) - (a.row % 2 - b.row % 2)
  halves.pow(2) + 3 * (a.row - b.row).pow(2) == 4
}

// Two positions among a plate's spots, and a width in hundredths of a millimeter.
data Join { a: Int, b: Int, width: Int }

// A set of spots has a bit for each of their positions.
data Model { joins: List<Join>, feeds: List<Int>, lugs: Int }

fn Model.of(drawn: Layout, id: PlateId) -> Model {
  (plate, pitch) = (drawn.plate(id), drawn.design.pitch.units)
  var model = Model { joins: [], feeds: [], lugs: 0 }
  for b, spot in plate.spots {
    model.feeds.push(match drawn.cells.get(spot) {
      some(cell) => if (cell is :upright) == (id.side is :top) { 1 } else { -1 }
      none => 0
    })

    if plate.lugs.has(spot) { model.lugs |= 1 << b }
    for a, other in plate.spots[..b] {
      if not touch(spot, other) { continue }
      on_edge = 2 - plate.spots.count(third => touch(third, spot) and touch(third, other))
      width = (43 * pitch + on_edge * 7 * pitch) / 100 - on_edge * plate.setback.units
      model.joins.push(Join { a, b, width })
    }
  }

  model
}

fn Model.is_terminal(self) -> Bool { @feeds.sum() != 0 }

fn has(set: Int, position: Int) -> Bool { ((set >> position) & 1) == 1 }

// Calls `visit` with the shares, the width and the joins of each split that counts.
fn Model.each_split(self, visit: fn(Int, Int, [Join])) {
  for set in 1..(1 << @feeds.size) - 1 {
    if @is_terminal() and (set & @lugs) != 0 { continue }
    var fed = 0
    for position, feed in @feeds {
      if has(set, position) { fed += feed }
    }

    crossed = @joins.filter(join => has(set, join.a) != has(set, join.b))
    visit(fed.abs(), crossed.sum(join => join.width), crossed)
  }
}

// Returns how many problems the plate should have.
fn compare_plate(found: Review, id: PlateId, duty: Duty) -> Int {
  (model, spots) = (Model.of(found.layout.value, id), found.layout.plate(id).spots)
  loads = found.loads else panic("current isn't judged")
  neck = loads.necks.first_where(each => each.plate == id)
  if model.is_terminal() and model.lugs == 0 {
    expect neck is none
    return 1
  }

  var is_real = neck is none, burns = false
  model.each_split((shares, width, crossed) => {
    expect shares * (neck?.width.units else 1) <= (neck?.shares else 0) * width
    if neck is some(worst) and (worst.shares, worst.width.units) == (shares, width) {
      place = crossed.map(join => (spots[join.a], spots[join.b]))
      if place.sorted() == worst.joins.sorted() { is_real = true }
    }

    if duty.peak * shares * 100 > duty.rating * width * found.layout.design.parallel {
      burns = true
    }
  })

  expect is_real and neck?.shares != 0
  [burns, model.lugs != 0 and not model.is_terminal()].count(is_so => is_so)
}

fn compare_with_model(drawn: Layout, duty: Duty) -> Review {
  var rated = copy drawn
  rated.set_design(Design { ..drawn.design, duty })
  found = Review.of(Frozen.of(rated))
  problems = drawn.plate_ids().sum(id => compare_plate(found, id, duty))
  expect found.problems.size == problems and found.passes == (problems == 0)
  expect (found.loads?.necks else [])
    .map(neck => F64(neck.width.units) / F64(neck.shares))
    .is_sorted()
  found
}

// Lays a plate on the largest piece of a random choice of these spots, and returns its spots.
fn lay_ragged(edit drawn: Layout, side: Side, spots: [Spot], edit rng: random.Rng) -> List<Spot> {
  var scratch = Layout.new()
  scratch.lay_plate(:top, spots.filter(_ => rng.below(5) > 0))
  piece = scratch.top.plates.max_by(plate => plate.spots.size)?.spots else []
  drawn.lay_plate(side, piece)
  drawn.set_lugs(side, piece.filter(_ => rng.below(piece.size) < 2), true)
  piece
}

// A chain of one or two groups, with plates of any shape within three rows of four.
fn random_pack(pitch: Pitch, edit rng: random.Rng) -> Layout? {
  var drawn = Layout.new()
  drawn.set_spacing(SpacingTable.parse("1000, 0"))
  spots = Block { from: at("r1c1"), to: at("r3c4") }.spots()
  top = lay_ragged(edit drawn, :top, spots, edit rng)
  series = 1 + rng.below(2)
  if series == 2 and rng.below(4) > 0 { drawn.set_lugs(:top, spots, false) }

  var places = List<List<Spot>>()
  for group in 0..series {
    share = spots.filter(spot => (spot.column - 1) * series / 4 == group)
    places.push(lay_ragged(edit drawn, :bottom, share, edit rng).filter(spot => top.has(spot)))
    rng.shuffle(edit places[group])
  }

  parallel = try design.Count.of((try places.map(each => each.size).min()) - rng.below(3))
  for group, place in places {
    drawn.place_cells(place[..parallel], if group == 0 { :upright } else { :flipped })
  }

  drawn.set_design(Design { series, parallel, pitch })
  for id in drawn.plate_ids() {
    drawn.set_setback(id, Millimeters.units(5 + rng.below(pitch.units / 4 - 4)))
  }

  drawn
}

test "plates of any shape are judged as the model judges them, right up to their limit" (
  seed: u64,
  pitch: Pitch,
  duty: Duty,
) {
  set_time_limit(120s)
  var rng = random.new(seed)
  drawn = random_pack(pitch, edit rng) else return
  found = compare_with_model(drawn, duty)

  worst = found.loads?.necks.first() else return
  limit = duty.rating.units * worst.width.units * drawn.design.parallel / (100 * worst.shares)
  for peak in [limit, limit + 1].filter_map(units => PeakCurrent.of(design.Amperes.units(units))) {
    _ = compare_with_model(drawn, Duty { ..duty, peak })
  }
}
