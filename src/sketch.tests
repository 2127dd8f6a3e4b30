// Layouts for tests, written as pictures. Rows are separated by slashes. In `cells`, + and - are
// the ends that face up. On a face, spots with the same letter are one plate. A dot is nothing.
import ./design { Design, Duty, Millimeters, PeakCurrent, Pitch }
import ./grid { Block, Spot }
import ./layout { Layout, Orientation, Side }
import ./layout_file
import ./review { Review }
import ./spacing_table { Gap, SpacingTable }

fn marks(picture: Str) -> Map<Char, List<Spot>> {
  var found = Map<Char, List<Spot>>()
  for row, line in picture.split('/').list() {
    for column, mark in line.char_list() {
      if mark != '.' {
        found.get_or_insert(mark, []).push(Spot { row: row + 1, column: column + 1 })
      }
    }
  }

  found
}

pub fn sketch(cells: Str, top: Str, bottom: Str) -> Layout {
  var drawn = Layout.new()
  drawn.set_spacing(SpacingTable.parse("1000, 1"))  // Every gap meets this.
  for mark, spots in marks(cells) {
    drawn.place_cells(spots, if mark == '+' { :upright } else { :flipped })
  }

  for _, spots in marks(top) { drawn.lay_plate(Side.top, spots) }
  for _, spots in marks(bottom) { drawn.lay_plate(Side.bottom, spots) }
  drawn
}

// Four columns of three cells, which is the pack that a new layout asks for.
pub fn good_pack() -> Layout { sketch("+-+-/+-+-/+-+-", "aabb/aabb/aabb", "abbc/abbc/abbc") }

// Eight cells in a chain that doubles back, so that its terminals, B1 and B4, lie side by side.
pub fn folded_pack() -> Layout {
  var drawn = sketch("+-+-/-+-+", "aabb/ddcc", "abbc/eddc")
  drawn.set_design(Design { series: 8, parallel: 1 })
  drawn
}

pub fn at(name: Str) -> Spot { Spot.parse(name) else panic("{name} isn't a spot") }

pub const example_file: [u8] = embed "../examples/module.json"

// The example fails, because its terminals are too close.
pub fn example_as_it_comes() -> Layout { layout_file.decode(example_file) }

// The example, with B1 cut back so that it passes.
pub fn example_module() -> Layout {
  var drawn = example_as_it_comes()
  drawn.set_setback(layout.PlateId { side: :bottom, index: 0 }, 1)
  drawn
}

// The layout with this peak current, and plates that carry 5 A for each millimeter.
pub fn rated(take drawn: Layout, peak: PeakCurrent) -> Layout {
  drawn.set_design(Design { ..drawn.design, duty: Duty { peak, rating: 5 } })
  drawn
}

// The example, with a lug in the middle of each terminal.
pub fn bolted_module(peak: PeakCurrent) -> Layout {
  var drawn = rated(example_module(), peak)
  drawn.set_lugs(:bottom, [at("r2c1"), at("r5c1")], true)
  drawn
}

// One cell on each spot, in series. The first is `first` way up, and they alternate. Plates join
// them two by two, and the first has a bottom plate to itself.
pub fn chain_along(spots: [Spot], first: Orientation) -> Layout {
  var drawn = sketch("", "", "")
  drawn.set_design(Design { series: spots.size, parallel: 1 })
  drawn.lay_plate(:bottom, spots[..1])
  for index, spot in spots {
    is_even = index % 2 == 0
    drawn.place_cells([spot], if is_even { first } else { first.opposite() })
    drawn.lay_plate(if is_even { :top } else { :bottom }, spots[index..].first_items(2))
  }

  drawn
}

// A walk that leaves out any step onto a spot that it's been to.
pub fn winding(steps: [grid.Direction]) -> List<Spot> {
  var spots: List<Spot> = [Spot { row: 20, column: 20 }]
  for step in steps {
    if spots[spots.size - 1].neighbor(step) is some(next) { spots.push_unique(next) }
  }

  spots
}

pub fn row_of(count: Int) -> Layout {
  chain_along(List.filled_by(count, index => Spot { row: 1, column: index + 1 }), :upright)
}

pub fn review_of(drawn: Layout) -> Review { Review.of(Frozen.of(drawn)) }

// Each problem. There are none just when the drawing passes.
pub fn problems_of(drawn: Layout) -> List<Text> {
  found = review_of(drawn)
  expect found.passes == found.problems.is_empty()
  found.problems.map(each => "{each}")
}

// The cells between this one's two plates face both ways, and are more than a group should have.
pub fn is_in_overfull_short(drawn: Layout, cell: Spot) -> Bool {
  between = drawn.cells.filter_map((spot, orientation) => {
    for side in Side.all {
      if drawn.plate_at(side, spot) != (try drawn.plate_at(side, cell)) { return none }
    }

    orientation
  })

  between.has(:upright) and between.has(:flipped) and between.size > drawn.design.parallel
}

// Generated edits rarely meet on the whole grid. So a test generates a Place for a spot, and a
// Patch for a block, which keep to the first `size` rows and columns.
pub type UpTo<size> = Int where 1 <= it <= size
pub data Place<size> { row: UpTo<size>, column: UpTo<size> }
pub data Patch<size> { from: Place<size>, to: Place<size> }

pub fn Place.spot(self) -> Spot { Spot { row: @row, column: @column } }

pub fn Patch.spots(self) -> List<Spot> { Block { from: @from.spot(), to: @to.spot() }.spots() }

// Values for a test to generate, which make a small drawing with plates of any shape.
pub data Doodle { pitch: Pitch, gap: Gap, spots: [[Marks; 4]; 4], setbacks: [Percent; 3] }

// What's at one spot. Spots that adjoin and have the same paint are one plate.
pub data Marks { cell: Orientation?, top: Paint?, bottom: Paint? }
pub type Paint = red | green | blue

// How far a paint's setback is from the narrowest to the widest.
pub type Percent = Int where 0 <= it <= 100

pub fn Doodle.layout(self) -> Layout {
  var drawn = Layout.new()
  drawn.set_spacing(SpacingTable.parse("1000, {@gap}"))
  spots = Block { from: Spot { row: 1, column: 1 }, to: Spot { row: 4, column: 4 } }.spots()
  for spot in spots {
    if @at(spot).cell is some(orientation) { drawn.place_cells([spot], orientation) }
  }

  for paint in Paint.all {
    setback = Millimeters.units(5 + (@pitch.units / 4 - 5) * @setbacks[Int(paint)] / 100)
    drawn.set_design(Design { pitch: @pitch, setback })
    drawn.lay_plate(:top, spots.filter(spot => @at(spot).top == paint))
    drawn.lay_plate(:bottom, spots.filter(spot => @at(spot).bottom == paint))
  }

  drawn
}

fn Doodle.at(self, spot: Spot) -> Marks { @spots[spot.row - 1][spot.column - 1] }
