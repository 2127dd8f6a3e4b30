// What the engineer has drawn.
import ./design { Design, Millimeters, Setback, format_length }
import ./face { Face }
import ./grid { Spot }
import ./spacing_table { SpacingTable }

pub table Side | letter: Str {
  top          | "T"
  bottom       | "B"
}

pub fn Side.other(self) -> Side {
  if self is :top { :bottom } else { :top }
}

// Which face a cell's positive end is on.
pub table Orientation | positive_side: Side {
  upright             | :top
  flipped             | :bottom
}

pub fn Orientation.opposite(self) -> Orientation {
  if self is :upright { :flipped } else { :upright }
}

// A plate's face, and its position among that face's plates.
pub data PlateId { side: Side, index: Size }

pub PlateId is Shown {
  fn text(self) -> Text { "{@side.letter}{@index + 1}" }
}

pub type Layout {
  pub readonly design: Design = Design {},
  pub readonly spacing: SpacingTable = SpacingTable.new(),
  pub readonly cells: Map<Spot, Orientation> = Map(),
  pub readonly top: Face = Face.new(),
  pub readonly bottom: Face = Face.new(),
}

pub fn Layout.new() -> Layout { Layout {} }

pub fn Layout.of(
  chosen: Design,
  take cells: Map<Spot, Orientation>,
  take top: Face,
  take bottom: Face,
) -> Layout {
  var drawn = Layout { cells, top, bottom }
  drawn.set_design(chosen)
  drawn
}

pub data BadSetback { setback: Millimeters, widest: Millimeters }

pub BadSetback is Shown {
  fn text(self) -> Text {
    "a setback has to be from 0.05 mm to a quarter of the pitch ({format_length(@widest)}), and not {format_length(@setback)}"
  }
}

fn checked_setback(setback: Millimeters, chosen: Design) -> Setback {
  widest = chosen.widest_setback()
  if setback > widest { fail BadSetback { setback, widest } }
  Setback.of(setback) else fail BadSetback { setback, widest }
}

pub fn Layout.set_design(edit self, chosen: Design) {
  _ = checked_setback(chosen.setback, chosen)
  for id in @plate_ids() { _ = checked_setback(@plate(id).setback, chosen) }
  @design = chosen
}

pub fn Layout.set_spacing(edit self, take rules: SpacingTable) { @spacing = rules }

pub fn Layout.set_setback(edit self, id: PlateId, wanted: Millimeters) {
  setback = checked_setback(wanted, @design)
  @change_face(id.side, (edit metal) => metal.set_setback(id.index, setback))
}

pub fn Layout.place_cells(edit self, spots: [Spot], orientation: Orientation) {
  for spot in spots { @cells[spot] = orientation }
}

pub fn Layout.flip_cells(edit self, spots: [Spot]) {
  for spot in spots {
    if @cells.get(spot) is some(orientation) { @cells[spot] = orientation.opposite() }
  }
}

pub fn Layout.remove_cells(edit self, spots: [Spot]) {
  for spot in spots { _ = @cells.swap_remove(spot) }
}

pub fn Layout.face(self, side: Side) -> read Face {
  if side is :top { @top } else { @bottom }
}

// The spot is among those that are saved, measured and exported for this plate.
pub spec fn Layout.covers(self, id: PlateId, spot: Spot) -> Bool {
  plates = if id.side is :top { @top.plates } else { @bottom.plates }
  id.index < plates.size and plates[id.index].spots.has(spot)
}

pub fn Layout.plate_at(self, side: Side, spot: Spot) -> PlateId? {
  claim every id: PlateId { (result == id) == (id.side == side and @covers(id, spot)) }

  PlateId { side, index: try @face(side).owner(spot) }
}

pub fn Layout.plate(self, id: PlateId) -> read face.Plate { @face(id.side).plates[id.index] }

pub fn Layout.plate_ids(self) -> List<PlateId> {
  claim every id: PlateId { result.has(id) == (id.index < @face(id.side).plates.size) }

  Side.all.flat_map(side => List.filled_by(@face(side).plates.size, index => PlateId {
    side,
    index,
  }))
}

fn Layout.change_face(edit self, side: Side, change: fn(edit Face)) {
  if side is :top { change(edit @top) } else { change(edit @bottom) }
}

pub fn Layout.lay_plate(edit self, side: Side, spots: [Spot]) {
  plate = face.Plate { spots, setback: @design.setback }
  @change_face(side, (edit metal) => metal.lay(plate))
}

pub fn Layout.extend_plate(edit self, side: Side, from: Spot, to: Spot) {
  @change_face(side, (edit metal) => metal.extend(from, to))
}

pub fn Layout.erase_metal(edit self, side: Side, spots: [Spot]) {
  @change_face(side, (edit metal) => metal.erase(spots))
}

pub fn Layout.toggle_tap(edit self, side: Side, spot: Spot) {
  @change_face(side, (edit metal) => metal.toggle_tap(spot))
}

pub fn Layout.set_lugs(edit self, side: Side, spots: [Spot], is_on: Bool) {
  @change_face(side, (edit metal) => metal.set_lugs(spots, is_on))
}

pub fn Layout.lugs(self, side: Side) -> List<Spot> {
  @face(side).plates.flat_map(plate => plate.lugs)
}

// The first row that has anything in it.
pub fn Layout.first_row(self) -> Int? {
  spots = @cells.keys() + @plate_ids().flat_map(id => @plate(id).spots)
  (try spots.min()).row
}

// The last row and the last column that have anything in them.
pub fn Layout.extent(self) -> Spot {
  var corner = Spot { row: 1, column: 1 }
  for spot, _ in @cells { corner = farthest(corner, spot) }
  for id in @plate_ids() {
    for spot in @plate(id).spots { corner = farthest(corner, spot) }
  }

  corner
}

fn farthest(a: Spot, b: Spot) -> Spot {
  Spot { row: max(a.row, b.row), column: max(a.column, b.column) }
}
