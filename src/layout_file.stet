// A layout as a JSON file, which people can read, compare and generate.
import json { Json }
import ./design { CellVolts, Count, Design, Duty, PeakCurrent, Pitch, Rating, Setback }
import ./face { Face, Plate }
import ./grid { Spot }
import ./layout { Layout, Orientation, Side }
import ./spacing_table { SpacingTable }

// No field has a default, so a number that's missing from a file is never made up.
data SavedLayout {
  series: Count,
  parallel: Count,
  cell_volts: CellVolts,
  pitch_mm: Pitch,
  new_plate_setback_mm: Setback,
  spacing_table: Text,
  peak_amperes: PeakCurrent?,
  plate_amperes_per_mm: Rating?,
  // A line for each row, with + or - for the end of each cell that faces up, and a dot for no cell.
  cells: List<Text>,
  top_plates: List<SavedPlate>,
  bottom_plates: List<SavedPlate>,
}

// `spots` and `lugs` are names such as r1c2, with spaces between them.
data SavedPlate { spots: Text, setback_mm: Setback, tap: Text?, lugs: Text? }

SavedLayout is Json { is_saved = true }

pub data Invalid { reason: Text }

pub Invalid is Shown {
  fn text(self) -> Text { @reason }
}

pub fn encode(drawn: Layout) -> Text {
  chosen = drawn.design
  saved = SavedLayout {
    series: chosen.series,
    parallel: chosen.parallel,
    cell_volts: chosen.cell_volts,
    pitch_mm: chosen.pitch,
    new_plate_setback_mm: chosen.setback,
    spacing_table: drawn.spacing.written(),
    peak_amperes: chosen.duty?.peak,
    plate_amperes_per_mm: chosen.duty?.rating,
    cells: cell_rows(drawn),
    top_plates: drawn.top.plates.map(plate => saved_plate(plate)),
    bottom_plates: drawn.bottom.plates.map(plate => saved_plate(plate)),
  }

  json.pretty(json.encode(saved)) + "\n"
}

fn cell_rows(drawn: Layout) -> List<Text> {
  var rows = List<Text>()
  for spot in drawn.cells.keys().sorted() {
    rows.grow_to(spot.row, "")
    edit line = rows[spot.row - 1]
    line.add(".".repeat(spot.column - 1 - line.size))
    line.push(if drawn.cells[spot] is :upright { '+' } else { '-' })
  }

  rows
}

fn saved_plate(plate: Plate) -> SavedPlate {
  SavedPlate {
    spots: grid.names(plate.spots),
    setback_mm: plate.setback,
    tap: plate.tap.map(spot => "{spot}"),
    lugs: if plate.lugs.is_empty() { none } else { grid.names(plate.lugs) },
  }
}

pub fn decode(bytes: [u8]) -> Layout fails Invalid {
  restore(json.decode_strict<SavedLayout>(bytes)) catch e { fail Invalid { reason: "{e}" } }
}

fn restore(saved: SavedLayout) -> Layout {
  var drawn = Layout.of(
    Design {
      series: saved.series,
      parallel: saved.parallel,
      cell_volts: saved.cell_volts,
      pitch: saved.pitch_mm,
      setback: saved.new_plate_setback_mm,
      duty: Duty.of(saved.peak_amperes, saved.plate_amperes_per_mm),
    },
    restore_cells(saved.cells),
    restore_face(:top, saved.top_plates),
    restore_face(:bottom, saved.bottom_plates),
  )
  drawn.set_spacing(SpacingTable.parse(saved.spacing_table))
  drawn
}

fn restore_cells(rows: [Text]) -> Map<Spot, Orientation> {
  var cells = Map<Spot, Orientation>()
  for row, line in rows {
    for column, mark in line.bytes {
      if mark == '.' { continue }
      if mark is not '+' | '-' {
        fail Invalid { reason: "row {row + 1} of the cells may only have + - and ." }
      }

      spot = Spot.at(row + 1, column + 1)
        else fail Invalid { reason: "a cell is beyond row or column {grid.max_coordinate}" }
      cells[spot] = if mark == '+' { :upright } else { :flipped }
    }
  }

  cells
}

// Face.of would mend plates that overlap or are in pieces. The result wouldn't be the circuit that
// the file's author meant, so they're refused.
fn restore_face(side: Side, saved: [SavedPlate]) -> Face {
  plates = saved.map(plate => restore_plate(plate))
  var covered = Set<Spot>()
  for spot in plates.flat_map(plate => plate.spots) {
    if not covered.add(spot) {
      fail Invalid { reason: "{spot} is covered twice on the {side.name} face" }
    }
  }

  restored = Face.of(plates)
  for plate in plates {
    first = plate.spots.first() else fail Invalid { reason: "a {side.name} plate has no spots" }
    if plate.spots.any(spot => restored.owner(spot) != restored.owner(first)) {
      fail Invalid { reason: "the {side.name} plate at {first} isn't one piece" }
    }
  }

  restored
}

fn restore_plate(saved: SavedPlate) -> Plate {
  spots = saved.spots.words().map(name => parse_spot(name))
  tap = if saved.tap is some(name) { parse_spot(name) } else { none }
  if tap is some(chosen) and not spots.has(chosen) {
    fail Invalid { reason: "the tap at {chosen} isn't on its plate" }
  }

  lugs = if saved.lugs is some(names) { restore_lugs(names, spots) } else { [] }
  Plate { spots, setback: saved.setback_mm, tap, lugs }
}

fn restore_lugs(names: Str, spots: [Spot]) -> List<Spot> {
  lugs = names.words().map(name => parse_spot(name))
  covered = Set.of(spots)
  if lugs.first_where(lug => not covered.has(lug)) is some(loose) {
    fail Invalid { reason: "the lug at {loose} isn't on its plate" }
  }

  lugs
}

fn parse_spot(name: Str) -> Spot {
  Spot.parse(name) else fail Invalid { reason: "{json.quote(name)} isn't a spot such as r1c2" }
}
