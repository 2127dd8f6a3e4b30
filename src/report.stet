// The connection report, as plain text.
import unicode
import ./circuit { Group }
import ./clearance { Clearance }
import ./current { Neck }
import ./design { format_amperes, format_length, format_volts }
import ./grid
import ./layout { PlateId }
import ./review { Review }

pub fn write(found: Review, name: Str) -> Text {
  [
    "Connection report for {name}\n",
    summary(found),
    "{current_basis(found)}\n",
    problems(found),
    section("Parallel groups", ["From (-)", "To (+)", "Count", "Cells"], groups(found)),
    section("Plates", ["Plate", "Voltage", "Setback", "Covers"], plates(found)),
    section("Measuring taps", ["Tap", "Plate", "Face", "Spot", "Voltage"], taps(found)),
    section("Lugs", ["Plate", "Face", "Spots"], lugs(found)),
    necks(found),
    section(
      "Neighboring plates, highest voltage first",
      ["Plates", "Voltage", "Gap", "Needs", "Result", "Closest at"],
      clearance.by_severity(found.clearances).map(each => clearance_row(each)),
    ),
    section("Spacing table", ["Up to", "Smallest gap"], spacing_rows(found)),
    "Voltages are nominal. Spots are named by row and column, as seen from above.\n",
  ].join("\n")
}

// Such as "12 cells (6 upright, 6 flipped)".
pub fn cell_count(found: Review) -> Text {
  cells = found.layout.cells
  upright = cells.count((_, orientation) => orientation is :upright)
  "{cells.size.with_noun("cell", "cells")} ({upright} upright, {cells.size - upright} flipped)"
}

// Says what current was judged by, or why it wasn't.
pub fn current_basis(found: Review) -> Text {
  duty = found.layout.design.duty else return "Current not checked"
  settings =
    "Peak current {format_amperes(duty.peak)}, plate rating {format_amperes(duty.rating)}/mm"
  if found.loads is none { "{settings}. Current not judged" } else { settings }
}

fn summary(found: Review) -> Text {
  chosen = found.layout.design
  var rows: List<List<Text>> = [
    ["Result:", found.verdict()],
    ["Count:", cell_count(found)],
    ["Makes:", found.pack()],
    [
      "Intended:",
      "{chosen.goal()}, of {format_volts(chosen.cell_volts)} cells at a pitch of {format_length(chosen.pitch)}",
    ],
  ]
  if found.chain is some(chain) {
    rows.push(["Terminals:", "negative on {chain[0]}, positive on {chain[chain.size - 1]}"])
  }

  unicode.format_table(rows, [])
}

fn problems(found: Review) -> Text {
  if found.problems.is_empty() { return "Problems: none\n" }
  var text = "Problems\n"
  for index, each in found.problems {
    // A problem that's about one cell has already named it.
    place = if each.spots.is_empty() or each.kind is :reversed_cell | :unconnected_cell {
      ""
    } else {
      " (at {grid.names(each.spots)})"
    }

    text.add("{index + 1}. {each}{place}\n")
  }

  text
}

fn section(title: Str, heading: List<Text>, rows: List<List<Text>>) -> Text {
  if rows.is_empty() { return "{title}: none\n" }
  "{title}\n{unicode.format_table([heading] + rows, [])}"
}

// Each island's groups are listed from its negative end.
fn groups(found: Review) -> List<List<Text>> {
  found.circuit.islands
    .flat_map(
      island => island.groups.sorted_by(group => found.circuit.level(group.negative) else 0)
    )
    .map(group => group_row(group))
}

fn group_row(group: Group) -> List<Text> {
  ["{group.negative}", "{group.positive}", "{group.spots.size}", grid.names(group.spots)]
}

fn plates(found: Review) -> List<List<Text>> {
  found.layout.plate_ids().map(id => {
    plate = found.layout.plate(id)
    ["{id}", voltage(found, id), format_length(plate.setback), grid.names(plate.spots)]
  })
}

fn taps(found: Review) -> List<List<Text>> {
  found.taps.map(tap => [
    tap.name(),
    "{tap.plate}",
    tap.plate.side.name,
    "{tap.spot}",
    voltage(found, tap.plate),
  ])
}

fn lugs(found: Review) -> List<List<Text>> {
  found.layout.plate_ids()
    .filter(id => not found.layout.plate(id).lugs.is_empty())
    .map(id => ["{id}", id.side.name, grid.names(found.layout.plate(id).lugs)])
}

fn necks(found: Review) -> Text {
  if found.layout.design.duty is none { return "Necks: not checked\n" }
  loads = found.loads
    else return "Necks: current isn't judged until there's one chain, with groups of the intended size\n"

  with_neck = Set.of(loads.necks.map(neck => neck.plate))
  var rows = loads.necks.map(neck => neck_row(neck))
  for id in found.layout.plate_ids().filter(id => not with_neck.has(id)) {
    finding: Text = if loads.without_lug.has(id) { "NO LUG" } else { "no neck" }
    rows.push(["{id}", "-", "-", finding])
  }

  section("Necks, most loaded first", ["Plate", "Carries", "Needs", "Result", "Between"], rows)
}

fn neck_row(neck: Neck) -> List<Text> {
  [
    "{neck.plate}",
    neck.load(),
    format_length(neck.needed),
    if neck.is_too_narrow() { "TOO NARROW" } else { "ok" },
    neck.joins.map(((here, there)) => "{here}-{there}").join(" "),
  ]
}

fn voltage(found: Review, id: PlateId) -> Text {
  if found.volts(id) is some(volts) { format_volts(volts) } else { "unknown" }
}

fn clearance_row(each: Clearance) -> List<Text> {
  (needed, finding) = match each.outcome {
    :wide_enough(gap) => (format_length(gap), "ok")
    :too_narrow(gap) => (format_length(gap), "TOO CLOSE")
    :above_table => ("unknown", "ABOVE THE TABLE")
    :unjudged => ("unknown", "not judged")
  }

  pair = each.pair
  volts = if each.volts is some(known) { format_volts(known) } else { "unknown" }
  [
    "{pair.first} {pair.second}",
    volts,
    format_length(pair.gap),
    needed,
    finding,
    "{pair.spots.0} {pair.spots.1}",
  ]
}

fn spacing_rows(found: Review) -> List<List<Text>> {
  found.layout.spacing.rows.map(row => [format_volts(row.up_to), format_length(row.gap)])
}
