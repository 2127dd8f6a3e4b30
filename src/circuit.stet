// Discovers the circuit that a drawing makes: which cells are side by side, which are in a chain,
// and how many cells up that chain each plate is.
import ./grid { Spot }
import ./layout { Layout, Orientation, PlateId }

// A cell, and the plates that its ends touch.
pub data Cell { spot: Spot, negative: PlateId?, positive: PlateId? }

// Cells that are in parallel, because they join the same two plates the same way round.
pub data Group { negative: PlateId, positive: PlateId, spots: List<Spot> }

// How many cells each plate is above the lowest.
pub type Levels = Map<PlateId, Int>

// A short is a loop of plates around which the cells' voltages don't add up to zero.
pub type Potential = levels(Levels) | short(List<PlateId>)

// Plates that cells join to each other, and to no others.
pub data Island { plates: List<PlateId>, groups: List<Group>, potential: Potential }

pub type Circuit {
  pub readonly cells: List<Cell>,
  pub readonly islands: List<Island>,
  island_of: Map<PlateId, Size>,
}

// `cells` has an entry for each cell of the drawing. An upright cell's positive end touches the top
// face, and a flipped one's touches the bottom.
pub spec fn is_wiring_of(cells: [Cell], drawn: Layout) -> Bool {
  entries = drawn.cells.entry_list()
  cells.size == entries.size and every i in 0..cells.size {
    spot = entries[i].key
    (top, bottom) = (drawn.plate_at(:top, spot), drawn.plate_at(:bottom, spot))
    cells[i].spot == spot
      and if entries[i].value is :upright {
        cells[i].positive == top and cells[i].negative == bottom
      } else {
        cells[i].positive == bottom and cells[i].negative == top
      }
  }
}

pub fn Circuit.of(drawn: Layout) -> Circuit {
  claim is_wiring_of(result.cells, drawn)

  cells = drawn.cells.map((spot, orientation) => wire(drawn, spot, orientation))
  groups = parallel_groups(cells)
  var groups_at = Map<PlateId, List<Size>>()
  for index, group in groups {
    groups_at.get_or_insert(group.negative, []).push(index)
    groups_at.get_or_insert(group.positive, []).push(index)
  }

  var islands = List<Island>(), island_of = Map<PlateId, Size>()
  for start, _ in groups_at {
    if island_of.has(start) { continue }
    island = explore(start, groups, groups_at)
    for plate in island.plates { island_of[plate] = islands.size }
    islands.push(island)
  }

  Circuit { cells, islands, island_of }
}

fn wire(drawn: Layout, spot: Spot, orientation: Orientation) -> Cell {
  side = orientation.positive_side
  Cell { spot, negative: drawn.plate_at(side.other(), spot), positive: drawn.plate_at(side, spot) }
}

fn parallel_groups(cells: [Cell]) -> List<Group> {
  var members = Map<(PlateId, PlateId), List<Spot>>()
  for cell in cells.sorted_by(each => each.spot) {
    if cell.negative is some(negative) and cell.positive is some(positive) {
      members.get_or_insert((negative, positive), []).push(cell.spot)
    }
  }

  members.map((ends, spots) => Group { negative: ends.0, positive: ends.1, spots })
}

// Walks out from one plate, breadth first, going up or down a level at each group that it crosses.
fn explore(start: PlateId, all_groups: [Group], groups_at: Map<PlateId, List<Size>>) -> Island {
  var plates: List<PlateId> = [start], groups = List<Group>()
  var levels = Map.of_pairs([(start, 0)]), came_from = Map<PlateId, PlateId>(), done = 0
  while done < plates.size {
    plate = plates[done]
    done += 1
    for index in groups_at[plate] {
      group = all_groups[index]
      is_upward = group.negative == plate
      if is_upward { groups.push(group) }
      next = if is_upward { group.positive } else { group.negative }
      if levels.has(next) { continue }
      levels[next] = levels[plate] + if is_upward { 1 } else { -1 }
      came_from[next] = plate
      plates.push(next)
    }
  }

  lowest = levels.values().min() else panic("an island has a plate")
  for _, edit level in levels { level -= lowest }
  potential = judge(groups, levels, came_from)
  Island { plates, groups, potential }
}

// The walk only crossed some of the groups. Any other that disagrees with it closes a short.
fn judge(groups: [Group], take levels: Levels, came_from: Map<PlateId, PlateId>) -> Potential {
  for group in groups {
    if levels[group.positive] != levels[group.negative] + 1 {
      return :short(route_between(group.negative, group.positive, came_from))
    }
  }

  :levels(levels)
}

// The plates from `from` to `to`, by the way that the walk went.
fn route_between(from: PlateId, to: PlateId, came_from: Map<PlateId, PlateId>) -> List<PlateId> {
  var out = route_to_start(from, came_from), back = route_to_start(to, came_from), fork = from
  while out.last() is some(shared) and back.last() == shared {
    fork = shared
    _ = out.pop()
    _ = back.pop()
  }

  out + [fork] + back.reversed()
}

fn route_to_start(from: PlateId, came_from: Map<PlateId, PlateId>) -> List<PlateId> {
  var route: List<PlateId> = [from]
  while came_from.get(route[route.size - 1]) is some(earlier) { route.push(earlier) }
  route
}

// A plate has no level if it's part of a short, or if no cell joins it to another plate.
pub fn Circuit.level(self, plate: PlateId) -> Int? {
  :levels(levels) = @islands[try @island_of.get(plate)].potential else return none
  levels[plate]
}

// Two plates' levels can only be compared if cells join them.
pub fn Circuit.are_joined(self, a: PlateId, b: PlateId) -> Bool {
  @island_of.get(a) is some(island) and @island_of.get(b) == island
}

// The plates from the negative terminal to the positive one, if the groups make a single chain.
pub fn Circuit.chain(self) -> List<PlateId>? {
  [island] = @islands else return none
  :levels(levels) = island.potential else return none
  if levels.values().max() != island.plates.size - 1 { return none }
  island.plates.sorted_by(plate => levels[plate])
}
