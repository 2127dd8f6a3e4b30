// Says what's wrong with a circuit, and where.
import ./circuit { Cell, Circuit, Group, Island }
import ./grid { Spot }
import ./layout { Layout, PlateId }
import ./problem { Problem }

// All the cells between two plates. `forward` has those whose positive end is on `to`.
data Link { from: PlateId, to: PlateId, forward: List<Spot> = [], backward: List<Spot> = [] }

// For each plate of an island, its link to each plate that it shares cells with.
type Links = Map<PlateId, Map<PlateId, Link>>

pub fn find(drawn: Layout, circuit: Circuit) -> List<Problem> {
  var problems =
    circuit.cells.sorted_by(cell => cell.spot).filter_map(cell => unconnected(drawn, cell))
  problems.append(stray_plates(drawn, circuit.cells))
  problems.append(separate_parts(circuit.islands))
  for island in circuit.islands {
    links = links_of(island.groups)
    problems.append(shorts(island, links, drawn.design.parallel))
    problems.append(reversed_cells(links, drawn.design.parallel))
    problems.append(branches(drawn, island, links))
    problems.append(wrong_sizes(links, drawn.design.parallel))
  }

  if wrong_length(circuit, drawn.design.series) is some(each) { problems.push(each) }
  problems
}

fn links_of(groups: [Group]) -> Links {
  var links = Map<PlateId, Map<PlateId, Link>>()
  for group in groups {
    (low, high) = (group.negative, group.positive)
    links.get_or_insert(low, Map()).get_or_insert(high, Link { from: low, to: high }).forward =
      group.spots
    links.get_or_insert(high, Map()).get_or_insert(low, Link { from: high, to: low }).backward =
      group.spots
  }

  links
}

// Each link once, as seen from its bottom plate.
fn each_link(links: Links) -> List<Link> {
  links.values()
    .flat_map(from_plate => from_plate.values())
    .filter(link => link.from.side is :bottom)
}

fn Link.spots(self) -> List<Spot> { (@forward + @backward).sorted() }

fn Link.faces_both_ways(self) -> Bool { not @forward.is_empty() and not @backward.is_empty() }

// The cells face both ways, and there are more than a group should have. Joining two plates by
// mistake does that to good cells, so none of them is called reversed.
fn Link.is_overfull_short(self, parallel: Int) -> Bool {
  @faces_both_ways() and @forward.size + @backward.size > parallel
}

fn unconnected(drawn: Layout, cell: Cell) -> Problem? {
  spot = cell.spot
  bare = layout.Side.all.filter(side => drawn.plate_at(side, spot) is none)
  side = try bare.first()
  ends = if bare.size == 2 { "either end" } else { "its {side.name} end" }
  Problem { kind: :unconnected_cell, detail: "{spot} has no plate on {ends}", spots: [spot], side }
}

fn stray_plates(drawn: Layout, cells: [Cell]) -> List<Problem> {
  touched =
    Set.of(cells.filter_map(cell => cell.negative) + cells.filter_map(cell => cell.positive))
  drawn.plate_ids().filter(id => not touched.has(id)).map(id => {
    Problem {
      kind: :stray_plate,
      detail: "{id} touches no cell",
      spots: drawn.plate(id).spots,
      side: id.side,
    }
  })
}

// The island with the most cells counts as the pack.
fn separate_parts(islands: [Island]) -> List<Problem> {
  largest = islands.find_max_by(island => island.groups.sum(group => group.spots.size))
  var problems = List<Problem>()
  for index, island in islands {
    if index == largest { continue }
    detail = "no cell joins {names(island.plates)} to the rest of the pack"
    problems.push(Problem {
      kind: :separate_part,
      detail,
      spots: island.groups.flat_map(group => group.spots),
    })
  }

  problems
}

// Cells that face both ways between two plates are the usual short. If there are none, this names
// one longer loop.
fn shorts(island: Island, links: Links, parallel: Int) -> List<Problem> {
  :short(ring) = island.potential else return []
  opposed = each_link(links).filter(link => link.faces_both_ways())
  if not opposed.is_empty() {
    return opposed.map(link => {
      Problem {
        kind: if link.is_overfull_short(parallel) { :overfull_short } else { :short },
        detail: "the cells between {link.from} and {link.to} face both ways",
        spots: link.spots(),
      }
    })
  }

  var spots = List<Spot>()
  for index, plate in ring {
    spots.append(links[plate][ring[(index + 1) % ring.size]].spots())
  }

  [Problem { kind: :short, detail: "the cells drive a current around {names(ring)}", spots }]
}

// A cell is reversed if it faces against most of its chain. Where the plates don't form a line,
// there's only its own group to go by.
fn reversed_cells(links: Links, parallel: Int) -> List<Problem> {
  spots = match line_of(links) {
    some(line) => fewer(line.flat_map(link => link.forward), line.flat_map(link => link.backward))
    none => each_link(links).flat_map(link => fewer(link.forward, link.backward))
  }

  overfull = each_link(links).filter(link => link.is_overfull_short(parallel))
  in_doubt = Set.of(overfull.flat_map(link => link.spots()))
  spots.filter(spot => not in_doubt.has(spot)).sorted().map(spot => {
    Problem { kind: :reversed_cell, detail: "{spot} faces against the other cells", spots: [spot] }
  })
}

fn fewer(forward: [Spot], backward: [Spot]) -> List<Spot> {
  if forward.size < backward.size { forward } else { backward }
}

// The links from one end to the other, if the plates form a line with no fork or ring.
fn line_of(links: Links) -> List<Link>? {
  if links.any((_, from_plate) => from_plate.size > 2) { return none }
  var plate = try links.keys().first_where(id => links[id].size == 1), line = List<Link>()
  while links[plate].values().first_where(link => link.to != line.last()?.from) is some(next) {
    plate = next.to
    line.push(next)
  }

  line
}

// A plate branches if two groups lead up from it, or two lead down. In a short or a line, that's
// already explained.
fn branches(drawn: Layout, island: Island, links: Links) -> List<Problem> {
  if island.potential is :short(_) or line_of(links) is not none { return [] }
  links.filter_map((id, from_plate) => {
    upward = from_plate.count((_, link) => link.backward.is_empty())
    if upward <= 1 and from_plate.size - upward <= 1 { return none }
    detail = "the chain forks at {id}, whose cells lead to {names(from_plate.keys())}"
    Problem { kind: :branch, detail, spots: drawn.plate(id).spots, side: id.side }
  })
}

fn wrong_sizes(links: Links, parallel: Int) -> List<Problem> {
  each_link(links).filter_map(link => {
    spots = link.spots()
    if spots.size == parallel { return none }
    detail = "{spots.size.with_noun("cell", "cells")} between {link.from} and {link.to}, instead of {parallel}"
    Problem { kind: :group_size, detail, spots }
  })
}

fn wrong_length(circuit: Circuit, series: Int) -> Problem? {
  groups = if circuit.cells.is_empty() { 0 } else { (try circuit.chain()).size - 1 }
  if groups == series { return none }
  Problem {
    kind: :chain_length,
    detail: "{groups.with_noun("group", "groups")} in series, instead of {series}",
  }
}

fn names(plates: [PlateId]) -> Text { plates.map(id => "{id}").join(", ") }
