// The small, proved check that a pack has to get through before it can pass. src/circuit.stet
// proposes a chain and src/faults.stet explains what's wrong, but a slip in either can't pass a bad
// pack.
import ./circuit { Cell }
import ./layout { PlateId }

// `chain` lists different plates, every cell leads from one of them up to the next, and each step
// has `parallel` cells.
pub spec fn is_sound(cells: [Cell], chain: [PlateId], parallel: Int) -> Bool {
  (every i in 0..chain.size {
    every j in 0..i { chain[i] != chain[j] }
  })
    and (every cell in cells {
      any step in 1..chain.size { is_at_step(cell, chain, step) }
    })
    and (every step in 1..chain.size {
      cells.count(cell => cell.positive == chain[step]) == parallel
    })
}

spec fn is_at_step(cell: Cell, chain: [PlateId], step: Int) -> Bool {
  1 <= step < chain.size and cell.negative == chain[step - 1] and cell.positive == chain[step]
}

pub fn check(cells: [Cell], chain: [PlateId], parallel: Int) -> Bool {
  claim result == is_sound(cells, chain, parallel)

  positions = positions_in(chain) else return false
  var sizes = List.filled(chain.size, 0)
  for done, cell in cells {
    invariant every earlier in cells[..done] {
      any step in 1..chain.size { is_at_step(earlier, chain, step) }
    }

    invariant every step in 1..chain.size {
      sizes[step] == cells[..done].count(each => each.positive == chain[step])
    }

    step = positions.get(cell.positive else return false) else return false
    if step == 0 or cell.negative != chain[step - 1] { return false }
    sizes[step] += 1
  }

  for step in 1..chain.size {
    if sizes[step] != parallel { return false }
  }

  true
}

// Returns none if a plate is in the chain twice.
fn positions_in(chain: [PlateId]) -> Map<PlateId, Size>? {
  claim (result is not none) == every i in 0..chain.size {
    every j in 0..i { chain[i] != chain[j] }
  }

  claim if result is some(found) {
    (every i in 0..chain.size { found.get(chain[i]) == i })
      and (every plate, i in found { i < chain.size and chain[i] == plate })
  }

  var positions = Map<PlateId, Size>()
  for position, plate in chain {
    invariant every i in 0..position { positions.get(chain[i]) == i }
    invariant every known, i in positions { i < position and chain[i] == known }

    if positions.has(plate) { return none }
    positions[plate] = position
  }

  positions
}

// The rest of this file says what can't happen in a sound pack, without speaking of the chain.

pub proof fn no_cell_is_unconnected(cells: [Cell], chain: [PlateId], parallel: Int) {
  require is_sound(cells, chain, parallel)
  claim every cell in cells { cell.negative is not none and cell.positive is not none }
}

// Cells that put the same pole on a plate are side by side, so none opposes another, whether in its
// own group or in the next.
pub proof fn no_cell_is_reversed(cells: [Cell], chain: [PlateId], parallel: Int, a: Cell, b: Cell) {
  require is_sound(cells, chain, parallel), cells.has(a), cells.has(b)
  claim (a.positive == b.positive) == (a.negative == b.negative)
  claim not (a.positive == b.negative and a.negative == b.positive)
}

pub proof fn every_group_is_full(cells: [Cell], chain: [PlateId], parallel: Int, member: Cell) {
  require is_sound(cells, chain, parallel), cells.has(member)
  claim cells.count(cell => cell.negative == member.negative and cell.positive == member.positive)
    == parallel
}

// One move of a walk from plate to plate, through a cell. It's upward if it leaves by the positive
// end.
pub data Crossing { cell: Cell, is_upward: Bool }

spec fn entered(crossing: Crossing) -> PlateId? {
  if crossing.is_upward { crossing.cell.negative } else { crossing.cell.positive }
}

spec fn reached(crossing: Crossing) -> PlateId? {
  if crossing.is_upward { crossing.cell.positive } else { crossing.cell.negative }
}

spec fn is_walk(cells: [Cell], walk: [Crossing]) -> Bool {
  walk.size > 0
    and (every crossing in walk { cells.has(crossing.cell) })
    and (every i in 1..walk.size { entered(walk[i]) == reached(walk[i - 1]) })
}

// The voltage that a walk gains, in cells.
spec fn rise(walk: [Crossing]) -> Int {
  walk.sum(crossing => if crossing.is_upward { 1 } else { -1 })
}

// Around any loop, however long, the cells' voltages add up to zero.
pub proof fn nothing_is_shorted(cells: [Cell], chain: [PlateId], parallel: Int, walk: [Crossing]) {
  require is_sound(cells, chain, parallel), is_walk(cells, walk)
  require entered(walk[0]) == reached(walk[walk.size - 1])
  claim rise(walk) == 0

  rise_is_height(cells, chain, parallel, walk)
}

spec fn height(chain: [PlateId], plate: PlateId?) -> Int {
  chain.find_where(each => plate == each) else 0
}

proof fn rise_is_height(cells: [Cell], chain: [PlateId], parallel: Int, walk: [Crossing]) {
  require is_sound(cells, chain, parallel), is_walk(cells, walk)
  claim rise(walk) == height(chain, reached(walk[walk.size - 1])) - height(chain, entered(walk[0]))

  if walk.size > 1 {
    rise_is_height(cells, chain, parallel, walk[..walk.size - 1])
  }
}
