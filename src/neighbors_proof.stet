// Why the search misses nothing, though it only looks forward, and only from the edges of a plate.
part of neighbors

// Where one tile is from another.
spec data Step { rows: Int, halves: Int }

spec fn Meeting.step(self) -> Step {
  Step { rows: @there.row - @here.row, halves: halves_between(@here, @there) }
}

spec fn Step.is_forward(self) -> Bool { @rows > 0 or (@rows == 0 and @halves > 0) }

// The search has to take this step.
spec fn Step.is_due(self, pitch: Pitch, reach: Int) -> Bool {
  @is_forward() and (@rows + @halves) % 2 == 0 and tiles.distance_at(pitch, @rows, @halves) <= reach
}

spec fn Step.matches(self, offset: Offset, pitch: Pitch) -> Bool {
  offset.rows == @rows
    and offset.halves == @halves
    and offset.distance.units == tiles.distance_at(pitch, @rows, @halves)
}

spec fn Step.is_in(self, offsets: [Offset], pitch: Pitch) -> Bool {
  any offset in offsets { @matches(offset, pitch) }
}

spec fn is_exact(offset: Offset, pitch: Pitch) -> Bool {
  (offset.rows + offset.halves) % 2 == 0
    and offset.distance.units == tiles.distance_at(pitch, offset.rows, offset.halves)
}

spec fn are_exact(offsets: [Offset], pitch: Pitch) -> Bool {
  every offset in offsets { is_exact(offset, pitch) }
}

spec fn spans(offset: Offset, at: Meeting, drawn: Layout) -> Bool {
  at.is_real(drawn) and at.step().matches(offset, drawn.design.pitch)
}

spec fn is_in_sight(at: Meeting, drawn: Layout, offsets: [Offset]) -> Bool {
  at.is_real(drawn) and at.step().is_in(offsets, drawn.design.pitch)
}

spec fn is_inner(drawn: Layout, id: PlateId, spot: Spot) -> Bool {
  every next: Spot {
    if adjoin(spot, next) { drawn.covers(id, next) }
  }
}

spec fn is_looked_at(at: Meeting, drawn: Layout, offsets: [Offset]) -> Bool {
  is_in_sight(at, drawn, offsets) and not is_inner(drawn, at.ours, at.here)
}

spec fn is_noted(at: Meeting, drawn: Layout, closest: Closest) -> Bool {
  closest.get(at.plates()) is some(pair) and pair.gap.units <= at.gap(drawn)
}

spec fn has_looked_from(
  id: PlateId,
  spot: Spot,
  drawn: Layout,
  offsets: [Offset],
  closest: Closest,
) -> Bool {
  every at: Meeting {
    if at.ours == id and at.here == spot and is_in_sight(at, drawn, offsets) {
      is_noted(at, drawn, closest)
    }
  }
}

spec fn meeting_of(pair: Pair, ours: PlateId) -> Meeting {
  theirs = if pair.first == ours { pair.second } else { pair.first }
  Meeting { ours, here: pair.spots.0, theirs, there: pair.spots.1 }
}

spec fn has_real_pairs(closest: Closest, drawn: Layout, offsets: [Offset]) -> Bool {
  every plates, pair in closest {
    (pair.first, pair.second) == plates and any at: Meeting {
      is_in_sight(at, drawn, offsets) and describes(pair, at, drawn)
    }
  }
}

spec fn only_narrows(before: Closest, after: Closest) -> Bool {
  every plates, earlier in before { after.get(plates) is some(pair) and pair.gap <= earlier.gap }
}

spec fn has_searched(closest: Closest, drawn: Layout, offsets: [Offset], reach: Int) -> Bool {
  (every step: Step {
    if step.is_due(drawn.design.pitch, reach) { step.is_in(offsets, drawn.design.pitch) }
  })
    and (every at: Meeting {
      if is_looked_at(at, drawn, offsets) { is_noted(at, drawn, closest) }
    })
}

proof fn nothing_is_missed(closest: Closest, drawn: Layout, offsets: [Offset], reach: Int) {
  require has_searched(closest, drawn, offsets, reach), has_real_pairs(closest, drawn, offsets)
  require every offset in offsets { offset.distance.units <= reach }
  claim misses_nothing(closest.values(), drawn, reach)
  claim every pair in closest.values() { is_narrowest(pair, drawn, reach) }

  prove every at: Meeting {
    if at.is_near(drawn, reach) { is_noted(at, drawn, closest) }
  } by {
    back = Meeting { ours: at.theirs, here: at.there, theirs: at.ours, there: at.here }

    // A meeting that leads backward is seen from its other end.
    walk_to_edge(closest, drawn, offsets, reach, if at.step().is_forward() { at } else { back })
  }
}

// From the middle of a plate, each step toward the other tile stays on the plate and comes no
// farther from it, until it gets to an edge, which the search did look from.
proof fn walk_to_edge(closest: Closest, drawn: Layout, offsets: [Offset], reach: Int, at: Meeting) {
  require has_searched(closest, drawn, offsets, reach),
    at.is_near(drawn, reach),
    at.step().is_forward()
  decreases (at.step().rows, max(at.step().halves, -at.step().halves))
  claim is_noted(at, drawn, closest)

  if is_inner(drawn, at.ours, at.here) {
    next = Meeting { ..at, here: toward(at.here, at.there) }
    comes_closer(drawn.design.pitch, at, next)
    walk_to_edge(closest, drawn, offsets, reach, next)
  }
}

// The next spot on the way to one that's later in reading order.
spec fn toward(from: Spot, to: Spot) -> Spot {
  (rows, halves) = (to.row - from.row, halves_between(from, to))
  is_sideways = max(halves, -halves) > rows
  changes_column = is_sideways or (halves > 0) == (from.row % 2 == 0)
  Spot {
    row: if is_sideways { from.row } else { one_closer(from.row, to.row) },
    column: if changes_column { one_closer(from.column, to.column) } else { from.column },
  }
}

spec fn one_closer(from: grid.Coordinate, to: grid.Coordinate) -> grid.Coordinate {
  if from < to { from + 1 } else if from > to { from - 1 } else { from }
}

proof fn comes_closer(pitch: Pitch, at: Meeting, next: Meeting) {
  require at.step().is_forward(), not adjoin(at.here, at.there)
  require next.here == toward(at.here, at.there), next.there == at.there

  spec far = at.step()
  spec near = next.step()
  claim adjoin(at.here, next.here) and near.is_forward()
  claim near.rows < far.rows
    or (near.rows == far.rows and max(near.halves, -near.halves) < max(far.halves, -far.halves))
  claim tiles.distance(pitch, next.here, at.there) <= tiles.distance(pitch, at.here, at.there)

  tiles.step_comes_closer(pitch, far.rows, max(far.halves, -far.halves))
}
