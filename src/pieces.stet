// Divides painted metal into its connected pieces.
import graph
import ./grid { Spot, adjoin }

// Which drawn plate each spot has its metal from, and which piece it ends up in.
pub type Paint = Map<Spot, Size>
pub type Owners = Map<Spot, Size>

// The spots can be laid one at a time, each against an earlier one.
pub spec fn is_one_piece(spots: [Spot]) -> Bool {
  opaque
  spots.size > 0
    and any order: List<Spot> { grows_from_first(order) and is_permutation(order, spots) }
}

spec fn grows_from_first(order: [Spot]) -> Bool {
  every at in 1..order.size {
    any earlier in 0..at { adjoin(order[earlier], order[at]) }
  }
}

pub spec fn are_bonded(paint: Paint, a: Spot, b: Spot) -> Bool {
  adjoin(a, b) and paint.get(a) == paint.get(b)
}

// Spots that are bonded have the same owner, or else neither has one.
pub spec fn has_whole_pieces(owners: Owners, paint: Paint) -> Bool {
  every a: Spot {
    every b: Spot {
      if are_bonded(paint, a, b) { owners.get(a) == owners.get(b) }
    }
  }
}

// `after` is `before`, with these spots given to `owner`.
pub spec fn is_assigned(after: Owners, before: Owners, spots: [Spot], owner: Size) -> Bool {
  every spot: Spot {
    after.get(spot) == if spots.has(spot) { some(owner) } else { before.get(spot) }
  }
}

// Gives `owner` the piece that `start` is in, and returns its spots in reading order.
pub fn assign(edit owners: Owners, paint: Paint, start: Spot, owner: Size) -> List<Spot> {
  proved require has_whole_pieces(owners, paint) and not owners.has(start)
  claim result.has(start) and is_one_piece(result) and has_whole_pieces(owners, paint)
  claim every spot in result { are_alike(old owners, paint, spot, start) }
  claim is_assigned(owners, old owners, result, owner)

  piece = flood(paint, start)

  // Each spot is bonded to an earlier one, so like the first, it has no owner yet.
  prove every at in 0..piece.size { are_alike(owners, paint, piece[at], piece[0]) }

  prove grows_from_first(piece)
  for done, spot in piece {
    invariant is_assigned(owners, old owners, piece[..done], owner)

    owners[spot] = owner
  }

  proof stays_whole(owners, old owners, paint, piece, owner)
  piece.sorted()
}

fn flood(paint: Paint, start: Spot) -> List<Spot> {
  claim result.has(start) and spreads_from_first(result, paint)
  claim is_closed(result, paint)

  piece = graph.reachable([start], spot => bonded_neighbors(paint, spot))
  prove every spot in piece.keys() {
    every next in bonded_neighbors(paint, spot) { piece.has(next) }
  }

  piece.keys()
}

fn bonded_neighbors(paint: Paint, spot: Spot) -> List<Spot> {
  claim never panics
  claim every next: Spot { result.has(next) == are_bonded(paint, spot, next) }

  spot.neighbors().filter(next => paint.get(next) == paint.get(spot))
}

spec fn is_closed(piece: [Spot], paint: Paint) -> Bool {
  every spot in piece {
    every next: Spot {
      if are_bonded(paint, spot, next) { piece.has(next) }
    }
  }
}

spec fn spreads_from_first(piece: [Spot], paint: Paint) -> Bool {
  every at in 1..piece.size {
    any earlier in 0..at { are_bonded(paint, piece[earlier], piece[at]) }
  }
}

spec fn are_alike(owners: Owners, paint: Paint, a: Spot, b: Spot) -> Bool {
  paint.get(a) == paint.get(b) and owners.get(a) == owners.get(b)
}

proof fn stays_whole(after: Owners, before: Owners, paint: Paint, piece: [Spot], owner: Size) {
  require has_whole_pieces(before, paint), is_closed(piece, paint)
  require is_assigned(after, before, piece, owner)
  claim has_whole_pieces(after, paint)
}
