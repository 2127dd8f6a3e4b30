// Finds the split of a plate that has the most current for its width.
import ./design { Millimeters }
import ./flow { Pipe, Routing }
import ./mesh { Join, Mesh }

// `inside` says which spots are in the set that has no outlet, and `joins` are those between the
// two sets. `shares` is the current, in cells' shares.
pub data Split { inside: List<Bool>, joins: List<Join>, shares: Int, width: Millimeters }

// Returns none if no split carries current.
//
// If the whole current can be routed with no join more loaded than some split is, then no other
// split is more loaded either. If it can't, the place where it's blocked is a worse split, which is
// tried next. That takes only a few rounds.
pub fn most_loaded(metal: Mesh) -> Split? {
  var worst: Split? = none
  loop {
    (shares, width) = (worst?.shares else 0, worst?.width.units else 1)
    match route_at(metal, shares, width) {
      :delivered(_) => return worst
      :blocked(inside) => worst = Split.of(metal, inside)
    }
  }
}

fn Split.of(metal: Mesh, take inside: List<Bool>) -> Split {
  var fed = 0
  for at, feed in metal.feeds {
    if inside[at] { fed += feed }
  }

  joins = metal.joins.filter(join => inside[join.from] != inside[join.to])
  Split { inside, joins, shares: fed.abs(), width: joins.sum(join => join.width) }
}

// Routes the current with at most `shares` through each `width` of a join. To keep the numbers
// whole, every amount is multiplied by `width`.
fn route_at(metal: Mesh, shares: Int, width: Int) -> Routing {
  // A negative terminal's current is followed backward, so that it too ends at the outlets.
  total = metal.feeds.sum()
  sign = if total < 0 { -1 } else { 1 }
  supplies = List.filled_by(metal.feeds.size, at => {
    sign * width * if metal.is_outlet[at] { -total } else { metal.feeds[at] }
  })

  pipes = metal.joins.map(join => {
    (from, to) = if total < 0 { (join.to, join.from) } else { (join.from, join.to) }
    Pipe { from, to, capacity: shares * join.width.units }
  })

  flow.route(supplies, pipes)
}
