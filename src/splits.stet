// Finds the split of a plate that has the most current for its width. The search isn't proved, but
// its answer goes through a proved check.
import ./design { Millimeters }
import ./flow { Pipe, Routing }
import ./mesh { Join, Mesh }

// `inside` says which spots are in the set that has no outlet, and `joins` are those between the
// two sets. `shares` is the current, in cells' shares.
pub data Split { inside: List<Bool>, joins: List<Join>, shares: Int, width: Millimeters }

spec fn is_in(inside: [Bool], at: Int) -> Bool { inside.get(at) == true }

spec fn total_in(amounts: [Int], inside: [Bool]) -> Int {
  range_list(0, amounts.size).sum(at => if is_in(inside, at) { amounts[at] } else { 0 })
}

spec fn crosses(join: Join, inside: [Bool]) -> Bool {
  is_in(inside, join.from) != is_in(inside, join.to)
}

pub spec fn width_of(joins: [Join], inside: [Bool]) -> Int {
  joins.sum(join => if crosses(join, inside) { join.width.units } else { 0 })
}

pub spec fn shares_of(metal: Mesh, inside: [Bool]) -> Int {
  max(total_in(metal.feeds, inside), -total_in(metal.feeds, inside))
}

// Every outlet is in the other set.
pub spec fn counts(metal: Mesh, inside: [Bool]) -> Bool {
  every at, is_outlet in metal.is_outlet { not (is_outlet and is_in(inside, at)) }
}

pub spec fn Split.is_real(self, metal: Mesh) -> Bool {
  counts(metal, @inside)
    and @joins == metal.joins.filter(join => crosses(join, @inside))
    and @shares == shares_of(metal, @inside) > 0
    and @width.units == width_of(metal.joins, @inside) > 0
}

// No split has more than `shares` for each `width` of its own.
pub spec fn is_limit(metal: Mesh, shares: Int, width: Int) -> Bool {
  every inside: List<Bool> {
    if counts(metal, inside) {
      width * shares_of(metal, inside) <= shares * width_of(metal.joins, inside)
    }
  }
}

// Returns none if no split carries current.
//
// If the whole current can be routed with no join more loaded than some split is, then no other
// split is more loaded either. If it can't, the place where it's blocked is a worse split, which is
// tried next. That takes only a few rounds.
pub fn most_loaded(metal: Mesh) -> Split? {
  claim if result is some(split) {
    split.is_real(metal) and is_limit(metal, split.shares, split.width.units)
  } else {
    is_limit(metal, 0, 1)
  }

  var worst: Split? = none
  loop {
    invariant if worst is some(split) { split.is_real(metal) }

    (shares, width) = (worst?.shares else 0, worst?.width.units else 1)
    match route_at(metal, shares, width) {
      :delivered(flows) => {
        if not shows_limit(metal, flows, shares, width) { panic("the current was routed wrongly") }
        return worst
      }
      :blocked(inside) => worst = Split.of(metal, inside) else panic("a blocked set is a split")
    }
  }
}

fn Split.of(metal: Mesh, take inside: List<Bool>) -> Split? {
  claim if result is some(split) { split.is_real(metal) }

  for at, is_outlet in metal.is_outlet {
    if is_outlet and inside[at] { return none }
  }

  var fed = 0
  for at, feed in metal.feeds {
    if inside[at] { fed += feed }
  }

  var joins = List<Join>(), width: Millimeters = 0
  for join in metal.joins {
    if inside[join.from] == inside[join.to] { continue }
    joins.push(join)
    width += join.width
  }

  if fed == 0 or width <= 0 { return none }
  Split { inside, joins, shares: fed.abs(), width }
}

// Routes the current with at most `shares` through each `width` of a join. To keep the numbers
// whole, every amount is multiplied by `width`.
fn route_at(metal: Mesh, shares: Int, width: Int) -> Routing {
  // A negative terminal's current is followed backward, so that it too ends at the outlets.
  total = metal.feeds.sum()
  sign = if total < 0 { -1 } else { 1 }
  supplies = List.filled_by(metal.feeds.size, at => {
    sign * width * if metal.is_outlet[at] { -total } else { metal.feeds[at] }
  })

  pipes = metal.joins.map(join => {
    (from, to) = if total < 0 { (join.to, join.from) } else { (join.from, join.to) }
    Pipe { from, to, capacity: shares * join.width.units }
  })

  flow.route(supplies, pipes)
}

// Checks that these flows overload no join, and take away just what's fed in at each spot but the
// outlets. A split's current then has to cross its joins, so it's within the limit too.
fn shows_limit(metal: Mesh, flows: [Int], shares: Int, width: Int) -> Bool {
  proved require width > 0
  claim if result { is_limit(metal, shares, width) }

  var sent = List.filled(metal.feeds.size, 0)
  for done, join in metal.joins {
    // A join only changes what a set sends out if it crosses the set's border.
    invariant fits_through(sent, metal.joins[..done], shares)

    if flows[done].abs() > shares * join.width.units { return false }
    spec before = sent
    sent[join.from] += flows[done]
    sent[join.to] -= flows[done]
    proof one_more_join(before, sent, metal.joins, done, flows[done], shares)
  }

  for at, feed in metal.feeds {
    if not metal.is_outlet[at] and sent[at] != width * feed { return false }
  }

  proof all_is_sent(metal, sent, shares, width)
  true
}

// What any set of spots sends out fits through the joins around it.
spec fn fits_through(sent: [Int], joins: [Join], shares: Int) -> Bool {
  every inside: List<Bool> { fits_at(sent, joins, shares, inside) }
}

spec fn fits_at(sent: [Int], joins: [Join], shares: Int, inside: [Bool]) -> Bool {
  max(total_in(sent, inside), -total_in(sent, inside)) <= shares * width_of(joins, inside)
}

spec fn added(amounts: [Int], at: Int, more: Int) -> [Int] {
  if 0 <= at < amounts.size { amounts.with_item_at(at, amounts[at] + more) } else { amounts }
}

proof fn total_after_adding(amounts: [Int], at: Int, more: Int, inside: [Bool]) {
  require 0 <= at < amounts.size
  claim total_in(added(amounts, at, more), inside)
    == total_in(amounts, inside) + if is_in(inside, at) { more } else { 0 }
}

proof fn one_more_join(
  before: [Int],
  after: [Int],
  joins: [Join],
  done: Int,
  amount: Int,
  shares: Int,
) {
  require 0 <= done < joins.size, joins[done].from < before.size, joins[done].to < before.size
  require fits_through(before, joins[..done], shares)
  require max(amount, -amount) <= shares * joins[done].width.units
  require after == added(added(before, joins[done].from, amount), joins[done].to, -amount)
  claim fits_through(after, joins[..done + 1], shares)

  join = joins[done]
  prove every inside: List<Bool> { fits_at(after, joins[..done + 1], shares, inside) } by {
    // The amount leaves one spot, and then reaches the other.
    total_after_adding(before, join.from, amount, inside)
    total_after_adding(added(before, join.from, amount), join.to, -amount, inside)
  }
}

proof fn all_is_sent(metal: Mesh, sent: [Int], shares: Int, width: Int) {
  require width > 0, sent.size == metal.feeds.size, fits_through(sent, metal.joins, shares)
  require every at, feed in metal.feeds {
    metal.is_outlet.get(at) == true or sent[at] == width * feed
  }

  claim is_limit(metal, shares, width)

  prove every inside: List<Bool> {
    if counts(metal, inside) {
      width * shares_of(metal, inside) <= shares * width_of(metal.joins, inside)
    }
  } by {
    sum_scaled(
      range_list(0, sent.size),
      width,
      at => if is_in(inside, at) { metal.feeds[at] } else { 0 },
      at => if is_in(inside, at) { sent[at] } else { 0 },
    )
  }
}
