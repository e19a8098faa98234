// How the calls that leave one step are shared among its routes.
import decimal
import json { Json }

// A share is counted in tenths of a percent, so that adding shares up is exact.
pub const whole = 1000
pub type Share = Int where 0 <= it <= whole

// A share as it's typed. Its `units` are the Share.
pub type Tenths = Decimal(1)
pub type Percent = Tenths where 0 <= it <= 100, "Enter from 0 to 100, with one decimal at most."

// One way out of a step. `to` is a position in the plan's steps. An overflow takes calls out of a
// team's queue before anyone answers them, so it costs that team no time.
pub data Route { to: Size, label: Text = "", is_overflow: Bool = false }

// The routes that leave a step, and the share of its calls that each one takes.
pub type Split { pub readonly routes: List<Route>, pub readonly shares: List<Int> }
  claim @shares.size == @routes.size
  claim every share in @shares { share >= 0 }
  claim @shares.sum() == whole

pub Split is Json

pub fn Split.all_to(route: Route) -> Split { Split { routes: [route], shares: [whole] } }

// Returns none unless the shares total 100%.
pub fn Split.of(entries: [(Share, Route)]) -> Split? {
  shares: List<Int> = entries.map(entry => entry.0)
  if shares.sum() != whole { return none }
  Split { routes: entries.map(entry => entry.1), shares }
}

// A new route starts with no share, so adding one moves no calls.
pub fn Split.add(edit self, route: Route) {
  claim @routes == old @routes + [route] and @shares == old @shares + [0]

  @routes.push(route)
  @shares.push(0)
}

pub fn Split.reroute(edit self, at: Size, route: Route) { @routes[at] = route }

// Sends every route to `moved(to)`, as when the plan's steps have been renumbered.
pub fn Split.redirect(edit self, moved: fn(Size) -> Size) {
  @routes = @routes.map(route => Route { ..route, to: moved(route.to) })
}

// Gives each route its count's part of the total, whatever is pinned or an overflow.
pub fn Split.set_from_counts(edit self, counts: [Int]) {
  require counts.size == @routes.size and counts.all(count => count >= 0) and counts.sum() > 0
  claim @routes == old @routes and are_parts_of(@shares, counts)

  @shares = decimal.split_by_weights(whole, counts) else panic("some route has calls")
}

// Whether each share is less than a tenth of a percent from its count's part of the total. So a
// part that's a whole number of tenths is exact, and a route with no calls has no share.
pub spec fn are_parts_of(shares: [Int], counts: [Int]) -> Bool {
  total = counts.sum()
  shares.size == counts.size
    and every i, share in shares { (share - 1) * total < 1000 * counts[i] < (share + 1) * total }
}

// Sets one share. The routes that aren't pinned make up the difference, in proportion to what they
// had, and the overflows among them only what the others can't. Returns false if they all can't.
pub fn Split.set_share(edit self, at: Size, share: Share, pinned: [Size]) -> Bool {
  require at < @routes.size
  claim @routes == old @routes
  claim if pinned.is_empty() and @routes.size > 1 { result }
  claim if result { @shares[at] == share } else { identical(self, old self) }
  claim every i in 0..@shares.size {
    if i != at and pinned.has(i) { @shares[i] == old @shares[i] }
  }

  claim are_overflows_last(@routes, old @shares, @shares, at, pinned)

  count = @shares.size
  is_unpinned = List.filled_by(count, i => i != at and not pinned.has(i))
  prove if pinned.is_empty() and count > 1 {
    is_unpinned[if at == 0 { 1 } else { 0 }]
  }

  is_first = first_to_move(@routes, is_unpinned)
  var wanted = copy @shares
  wanted[at] = share
  proof rebalances_around(wanted, is_first, at)
  if rebalanced(wanted, is_first) is some(balanced) {
    @shares = balanced
    return true
  }

  // There's too much even with those at 0%, so the overflows give up the rest.
  emptied = List.filled_by(count, i => if is_first[i] { 0 } else { wanted[i] })
  is_next = List.filled_by(count, i => is_unpinned[i] and not is_first[i])
  proof rebalances_around(emptied, is_next, at)
  @shares = rebalanced(emptied, is_next) else return false
  true
}

// Removes a route, and divides its share among those that aren't pinned, leaving out the overflows
// if there are others. If they're all pinned, the first in `pinned` gets it. Returns false if it's
// the only route.
pub fn Split.remove(edit self, at: Size, pinned: [Size]) -> Bool {
  require at < @routes.size
  claim result == (old @routes.size > 1)
  claim if result { @routes == (old @routes).without(at) } else { identical(self, old self) }
  claim are_spared(old @shares, @shares, at, pinned)
  claim are_overflows_spared(old self, @shares, at, pinned)
  claim if old @shares[at] == 0 { @shares == (old @shares).without(at) }

  count = @shares.size
  is_unpinned = List.filled_by(count, i => i != at and not pinned.has(i))
  is_free = if is_unpinned.has(true) {
    first_to_move(@routes, is_unpinned)
  } else {
    oldest = pinned.first_where(i => i != at and i < count) else return false
    List.filled_by(count, i => i == oldest)
  }

  remaining = List.filled_by(count, i => if i == at { 0 } else { @shares[i] })
  @shares = topped_up(remaining, free_weights(@shares, is_free)) else panic("a route is free")
  _ = @routes.remove(at)
  _ = @shares.remove(at)
  true
}

// Whether no route lost any share when `removed` went, and no pinned one gained while there was an
// unpinned one that could have.
pub spec fn are_spared(before: [Int], after: [Int], removed: Size, pinned: [Size]) -> Bool {
  has_unpinned = any i in 0..before.size { i != removed and not pinned.has(i) }
  every i, share in before {
    if i != removed {
      kept = after[if i < removed { i } else { i - 1 }]
      if has_unpinned and pinned.has(i) { kept == share } else { kept >= share }
    }
  }
}

// Whether each overflow but `set` has kept its share, unless all the unpinned routes that aren't
// overflows are at 0%.
pub spec fn are_overflows_last(
  routes: [Route],
  before: [Int],
  after: [Int],
  set: Size,
  pinned: [Size],
) -> Bool {
  has_more_to_give = any i, route in routes {
    i != set and not pinned.has(i) and not route.is_overflow and after[i] > 0
  }

  every i, route in routes {
    if has_more_to_give and i != set and route.is_overflow { after[i] == before[i] }
  }
}

// Whether no overflow gained when `removed` went, while there was another unpinned route that could
// have.
pub spec fn are_overflows_spared(
  before: Split,
  after: [Int],
  removed: Size,
  pinned: [Size],
) -> Bool {
  has_other = any i, route in before.routes {
    i != removed and not pinned.has(i) and not route.is_overflow
  }

  every i, route in before.routes {
    if has_other and i != removed and route.is_overflow {
      after[if i < removed { i } else { i - 1 }] == before.shares[i]
    }
  }
}

// The unpinned routes that aren't overflows, or the overflows if those are all that's unpinned.
fn first_to_move(routes: [Route], is_unpinned: [Bool]) -> List<Bool> {
  has_others = any i, route in routes { is_unpinned[i] and not route.is_overflow }
  List.filled_by(routes.size, i => is_unpinned[i] and not (has_others and routes[i].is_overflow))
}

// Divides whatever the other routes leave of 100% among the free ones.
fn rebalanced(shares: [Int], is_free: [Bool]) -> List<Int>? {
  fixed = List.filled_by(shares.size, i => if is_free[i] { 0 } else { shares[i] })
  topped_up(fixed, free_weights(shares, is_free))
}

// There's always room for one share, if the others are all free or at 0%.
proof fn rebalances_around(shares: [Int], is_free: [Bool], at: Size) {
  require at < shares.size == is_free.size and not is_free[at] and shares[at] <= whole
  require every share in shares { share >= 0 }
  claim if is_free.has(true) and every i, share in shares { i == at or is_free[i] or share == 0 } {
    if rebalanced(shares, is_free) returns balanced { balanced is not none }
  }

  if is_free.has(true) and every i, share in shares { i == at or is_free[i] or share == 0 } {
    prove free_weights(shares, is_free).sum() > 0
  }
}

// If the free routes all had nothing, there are no proportions to keep, and they get equal parts.
fn free_weights(shares: [Int], is_free: [Bool]) -> List<Int> {
  is_even = every i, share in shares { not is_free[i] or share == 0 }
  List.filled_by(shares.size, i => if not is_free[i] { 0 } else if is_even { 1 } else { shares[i] })
}

// Brings `shares` up to 100%, by dividing what they lack according to `weights`.
fn topped_up(shares: [Int], weights: [Int]) -> List<Int>? {
  require shares.size == weights.size
  claim if result is some(full) { full.size == shares.size and full.sum() == whole }
  claim if result is some(full) {
    every i, share in shares {
      if weights[i] == 0 { full[i] == share } else { full[i] >= share }
    }
  }

  claim if shares.sum() <= whole and weights.all(weight => weight >= 0) and weights.sum() > 0 {
    result is not none
  }

  lacking = whole - shares.sum()
  if lacking < 0 { return none }
  if lacking == 0 { return shares }
  extras = try decimal.split_by_weights(lacking, weights)
  var full = List<Int>()
  for i, share in shares {
    invariant full.sum() == shares[..i].sum() + extras[..i].sum()

    full.push(share + extras[i])
  }

  full
}
