// How the calls that leave one step are shared among its routes.
import decimal
import json { Json }

// A share is counted in tenths of a percent, so that adding shares up is exact.
pub const whole = 1000
pub type Share = Int where 0 <= it <= whole

// One way out of a step. `to` is a position in the plan's steps. An overflow takes calls out of a
// team's queue before anyone answers them, so it costs that team no time.
pub data Route { to: Size, label: Text = "", is_overflow: Bool = false }

// The routes that leave a step, and the share of its calls that each one takes.
pub type Split { pub readonly routes: List<Route>, pub readonly shares: List<Int> }
  claim @shares.size == @routes.size
  claim every share in @shares { share >= 0 }
  claim @shares.sum() == whole

pub Split is Json

pub fn Split.all_to(route: Route) -> Split { Split { routes: [route], shares: [whole] } }

// Returns none unless the shares total 100%.
pub fn Split.of(entries: [(Share, Route)]) -> Split? {
  shares: List<Int> = entries.map(entry => entry.0)
  if shares.sum() != whole { return none }
  Split { routes: entries.map(entry => entry.1), shares }
}

// A new route starts with no share, so adding one moves no calls.
pub fn Split.add(edit self, route: Route) {
  claim @routes == old @routes + [route] and @shares == old @shares + [0]

  @routes.push(route)
  @shares.push(0)
}

pub fn Split.reroute(edit self, at: Size, route: Route) { @routes[at] = route }

// Sends every route to `moved(to)`, as when the plan's steps have been renumbered.
pub fn Split.redirect(edit self, moved: fn(Size) -> Size) {
  @routes = @routes.map(route => Route { ..route, to: moved(route.to) })
}

// Sets one share. The routes that aren't pinned make up the difference, in proportion to what they
// had. Returns false if they can't.
pub fn Split.set_share(edit self, at: Size, share: Share, pinned: [Size]) -> Bool {
  require at < @routes.size
  claim @routes == old @routes
  claim if pinned.is_empty() and @routes.size > 1 { result }
  claim if result { @shares[at] == share } else { identical(self, old self) }
  claim every i in 0..@shares.size {
    if i != at and pinned.has(i) { @shares[i] == old @shares[i] }
  }

  count = @shares.size
  is_free = List.filled_by(count, i => i != at and not pinned.has(i))
  fixed =
    List.filled_by(count, i => if is_free[i] { 0 } else if i == at { share } else { @shares[i] })

  // If the free routes all had nothing, there are no proportions to keep, and they get equal parts.
  is_even = every i in 0..count { not is_free[i] or @shares[i] == 0 }
  weights =
    List.filled_by(count, i => if not is_free[i] { 0 } else if is_even { 1 } else { @shares[i] })
  @shares = topped_up(fixed, weights) else return false
  true
}

// Removes a route, and divides its share among the others. Returns false if it's the only one.
pub fn Split.remove(edit self, at: Size) -> Bool {
  require at < @routes.size
  claim result == (old @routes.size > 1)
  claim if result { @routes == (old @routes).without(at) } else { identical(self, old self) }

  if not @set_share(at, 0, []) { return false }
  _ = @routes.remove(at)
  _ = @shares.remove(at)
  true
}

// Brings `shares` up to 100%, by dividing what they lack according to `weights`.
fn topped_up(shares: [Int], weights: [Int]) -> List<Int>? {
  require shares.size == weights.size
  claim if result is some(full) { full.size == shares.size and full.sum() == whole }
  claim if result is some(full) {
    every i, share in shares {
      if weights[i] == 0 { full[i] == share } else { full[i] >= share }
    }
  }

  lacking = whole - shares.sum()
  if lacking < 0 { return none }
  if lacking == 0 { return shares }
  extras = try decimal.split_by_weights(lacking, weights)
  var full = List<Int>()
  for i, share in shares {
    invariant full.sum() == shares[..i].sum() + extras[..i].sum()

    full.push(share + extras[i])
  }

  full
}
