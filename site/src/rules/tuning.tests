import random
import ./random_plans { draw_share, draw_shares }
import ./sketch { exits }
import ./split { Route }

test "shares that total 100% can be typed in one after another" (first: Share, second: Share) {
  (low, high) = (min(first, second), max(first, second))
  wanted: List<Int> = [low, high - low, 1000 - high]
  var split = exits([(10, 0), (0, 1), (90, 2)])
  var pins: List<Size> = each([], [2, 1, 0], [1, 0, 2])
  for exit, share in wanted { set_and_pin(edit split, edit pins, exit, share) }

  expect split.shares == wanted
}

test "the oldest pin gives way when the pins leave no room" {
  var split = exits([(50, 0), (30, 1), (20, 2)])
  var pins: List<Size> = [1, 0]
  set_and_pin(edit split, edit pins, 2, 400)
  expect split.shares == [500, 100, 400] and pins == [0, 2]
}

test "a share whose pin has given way moves before an overflow does" {
  var split = exits([(70, 0), (20, 1)], overflow: (10, 2))
  var pins: List<Size> = [0]
  set_and_pin(edit split, edit pins, 1, 300)
  expect split.shares == [700, 300, 0] and pins == [0, 1]

  split = exits([(70, 0), (20, 1)], overflow: (10, 2))
  set_and_pin(edit split, edit pins, 1, 400)
  expect split.shares == [500, 400, 100] and pins == [1]
}

test "a step's only route stays at 100%" (share: Share) {
  var split = exits([(100, 0)]), pins = List<Size>()
  set_and_pin(edit split, edit pins, 0, share)
  expect split.shares == [1000]
}

// Whether the shares could total 100%, if those that are `held` stayed, and one other was `share`.
fn has_room(shares: [Int], held: [Size], share: Share) -> Bool {
  taken = held.sum(at => shares[at]) + share
  taken == 1000 or (taken < 1000 and held.size + 1 < shares.size)
}

// Each share in `group` is within a tenth of a percent of its part of `left`.
fn expect_in_proportion(before: [Int], after: [Int], group: [Size], left: Int) {
  had = group.sum(at => before[at])
  for at in group {
    (weight, total) = if had == 0 { (1, Int(group.size)) } else { (before[at], had) }
    expect (after[at] * total - left * weight).abs() < total
  }
}

test "shares move in proportion, and an overflow or a pin only if it has to" (seed: u64) {
  var rng = random.new(seed)
  positions = List.filled_by(2 + rng.below(6), at => Size(at))
  overflow_chance = each(0.0, 0.4)
  routes = positions.map(to => Route { to, is_overflow: rng.chance(overflow_chance) })
  var split = draw_shares(edit rng, routes), pins = List<Size>()
  for _ in 0..10 {
    exit: Size = rng.below(positions.size)
    share = draw_share(edit rng, 1000)
    before = copy split.shares
    var held = pins.filter(at => at != exit)
    while not has_room(before, held, share) { _ = held.remove(0) }

    set_and_pin(edit split, edit pins, exit, share)
    expect pins == held + [exit]

    free = positions.filter(at => not pins.has(at))
    overflows = free.filter(at => routes[at].is_overflow)
    others = free.filter(at => not routes[at].is_overflow)
    left = 1000 - share - held.sum(at => before[at])
    overflowing = if others.is_empty() { left } else { min(left, overflows.sum(at => before[at])) }
    expect_in_proportion(before, split.shares, overflows, overflowing)
    expect_in_proportion(before, split.shares, others, left - overflowing)
  }
}
