import random
import ./random_plans { draw_share, draw_shares }
import ./sketch { exits }
import ./split { Route }

test "shares that total 100% can be typed in one after another" (first: Share, second: Share) {
  (low, high) = (min(first, second), max(first, second))
  wanted: List<Int> = [low, high - low, 1000 - high]
  var split = exits([(10, 0), (0, 1), (90, 2)])
  var pins: List<Size> = each([], [2, 1, 0], [1, 0, 2])
  for exit, share in wanted { set_and_pin(edit split, edit pins, exit, share) }

  expect split.shares == wanted
}

test "the oldest pin gives way when the pins leave no room" {
  var split = exits([(50, 0), (30, 1), (20, 2)])
  var pins: List<Size> = [1, 0]
  set_and_pin(edit split, edit pins, 2, 400)
  expect split.shares == [500, 100, 400] and pins == [0, 2]
}

test "a step's only route stays at 100%" (share: Share) {
  var split = exits([(100, 0)]), pins = List<Size>()
  set_and_pin(edit split, edit pins, 0, share)
  expect split.shares == [1000]
}

// Whether the shares could total 100%, if those that are `held` stayed, and one other was `share`.
fn has_room(shares: [Int], held: [Size], share: Share) -> Bool {
  taken = held.sum(at => shares[at]) + share
  taken == 1000 or (taken < 1000 and held.size + 1 < shares.size)
}

test "a pin gives way only if it has to, and the free shares keep their proportions" (seed: u64) {
  var rng = random.new(seed)
  positions = List.filled_by(2 + rng.below(6), at => Size(at))
  var split = draw_shares(edit rng, positions.map(to => Route { to })), pins = List<Size>()
  for _ in 0..10 {
    exit: Size = rng.below(positions.size)
    share = draw_share(edit rng, 1000)
    before = copy split.shares
    var held = pins.filter(at => at != exit)
    while not has_room(before, held, share) { _ = held.remove(0) }

    set_and_pin(edit split, edit pins, exit, share)
    expect pins == held + [exit]

    // Each is within a tenth of a percent of its part of what's left.
    free = positions.filter(at => not pins.has(at))
    (had, left) = (free.sum(at => before[at]), 1000 - share - held.sum(at => before[at]))
    for at in free {
      (weight, total) = if had == 0 { (1, Int(free.size)) } else { (before[at], had) }
      expect (split.shares[at] * total - left * weight).abs() < total
    }
  }
}
