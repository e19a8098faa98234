import ./sketch { exits }

test "shares that total 100% can be typed in one after another" (first: Share, second: Share) {
  (low, high) = (min(first, second), max(first, second))
  wanted: List<Int> = [low, high - low, 1000 - high]
  var split = exits([(10, 0), (0, 1), (90, 2)])
  var pins: List<Size> = each([], [2, 1, 0], [1, 0, 2])
  for exit, share in wanted { set_and_pin(edit split, edit pins, exit, share) }

  expect split.shares == wanted
}

test "the oldest pin gives way when the pins leave no room" {
  var split = exits([(50, 0), (30, 1), (20, 2)])
  var pins: List<Size> = [1, 0]
  set_and_pin(edit split, edit pins, 2, 400)
  expect split.shares == [500, 100, 400] and pins == [0, 2]
}
