fn split_of(shares: [Share], overflows: [Size] = []) -> Split {
  entries =
    List.filled_by(shares.size, i => (shares[i], Route { to: i, is_overflow: overflows.has(i) }))
  Split.of(entries) else panic("the test's shares don't total 100%")
}

expect Split.of([(500, Route { to: 0 }), (499, Route { to: 1 })]) is none
expect Split.of([]) is none

test "the other shares give way in proportion" {
  var split = split_of([500, 300, 200])
  expect split.set_share(0, 750, [])
  expect split.shares == [750, 150, 100]
}

test "a tenth of a percent that can't be divided still goes somewhere" {
  var split = split_of([400, 200, 200, 200])
  expect split.set_share(0, 0, [])
  expect split.shares == [0, 334, 333, 333]
}

test "a pinned share stays as it is" {
  var split = split_of([500, 300, 200])
  expect split.set_share(0, 600, [1])
  expect split.shares == [600, 300, 100]
}

test "a change is refused if the pins leave too little or too much" {
  var split = split_of([500, 300, 200])
  expect not split.set_share(0, 701, [1])
  expect not split.set_share(0, 499, [1, 2])
  expect split.set_share(0, 500, [1, 2])
  expect split.shares == [500, 300, 200]
}

test "a closed route stays closed, unless only closed routes are free" {
  var split = split_of([900, 100, 0])
  expect split.set_share(0, 500, []) and split.shares == [500, 500, 0]
  expect split.set_share(0, 1000, []) and split.set_share(0, 800, [])
  expect split.shares == [800, 100, 100]
}

test "a removed route's calls go to the others, and the last route stays" {
  var split = split_of([500, 300, 200])
  expect split.remove(0, []) and split.shares == [600, 400]
  expect split.remove(1, []) and split.routes == [Route { to: 1 }]
  expect not split.remove(0, [])
}

test "a closed route opens before an overflow grows" {
  var split = split_of([900, 0, 0, 100], overflows: [3])
  expect split.set_share(0, 500, []) and split.shares == [500, 200, 200, 100]
}

test "a removed route's calls go to the overflows only if no other route is unpinned" {
  (pinned, expected): (List<Size>, List<Int>) = each(
    ([], [450, 150, 300, 100]),
    ([1], [300, 300, 300, 100]),
    ([1, 2], [300, 100, 450, 150]),
    ([4, 1, 2, 3], [300, 100, 300, 300]),
  )
  var split = split_of([200, 300, 100, 300, 100], overflows: [3, 4])
  expect split.remove(0, pinned) and split.shares == expected
}

test "with no pins, any share can be set" (first: Share, wanted: Share) {
  var split = split_of([first, whole - first, 0])
  expect split.set_share(each(0..3), wanted, [])
}
