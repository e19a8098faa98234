import ./sketch { ending, line, menu, plan_of }

test "a loop that has a way out isn't a trap" {
  expect find(plan_of([line(9, 1), menu([(99, 0), (1, 2)]), ending()])).is_empty()
}

test "a route with no share isn't a way out" {
  expect find(plan_of([line(9, 1), menu([(100, 0), (0, 2)]), ending()])) == [[0, 1]]
}

test "a step that only leads into a trap isn't part of it" {
  expect find(plan_of([line(9, 1), menu([(100, 2)]), menu([(100, 2)])])) == [[2]]
}

test "each trap is reported once, even if no caller reaches it" {
  plan = plan_of([
    line(9, 1),
    menu([(50, 2), (50, 5)]),
    menu([(100, 3)]),
    menu([(50, 2), (50, 3)]),
    menu([(100, 4)]),
    ending(),
  ])
  expect find(plan) == [[2, 3], [4]]
}
