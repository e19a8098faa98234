import ./sketch { ending, line, menu, plan_of, team }

expect Plan.of("Empty", []) is none
expect Plan.of("Dangling", [line(10, 2), ending()]) is none

test "only the lines bring new callers" {
  expect plan_of([line(100, 2), line(20, 0), team("Sales", 5.0, [(100, 0)])]).new_callers() == 120
}

test "a removed step's calls go to its heir, and the other routes keep their steps" {
  var plan = plan_of([
    line(100, 1),
    menu([(60, 2), (30, 3), (10, 1)]),
    team("Sales", 5.0, [(100, 4)]),
    team("Billing", 5.0, [(100, 4)]),
    ending(),
  ])
  plan.remove_step(2, 3)
  described = plan.links().map(link => "{link.share} {plan.steps[link.route.to].name}")
  expect described == ["1000 Menu", "600 Billing", "300 Billing", "100 Menu", "1000 Done"]
}

test "a name is trimmed, and has the same limit as its fields" {
  longest = "é".repeat(max_name_length)
  expect parse_name("\u{a0}{longest} ") == longest
  expect parse_name("{longest}é") is none and parse_name(" ") is none
}
