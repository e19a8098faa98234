import ./sketch { ending, exits, line, menu, plan_of, team }

fn what_if() -> Study {
  plan = plan_of([line(100, 1), menu([(60, 2), (40, 3)]), team("Sales", 6.0, [(100, 3)]), ending()])
  Study(plan).after(:set_exits(1, exits([(90, 2), (10, 3)])))
}

test "a new share is a what-if, until it's set back" {
  study = what_if()
  expect study.is_what_if() and study.changed_steps() == [1]
  expect not study.after(:set_exits(1, exits([(60, 2), (40, 3)]))).is_what_if()
}

test "the baseline gains a new step and route, and keeps its own shares" {
  study = what_if().after(:add_step(ending())).after(:add_route(1, Route { to: 4 }))
  expect study.plan.links_from(1).map(link => link.share) == [900, 100, 0]
  expect study.baseline.links_from(1).map(link => link.share) == [600, 400, 0]
}

test "a what-if ends when what it changed is removed" {
  expect not what_if().after(:remove_step(1, 2)).is_what_if()
  expect not what_if().after(:remove_route(1, 0)).is_what_if()
}
