import ./sketch { Wiring, ending, exits, line, menu, plan_of, team, wired_plan }
import ./split { Share }

fn ripples_of(study: Study) -> List<Ripple> {
  find(study, Forecast.of(study.baseline), Forecast.of(study.plan))
}

test "a change reaches the teams downstream of it, and no others" {
  plan = plan_of([
    line(1000, 1),
    team("Reception", 6.0, [(100, 2)]),
    menu([(50, 4), (50, 5), (0, 3)]),
    team("Billing", 12.0, [(100, 5)]),
    team("Support", 6.0, [(25, 3), (75, 5)]),
    ending(),
  ])
  expect ripples_of(Study(plan).after(:set_exits(2, exits([(75, 4), (25, 5), (0, 3)])))) == [
    Ripple { team: 4, shift: :hours(25.0), distance: 1 },
    Ripple { team: 3, shift: :hours(12.5), distance: 2 },
  ]
}

test "a team that was itself changed is no steps away" {
  plan = plan_of([line(1000, 1), team("Sales", 6.0, [(100, 2)], overflow: (0, 2)), ending()])
  study = Study(plan).after(:set_exits(1, exits([(50, 2)], overflow: (50, 2))))
  expect ripples_of(study) == [Ripple { team: 1, shift: :hours(-50.0), distance: 0 }]
}

test "every team whose hours change has a ripple" (wiring: Wiring, share: Share) {
  plan = wired_plan(wiring)
  at: Size = each(1, 2, 4)
  var split = plan.steps[at].exits else panic("these steps have exits")
  expect split.set_share(0, share, [])
  study = Study(plan).after(:set_exits(at, split))
  (before, after) = (Forecast.of(plan), Forecast.of(study.plan))

  for affected in plan.positions_of(:team) {
    change = (after.hours_at(affected) else -1.0) - (before.hours_at(affected) else -1.0)
    expect find(study, before, after).any(it => it.team == affected) == (change.abs() > 1e-6)
  }
}
