import ./sketch { Wiring, ending, is_close, line, menu, plan_of, team, wired_plan }

test "a team's hours are traced to the team that each caller chose, and the line that they dialed" {
  plan = plan_of([
    line(1000, 1),
    menu([(90, 2), (10, 4)]),
    team("Support", 5.0, [(50, 5), (50, 3)]),
    team("Engineers", 5.0, [(60, 5)], overflow: (40, 4)),
    team("Billing", 6.0, [(100, 5)]),
    ending(),
    line(50, 4),
  ])
  origins = Origins.of(plan, Forecast.of(plan), 4) else panic("Billing has work")
  expect origins.by_first_team.map(it => (it.step, it.hours.to_fixed(3)))
    == [(2, "18.000"), (4, "15.000")]
  expect origins.by_line.map(it => (it.step, it.hours.to_fixed(3))) == [(0, "28.000"), (6, "5.000")]
}

test "the origins add up to the team's hours, whatever the loops" (wiring: Wiring) {
  plan = wired_plan(wiring)
  forecast = Forecast.of(plan)
  for at in plan.positions_of(:team) {
    origins = Origins.of(plan, forecast, at) else {
      expect (forecast.hours_at(at) else 0.0) == 0.0
      continue
    }

    expect is_close(forecast.hours_at(at), origins.by_first_team.sum(it => it.hours))
    expect is_close(forecast.hours_at(at), origins.by_line.sum(it => it.hours))
  }
}
