import ./exact_model { Model }
import ./random_plans { random_plan }
import ./sketch { ending, is_close, line, menu, plan_of, team }

test "a team's hours are traced to the team that each caller chose, and the line that they dialed" {
  plan = plan_of([
    line(1000, 1),
    menu([(90, 2), (10, 4)]),
    team("Support", 5.0, [(50, 5), (50, 3)]),
    team("Engineers", 5.0, [(60, 5)], overflow: (40, 4)),
    team("Billing", 6.0, [(100, 5)]),
    ending(),
    line(50, 4),
  ])
  origins = Origins.of(plan, Forecast.of(plan), 4) else panic("Billing has work")
  expect origins.by_first_team.map(it => (it.step, it.hours.to_fixed(3)))
    == [(2, "18.000"), (4, "15.000")]
  expect origins.by_line.map(it => (it.step, it.hours.to_fixed(3))) == [(0, "28.000"), (6, "5.000")]
}

test "the origins add up to the team's hours, whatever the loops" (seed: u64) {
  plan = random_plan(seed)
  forecast = Forecast.of(plan)
  for at in plan.positions_of(:team) {
    origins = Origins.of(plan, forecast, at) else {
      expect (forecast.hours_at(at) else 0.0) == 0.0
      continue
    }

    expect is_close(forecast.hours_at(at), origins.by_first_team.sum(it => it.hours))
    expect is_close(forecast.hours_at(at), origins.by_line.sum(it => it.hours))
  }
}

// Follows the callers from each start by themselves, as if nobody else had dialed.
fn expect_exact_origins(found: [Origin], model: Model, at: Size, starts: [(Size, F64)]) {
  var reaching = List<Size>()
  for (start, starting) in starts {
    one_caller = List.filled_by(model.dialed.size, step => if step == start { 1 } else { 0 })
    callers = starting * model.visits(one_caller, stops: [at])[at]
    if callers == 0.0 { continue }
    reaching.push(start)

    hours = model.hours(at, starting * model.visits(one_caller)[at]) else panic("it has work")
    origin = found.first_where(it => it.step == start)
    expect is_close(origin?.callers, callers) and is_close(origin?.hours, hours)
  }

  expect found.map(it => it.step).sorted() == reaching
  expect every i in 1..found.size { found[i - 1].hours >= found[i].hours }
}

test "each origin has the callers and hours of the exact model, with the largest first" (
  seed: u64,
) {
  plan = random_plan(seed)
  (forecast, model) = (Forecast.of(plan), Model(plan))
  teams = plan.positions_of(:team)
  arriving_first = model.visits(model.dialed, stops: teams)
  chosen = teams.map(at => (at, arriving_first[at]))
  dialed = plan.positions_of(:line).map(at => (at, F64(model.dialed[at])))

  for at in 0..plan.steps.size {
    found = Origins.of(plan, forecast, at)
    has_work = (model.hours(at, model.callers(at)) else 0.0) > 0.0
    expect (found is not none) == has_work
    origins = found else continue
    expect_exact_origins(origins.by_first_team, model, at, chosen)
    expect_exact_origins(origins.by_line, model, at, dialed)
  }
}
