import random
import ./erlang_model
import ./exact_model { Model }
import ./examples
import ./plan { Step, max_steps }
import ./random_plans { random_plan }
import ./sketch { ending, is_close, line, menu, plan_of, team }
import ./split { Route, Split }

fn traffic_of(forecast: Forecast, at: Size) -> Traffic {
  forecast.outcomes[at].traffic else panic("this step shouldn't be in a trap")
}

test "calls that go back to the start add work, but not callers" {
  // A fifth come back each time, so 1,000 callers make 1,000 / 0.8 calls.
  plan = plan_of([line(1000, 1), team("Billing", 6.0, [(80, 2), (20, 0)]), ending()])
  forecast = Forecast.of(plan)
  for at in [0, 1] {
    expect is_close(traffic_of(forecast, at).callers, 1000.0)
    expect is_close(traffic_of(forecast, at).repeats, 250.0)
  }

  expect is_close(forecast.hours_at(1), 125.0)
  expect is_close(forecast.outcomes[1].workload?.people, 125.0 / 30.0)
  expect is_close(forecast.calls_at(2), 1000.0)
}

test "an overflow is work for the next team only, and a transfer is work for both" {
  plan = plan_of([
    line(1000, 1),
    team("Sales", 6.0, [(60, 3), (10, 2)], overflow: (30, 2)),
    team("Billing", 12.0, [(100, 3)]),
    ending(),
  ])
  forecast = Forecast.of(plan)
  expect is_close(forecast.hours_at(1), 70.0) and is_close(forecast.hours_at(2), 80.0)
  expect is_close(forecast.total_hours(plan), 150.0)
}

test "a trap's team has no estimate, and the team that feeds it still has one" {
  plan = plan_of([
    line(1000, 1),
    menu([(25, 2), (75, 4)]),
    team("Sales", 6.0, [(100, 3)]),
    team("Billing", 6.0, [(100, 3)]),
    ending(),
  ])
  forecast = Forecast.of(plan)
  expect forecast.traps == [Trap { steps: [3], callers: 250.0 }]
  expect forecast.outcomes[3] == Outcome {} and forecast.total_hours(plan) is none
  expect is_close(forecast.hours_at(2), 25.0)
}

test "no caller is lost in the tightest loop that a plan can have" {
  // Each menu lets one call in 1,000 through, and sends the rest back to the start.
  var steps: List<Step> = [line(100_000_000, 1)]
  for at in 1..max_steps - 1 {
    exits = Split.of([(1, Route { to: at + 1 }), (999, Route { to: 0 })])
    steps.push(Step { name: "Menu", role: :menu, exits })
  }

  forecast = Forecast.of(plan_of(steps + [ending()]))
  expect forecast.traps.is_empty()
  expect is_close(forecast.calls_at(max_steps - 1), 1e8)
  expect is_close(traffic_of(forecast, 0).callers, 1e8)
  expect is_close(forecast.calls_at(0), 1e8 * 1000.0.powi(max_steps - 2))
}

test "the most strained team has the fewest people to spare, even if none is short" {
  plan = plan_of([
    line(100, 1),
    Step { ..team("Support", 60.0, [(100, 2)]), role: :team(Team { minutes: 60.0, staff: 9.0 }) },
    team("Billing", 6.0, [(100, 3)]),
    ending(),
  ])
  expect Forecast.of(plan).most_strained(plan) == 2
}

test "the most strained team is the shortest for the target, while that's on" {
  // Hardly anyone calls the first team, but it has to fill a seat all week.
  var plan = plan_of([
    line(100, 1),
    menu([(1, 2), (99, 3)]),
    team("Quiet", 1.0, [(100, 4)]),
    Step { ..team("Busy", 1.0, [(100, 4)]), role: :team(Team { minutes: 4.0, staff: 1.1 }) },
    ending(),
  ])
  expect Forecast.of(plan).most_strained(plan) == 3
  plan.target.is_on = true
  expect Forecast.of(plan).most_strained(plan) == 2

  // Only the busy team is too large to staff.
  plan.replace_step(0, line(100_000_000, 1))
  expect Forecast.of(plan).most_strained(plan) == 3
}

// Returns the team's people, from README.md's definitions, or none if it's too large to staff.
fn expect_exact_rota(need: Need?, calls: F64, staffed: Team, target: Target) -> F64? {
  rates = target.periods.map(period => calls * F64(period.share) / 1000.0 / period.hours)
  loads = rates.map(rate => rate * (staffed.minutes / 60.0))
  if loads.any(load => load > 5000.0 * (1.0 + 1e-12)) {
    expect need == Need.too_large
    return none
  }

  some(:for_target(found)) = need else panic("this team should be staffed")
  expect found.periods.size == loads.size
  var seat_hours = 0.0
  for i, cover in found.periods {
    expect is_close(cover.calls_per_hour, rates[i])
    expect if loads[i] == 0.0 {
      cover.seating is none
    } else {
      erlang_model.are_fewest(
        cover.seats(),
        loads[i],
        staffed.minutes,
        staffed.goal else target.goal,
      )
    }

    seat_hours += F64(cover.seats()) * target.periods[i].hours
  }

  seat_hours / target.hours_at_phones
}

test "each team's seats and people for a target match the models, and so does the total" (
  seed: u64,
) {
  var plan = random_plan(seed)
  plan.target.is_on = true
  (forecast, model) = (Forecast.of(plan), Model(plan))
  var total: F64? = 0.0
  for at, step in plan.steps {
    need = forecast.outcomes[at].need
    if step.role is :team(staffed) and not model.trapped.has(at) {
      people = expect_exact_rota(need, model.calls()[at], staffed, plan.target)
      expect if people is some(it) {
        is_close(forecast.people_at(at), it)
      } else {
        forecast.people_at(at) is none
      }

      total = if total is some(so_far) { people.map(more => so_far + more) } else { none }
    } else {
      expect need is none
      if step.role is :team(_) { total = none }
    }
  }

  found = forecast.total_people(plan)
  expect if total is some(people) { is_close(found, people) } else { found is none }
}

test "an estimate has the forecast's figures, and lacks one only for a trap or too large a team" (
  seed: u64,
) {
  plan = random_plan(seed)
  (forecast, model) = (Forecast.of(plan), Model(plan))
  teams = plan.positions_of(:team)
  for at in teams {
    estimate = forecast.estimate_at(at)
    expect estimate.hours() == forecast.hours_at(at) and estimate.people() == forecast.people_at(at)
    expect (estimate is :in_trap) == model.trapped.has(at)
  }

  total = forecast.total_estimate(plan)
  expect total.hours() == forecast.total_hours(plan)
  expect total.people() == forecast.total_people(plan)
  expect (total is :in_trap) == teams.any(at => model.trapped.has(at))
}

test "no target or team's goal changes the calls, callers, hours or traps" (seed: u64) {
  var rng = random.new(seed)
  plan = random_plans.draw_plan(edit rng)
  var other = copy plan
  other.target = random_plans.draw_target(edit rng)
  for at, step in plan.steps {
    :team(was) = step.role else continue
    other.replace_step(at, Step {
      ..step,
      role: :team(Team { ..was, goal: random_plans.draw_goal(edit rng) }),
    })
  }

  (before, after) = (Forecast.of(plan), Forecast.of(other))
  expect before.traps == after.traps
  expect before.outcomes.map(it => (it.traffic, it.workload))
    == after.outcomes.map(it => (it.traffic, it.workload))
}

fn expect_exact_figures(plan: Plan) {
  (forecast, model) = (Forecast.of(plan), Model(plan))
  calls = model.calls()
  var total = 0.0
  for at, outcome in forecast.outcomes {
    if model.trapped.has(at) {
      expect outcome == Outcome {}
      continue
    }

    expect is_close(forecast.calls_at(at), calls[at])
    expect is_close(outcome.traffic?.callers, model.callers(at))
    expect is_close(outcome.traffic?.repeats, model.repeats(at))
    hours = model.hours(at, calls[at]) else {
      expect outcome.workload is none
      continue
    }

    expect is_close(outcome.workload?.answered, model.answered(at, calls[at]))
    expect is_close(forecast.hours_at(at), hours)
    expect is_close(outcome.workload?.people, hours / plan.hours_per_person)
    total += hours
  }

  if model.trapped.any(at => plan.steps[at].role is :team(_)) {
    expect forecast.total_hours(plan) is none
  } else {
    expect is_close(forecast.total_hours(plan), total)
  }
}

test "calls, callers, answered calls, hours and people match the exact model" (seed: u64) {
  expect_exact_figures(random_plan(seed))
}

test "the examples' figures match the exact model" {
  expect_exact_figures(each(examples.swamped_billing(), examples.runaround(), examples.starter()))
}

test "each trap is reported once, with its steps and the callers that it catches" (seed: u64) {
  plan = random_plan(seed)
  (forecast, model) = (Forecast.of(plan), Model(plan))
  expect forecast.traps.flat_map(trap => trap.steps).sorted() == model.trapped

  arriving = model.calls()
  for trap in forecast.traps {
    expect trap.steps.sorted() == exact_model.trap_around(plan, trap.steps[0])
    expect is_close(trap.callers, trap.steps.sum(at => arriving[at]))
  }
}
