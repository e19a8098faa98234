// Compares the forecast with a slow model, which moves the calls along one step at a time.
import ./forecast { Forecast }
import ./random_plans { random_plan }
import ./sketch { Wiring, is_close, wired_plan }

// How many calls were at each step in all, and how many were still there when the model gave up.
data Tally { visits: List<F64>, waiting: List<F64> }

// Calls that get to `stop_at` go no further, so each one is counted there only once.
fn move_calls(plan: Plan, start: List<F64>, stop_at: Size? = none) -> Tally {
  links = plan.links().filter(link => link.from != stop_at)
  var visits = List.filled(start.size, 0.0), waiting = start
  for _ in 0..4000 {
    if waiting.sum() < 1e-12 { break }
    for at, calls in waiting { visits[at] += calls }

    var moved = List.filled(start.size, 0.0)
    for link in links {
      moved[link.route.to] += waiting[link.from] * F64(link.share) / 1000.0
    }

    waiting = moved
  }

  Tally { visits, waiting }
}

test "calls and callers match the slow model" (wiring: Wiring) {
  set_time_limit(120s)
  plan = wired_plan(wiring)
  forecast = Forecast.of(plan)
  dialed = plan.steps.map(step => F64(step.new_callers()))
  everyone = move_calls(plan, dialed)

  for at, outcome in forecast.outcomes {
    counted = outcome.traffic else continue
    expect is_close(counted.calls(), everyone.visits[at])
    expect is_close(counted.callers, move_calls(plan, dialed, stop_at: at).visits[at])
    expect counted.repeats >= 0.0 and counted.callers <= dialed.sum() + 1e-9
  }

  for trap in forecast.traps {
    expect is_close(trap.callers, trap.steps.sum(at => everyone.waiting[at]))
  }
}

test "every caller either ends their call once, or is caught in a trap" (seed: u64) {
  plan = random_plan(seed)
  forecast = Forecast.of(plan)
  ended = plan.positions_of(:ending).filter_map(at => forecast.calls_at(at)).sum()
  expect is_close(ended + forecast.traps.sum(trap => trap.callers), F64(plan.new_callers()))
}
