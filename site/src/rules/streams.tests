import ./exact_model { Model }
import ./plan { Step }
import ./random_plans { random_plan }
import ./sketch { ending, exits, is_close, line, menu, plan_of, team }

test "each stream says why calls take it, and only a team has an overflow" {
  plan = plan_of([
    line(100, 1),
    Step { name: "Menu", role: :menu, exits: exits([(80, 2), (10, 1)], overflow: (10, 3)) },
    team("Sales", 6.0, [(50, 4), (20, 3), (20, 0)], overflow: (10, 4)),
    menu([(100, 2)]),
    ending(),
  ])
  expect plan.links().map(link => passage(plan, link).name).join(" ")
    == "choice choice restart choice finish transfer restart overflow choice"
}

test "each stream carries its share of the calls, and has no count in a trap" (seed: u64) {
  plan = random_plan(seed)
  (forecast, model) = (Forecast.of(plan), Model(plan))
  for at, calls in model.calls() {
    leaving = outgoing(plan, forecast, at)
    expect leaving.map(stream => stream.link.route) == (plan.steps[at].exits?.routes else [])
    split = plan.steps[at].exits else continue
    for exit, share in split.shares {
      if model.trapped.has(at) and share > 0 {
        expect leaving[exit].calls is none
      } else {
        expect is_close(leaving[exit].calls, calls * F64(share) / 1000.0)
      }
    }
  }
}

test "a step's incoming streams and new callers add up to its calls, largest first" (seed: u64) {
  plan = random_plan(seed)
  forecast = Forecast.of(plan)
  for at, step in plan.steps {
    volumes = incoming(plan, forecast, at).map(stream => stream.calls else F64.infinity())
    expect every i in 1..volumes.size { volumes[i - 1] >= volumes[i] }
    calls = forecast.calls_at(at) else continue
    expect is_close(volumes.sum() + F64(step.new_callers()), calls)
  }
}
