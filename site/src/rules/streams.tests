import ./exact_model { Model }
import ./plan { Step }
import ./random_plans { random_plan }
import ./sketch { ending, exits, is_close, line, menu, plan_of, team }

test "each stream says why calls take it, and only a team has an overflow" {
  plan = plan_of([
    line(100, 1),
    Step { name: "Menu", role: :menu, exits: exits([(80, 2), (10, 1)], overflow: (10, 3)) },
    team("Sales", 6.0, [(50, 4), (20, 3), (20, 0)], overflow: (10, 4)),
    menu([(100, 2)]),
    ending(),
  ])
  expect plan.links().map(link => passage(plan, link).name).join(" ")
    == "choice choice restart choice finish transfer restart overflow choice"
}

test "each stream carries its share of the calls, and has no count in a trap" (seed: u64) {
  plan = random_plan(seed)
  (forecast, model) = (Forecast.of(plan), Model(plan))
  for at, calls in model.calls() {
    leaving = outgoing(plan, forecast, at)
    expect leaving.map(stream => stream.link.route) == (plan.steps[at].exits?.routes else [])
    split = plan.steps[at].exits else continue
    for exit, share in split.shares {
      if model.trapped.has(at) and share > 0 {
        expect leaving[exit].calls is none
      } else {
        expect is_close(leaving[exit].calls, calls * F64(share) / 1000.0)
      }
    }
  }
}

test "a step's incoming streams and new callers add up to its calls, largest first" (seed: u64) {
  plan = random_plan(seed)
  forecast = Forecast.of(plan)
  for at, step in plan.steps {
    volumes = incoming(plan, forecast, at).map(stream => stream.calls else F64.infinity())
    expect every i in 1..volumes.size { volumes[i - 1] >= volumes[i] }
    calls = forecast.calls_at(at) else continue
    expect is_close(volumes.sum() + F64(step.new_callers()), calls)
  }
}

// The callers whom the lines send straight to a step, in thousandths.
fn sent_directly(plan: Plan, to: Size) -> Int {
  plan.links()
    .filter(link => link.route.to == to)
    .sum(link => plan.steps[link.from].new_callers() * link.share)
}

fn is_first_choice(plan: Plan, at: Size) -> Bool {
  sent = sent_directly(plan, at)
  plan.steps[at].kind() == :menu and sent > 0 and every other in plan.positions_of(:menu) {
    if other < at { sent_directly(plan, other) < sent } else { sent_directly(plan, other) <= sent }
  }
}

test "only a line, or the menu that gets the most new callers, is the start" (seed: u64) {
  plan = random_plan(seed)
  for link in plan.links() {
    (from, to) = (plan.steps[link.from].kind(), link.route.to)
    is_overflow = from == :team and link.route.is_overflow
    is_back = from != :line and (plan.steps[to].kind() == :line or is_first_choice(plan, to))
    expect (passage(plan, link) == :restart) == (is_back and not is_overflow)
  }
}

test "lines add up, a tie goes to the first menu, and with no callers there's no start" {
  (callers, starts): (List<Int>, List<Int>) =
    each(([5, 5, 10], [3]), ([5, 6, 10], [4]), ([0, 1, 0], [4]), ([0, 0, 0], []))
  plan = plan_of([
    line(callers[0], 4),
    line(callers[1], 4),
    line(callers[2], 3),
    menu([(100, 4)]),
    menu([(100, 3)]),
  ])
  back = plan.links().filter(link => passage(plan, link) == :restart)
  expect back.map(link => Int(link.route.to)) == starts
}
