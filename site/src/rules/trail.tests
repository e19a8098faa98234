import random
import ./exact_model { Model }
import ./random_plans { draw_plan, pick }
import ./sketch { ending, is_close, line, menu, plan_of, team }

// A tenth of the menu's calls come back to it, so 900 callers make 1,000 calls there.
fn looping_plan() -> Plan {
  plan_of([
    line(900, 1),
    menu([(50, 2), (50, 3)]),
    team("Sales", 6.0, [(50, 4), (30, 3), (20, 1)]),
    team("Billing", 6.0, [(100, 4)]),
    ending(),
  ])
}

// From Billing back to Sales, and from there back to the menu.
fn traced_back(plan: Plan) -> Trail {
  var trail = Trail(3)
  trail.follow(plan.links_from(2)[1], :incoming)
  trail.follow(plan.links_from(1)[0], :incoming)
  trail
}

test "a trail counts only the calls that take every leg of it" {
  plan = looping_plan()
  trail = traced_back(plan)
  expect trail.stops == [1, 2, 3] and trail.center() == 1
  counts = trail.calls(plan, Forecast.of(plan)) else []
  expect is_close(counts[0], 1000.0) and is_close(counts[1], 500.0) and is_close(counts[2], 150.0)
}

test "retracing a leg keeps the trail, and turning off it drops what lay beyond" {
  plan = looping_plan()
  var trail = traced_back(plan)
  trail.follow(plan.links_from(1)[0], :outgoing)
  expect trail.stops == [1, 2, 3] and trail.center() == 2
  trail.follow(plan.links_from(2)[2], :outgoing)
  expect trail.stops == [1, 2, 1] and trail.focus == 2
  trail.follow(plan.links_from(2)[2], :incoming)
  expect trail.stops == [1, 2, 1] and trail.focus == 1
}

test "a trail starts over when its route has gone" {
  var plan = looping_plan()
  trail = traced_back(plan)
  expect trail.fitted_to(plan) == trail
  plan.remove_step(2, 3)
  expect trail.fitted_to(plan) == Trail(1)
  expect Trail(4).fitted_to(plan) == Trail(0)
}

test "a trail starts over when one of its routes is sent elsewhere" {
  var plan = looping_plan()
  trail = traced_back(plan)
  plan.replace_step(1, menu([(50, 4), (50, 3)]))
  expect trail.fitted_to(plan) == Trail(1) and trail.calls(plan, Forecast.of(plan)) is none
}

// A plain trail, as the links on each side of the center.
data Legs { before: List<Link> = [], center: Size, after: List<Link> = [] }

fn Legs.follow(edit self, link: Link, direction: Direction) {
  if direction == :incoming {
    if @before.pop() != link { @before.clear() }
    @after.insert(0, link)
    @center = link.from
  } else {
    @after = if @after.first() == link { @after[1..] } else { [] }
    @before.push(link)
    @center = link.route.to
  }
}

test "any trail has the legs that were followed, and the exact model's counts" (seed: u64) {
  var rng = random.new(seed)
  plan = draw_plan(edit rng)
  (forecast, model) = (Forecast.of(plan), Model(plan))
  calls = model.calls()

  var legs = Legs { center: rng.below(plan.steps.size) }
  var trail = Trail(legs.center)
  for _ in 0..12 {
    direction = pick(edit rng, Direction.all)
    choices = plan.links()
      .filter(it => legs.center == if direction == :incoming { it.route.to } else { it.from })
    link = rng.choice(choices) else continue
    trail.follow(link, direction)
    legs.follow(link, direction)

    route = legs.before + legs.after
    expect trail.links(plan) == route and trail.fitted_to(plan) == trail
    expect trail.center() == legs.center and trail.focus == legs.before.size
    expect trail.end() == route[route.size - 1].route.to

    counted = trail.calls(plan, forecast)
    expect (counted is none) == model.trapped.has(route[0].from)
    counts = counted else continue
    expect counts.size == route.size + 1 and is_close(counts[0], calls[route[0].from])
    for i, leg in route {
      expect is_close(counts[i + 1], counts[i] * F64(leg.share) / 1000.0)
    }
  }
}
