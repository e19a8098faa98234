// Plans for a test to generate. They have few steps, so that loops and traps come up often, but
// everything else about them varies, and leans toward its limits.
import random { Rng }
import ./plan { Callers, Kind, Minutes, Plan, Role, Step, Team }
import ./sketch { plan_of }
import ./split { Route, Share, Split }
import ./target { Goal, Period, Target }
import ./traps

pub fn random_plan(seed: u64) -> Plan {
  var rng = random.new(seed)
  draw_plan(edit rng)
}

pub fn draw_plan(edit rng: Rng) -> Plan {
  var kinds: List<Kind> = [:line, :team, :ending]
  for _ in 0..rng.below(8) {
    kinds.push(pick(edit rng, [Kind.line, :menu, :menu, :team, :team, :team, :ending]))
  }

  rng.shuffle(edit kinds)

  // A plan needn't have a line, a team or an ending.
  if rng.chance(0.1) { kinds.truncate(1 + rng.below(kinds.size)) }

  var steps = List<Step>()
  for at, kind in kinds {
    steps.push(draw_step(edit rng, "Step {at}", kind, kinds.size))
  }

  var plan = plan_of(steps)
  plan.hours_per_person = pick(edit rng, [1.0, 30.0, 37.5, 168.0])
  plan.target = draw_target(edit rng)
  plan
}

pub fn draw_goal(edit rng: Rng) -> Goal {
  Goal {
    percent: pick(edit rng, [1.0, 50.0, 80.0, 80.0, 92.5, 99.9]),
    seconds: pick(edit rng, [0.0, 0.5, 20.0, 20.0, 300.0, 3600.0]),
  }
}

pub fn draw_target(edit rng: Rng) -> Target {
  count = pick(edit rng, [1, 2, 3, 24])
  shares = draw_shares(edit rng, List.filled(count, Route { to: 0 })).shares
  var periods = List<Period>()
  for i, share in shares {
    hours = pick(edit rng, [0.5, 6.25, 168.0 / F64(count)])
    periods.push(Period { name: "Period {i}", hours, share })
  }

  Target {
    is_on: rng.chance(0.5),
    goal: draw_goal(edit rng),
    hours_at_phones: pick(edit rng, [1.0, 35.0, 37.5, 168.0]),
    periods,
  }
}

// Its routes lead to the first `step_count` steps.
pub fn draw_step(edit rng: Rng, name: Str, kind: Kind, step_count: Size) -> Step {
  if kind == :ending { return Step { name, role: :ending, exits: none } }
  var routes = List<Route>()
  for _ in 0..=rng.below(6) { routes.push(draw_route(edit rng, step_count)) }

  Step { name, role: draw_role(edit rng, kind), exits: draw_shares(edit rng, routes) }
}

// Only a team's route can be made an overflow on the page, but a file can mark any.
pub fn draw_route(edit rng: Rng, step_count: Size) -> Route {
  Route { to: rng.below(step_count), is_overflow: rng.chance(0.3) }
}

pub fn draw_role(edit rng: Rng, kind: Kind) -> Role {
  usual = rng.below(5000)
  callers: Callers = if rng.chance(0.2) { pick(edit rng, [0, 1, 100_000_000]) } else { usual }
  minutes: Minutes = if rng.chance(0.2) {
    pick(edit rng, [0.0, 0.01, 1440.0])
  } else {
    F64(usual) / 100.0
  }

  goal = if rng.chance(0.3) { some(draw_goal(edit rng)) } else { none }
  match kind {
    :line => :line(callers)
    :menu => :menu
    :team => :team(Team { minutes, staff: F64(rng.below(80)) / 2.0, goal })
    :ending => :ending
  }
}

pub fn draw_shares(edit rng: Rng, routes: [Route]) -> Split {
  var shares = List<Share>(), left: Share = 1000
  for _ in 1..routes.size {
    share = draw_share(edit rng, left)
    shares.push(share)
    left -= share
  }

  shares.push(left)
  rng.shuffle(edit shares)
  Split.of(List.filled_by(routes.size, i => (shares[i], routes[i]))) else panic("these total 100%")
}

pub fn draw_share(edit rng: Rng, most: Share) -> Share {
  if rng.chance(0.4) {
    min(most, pick(edit rng, [0, 1, 1, 999, 1000]))
  } else {
    rng.below(most + 1)
  }
}

pub fn pick<T: Copy>(edit rng: Rng, choices: [T]) -> T { choices[rng.below(choices.size)] }

// What the other tests rely on these plans to have.
type Feature =
  | closed_route
  | smallest_share
  | many_routes
  | two_overflows
  | two_lines
  | two_endings
  | trap
  | no_trap

fn has_feature(plan: Plan, feature: Feature) -> Bool {
  open = plan.links().filter(link => link.share > 0)
  match feature {
    :closed_route => open.size < plan.links().size
    :smallest_share => open.any(link => link.share == 1)
    :many_routes => any at in 0..plan.steps.size { open.count(link => link.from == at) >= 3 }
    :two_overflows => any at in plan.positions_of(:team) {
      open.count(link => link.from == at and link.route.is_overflow) >= 2
    }
    :two_lines => plan.positions_of(:line).size >= 2
    :two_endings => plan.positions_of(:ending).size >= 2
    :trap => not traps.find(plan).is_empty()
    :no_trap => traps.find(plan).is_empty()
  }
}

test "each feature comes up in at least a fifth of the plans" {
  plans = List.filled_by(300, seed => random_plan(u64(seed)))
  counts = Feature.all.map(feature => (feature, plans.count(plan => has_feature(plan, feature))))
  expect counts.filter(((_, count)) => count < 60) == []
}
