import random
import ./exact_model { Model }
import ./plan { Plan }
import ./random_plans { draw_plan, draw_role, draw_shares }
import ./sketch { Wiring, ending, exits, line, menu, plan_of, team, wired_plan }
import ./split { Share }
import ./study { Change }
import ./target { Goal }

fn ripples_of(study: Study) -> List<Ripple> {
  find(study, Forecast.of(study.baseline), Forecast.of(study.plan))
}

test "a change reaches the teams downstream of it, and no others" {
  plan = plan_of([
    line(1000, 1),
    team("Reception", 6.0, [(100, 2)]),
    menu([(50, 4), (50, 5), (0, 3)]),
    team("Billing", 12.0, [(100, 5)]),
    team("Support", 6.0, [(25, 3), (75, 5)]),
    ending(),
  ])
  expect ripples_of(Study(plan).after(:set_exits(2, exits([(75, 4), (25, 5), (0, 3)])))) == [
    Ripple { team: 4, hours: :by(25.0), distance: 1 },
    Ripple { team: 3, hours: :by(12.5), distance: 2 },
  ]
}

test "a team that was itself changed is no steps away" {
  plan = plan_of([line(1000, 1), team("Sales", 6.0, [(100, 2)], overflow: (0, 2)), ending()])
  study = Study(plan).after(:set_exits(1, exits([(50, 2)], overflow: (50, 2))))
  expect ripples_of(study) == [Ripple { team: 1, hours: :by(-50.0), distance: 0 }]
}

test "a team that answers no calls gains people for those that overflow, and no hours" {
  var plan = plan_of([line(0, 1), team("Sales", 3.0, [(0, 2)], overflow: (100, 2)), ending()])
  plan.target.is_on = true
  expect ripples_of(Study(plan).after(:set_role(0, :line(10_000))))
    == [Ripple { team: 1, hours: none, people: :by(20.0), distance: 1 }]
}

test "every team whose hours change has a ripple" (wiring: Wiring, share: Share) {
  plan = wired_plan(wiring)
  at: Size = each(1, 2, 4)
  var split = plan.steps[at].exits else panic("these steps have exits")
  expect split.set_share(0, share, [])
  study = Study(plan).after(:set_exits(at, split))
  (before, after) = (Forecast.of(plan), Forecast.of(study.plan))

  for affected in plan.positions_of(:team) {
    change = (after.hours_at(affected) else -1.0) - (before.hours_at(affected) else -1.0)
    expect find(study, before, after).any(it => it.team == affected) == (change.abs() > 1e-6)
  }
}

// A what-if with up to three new numbers, and the steps that ended up different.
fn random_what_if(seed: u64) -> (Study, List<Size>) {
  var rng = random.new(seed)
  plan = draw_plan(edit rng)
  var study = Study(plan), touched = List<Size>()
  for _ in 0..=rng.below(3) {
    at: Size = rng.below(plan.steps.size)
    touched.push(at)
    study = if plan.steps[at].exits is some(split) and rng.chance(0.7) {
      study.after(:set_exits(at, draw_shares(edit rng, split.routes)))
    } else {
      study.after(:set_role(at, draw_role(edit rng, plan.steps[at].kind())))
    }
  }

  (study, touched.filter(at => study.plan.steps[at] != plan.steps[at]))
}

fn exact_hours(plan: Plan) -> List<F64?> {
  model = Model(plan)
  calls = model.calls()
  List.filled_by(calls.size, at => model.hours(at, calls[at]))
}

fn expect_delta(delta: Delta?, before: F64?, after: F64?) {
  match (before, after, delta) {
    (none, none, _) => expect delta is none
    (none, some(_), _) => expect delta == Delta.back
    (some(_), none, _) => expect delta == Delta.lost
    (some(was), some(now), some(:by(more))) => {
      expect now != was and (more > 0.0) == (now > was)
      expect (more - (now - was)).abs() <= 1e-12 * max(was, now)
    }

    // Up to a billionth of a team's hours is taken for an error in rounding.
    (some(was), some(now), _) => expect delta is none and (now - was).abs() <= 1.001e-9 * was
  }
}

// The numbers of the step `from` that the hours or people at `at` may depend on.
fn numbers_felt(plan: Plan, from: Size, at: Size) -> (List<Int>?, Int, F64, Goal?) {
  step = plan.steps[from]
  minutes = if from == at and step.role is :team(own) { own.minutes } else { 0.0 }
  goal = if from == at and plan.target.is_on and step.role is :team(own) {
    some(own.goal else plan.target.goal)
  } else {
    none
  }

  (step.exits?.shares, step.new_callers(), minutes, goal)
}

test "each gain or loss has the size and distance of the exact model, with the nearest first" (
  seed: u64,
) {
  (study, changed) = random_what_if(seed)
  found = ripples_of(study)
  (before, after) = (exact_hours(study.baseline), exact_hours(study.plan))
  (was, now) = (Forecast.of(study.baseline), Forecast.of(study.plan))
  models = [Model(study.baseline), Model(study.plan)]
  reached = changed.filter(at => models.any(it => it.calls()[at] > 0.0 or it.trapped.has(at)))
  for at in 0..study.plan.steps.size {
    causes = reached.filter(
      from => numbers_felt(study.baseline, from, at) != numbers_felt(study.plan, from, at)
    )
    distance = exact_model.distances([study.baseline, study.plan], causes)[at]
    listed = found.filter(ripple => ripple.team == at)
    expect listed.size <= 1 and listed.all(ripple => ripple.distance == distance)
    expect_delta(listed.first()?.hours, before[at], after[at])

    // forecast.tests compares these people with the models.
    if study.plan.target.is_on {
      expect_delta(listed.first()?.people, was.people_at(at), now.people_at(at))
    } else {
      expect listed.first()?.people is none
    }

    expect listed.all(ripple => ripple.hours is not none or ripple.people is not none)
  }

  expect every i in 1..found.size { found[i - 1].distance <= found[i].distance }
}

// New numbers for the step `at` that leave every stream of calls as it is.
fn changes_that_move_no_calls(edit rng: random.Rng, study: Study, at: Size) -> List<Change> {
  step = study.plan.steps[at]
  var changes = List<Change>()
  if step.kind() == :team { changes.push(:set_role(at, draw_role(edit rng, :team))) }

  split = step.exits else return changes
  new_shares: Change = :set_exits(at, draw_shares(edit rng, split.routes))
  models = [study.baseline, study.plan, study.after(new_shares).plan].map(plan => Model(plan))
  if models.all(model => model.calls()[at] == 0.0 and not model.trapped.has(at)) {
    changes.push(new_shares)
  }

  changes
}

test "a change that moves no calls makes no difference to another team's ripple" (seed: u64) {
  var rng = random.new(seed)
  (study, _) = random_what_if(seed)
  for at in 0..study.plan.steps.size {
    expected = ripples_of(study).filter(it => it.team != at).map(it => (it.team, it.distance))
    for change in changes_that_move_no_calls(edit rng, study, at) {
      found = ripples_of(study.after(change)).filter(it => it.team != at)
      expect found.map(it => (it.team, it.distance)) == expected
    }
  }
}
