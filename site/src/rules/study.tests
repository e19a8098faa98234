import json
import random { Rng }
import ./plan { Kind }
import ./random_plans { draw_plan, draw_role, draw_route, draw_shares, draw_step, pick }
import ./sketch { ending, exits, line, menu, plan_of, team }

fn what_if() -> Study {
  plan = plan_of([line(100, 1), menu([(60, 2), (40, 3)]), team("Sales", 6.0, [(100, 3)]), ending()])
  Study(plan).after(:set_exits(1, exits([(90, 2), (10, 3)])))
}

test "a new share is a what-if, until it's set back" {
  study = what_if()
  expect study.is_what_if() and study.changed_steps() == [1]
  expect not study.after(:set_exits(1, exits([(60, 2), (40, 3)]))).is_what_if()
}

test "the baseline gains a new step and route, and keeps its own shares" {
  study = what_if().after(:add_step(ending())).after(:add_route(1, Route { to: 4 }))
  expect study.plan.links_from(1).map(link => link.share) == [900, 100, 0]
  expect study.baseline.links_from(1).map(link => link.share) == [600, 400, 0]
}

test "a what-if ends when the step that it changed is removed" {
  expect not what_if().after(:remove_step(1, 2)).is_what_if()
}

test "a what-if lets a route go only if it has no share in either plan" {
  (was, now, is_allowed) = each((0, 0, true), (0, 1, false), (1, 0, false), (1, 1, false))
  plan = plan_of([line(100, 1), menu([(was, 2), (100 - was, 2)]), ending()])
  study = Study(plan).after(:set_exits(1, exits([(now, 2), (100 - now, 2)])))
  removal: Change = :remove_route(1, 0, [])
  expect study.after(:set_role(0, :line(200))).allows(removal) == is_allowed
  expect Study(study.plan).allows(removal) and Study.draft(study.plan).allows(removal)
}

// One of each change that the page could make to the step `at`.
fn possible_changes(edit rng: Rng, plan: Plan, at: Size) -> List<Change> {
  count = plan.steps.size
  kind = pick(edit rng, Kind.all)
  var changes: List<Change> = [
    :set_role(at, draw_role(edit rng, plan.steps[at].kind())),
    :rename(at, "Name {rng.below(100)}"),
    :add_step(draw_step(edit rng, "Added", kind, count)),
    :describe_plan("Title {rng.below(100)}", F64(1 + rng.below(168))),
    :set_target(random_plans.draw_target(edit rng)),
  ]

  heir: Size = rng.below(count)
  if heir != at { changes.push(:remove_step(at, heir)) }

  split = plan.steps[at].exits else return changes
  exit: Size = rng.below(split.routes.size)
  changes.push(:set_exits(at, draw_shares(edit rng, split.routes)))
  changes.push(:add_route(at, draw_route(edit rng, count)))
  changes.push(:reroute(at, exit, draw_route(edit rng, count)))
  pins = List.filled_by(split.routes.size, i => Size(i)).filter(_ => rng.chance(0.5))
  changes.push(:remove_route(at, exit, pins))
  changes
}

test "the baseline is the plan as it would be if no number had been changed" (seed: u64) {
  var rng = random.new(seed)
  var study = Study(draw_plan(edit rng))
  var without_numbers = study
  for _ in 0..12 {
    at: Size = rng.below(study.plan.steps.size)
    changes = possible_changes(edit rng, study.plan, at).filter(it => study.allows(it))
    change = pick(edit rng, changes)
    study = study.after(change)
    if change is not :set_exits(_, _) | :set_role(_, _) {
      without_numbers = without_numbers.after(change)
    }

    expect study.baseline == without_numbers.plan and not without_numbers.is_what_if()
  }

  expect json.try_decode<Study>(json.encode(study)) == study
}

fn saved(plan: Str, baseline: Str) -> Study? {
  json.try_decode<Study>(`{"plan":` + plan + `,"baseline":` + baseline + "}")
}

test "a saved study is refused if its baseline has other steps or routes" {
  plan = json.encode(plan_of([line(100, 1), menu([(100, 2)]), ending()]))
  other: List<Step> = each(
    [line(100, 1), menu([(100, 2)]), ending(), ending()],
    [line(100, 1), team("Menu", 6.0, [(100, 2)]), ending()],
    [line(100, 2), menu([(100, 2)]), ending()],
    [line(100, 1), menu([(100, 2), (0, 2)]), ending()],
  )
  expect saved(plan, plan) is not none and saved(plan, json.encode(plan_of(other))) is none
}

test "a saved study is refused if a step loses its calls, or a number is out of range" {
  plan = json.encode(what_if().baseline)
  (sound, damaged) = each(
    (`"role":"ending"`, `"role":"menu"`),
    (`"role":"menu"`, `"role":"ending"`),
    (`"minutes":6`, `"minutes":-6`),
    (`"line":100`, `"line":-100`),
    (`"hours_per_person":30`, `"hours_per_person":0`),
    (`"percent":80`, `"percent":100`),
    (`"seconds":20`, `"seconds":-1`),
    (`"hours_at_phones":35`, `"hours_at_phones":0`),
    (`"hours":50`, `"hours":0.4`),
    (`"hours":50`, `"hours":169`),
    (`"share":1000`, `"share":999`),
  )
  broken = plan.replace(sound, damaged)
  expect saved(plan, plan) is not none and saved(broken, broken) is none
}

test "a saved draft is refused if it has a what-if" {
  (steady, moved) = (json.encode(Study(what_if().plan)), json.encode(what_if()))
  expect json.try_decode<Study>(steady.replace(`draft":false`, `draft":true`))?.is_draft == true
  expect json.try_decode<Study>(moved.replace(`draft":false`, `draft":true`)) is none
}
