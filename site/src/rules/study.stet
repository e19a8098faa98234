// A plan, and the earlier version that a what-if compares it with.
import json { Json }
import ./plan { Name, Plan, Role, Step, WeeklyHours, is_after_removal }
import ./split { Route, Split }
import ./target { Target }

pub type Change =
  | set_exits(at: Size, exits: Split)
  | set_role(at: Size, role: Role)
  | rename(at: Size, name: Name)
  | add_step(Step)
  | remove_step(at: Size, heir: Size)
  | add_route(at: Size, route: Route)
  | reroute(at: Size, exit: Size, route: Route)
  | remove_route(at: Size, exit: Size, pins: List<Size>)
  | describe_plan(title: Name, hours_per_person: WeeklyHours)
  | set_target(Target)

// The two plans have the same steps and routes. The baseline's names and settings aren't used, and
// may differ in a file that was edited by hand.
pub type Study {
  pub readonly plan: Plan,
  pub readonly baseline: Plan,
  // A plan that's started from scratch is a draft, until the person starts comparing.
  pub readonly is_draft: Bool = false,
} where have_same_shape(plan, baseline)
  // So a draft has no what-if, and no gains or losses.
  claim if @is_draft { @baseline == @plan }

pub Study is Json

pub fn have_same_shape(plan: Plan, other: Plan) -> Bool {
  plan.steps.size == other.steps.size and every at, step in plan.steps {
    step.kind() == other.steps[at].kind() and step.exits?.routes == other.steps[at].exits?.routes
  }
}

pub fn Study.new(plan: Plan) -> Study {
  claim identical(result.plan, plan) and identical(result.baseline, plan) and not result.is_draft

  Study { plan, baseline: plan }
}

pub fn Study.draft(plan: Plan) -> Study {
  claim identical(result.plan, plan) and result.is_draft

  Study { plan, baseline: plan, is_draft: true }
}

pub fn Study.is_what_if(self) -> Bool {
  claim result == any at, step in @plan.steps {
    step.role != @baseline.steps[at].role or step.exits != @baseline.steps[at].exits
  }

  claim if @is_draft { not result }

  not @changed_steps().is_empty()
}

// The plan with the baseline's numbers, and with its own names and settings.
pub fn Study.put_back(self) -> Plan {
  claim result.title == @plan.title and identical(result.hours_per_person, @plan.hours_per_person)
  claim identical(result.target, @plan.target)
  claim result.steps.size == @plan.steps.size
  claim every at, step in result.steps {
    step.name == @plan.steps[at].name
      and identical(step.role, @baseline.steps[at].role)
      and identical(step.exits, @baseline.steps[at].exits)
  }

  @plan.with_numbers_of(@baseline)
}

// Removing a route divides its share among the others, which would rewrite a what-if's baseline.
pub fn Study.allows(self, change: Change) -> Bool {
  :remove_route(at, exit, _) = change else return true
  not @is_what_if()
    or (@plan.steps[at].exits?.shares[exit] == 0 and @baseline.steps[at].exits?.shares[exit] == 0)
}

// A new number is a what-if, except in a draft. Any other change is made to the baseline too, so
// that putting the numbers back never loses a step or a route.
pub fn Study.after(self, change: Change) -> Study {
  require @allows(change)
  claim result.is_draft == @is_draft

  // "Put back" relies on this.
  claim if not @is_draft and change is :set_exits(_, _) | :set_role(_, _) {
    identical(result.baseline, @baseline)
  }

  // Whatever is done during a what-if, "Put back" gives each share and number the value that it had
  // before, or the one that it was added with.
  claim if @is_what_if() { keeps_numbers(@baseline, result.baseline, change) }
  claim if change is :add_step(step) { identical(result.baseline.steps, @baseline.steps + [step]) }

  // A new number goes to its own step, and changes nothing else.
  claim if change is :set_exits(at, exits) {
    differs_only_at(@plan, result.plan, at)
      and identical(result.plan.steps[at].exits, some(exits))
      and identical(result.plan.steps[at].role, @plan.steps[at].role)
  }

  claim if change is :set_role(at, role) {
    differs_only_at(@plan, result.plan, at)
      and identical(result.plan.steps[at].role, role)
      and identical(result.plan.steps[at].exits, @plan.steps[at].exits)
  }

  // A target is a setting, so it goes to both plans, and can't begin or end a what-if.
  claim if change is :set_target(target) {
    identical(result.plan.target, target)
      and identical(result.baseline.target, target)
      and identical(result.plan.steps, @plan.steps)
      and identical(result.baseline.steps, @baseline.steps)
  }

  claim if change is :remove_step(at, heir) {
    is_after_removal(@plan, result.plan, at, heir)
      and is_after_removal(@baseline, result.baseline, at, heir)
  }

  claim if change is :add_route(at, _) | :reroute(at, _, _) | :remove_route(at, _, _) {
    is_after_route_change(@plan, result.plan, at, change)
      and is_after_route_change(@baseline, result.baseline, at, change)
  }

  claim if change is :remove_route(at, exit, pins) {
    spares_other_shares(@plan.steps[at], result.plan.steps[at], exit, pins)
      and spares_other_shares(@baseline.steps[at], result.baseline.steps[at], exit, pins)
  }

  is_number = change is :set_exits(_, _) | :set_role(_, _)
  Study {
    ..self,
    plan: changed(@plan, change),
    baseline: if is_number and not @is_draft { @baseline } else { changed(@baseline, change) },
  }
}

// Whether each step and route that's left after `change` has the numbers that it had.
spec fn keeps_numbers(before: Plan, after: Plan, change: Change) -> Bool {
  every at, step in before.steps {
    if change is :remove_step(removed, _) {
      at == removed
        or has_numbers_of(step, after.steps[if at > removed { at - 1 } else { at }], at, change)
    } else {
      has_numbers_of(step, after.steps[at], at, change)
    }
  }
}

spec fn has_numbers_of(before: Step, after: Step, at: Int, change: Change) -> Bool {
  if not identical(after.role, before.role) { return false }
  was = before.exits else return after.exits is none
  now = after.exits else return false
  match change {
    :add_route(from, _) if from == at => now.shares == was.shares + [0]
    :remove_route(from, exit, _) if from == at and now.routes != was.routes =>
      now.shares == was.shares.without(exit)
    else => now.shares == was.shares
  }
}

// Whether nothing but the role and exits of the step `at` can tell these plans apart.
pub spec fn differs_only_at(before: Plan, after: Plan, at: Size) -> Bool {
  after.title == before.title
    and identical(after.hours_per_person, before.hours_per_person)
    and identical(after.target, before.target)
    and at < after.steps.size == before.steps.size
    and after.steps[at].name == before.steps[at].name
    and every other, step in after.steps { other == at or identical(step, before.steps[other]) }
}

// Whether just the route that `change` names was added, changed or removed. Only removing one moves
// any shares, and a step's last route stays.
spec fn is_after_route_change(before: Plan, after: Plan, at: Size, change: Change) -> Bool {
  if not differs_only_at(before, after, at) { return false }
  was = before.steps[at].exits else return false
  now = after.steps[at].exits else return false
  identical(after.steps[at].role, before.steps[at].role) and match change {
    :add_route(_, route) => now.routes == was.routes + [route] and now.shares == was.shares + [0]
    :reroute(_, exit, route) => now.shares == was.shares and every i, found in now.routes {
      found == if i == exit { route } else { was.routes[i] }
    }
    :remove_route(_, exit, _) => exit < was.routes.size
      and now.routes == if was.routes.size == 1 { was.routes } else { was.routes.without(exit) }
    else => false
  }
}

spec fn spares_other_shares(before: Step, after: Step, removed: Size, pins: [Size]) -> Bool {
  was = before.exits else return false
  now = after.exits else return false
  split.are_spared(was.shares, now.shares, removed, pins)
    and split.are_overflows_spared(was, now.shares, removed, pins)
}

fn changed(take plan: Plan, change: Change) -> Plan {
  match change {
    :set_exits(at, exits) => plan.replace_step(at, Step { ..plan.steps[at], exits })
    :set_role(at, role) => plan.replace_step(at, Step { ..plan.steps[at], role })
    :rename(at, name) => plan.replace_step(at, Step { ..plan.steps[at], name })
    :add_step(step) => plan.add_step(step)
    :remove_step(at, heir) => plan.remove_step(at, heir)
    :add_route(at, route) => change_exits(edit plan, at, exits => exits.add(route))
    :reroute(at, exit, route) => change_exits(edit plan, at, exits => exits.reroute(exit, route))
    :remove_route(at, exit, pins) =>
      change_exits(edit plan, at, exits => _ = exits.remove(exit, pins))
    :describe_plan(title, hours) => (plan.title, plan.hours_per_person) = (title, hours)
    :set_target(target) => plan.target = target
  }

  plan
}

fn change_exits(edit plan: Plan, at: Size, change: fn(edit Split)) {
  var exits = plan.steps[at].exits else panic("an ending has no routes to change")
  change(edit exits)
  plan.replace_step(at, Step { ..plan.steps[at], exits })
}

// The steps whose numbers differ from the baseline's.
pub fn Study.changed_steps(self) -> List<Size> {
  var positions = List<Size>()
  for at, step in @plan.steps {
    was = @baseline.steps[at]
    if step.role != was.role or step.exits != was.exits { positions.push(at) }
  }

  positions
}
