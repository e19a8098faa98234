// A plan, and the earlier version that a what-if compares it with.
import json { Json }
import ./plan { Name, Plan, Role, Step, WeeklyHours }
import ./split { Route, Split }

pub type Change =
  | set_exits(at: Size, exits: Split)
  | set_role(at: Size, role: Role)
  | rename(at: Size, name: Name)
  | add_step(Step)
  | remove_step(at: Size, heir: Size)
  | add_route(at: Size, route: Route)
  | reroute(at: Size, exit: Size, route: Route)
  | remove_route(at: Size, exit: Size)
  | describe_plan(title: Name, hours_per_person: WeeklyHours)

// The two plans have the same steps and routes, and differ only in their numbers.
pub type Study { pub readonly plan: Plan, pub readonly baseline: Plan }
  where have_same_shape(plan, baseline)

pub Study is Json

fn have_same_shape(plan: Plan, other: Plan) -> Bool {
  plan.steps.size == other.steps.size and every at, step in plan.steps {
    step.kind() == other.steps[at].kind() and step.exits?.routes == other.steps[at].exits?.routes
  }
}

pub fn Study.new(plan: Plan) -> Study { Study { plan, baseline: plan } }

pub fn Study.is_what_if(self) -> Bool { @plan != @baseline }

// A new number is a what-if. Any other change is made to the baseline too, so that putting the
// numbers back never loses a step or a route.
pub fn Study.after(self, change: Change) -> Study {
  is_number = change is :set_exits(_, _) | :set_role(_, _)
  Study {
    plan: changed(@plan, change),
    baseline: if is_number { @baseline } else { changed(@baseline, change) },
  }
}

fn changed(take plan: Plan, change: Change) -> Plan {
  match change {
    :set_exits(at, exits) => plan.replace_step(at, Step { ..plan.steps[at], exits })
    :set_role(at, role) => plan.replace_step(at, Step { ..plan.steps[at], role })
    :rename(at, name) => plan.replace_step(at, Step { ..plan.steps[at], name })
    :add_step(step) => plan.add_step(step)
    :remove_step(at, heir) => plan.remove_step(at, heir)
    :add_route(at, route) => change_exits(edit plan, at, exits => exits.add(route))
    :reroute(at, exit, route) => change_exits(edit plan, at, exits => exits.reroute(exit, route))
    :remove_route(at, exit) => change_exits(edit plan, at, exits => _ = exits.remove(exit))
    :describe_plan(title, hours) => (plan.title, plan.hours_per_person) = (title, hours)
  }

  plan
}

fn change_exits(edit plan: Plan, at: Size, change: fn(edit Split)) {
  var exits = plan.steps[at].exits else panic("an ending has no routes to change")
  change(edit exits)
  plan.replace_step(at, Step { ..plan.steps[at], exits })
}

// The steps whose numbers differ from the baseline's.
pub fn Study.changed_steps(self) -> List<Size> {
  var positions = List<Size>()
  for at, step in @plan.steps {
    if step != @baseline.steps[at] { positions.push(at) }
  }

  positions
}
