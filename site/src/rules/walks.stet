// What "a loop with no way out" means, in terms of the walks that a call can take. Only claims and
// proofs use this file.
import ./plan { Plan }

// Whether some of the calls at `from` go straight to `to`. A share of 0% passes none.
pub spec fn passes_calls(plan: Plan, from: Size, to: Size) -> Bool {
  split = plan.steps.get(from)?.exits else return false
  any exit in 0..split.routes.size { split.routes[exit].to == to and split.shares[exit] > 0 }
}

// Whether a call could visit these steps, one straight after another.
pub spec fn is_walk(plan: Plan, walk: [Size]) -> Bool {
  walk.size > 0
    and walk.all(step => step < plan.steps.size)
    and every i in 1..walk.size { passes_calls(plan, walk[i - 1], walk[i]) }
}

pub spec fn has_no_way_out(plan: Plan, steps: [Size]) -> Bool {
  every from in steps {
    every to: Size {
      if passes_calls(plan, from, to) { steps.has(to) }
    }
  }
}

// A loop is any walk that ends where it began. It may visit a step twice, as a figure of eight
// does.
pub spec fn is_closed_loop(plan: Plan, walk: [Size]) -> Bool {
  is_walk(plan, walk)
    and walk.size > 1
    and walk[0] == walk[walk.size - 1]
    and has_no_way_out(plan, walk)
}

pub spec fn leads_to_ending(plan: Plan, walk: [Size]) -> Bool {
  is_walk(plan, walk) and plan.steps[walk[walk.size - 1]].role is :ending
}

// Whether this walk takes a call among the steps `beyond`, from which it can never get back to
// where it began.
pub spec fn leaves_for_good(plan: Plan, walk: [Size], beyond: [Size]) -> Bool {
  is_walk(plan, walk)
    and has_no_way_out(plan, beyond)
    and beyond.has(walk[walk.size - 1])
    and not beyond.has(walk[0])
}

// Whether `found` has `from` and all that its calls can go on to, and nothing else.
pub spec fn is_all_onward(plan: Plan, from: Size, found: [Size]) -> Bool {
  found.has(from) and has_no_way_out(plan, found) and every at, step in found {
    step == from or any earlier in 0..at { passes_calls(plan, found[earlier], step) }
  }
}

// A walk that's once among steps with no way out also ends among them.
pub proof fn walk_stays_inside(plan: Plan, steps: [Size], walk: [Size], at: Int) {
  require is_walk(plan, walk) and has_no_way_out(plan, steps)
  require 0 <= at < walk.size and steps.has(walk[at])
  claim steps.has(walk[walk.size - 1])

  if at + 1 < walk.size { walk_stays_inside(plan, steps, walk, at + 1) }
}

// A search that begins among steps with no way out finds only those steps.
pub proof fn search_stays_inside(plan: Plan, steps: [Size], from: Size, found: [Size], count: Int) {
  require has_no_way_out(plan, steps) and steps.has(from)
  require is_all_onward(plan, from, found) and 0 <= count <= found.size
  claim every i in 0..count { steps.has(found[i]) }

  if count > 0 { search_stays_inside(plan, steps, from, found, count - 1) }
}
