// Finds the loops that have no way out.
import graph
import ./plan { Plan }
import ./walks { is_all_onward, is_closed_loop, leads_to_ending, leaves_for_good, passes_calls }

// The steps of each trap, in the order that a call would meet them.
pub fn find(plan: Plan) -> List<List<Size>> {
  // No trap is missed.
  claim every walk: List<Size> {
    if is_closed_loop(plan, walk) { result.any(trap => trap.has(walk[0])) }
  }

  // There are no false alarms, since no call that's in a trap can get to an ending.
  claim every trap in result {
    every walk: List<Size> {
      if leads_to_ending(plan, walk) { not trap.has(walk[0]) }
    }
  }

  // Nor is a step in a trap just because it feeds one.
  claim every trap in result { has_no_feeder(plan, trap) }

  onward = onward_steps(plan)
  var traps = List<List<Size>>()
  for at in 0..plan.steps.size {
    invariant every done in 0..at {
      if is_trapped(plan, onward, done) { traps.any(trap => trap.has(done)) }
    }

    if is_trapped(plan, onward, at) and not traps.any(trap => trap.has(at)) {
      prove every walk: List<Size> {
        if leads_to_ending(plan, walk) { not onward[at].has(walk[0]) }
      } by {
        if leads_to_ending(plan, walk) { trap_has_no_ending(plan, onward, at, walk) }
      }

      proof trap_has_no_feeder(plan, onward, at)
      traps.push(onward[at])
    }
  }

  prove every walk: List<Size> {
    if is_closed_loop(plan, walk) { is_trapped(plan, onward, walk[0]) }
  } by {
    if is_closed_loop(plan, walk) { closed_loop_is_trapped(plan, onward, walk) }
  }

  traps
}

// A step is in a trap if, wherever its calls go, they can always come back to it.
fn is_trapped(plan: Plan, onward: [List<Size>], at: Size) -> Bool {
  plan.steps[at].role is not :ending
    and every other in 0..onward.size { onward[other].has(at) or not onward[at].has(other) }
}

// For each step, itself and every step that its calls can go on to, nearest first.
fn onward_steps(plan: Plan) -> List<List<Size>> {
  claim are_onward_steps(plan, result)

  next = List.filled_by(plan.steps.size, from => next_steps(plan, from))
  List.filled_by(plan.steps.size, from => search(plan, next, from))
}

fn search(plan: Plan, next: [List<Size>], from: Size) -> List<Size> {
  proved require from < next.size and next.size == plan.steps.size
  proved require every step in 0..next.size {
    every to: Size { next[step].has(to) == passes_calls(plan, step, to) }
  }

  claim is_all_onward(plan, from, result)

  // No route leads out of range, but the proof of the search needs a closure that never panics.
  graph.reachable([from], step => next.get(step) else []).keys()
}

fn next_steps(plan: Plan, from: Size) -> List<Size> {
  claim every to: Size { result.has(to) == passes_calls(plan, from, to) }

  split = plan.steps[from].exits else return []
  var next = List<Size>()
  for exit, route in split.routes {
    if split.shares[exit] > 0 { next.push(route.to) }
  }

  next
}

spec fn has_no_feeder(plan: Plan, trap: [Size]) -> Bool {
  every walk: List<Size> {
    every beyond: List<Size> {
      if leaves_for_good(plan, walk, beyond) { not trap.has(walk[0]) }
    }
  }
}

spec fn are_onward_steps(plan: Plan, onward: [List<Size>]) -> Bool {
  onward.size == plan.steps.size
    and every from in 0..plan.steps.size { is_all_onward(plan, from, onward[from]) }
}

proof fn closed_loop_is_trapped(plan: Plan, onward: List<List<Size>>, walk: List<Size>) {
  require are_onward_steps(plan, onward) and is_closed_loop(plan, walk)
  claim is_trapped(plan, onward, walk[0])

  walks.search_stays_inside(plan, walk, walk[0], onward[walk[0]], onward[walk[0]].size)
  prove every i in 0..walk.size { onward[walk[i]].has(walk[0]) } by {
    walks.walk_stays_inside(plan, onward[walk[i]], walk, i)
  }
}

proof fn trap_has_no_ending(plan: Plan, onward: List<List<Size>>, at: Size, walk: List<Size>) {
  require are_onward_steps(plan, onward) and at < onward.size and is_trapped(plan, onward, at)
  require leads_to_ending(plan, walk)
  claim not onward[at].has(walk[0])

  ending = walk[walk.size - 1]
  walks.search_stays_inside(plan, [ending], ending, onward[ending], onward[ending].size)
  if onward[at].has(walk[0]) { walks.walk_stays_inside(plan, onward[at], walk, 0) }
}

proof fn trap_has_no_feeder(plan: Plan, onward: List<List<Size>>, at: Size) {
  require are_onward_steps(plan, onward) and at < onward.size and is_trapped(plan, onward, at)
  claim has_no_feeder(plan, onward[at])

  prove every walk: List<Size> {
    every beyond: List<Size> {
      if leaves_for_good(plan, walk, beyond) { not onward[at].has(walk[0]) }
    }
  } by {
    if leaves_for_good(plan, walk, beyond) and onward[at].has(walk[0]) {
      last = walk[walk.size - 1]
      walks.walk_stays_inside(plan, onward[at], walk, 0)
      walks.search_stays_inside(plan, beyond, last, onward[last], onward[last].size)
      walks.search_stays_inside(plan, beyond, at, onward[at], onward[at].size)
    }
  }
}
