// Counts the people who reach a step, apart from the times that they come back to it.
import ./odds { Odds }
import ./plan { Plan }

// These are averages for a week, so they needn't be whole numbers.
pub data Traffic { callers: F64, repeats: F64 }

pub fn Traffic.calls(self) -> F64 { @callers + @repeats }

// For a step that's in a trap, only `callers` means anything.
pub fn at_step(plan: Plan, at: Size) -> Traffic {
  claim not result.callers < 0.0
  claim not result.repeats < 0.0

  reaching = odds.of_reaching(plan, at)
  callers = count_callers(plan, reaching)
  Traffic { callers, repeats: callers * repeats_per_caller(plan, at, reaching) }
}

// How many of the plan's callers get to a destination, given the odds of reaching it from each
// step.
pub fn count_callers(plan: Plan, reaching: [Odds]) -> F64 {
  expected_hits(plan.steps.map(step => Int(step.new_callers())), reaching)
}

fn expected_hits(dialed: [Int], reaching: [Odds]) -> F64 {
  claim if dialed.all(count => count >= 0) { not result < 0.0 }

  var callers = 0.0
  for at, count in dialed { callers += F64(count) * reaching[at].hit }

  callers
}

// If a call that leaves comes back with chance p, it makes p + p² + … = p / (1 - p) repeat visits.
fn repeats_per_caller(plan: Plan, at: Size, reaching: [Odds]) -> F64 {
  claim not result < 0.0

  var returning = Odds()
  for link in plan.links_from(at) {
    // Dividing by a negative zero would change the sign.
    invariant not identical(returning.miss, -0.0)

    returning.add(reaching[link.route.to], link.fraction())
  }

  if returning.hit == 0.0 { 0.0 } else { returning.hit / returning.miss }
}

// Repeat visits never count as new callers. A step has exactly as many callers whether it sends
// all of its calls back to the start, or none.
pub proof fn callers_ignore_repeat_visits(plan: Plan, changed: Plan, at: Size) {
  require at < plan.steps.size == changed.steps.size
  require identical(plan.steps[at].role, changed.steps[at].role)
  require every i in 0..plan.steps.size { i == at or identical(plan.steps[i], changed.steps[i]) }
  claim if at_step(plan, at) returns before {
    if at_step(changed, at) returns after { identical(before.callers, after.callers) }
  }
}
