// A slow model of a plan's figures, from README.md's definitions. It balances the calls into and
// out of each step in whole numbers of any size, so even a loop that hardly leaks has an exact
// answer. It calls none of the rules' functions, so that it can't share their mistakes.
import big { Integer }
import ./plan { Plan, Step }

// The thousandths of a step's calls that go straight to `to`, by all of its routes together.
fn share_to(step: Step, to: Size) -> Int {
  split = step.exits else return 0
  var total = 0
  for exit, route in split.routes {
    if route.to == to { total += split.shares[exit] }
  }

  total
}

// The fewest routes from one of `starts` to each step, by routes that are open in any of `plans`.
pub fn distances(plans: [Plan], starts: [Size]) -> List<Int?> {
  count = plans[0].steps.size
  var found: List<Int?> = List.filled_by(count, at => if starts.has(at) { some(0) } else { none })
  for distance in 1..count {
    for from in 0..count {
      if found[from] != distance - 1 { continue }
      for to in 0..count {
        is_open = plans.any(plan => share_to(plan.steps[from], to) > 0)
        if is_open and found[to] is none { found[to] = distance }
      }
    }
  }

  found
}

// The steps of the trap that `at` is in, which is empty if it's in none.
pub fn trap_around(plan: Plan, at: Size) -> List<Size> {
  if plan.steps[at].role is :ending { return [] }
  var steps = List<Size>()
  for other, distance in distances([plan], [at]) {
    if distance is none { continue }
    if distances([plan], [other])[at] is none { return [] }
    steps.push(other)
  }

  steps
}

pub data Model { plan: Plan, dialed: List<Int>, trapped: List<Size> }

pub fn Model.new(plan: Plan) -> Model {
  everywhere = List.filled_by(plan.steps.size, at => Size(at))
  Model {
    plan,
    dialed: plan.steps.map(step => if step.role is :line(callers) { Int(callers) } else { 0 }),
    trapped: everywhere.filter(at => not trap_around(plan, at).is_empty()),
  }
}

// How many calls get to each step, if `starting[at]` begin at each. A call goes no further once
// it's in a trap, or at one of `stops`.
pub fn Model.visits(self, starting: [Int], stops: [Size] = []) -> List<F64> {
  // A step's calls, less those that are passed to it, are the ones that begin there.
  var equations = List<List<Integer>>()
  for at, begun in starting {
    var factors = List<Int>()
    for from, step in @plan.steps {
      passed = if stops.has(from) or @trapped.has(from) { 0 } else { share_to(step, at) }
      factors.push(if from == at { 1000 - passed } else { -passed })
    }

    equations.push((factors + [1000 * begun]).map(Integer.from_int))
  }

  solve(equations)
}

// This is Bareiss's elimination, whose divisions leave no remainder.
fn solve(take rows: List<List<Integer>>) -> List<F64> {
  count = rows.size
  var divisor = Integer.from_int(1)
  for column in 0..count {
    pivot = copy rows[column]
    for at in 0..count {
      if at == column { continue }
      rows[at] = List.filled_by(count + 1, i => {
        crossed = rows[at][i].mul(pivot[column]).sub(pivot[i].mul(rows[at][column]))
        crossed.div_rem_floor(divisor)?.quotient else panic("every call comes to a stop")
      })
    }

    divisor = pivot[column]
  }

  rows.map(row => row[count].divide_to_float(divisor) else panic("the figure fits an F64"))
}

pub fn Model.calls(self) -> List<F64> { @visits(@dialed) }

// A person is counted when they first get there, and is then followed no further.
pub fn Model.callers(self, at: Size) -> F64 { @visits(@dialed, stops: [at])[at] }

// The visits that a step's callers make to it after they first leave it.
pub fn Model.repeats(self, at: Size) -> F64 {
  leaving = List.filled_by(@dialed.size, to => share_to(@plan.steps[at], to))
  @callers(at) * @visits(leaving)[at] / 1000.0
}

// How many of these calls a team answers.
pub fn Model.answered(self, team: Size, calls: F64) -> F64 {
  split = @plan.steps[team].exits else panic("a team has routes")
  var overflowing = 0
  for exit, route in split.routes {
    if route.is_overflow { overflowing += split.shares[exit] }
  }

  calls * F64(1000 - overflowing) / 1000.0
}

// The work that these calls give a step, or none if it has no estimate.
pub fn Model.hours(self, at: Size, calls: F64) -> F64? {
  :team(team) = @plan.steps[at].role else return none
  if @trapped.has(at) { none } else { team.minutes / 60.0 * @answered(at, calls) }
}
