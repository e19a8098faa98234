// Works out how likely a call is to reach one step, from each of the others.
//
// The steps are folded into one another one at a time, as in the method of Grassmann, Taksar and
// Heyman. It never subtracts, so it stays accurate for a loop that leaks only one call in a
// billion. That's why the chance of a miss is carried along, and isn't taken to be one minus that
// of a hit.
import ./plan { Plan, Step }
import ./split { whole }

// The chances that a call will and won't ever reach the destination.
pub type Odds { pub readonly hit: F64 = 0.0, pub readonly miss: F64 = 0.0 }
  claim not @hit < 0.0 and not @miss < 0.0

pub fn Odds.new() -> Odds { Odds {} }

pub fn Odds.add(edit self, other: Odds, weight: F64) {
  proved require not weight < 0.0

  @hit += other.hit * weight
  @miss += other.miss * weight
}

// Where one step's calls go. `next` has a chance for each step, and the rest are `settled`. If
// they're all settled, `next` is empty.
type Row { next: List<F64> = [], settled: Odds = Odds {} }
  claim every chance in @next { not chance < 0.0 }

const certain_hit = Row { settled: Odds { hit: 1.0 } }
const certain_miss = Row { settled: Odds { miss: 1.0 } }

pub fn of_reaching(plan: Plan, destination: Size) -> List<Odds> {
  solve(rows_toward(plan, destination))
}

// The same, except that a call which gets to one of the `rivals` first has missed.
pub fn of_reaching_before(plan: Plan, destination: Size, rivals: [Size]) -> List<Odds> {
  var rows = rows_toward(plan, destination)
  for rival in rivals {
    if rival != destination { rows[rival] = certain_miss }
  }

  solve(rows)
}

// A call is followed only until it first reaches the destination, so it can't be counted there
// twice.
fn rows_toward(plan: Plan, destination: Size) -> List<Row> {
  count = plan.steps.size
  List.filled_by(count, at => if at == destination {
    certain_hit
  } else {
    row_of(plan.steps[at], count)
  })
}

fn row_of(step: Step, count: Size) -> Row {
  split = step.exits else return certain_miss
  var row = Row { next: List.filled(count, 0.0) }
  for exit, route in split.routes { row.next[route.to] += F64(split.shares[exit]) / F64(whole) }

  row
}

fn solve(take rows: List<Row>) -> List<Odds> {
  // Afterward, each step's row leads only to the steps before it.
  for last in reverse 0..rows.size {
    rows[last].skip_own_loop()
    folded = copy rows[last]
    for earlier in 0..last { rows[earlier].fold_in(folded) }
  }

  var solved = List<Odds>()
  for row in rows {
    var odds = row.settled
    for to, chance in row.next { odds.add(solved[to], chance) }
    solved.push(odds)
  }

  solved
}

// The last column of this row is its own step. Calls that come straight back leave in the end, in
// the same proportions as the others, unless there are no others and the step is in a trap.
fn Row.skip_own_loop(edit self) {
  @next.pop()
  leaving = @next.sum() + @settled.hit + @settled.miss
  prove not leaving < 0.0 by { sum_is_not_negative(@next) }
  if leaving == 0.0 {
    @settled = Odds { miss: 1.0 }
    return
  }

  for edit chance in @next { chance /= leaving }
  @settled = Odds { hit: @settled.hit / leaving, miss: @settled.miss / leaving }
}

// Drops the last column, and sends its calls directly to wherever that step's row sends them.
fn Row.fold_in(edit self, last: Row) {
  weight = @next.pop() else return
  if weight == 0.0 { return }
  for to, chance in last.next { @next[to] += weight * chance }
  @settled.add(last.settled, weight)
}

proof fn sum_is_not_negative(chances: [F64]) {
  require every chance in chances { not chance < 0.0 }
  claim not chances.sum() < 0.0

  if chances.size > 0 { sum_is_not_negative(chances[..chances.size - 1]) }
}
