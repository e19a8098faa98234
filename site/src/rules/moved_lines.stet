// The lines whose calls were changed by the counts at another step.
import ../wording
import ./forecast { Forecast }
import ./plan { Plan }

// The calls are as the page writes them, so a line has moved exactly when a person could see it.
pub data MovedLine { at: Size, before: Text, after: Text }

// `counted` is the step whose counts were saved. A line that's in a trap has no calls to compare.
pub fn find(plan: Plan, before: Forecast, after: Forecast, counted: Size) -> List<MovedLine> {
  // Every other line whose calls are shown differently is there, and nothing else is.
  claim every at, step in plan.steps {
    if step.kind() == :line and at != counted {
      if before.calls_at(at) is some(was) and after.calls_at(at) is some(now) {
        wording.count(was) == wording.count(now) or result.any(line => line.at == at)
      }
    }
  }

  claim every line in result {
    line.at != counted
      and plan.steps[line.at].kind() == :line
      and line.before != line.after
      and before.calls_at(line.at).map(wording.count) == line.before
      and after.calls_at(line.at).map(wording.count) == line.after
  }

  var moved = List<MovedLine>()
  for at in plan.positions_of(:line) {
    was = before.calls_at(at).map(wording.count) else continue
    now = after.calls_at(at).map(wording.count) else continue
    if at != counted and was != now { moved.push(MovedLine { at, before: was, after: now }) }
  }

  moved
}
