// Traces a team's work back to where its callers began.
import ./forecast { Forecast }
import ./odds
import ./plan { Plan }
import ./traffic

// The `callers` who began at `step` and got to the team, and the `hours` of work that they gave it.
pub data Origin { key step: Size, callers: F64, hours: F64 }

// Each list accounts for all of the team's hours, with the largest origin first. A caller's first
// team is the one whose queue the menus put them in, so it's the team that they chose.
pub data Origins { by_first_team: List<Origin>, by_line: List<Origin> }

// Returns none for a step that has no hours of work, or no callers.
pub fn Origins.of(plan: Plan, forecast: Forecast, team: Size) -> Origins? {
  require team < forecast.outcomes.size

  spec outcome = forecast.outcomes[team]
  claim (result is not none)
    == ((outcome.workload?.hours else 0.0) != 0.0 and (outcome.traffic?.callers else 0.0) != 0.0)

  callers = try forecast.outcomes[team].traffic?.callers
  hours = try forecast.hours_at(team)
  if callers == 0.0 or hours == 0.0 { return none }

  // What happens to a caller after they get here doesn't depend on how they came.
  hours_each = hours / callers
  reaching = odds.of_reaching(plan, team)
  dialed = plan.positions_of(:line).map(at => (at, F64(plan.steps[at].new_callers())))
  Origins {
    by_first_team: ranked(first_choices(plan), reaching, hours_each),
    by_line: ranked(dialed, reaching, hours_each),
  }
}

// For each team, how many callers get to it before any other.
fn first_choices(plan: Plan) -> List<(Size, F64)> {
  teams = plan.positions_of(:team)
  teams.map(team => (team, traffic.count_callers(plan, odds.of_reaching_before(plan, team, teams))))
}

fn ranked(starts: [(Size, F64)], reaching: [odds.Odds], hours_each: F64) -> List<Origin> {
  var origins = List<Origin>()
  for (step, starting) in starts {
    callers = starting * reaching[step].hit
    if callers > 0.0 {
      origins.push(Origin { step, callers, hours: callers * hours_each })
    }
  }

  origins.sort_with((a, b) => a.callers > b.callers)
  origins
}
