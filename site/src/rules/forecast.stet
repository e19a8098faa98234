// What a plan comes to in a week: each step's traffic, and each team's work.
import ./plan { Plan, Team }
import ./rota { Rota, meets_target }
import ./target { Target }
import ./traffic { Traffic }
import ./traps
import ./walks { is_closed_loop, leads_to_ending, leaves_for_good }
import ./workload { Handling, Workload }

// The people that a team needs, which is an average unless the plan's target is on.
pub type Need = average(F64) | for_target(Rota) | too_large

pub fn Need.people(self) -> F64? {
  match self {
    :average(people) => people
    :for_target(rota) => rota.people
    :too_large => none
  }
}

// A step in a trap has no traffic, since its calls never stop coming. Only a team has a workload
// and a need.
pub data Outcome { traffic: Traffic? = none, workload: Workload? = none, need: Need? = none }

// `callers` is how many people get caught in it each week.
pub data Trap { steps: List<Size>, callers: F64 }

pub data Forecast { outcomes: List<Outcome>, traps: List<Trap> }

pub fn Forecast.of(plan: Plan) -> Forecast {
  claim result.outcomes.size == plan.steps.size

  // A loop with no way out is reported as a trap, and gets no staffing estimate.
  claim every walk: List<Size> {
    if is_closed_loop(plan, walk) {
      result.traps.any(trap => trap.steps.has(walk[0]))
        and result.outcomes[walk[0]].workload is none
    }
  }

  // A step whose calls can end is never reported as a trap.
  claim every trap in result.traps {
    every walk: List<Size> {
      if leads_to_ending(plan, walk) { not trap.steps.has(walk[0]) }
    }
  }

  // A step that only feeds a trap isn't reported as part of one.
  claim every trap in result.traps {
    every walk: List<Size> {
      every beyond: List<Size> {
        if leaves_for_good(plan, walk, beyond) { not trap.steps.has(walk[0]) }
      }
    }
  }

  // The steps in a trap have no count of calls and no estimate. Every other step has a count, and
  // every other team has an estimate.
  claim every at, outcome in result.outcomes {
    if result.traps.any(trap => trap.steps.has(at)) {
      outcome.traffic is none and outcome.workload is none
    } else {
      outcome.traffic is not none
        and (outcome.workload is not none) == (plan.steps[at].role is :team(_))
    }
  }

  // This ties the figures that are shown to the proof about repeat visits in traffic.stet.
  claim every at, outcome in result.outcomes {
    if outcome.traffic is some(counted) { identical(counted, traffic.at_step(plan, at)) }
  }

  // And this ties each team's estimate to the proofs in workload.stet.
  claim every at, outcome in result.outcomes {
    if outcome.traffic is some(counted) and plan.steps[at].role is :team(team) {
      identical(outcome.workload, some(Workload.of(counted, handling_at(plan, at, team))))
    }
  }

  // So a team in a trap gets no seats or people, whatever the target.
  claim every outcome in result.outcomes { (outcome.need is none) == (outcome.workload is none) }

  // Every other team is staffed to the target while it's on, for all the calls that reach it.
  claim every at, outcome in result.outcomes {
    if outcome.traffic is some(counted) and plan.steps[at].role is :team(team) {
      outcome.need is some(need)
        and is_need_of(need, counted.callers + counted.repeats, team, plan.target)
    }
  }

  claim every outcome in result.outcomes {
    if outcome.need is some(:average(people)) { identical(some(people), outcome.workload?.people) }
  }

  loops = traps.find(plan)
  outcomes = List.filled_by(plan.steps.size, at => if loops.any(steps => steps.has(at)) {
    Outcome {}
  } else {
    outcome_at(plan, at)
  })

  // Everyone who's caught gets to each step of the trap, so any one of them gives the count.
  Forecast {
    outcomes,
    traps: loops.map(steps => Trap { steps, callers: traffic.at_step(plan, steps[0]).callers }),
  }
}

spec fn is_need_of(need: Need, calls: F64, team: Team, target: Target) -> Bool {
  match need {
    :average(_) => not target.is_on
    :for_target(found) => target.is_on and meets_target(found, calls, team, target)
    :too_large => target.is_on and rota.is_too_large(calls, team, target)
  }
}

pub fn Forecast.calls_at(self, at: Size) -> F64? { @outcomes[at].traffic?.calls() }

pub fn Forecast.hours_at(self, at: Size) -> F64? { @outcomes[at].workload?.hours }

pub fn Forecast.people_at(self, at: Size) -> F64? { @outcomes[at].need?.people() }

// Returns none if a team is in a trap, since a total that left it out would look too low.
pub fn Forecast.total_hours(self, plan: Plan) -> F64? {
  require @outcomes.size == plan.steps.size
  claim (result is none)
    == any at, step in plan.steps { step.role is :team(_) and @outcomes[at].workload is none }

  var total = 0.0
  for at in plan.positions_of(:team) { total += try @hours_at(at) }

  total
}

// Returns none if a team is in a trap, or is too large to staff.
pub fn Forecast.total_people(self, plan: Plan) -> F64? {
  require @outcomes.size == plan.steps.size
  claim (result is none) == any at, step in plan.steps {
    step.role is :team(_) and @outcomes[at].need is none | some(:too_large)
  }

  var total = 0.0
  for at in plan.positions_of(:team) { total += try @people_at(at) }

  total
}

// The hours and people of one team or of them all, or why there's no such figure.
pub type Estimate = staffed(hours: F64, people: F64) | too_large(hours: F64) | in_trap

pub fn Estimate.hours(self) -> F64? {
  match self {
    :staffed(hours, _) | :too_large(hours) => hours
    :in_trap => none
  }
}

pub fn Estimate.people(self) -> F64? {
  if self is :staffed(_, people) { people } else { none }
}

pub fn Forecast.estimate_at(self, team: Size) -> Estimate {
  @estimate_of([team], @hours_at(team), @people_at(team))
}

pub fn Forecast.total_estimate(self, plan: Plan) -> Estimate {
  @estimate_of(plan.positions_of(:team), @total_hours(plan), @total_people(plan))
}

fn Forecast.estimate_of(self, teams: [Size], hours: F64?, people: F64?) -> Estimate {
  if teams.any(at => @traps.any(trap => trap.steps.has(at))) { return :in_trap }
  worked = hours else panic("a team outside a trap has hours")
  if teams.any(at => @outcomes[at].need is some(:too_large)) { return :too_large(worked) }
  :staffed(worked, people else panic("a team that isn't too large has people"))
}

// The figures that the page asks for are withheld for every step of a loop with no way out.
pub proof fn closed_loop_has_no_figures(plan: Plan, walk: List<Size>) {
  require is_closed_loop(plan, walk)
  claim if Forecast.of(plan) returns forecast {
    forecast.calls_at(walk[0]) is none
      and forecast.hours_at(walk[0]) is none
      and forecast.outcomes[walk[0]].need is none
  }

  claim if Forecast.of(plan) returns forecast {
    if plan.steps[walk[0]].role is :team(_) {
      if forecast.total_hours(plan) returns total { total is none }
    }
  }
}

// The total for all teams is withheld while a team is in a trap, and at no other time.
pub proof fn only_a_trapped_team_withholds_the_total(plan: Plan) {
  claim if Forecast.of(plan) returns forecast {
    if forecast.total_hours(plan) returns total {
      (total is none) == any at, step in plan.steps {
        step.role is :team(_) and forecast.traps.any(trap => trap.steps.has(at))
      }
    }
  }
}

// A target changes no count of calls, callers or hours of work, and nor does a team's own goal.
// That both plans have the same traps is only tested.
pub proof fn targets_change_no_work(plan: Plan, other: Plan) {
  require differ_only_in_targets(plan, other)
  claim if Forecast.of(plan) returns before {
    if Forecast.of(other) returns after {
      every at, was in before.outcomes {
        now = after.outcomes[at]
        if was.traffic is not none and now.traffic is not none {
          identical(was.traffic, now.traffic) and identical(was.workload, now.workload)
        }
      }
    }
  }
}

spec fn differ_only_in_targets(plan: Plan, other: Plan) -> Bool {
  identical(plan.hours_per_person, other.hours_per_person)
    and plan.steps.size == other.steps.size
    and every at, step in plan.steps {
      identical(step.exits, other.steps[at].exits) and match (step.role, other.steps[at].role) {
        (:team(one), :team(another)) => identical(one.minutes, another.minutes)
        (one, another) => identical(one, another)
      }
    }
}

// The team that's shortest of people, among those that aren't in a trap. One that's too large to
// staff is shorter than any other.
pub fn Forecast.most_strained(self, plan: Plan) -> Size? {
  var strained: Size? = none
  var largest = -F64.infinity()
  for at, step in plan.steps {
    :team(team) = step.role else continue
    need = @outcomes[at].need else continue
    shortfall = (need.people() else F64.infinity()) - team.staff
    if shortfall > largest { (strained, largest) = (at, shortfall) }
  }

  strained
}

fn outcome_at(plan: Plan, at: Size) -> Outcome {
  counted = traffic.at_step(plan, at)
  :team(team) = plan.steps[at].role else return Outcome { traffic: counted }
  workload = Workload.of(counted, handling_at(plan, at, team))
  need: Need = if not plan.target.is_on {
    :average(workload.people)
  } else if Rota.of(counted.calls(), team, plan.target) is some(found) {
    :for_target(found)
  } else {
    :too_large
  }

  Outcome { traffic: counted, workload, need }
}

fn handling_at(plan: Plan, at: Size, team: Team) -> Handling {
  claim identical(result.minutes, team.minutes)
  claim identical(result.hours_per_person, plan.hours_per_person)

  // A team answers the calls that take any of its routes but an overflow.
  claim if plan.steps[at].exits is some(split) {
    result.share == range_list(0, split.routes.size)
      .sum(exit => if split.routes[exit].is_overflow { 0 } else { split.shares[exit] })
  }

  share = plan.links_from(at).sum(link => if link.route.is_overflow { 0 } else { link.share })
  Handling { share, minutes: team.minutes, hours_per_person: plan.hours_per_person }
}
