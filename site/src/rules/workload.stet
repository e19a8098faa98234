// Turns a team's traffic into hours and people.
import ./plan { Minutes, WeeklyHours }
import ./split { Share, whole }
import ./traffic { Traffic }

// How a team works. It answers `share` of its calls, and the rest overflow.
pub data Handling { share: Share, minutes: Minutes, hours_per_person: WeeklyHours }

// A team's staffing estimate. `people` is how many it takes to work those hours.
pub data Workload { answered: F64, hours: F64, people: F64 }

pub fn Workload.of(traffic: Traffic, handling: Handling) -> Workload {
  answered = traffic.calls() * F64(handling.share) / F64(whole)
  hours = answered * handling.minutes / 60.0
  Workload { answered, hours, people: hours / handling.hours_per_person }
}

// The margin stops a rounding error from making a team that's exactly full look short of people.
pub fn is_short(needed: F64, staff: F64) -> Bool { needed > staff + 1e-6 }

// A repeat visit is as much work as a first one, to twelve digits. The prover can't follow the
// rounding of much larger figures.
pub proof fn every_visit_costs_the_same(traffic: Traffic, handling: Handling) {
  require 0.0 <= traffic.callers <= 1e50 and 0.0 <= traffic.repeats <= 1e50

  spec hours = Workload.of(traffic, handling).hours
  spec per_visit = F64(handling.share) / 1000.0 * handling.minutes / 60.0
  spec expected = traffic.callers * per_visit + traffic.repeats * per_visit
  claim (hours - expected).abs() <= 1e-12 * hours + 1e-12
}

// A team never looks less busy because its callers come back more often.
pub proof fn repeat_visits_never_lessen_work(
  callers: F64,
  few: F64,
  many: F64,
  handling: Handling,
) {
  require 0.0 <= callers <= 1e50 and 0.0 <= few <= many <= 1e50

  spec less = Workload.of(Traffic { callers, repeats: few }, handling)
  spec more = Workload.of(Traffic { callers, repeats: many }, handling)
  claim more.answered >= less.answered
  claim more.hours >= less.hours
  claim more.people >= less.people
}

// Not even one repeat visit is lost in rounding, at a team that spends any real time on its calls.
pub proof fn one_more_repeat_visit_adds_work(
  callers: F64,
  few: F64,
  many: F64,
  handling: Handling,
) {
  require 0.0 <= callers <= 1e10 and 0.0 <= few and few + 1.0 <= many <= 1e10
  require handling.share > 0 and handling.minutes >= 0.01

  spec less = Workload.of(Traffic { callers, repeats: few }, handling)
  spec more = Workload.of(Traffic { callers, repeats: many }, handling)
  claim more.answered > less.answered
  claim more.hours > less.hours
  claim more.people > less.people
}
