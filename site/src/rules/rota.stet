// A team's seats in each period of the week, and how many people it takes to fill them.
import ./plan { Team }
import ./seating { Seating, is_fewest, max_load }
import ./split { whole }
import ./target { Goal, Period, Target }
import ./workload { is_short }

// One period at one team. It has no seating if it has no load.
pub data Cover { calls_per_hour: F64, seating: Seating? }

pub fn Cover.seats(self) -> Int { @seating?.seats else 0 }

// `periods` is in the order of the target's.
pub data Rota { periods: List<Cover>, people: F64 }

pub fn goal_of(team: Team, target: Target) -> Goal {
  claim if team.goal is some(own) { identical(result, own) } else { identical(result, target.goal) }

  team.goal else target.goal
}

// `calls` is how many reach the team's queue in a week. Returns none if it's too large to staff.
pub fn Rota.of(calls: F64, team: Team, target: Target) -> Rota? {
  claim (result is none) == is_too_large(calls, team, target)
  claim if result is some(rota) { meets_target(rota, calls, team, target) }

  var periods = List<Cover>()
  var seat_hours = 0.0
  for period in target.periods {
    load = load_in(period, calls, team)
    if load > max_load { return none }
    cover = Cover {
      calls_per_hour: calls_per_hour_in(period, calls),
      seating: if load > 0.0 {
        Seating.of(load, team.minutes, goal_of(team, target))
      } else {
        none
      },
    }

    seat_hours += F64(cover.seats()) * period.hours
    periods.push(cover)
  }

  Rota { periods, people: seat_hours / target.hours_at_phones }
}

// The period with the most seats, if `staff` is enough for the week and still can't fill them.
pub fn Rota.unfilled_peak(self, staff: F64) -> Size? {
  claim if result is some(peak) {
    not is_short(@people, staff) and staff < F64(@periods[peak].seats())
  }

  claim if result is some(peak) {
    every i, cover in @periods {
      most = @periods[peak].seats()
      if i < peak { cover.seats() < most } else { cover.seats() <= most }
    }
  }

  // A team never looks fully staffed while some period has seats that it can't fill.
  claim if result is none and not is_short(@people, staff) {
    every cover in @periods { not staff < F64(cover.seats()) }
  }

  if is_short(@people, staff) { return none }
  seats = @periods.map(cover => cover.seats())
  most = try seats.max()
  if staff < F64(most) { seats.find(most) } else { none }
}

pub spec fn is_too_large(calls: F64, team: Team, target: Target) -> Bool {
  any period in target.periods { load_in(period, calls, team) > 5000.0 }
}

// Whether each period with a load has the fewest seats that meet the goal, and the rest have none.
pub spec fn meets_target(rota: Rota, calls: F64, team: Team, target: Target) -> Bool {
  rota.periods.size == target.periods.size and every i, cover in rota.periods {
    load = load_in(target.periods[i], calls, team)
    if cover.seating is some(seating) {
      load > 0.0 and is_fewest(seating, load, team.minutes, goal_of(team, target))
    } else {
      not load > 0.0
    }
  }
}

fn calls_per_hour_in(period: Period, calls: F64) -> F64 {
  calls * F64(period.share) / F64(whole) / period.hours
}

// Seats and the limit both turn on whole loads, so a rounding error mustn't take a load off one.
fn load_in(period: Period, calls: F64, team: Team) -> F64 {
  load = calls_per_hour_in(period, calls) * team.minutes / 60.0
  if (load - load.round()).abs() <= 1e-12 * load { load.round() } else { load }
}
