// A service target: how soon calls should be answered, and when in the week they come.
import ./plan { Name, WeeklyHours }
import ./split { Share, whole }

pub const max_periods = 24

pub type GoalPercent = F64 where 1.0 <= it <= 99.9, "Enter from 1 to 99.9 percent."
pub type GoalSeconds = F64 where 0.0 <= it <= 3600.0, "Enter from 0 to 3,600 seconds."
pub type PeriodHours = F64 where it >= 0.5, "Enter at least 0.5 hours."

// To answer `percent` of the calls within `seconds`.
pub data Goal { percent: GoalPercent, seconds: GoalSeconds }

// A part of the week, which has `share` of every team's calls.
pub data Period { name: Name, hours: PeriodHours, share: Share }

pub type Periods = List<Period> where 1 <= it.size <= max_periods and faults_of(it).is_empty()

// `hours_at_phones` is one person's in a week, and includes waiting for the next call.
pub data Target {
  is_on: Bool = false,
  goal: Goal = Goal { percent: 80.0, seconds: 20.0 },
  hours_at_phones: WeeklyHours = 35.0,
  periods: Periods = [Period { name: "Open hours", hours: 50.0, share: whole }],
}

// Why some periods don't make a week. Each case has the total that's wrong.
pub type Fault = shares(Int) | hours(F64)

pub fn faults_of(periods: [Period]) -> List<Fault> {
  shares = periods.sum(period => Int(period.share))

  // Adding floats could take hours that total exactly 168 a little over it.
  hours = periods.sum(period => F64(period.hours)).round_to(9)

  var faults = List<Fault>()
  if shares != whole { faults.push(:shares(shares)) }
  if hours > 168.0 { faults.push(:hours(hours)) }

  faults
}
