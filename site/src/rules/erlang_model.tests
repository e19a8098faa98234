// A slow model of a queue's service, from the textbook's sum for Erlang C. It calls none of the
// rules' functions, so that it can't share their mistakes.
import ./target { Goal }

// load^count / count!, scaled by e^-load so that it fits an F64.
fn term(count: Int, load: F64) -> F64 {
  (F64(count) * load.ln() - F64(count + 1).ln_gamma() - load).exp()
}

pub fn service(seats: Int, load: F64, minutes: F64, goal: Goal) -> F64 {
  spare = F64(seats) - load
  if spare <= 0.0 { return 0.0 }
  queued = term(seats, load) * F64(seats) / spare
  var not_queued = 0.0
  for busy in 0..seats { not_queued += term(busy, load) }

  1.0 - queued / (queued + not_queued) * (-spare * goal.seconds / 60.0 / minutes).exp()
}

// Whether these seats meet the goal and one fewer would miss it, to nine digits.
pub fn are_fewest(seats: Int, load: F64, minutes: F64, goal: Goal) -> Bool {
  F64(seats) > load
    and service(seats, load, minutes, goal) > goal.percent / 100.0 - 1e-9
    and service(seats - 1, load, minutes, goal) < goal.percent / 100.0 + 1e-9
}
