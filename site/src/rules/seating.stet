// How many people have to be at the phones for a queue to reach its goal, by Erlang C.
import ./target { Goal }

pub const max_load = 5000.0

// A load is how many calls are being handled at once, on average.
pub type Load = F64 where 0.0 < it <= max_load

// A service is the fraction of calls that are answered within the goal's seconds.
pub data Seating { seats: Size, service: F64, service_with_one_fewer: F64 }

// The margin stops a rounding error from costing a seat when the service is exactly the goal.
pub fn is_met(goal: Goal, service: F64) -> Bool {
  claim if service >= goal.percent / 100.0 { result }
  claim if result { service >= goal.percent / 100.0 - 1e-12 }

  service >= goal.percent / 100.0 - 1e-12
}

pub fn Seating.of(load: Load, minutes: F64, goal: Goal) -> Seating {
  claim is_fewest(result, load, minutes, goal)

  // `all_busy` is Erlang B. Taking it a seat at a time avoids powers and factorials that no F64 can
  // hold.
  var seats: Size = 0, all_busy = 1.0, service = 0.0, service_with_one_fewer = 0.0
  while not is_met(goal, service) {
    invariant identical(all_busy, erlang_b(seats, load))
    invariant identical(service, service_of(seats, load, minutes, goal))
    invariant seats == 0
      or identical(service_with_one_fewer, service_of(seats - 1, load, minutes, goal))
    invariant every fewer in 0..seats { not is_met(goal, service_of(fewer, load, minutes, goal)) }

    seats += 1
    all_busy = load * all_busy / (F64(seats) + load * all_busy)
    service_with_one_fewer = service
    spare = F64(seats) - load
    service = if F64(seats) > load {
      waiting = F64(seats) * all_busy / (spare + load * all_busy)
      1.0 - waiting * (-spare * goal.seconds / (minutes * 60.0)).exp()
    } else {
      0.0
    }
  }

  Seating { seats, service, service_with_one_fewer }
}

// Whether the seats are more than the load and meet the goal, any fewer would miss it, and the two
// services are those of these seats and of one fewer.
pub spec fn is_fewest(seating: Seating, load: F64, minutes: F64, goal: Goal) -> Bool {
  seats = seating.seats
  seats >= 1
    and F64(seats) > load
    and identical(seating.service, service_of(seats, load, minutes, goal))
    and identical(seating.service_with_one_fewer, service_of(seats - 1, load, minutes, goal))
    and is_met(goal, seating.service)
    and every fewer in 0..seats { not is_met(goal, service_of(fewer, load, minutes, goal)) }
}

// With no more seats than the load, the queue grows without end.
spec fn service_of(seats: Size, load: F64, minutes: F64, goal: Goal) -> F64 {
  if not F64(seats) > load { return 0.0 }
  1.0 - erlang_c(seats, load) * (-(F64(seats) - load) * goal.seconds / (minutes * 60.0)).exp()
}

spec fn erlang_c(seats: Size, load: F64) -> F64 {
  F64(seats) * erlang_b(seats, load) / (F64(seats) - load + load * erlang_b(seats, load))
}

spec fn erlang_b(seats: Size, load: F64) -> F64 {
  if seats == 0 { return 1.0 }
  load * erlang_b(seats - 1, load) / (F64(seats) + load * erlang_b(seats - 1, load))
}
