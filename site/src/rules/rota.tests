fn taking(minutes: F64) -> Team { Team { minutes, staff: 1.0 } }

fn seats_of(rota: Rota?) -> List<Int>? { rota?.periods.map(cover => cover.seats()) }

test "the people are the seats' hours over one person's, and no load needs none" {
  (calls, minutes, seats, people) = each(
    (10_000.0, 3.0, 14, "20.0"),
    (1.0, 3.0, 1, "1.4"),
    (0.0, 3.0, 0, "0.0"),
    (10_000.0, 0.0, 0, "0.0"),
    (1e240, 0.0, 0, "0.0"),
    (4_000_000.0, 3.0, 4013, "5732.9"),
  )
  rota = Rota.of(calls, taking(minutes), Target {})
  expect seats_of(rota) == some([seats]) and rota?.people.to_fixed(1) == people
}

test "a load of 5,000 is staffed, even with an error in rounding, and a greater one isn't" {
  for calls in [5e6, 5e6.nextafter(6e6)] {
    expect seats_of(Rota.of(calls, taking(3.0), Target {})) == some([5013])
  }

  for calls in [5_000_001.0, 6e6, 1e240] { expect Rota.of(calls, taking(3.0), Target {}) is none }
}

test "one period that's too large leaves the others without seats too" {
  periods: List<Period> = [
    Period { name: "Quiet", hours: 100.0, share: 500 },
    Period { name: "Rush", hours: 0.5, share: 500 },
  ]
  expect Rota.of(200_000.0, taking(3.0), Target { periods }) is none
}

test "the first period with the most seats is the peak, for people who can't quite fill it" {
  periods: List<Period> = [
    Period { name: "Quiet", hours: 20.0, share: 200 },
    Period { name: "Morning", hours: 5.0, share: 400 },
    Period { name: "Lunch", hours: 5.0, share: 400 },
  ]
  rota = Rota.of(2500.0, taking(3.0), Target { periods }) else panic("it isn't too large")
  expect seats_of(rota) == some([3, 14, 14]) and rota.people.to_fixed(2) == "5.71"

  (staff, peak): (F64, Size?) =
    each((0.0, none), (5.7, none), (200.0 / 35.0, 1), (13.9, 1), (14.0, none))
  expect rota.unfilled_peak(staff) == peak
}

expect Rota.of(0.0, taking(3.0), Target {})?.unfilled_peak(0.0) is none
