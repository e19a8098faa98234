test "a team that's exactly full isn't short of people, but it is after one more call" {
  // 3,000 calls of 1.1 minutes are 55 hours, which comes out a little over in floating point.
  handling = Handling { share: 1000, minutes: 1.1, hours_per_person: 27.5 }
  full = Workload.of(Traffic { callers: 3000.0, repeats: 0.0 }, handling)
  expect full.people > 2.0 and not is_short(full.people, 2.0)
  expect is_short(Workload.of(Traffic { callers: 3000.0, repeats: 1.0 }, handling).people, 2.0)
}
