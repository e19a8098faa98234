fn week(parts: [(PeriodHours, Share)]) -> List<Period> {
  parts.map(((hours, share)) => Period { name: "Period", hours, share })
}

test "periods are refused unless their shares total 100%, and their hours fit in a week" {
  (parts, faults): (List<(PeriodHours, Share)>, List<Fault>) = each(
    ([(10.0, 350), (30.0, 550), (128.0, 100)], []),
    ([(0.5, 1000), (0.5, 0)], []),
    ([(10.0, 350), (30.0, 550), (20.0, 99)], [:shares(999)]),
    ([(10.0, 350), (30.0, 550), (20.0, 101)], [:shares(1001)]),
    ([(10.0, 350), (30.0, 550), (129.0, 100)], [:hours(169.0)]),
    ([(168.001, 500)], [:shares(500), :hours(168.001)]),
    ([(1e308, 500), (1e308, 500)], [:hours(F64.infinity())]),
    ([], [:shares(0)]),
  )
  expect faults_of(week(parts)) == faults
  expect (Periods.of(week(parts)) is not none) == faults.is_empty()
}

test "hours that total exactly 168 aren't refused for an error in rounding" {
  periods = week(List.filled(20, (8.4, 50)))
  expect periods.sum(period => F64(period.hours)) > 168.0 and faults_of(periods) == []
}

test "there can be 24 periods, and no more" {
  count = each(24, 25)
  periods = week(List.filled_by(count, i => (1.0, if i == 0 { 1000 } else { 0 })))
  expect (Periods.of(periods) is not none) == (count == 24)
}
