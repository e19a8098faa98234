import ./forecast { Forecast }
import ./traps

test "Billing is the only team that's swamped" {
  plan = swamped_billing()
  forecast = Forecast.of(plan)
  for at, step in plan.steps {
    :team(crew) = step.role else continue
    workload = forecast.outcomes[at].workload else panic("there's no trap")
    expect (workload.people > crew.staff) == (step.name == "Billing")
  }
}

expect traps.find(runaround()) == [[3, 4, 5]]
expect traps.find(starter()).is_empty()
