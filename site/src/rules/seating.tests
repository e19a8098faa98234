import random
import ./erlang_model
import ./random_plans { draw_goal, pick }

const usual = Goal { percent: 80.0, seconds: 20.0 }

test "a load of 10 with calls of 3 minutes needs 14 seats" {
  seating = Seating.of(10.0, 3.0, usual)
  expect seating.seats == 14 and seating.service.to_fixed(3) == "0.888"
  expect seating.service_with_one_fewer.to_fixed(3) == "0.796"
}

test "there are always more seats than the load, and one fewer may give no service" {
  (load, seats): (Load, Int) = each((1e-300, 1), (0.9, 1), (1.0, 2), (7.0, 8), (5000.0, 5001))
  seating = Seating.of(load, 1.0, Goal { percent: 1.0, seconds: 3600.0 })
  expect seating.seats == seats and seating.service_with_one_fewer == 0.0
}

// At one seat, the chance of waiting is the load itself.
test "a service that's exactly the goal meets it" {
  for percent in 1..=99 {
    load = F64(100 - percent) / 100.0
    expect Seating.of(load, 3.0, Goal { percent: F64(percent), seconds: 0.0 }).seats == 1
    expect Seating.of(load + 1e-9, 3.0, Goal { percent: F64(percent), seconds: 0.0 }).seats == 2
  }
}

test "the seats and services match the textbook's sum, from the least load to the most" (
  seed: u64,
) {
  var rng = random.new(seed)
  load: Load = pick(edit rng, [1e-200, 0.01, 1.0, 30.0, 200.0, 5000.0])
    * pick(edit rng, [1.0, 1.0 - rng.float()])
  minutes = pick(edit rng, [1e-300, 0.01, 3.0, 18.0, 1440.0])
  goal = draw_goal(edit rng)
  seating = Seating.of(load, minutes, goal)
  expect erlang_model.are_fewest(seating.seats, load, minutes, goal)
  for (fewer, service) in [(0, seating.service), (1, seating.service_with_one_fewer)] {
    expect (service - erlang_model.service(seating.seats - fewer, load, minutes, goal)).abs() < 1e-9
  }
}
