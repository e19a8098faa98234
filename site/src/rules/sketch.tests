// Short ways for tests to write a plan. An exit is a whole percentage and a step's position.
import ./plan { Callers, Minutes, Name, Plan, Step, Team }
import ./split { Route, Share, Split }

pub fn exits(percents: [(Int, Size)], overflow: (Int, Size)? = none) -> Split {
  var entries = List<(Share, Route)>()
  for (percent, to) in percents { entries.push((percent * 10, Route { to })) }
  if overflow is some((percent, to)) {
    entries.push((percent * 10, Route { to, is_overflow: true }))
  }

  Split.of(entries) else panic("the test's shares don't total 100%")
}

pub fn line(callers: Callers, to: Size) -> Step {
  Step { name: "Line", role: :line(callers), exits: Split.all_to(Route { to }) }
}

pub fn menu(percents: [(Int, Size)]) -> Step {
  Step { name: "Menu", role: :menu, exits: exits(percents) }
}

pub fn team(
  name: Name,
  minutes: Minutes,
  percents: [(Int, Size)],
  overflow: (Int, Size)? = none,
) -> Step {
  Step { name, role: :team(Team { minutes, staff: 1.0 }), exits: exits(percents, overflow) }
}

pub fn ending() -> Step { Step { name: "Done", role: :ending, exits: none } }

pub fn plan_of(steps: [Step]) -> Plan {
  Plan.of("Test", steps) else panic("the test's plan isn't valid")
}

// Whether a figure is there, and is right to nine digits.
pub fn is_close(figure: F64?, expected: F64) -> Bool {
  figure is some(actual) and (actual - expected).abs() <= 1e-9 * max(1.0, expected.abs())
}
