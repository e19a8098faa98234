// Short ways for tests to write a plan. An exit is a whole percentage and a step's position.
import ./plan { Callers, Minutes, Name, Plan, Step, Team }
import ./split { Route, Share, Split }

pub fn exits(percents: [(Int, Size)], overflow: (Int, Size)? = none) -> Split {
  var entries = List<(Share, Route)>()
  for (percent, to) in percents { entries.push((percent * 10, Route { to })) }
  if overflow is some((percent, to)) {
    entries.push((percent * 10, Route { to, is_overflow: true }))
  }

  Split.of(entries) else panic("the test's shares don't total 100%")
}

pub fn line(callers: Callers, to: Size) -> Step {
  Step { name: "Line", role: :line(callers), exits: Split.all_to(Route { to }) }
}

pub fn menu(percents: [(Int, Size)]) -> Step {
  Step { name: "Menu", role: :menu, exits: exits(percents) }
}

pub fn team(
  name: Name,
  minutes: Minutes,
  percents: [(Int, Size)],
  overflow: (Int, Size)? = none,
) -> Step {
  Step { name, role: :team(Team { minutes, staff: 1.0 }), exits: exits(percents, overflow) }
}

pub fn ending() -> Step { Step { name: "Done", role: :ending, exits: none } }

pub fn plan_of(steps: [Step]) -> Plan {
  Plan.of("Test", steps) else panic("the test's plan isn't valid")
}

// Whether a figure is there, and is right to nine digits, however small it is.
pub fn is_close(figure: F64?, expected: F64) -> Bool {
  figure is some(actual) and (actual - expected).abs() <= 1e-9 * expected.abs()
}

// Where the exits of a menu and two teams lead, for a test to generate. With so few steps, loops
// and traps come up often.
pub type Position = Size where it < 6

pub data Wiring {
  menu: [Position; 2],
  sales: [Position; 2],
  billing: [Position; 2],
  direct: Position,
}

pub fn wired_plan(wiring: Wiring) -> Plan {
  plan_of([
    line(1000, 1),
    menu([(55, wiring.menu[0]), (45, wiring.menu[1])]),
    team("Sales", 6.0, [(60, wiring.sales[0])], overflow: (40, wiring.sales[1])),
    ending(),
    team("Billing", 9.0, [(52, wiring.billing[0]), (48, wiring.billing[1])]),
    line(70, wiring.direct),
  ])
}
