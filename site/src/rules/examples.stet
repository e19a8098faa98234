// The plans that come with the page. They're all made up.
import ./plan { Minutes, Name, People, Plan, Role, Step, Team }
import ./split { Route, Share, Split }

pub fn all() -> List<Plan> { [swamped_billing(), runaround(), starter()] }

pub fn swamped_billing() -> Plan {
  assemble("Harbor Broadband", [
    ("Main number", :line(12_000), [pass(100, "Main menu")]),
    ("Sales number", :line(1_500), [pass(100, "Sales")]),
    (
      "Main menu",
      :menu,
      [
        pass(46, "Fault menu", "Press 1"),
        pass(26, "Account menu", "Press 2"),
        pass(14, "Sales", "Press 3"),
        pass(6, "Billing", "Press 4"),
        pass(4, "Main menu", "Hear that again"),
        pass(4, "Hung up"),
      ],
    ),
    (
      "Fault menu",
      :menu,
      [
        pass(68, "Tech support", "Press 1"),
        pass(22, "Self-served", "Outage message"),
        pass(7, "Main menu", "Press star"),
        pass(3, "Hung up"),
      ],
    ),
    (
      "Account menu",
      :menu,
      [
        pass(45, "Moving home", "Press 1"),
        pass(35, "Cancellations", "Press 2"),
        pass(12, "Self-served", "Hears the balance"),
        pass(8, "Main menu", "Press star"),
      ],
    ),
    (
      "Billing",
      team(8.0, 9.0),
      [
        pass(70, "Resolved"),
        pass(8, "Complaints", "Wants a manager"),
        pass(6, "Tech support", "Needs reconnecting"),
        overflow(10, "Main number", "Dials again"),
        overflow(6, "Hung up", "Gives up"),
      ],
    ),
    (
      "Tech support",
      team(9.0, 23.0),
      [
        pass(53, "Resolved"),
        pass(21, "Billing", "Cut off for arrears"),
        pass(14, "Engineers", "Needs a visit"),
        pass(5, "Main menu", "Wrong team"),
        overflow(7, "Hung up", "Gives up"),
      ],
    ),
    (
      "Sales",
      team(7.0, 16.0),
      [
        pass(78, "Resolved"),
        pass(10, "Billing", "Credit check"),
        overflow(12, "Moving home", "Queue full"),
      ],
    ),
    (
      "Moving home",
      team(8.0, 9.0),
      [
        pass(68, "Resolved"),
        pass(10, "Engineers", "New line"),
        overflow(22, "Billing", "Queue full"),
      ],
    ),
    (
      "Cancellations",
      team(12.0, 9.0),
      [
        pass(55, "Resolved"),
        pass(30, "Billing", "Disputes the exit fee"),
        pass(10, "Complaints", "Wants a manager"),
        overflow(5, "Hung up", "Gives up"),
      ],
    ),
    ("Engineers", team(6.0, 4.0), [pass(88, "Resolved"), pass(12, "Billing", "Call-out charge")]),
    (
      "Complaints",
      team(18.0, 4.0),
      [
        pass(75, "Resolved"),
        pass(15, "Billing", "Refund agreed"),
        pass(10, "Cancellations", "Has had enough"),
      ],
    ),
    ("Resolved", :ending, []),
    ("Self-served", :ending, []),
    ("Hung up", :ending, []),
  ])
}

pub fn runaround() -> Plan {
  assemble("City Hall", [
    ("City line", :line(2_000), [pass(100, "Main menu")]),
    (
      "Main menu",
      :menu,
      [
        pass(70, "Front desk", "Press 1"),
        pass(20, "Permits", "Press 2"),
        pass(10, "Hung up"),
      ],
    ),
    (
      "Front desk",
      team(6.0, 5.0),
      [pass(90, "Resolved"), pass(10, "Zoning", "It's about a fence")],
    ),
    ("Permits", team(6.0, 4.0), [pass(100, "Zoning", "Ask Zoning")]),
    ("Zoning", team(9.0, 4.0), [pass(100, "Records", "Ask Records")]),
    ("Records", team(3.0, 2.0), [pass(100, "Permits", "Ask Permits"), pass(0, "Resolved")]),
    ("Resolved", :ending, []),
    ("Hung up", :ending, []),
  ])
}

// The least that someone needs in order to begin a plan of their own.
pub fn starter() -> Plan {
  assemble("New plan", [
    ("Main number", :line(1_000), [pass(100, "Main menu")]),
    ("Main menu", :menu, [pass(100, "Hung up")]),
    ("Resolved", :ending, []),
    ("Hung up", :ending, []),
  ])
}

// A route that names its step, since that's easier to read than a position.
data Exit { percent: Int, to: Text, label: Text, is_overflow: Bool = false }

fn pass(percent: Int, to: Str, label: Str = "") -> Exit { Exit { percent, to, label } }

fn overflow(percent: Int, to: Str, label: Str) -> Exit {
  Exit { percent, to, label, is_overflow: true }
}

fn team(minutes: Minutes, staff: People) -> Role { :team(Team { minutes, staff }) }

fn assemble(title: Name, outline: [(Name, Role, List<Exit>)]) -> Plan {
  var steps = List<Step>()
  for (name, role, exits) in outline {
    var entries = List<(Share, Route)>()
    for exit in exits {
      to = outline.find_where(other => other.0 == exit.to) else panic("no step has this name")
      entries.push(
        (exit.percent * 10, Route { to, label: exit.label, is_overflow: exit.is_overflow })
      )
    }

    steps.push(Step { name, role, exits: Split.of(entries) })
  }

  Plan.of(title, steps) else panic("the example isn't a valid plan")
}
