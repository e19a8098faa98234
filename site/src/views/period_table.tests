import test_tabs { BrowserTab, css, open_tab }
import ../rules/sketch { ending, line, plan_of, team }
import ../rules/study { Study }
import ../rules/target { Period, Target }
import ./browsing { center, open_example, open_saved, open_with_target, periods, switch_target }

with test_tabs

test "a centered team lists its seats and service while the target is on" {
  tab = open_with_target()
  teams = [
    "Billing", "Tech support", "Sales", "Moving home", "Cancellations", "Engineers", "Complaints",
  ]
  var seats = List<Text>()
  for name in teams {
    center(tab, name)
    seats += tab.texts(css(".periods strong"))
  }

  expect seats == ["12", "18", "12", "9", "8", "4", "5"]
  center(tab, "Billing")
  expect periods(tab) == ["Open hours 62.2 12 85.3% 73.8%"]
  switch_target(tab)
  center(tab, "Billing")
  expect periods(tab) == []
}

fn at_desk(callers: Int, minutes: F64, target: Target = Target { is_on: true }) -> BrowserTab {
  var plan = plan_of([line(callers, 1), team("Desk", minutes, [(100, 2)]), ending()])
  plan.target = target
  tab = open_saved(Study(plan))
  center(tab, "Desk")
  tab
}

test "no load has no seats or service, and a team that's too large has no list" {
  (callers, minutes, listed): (Int, F64, List<Text>) = each(
    (10_000, 3.0, ["Open hours 200.0 14 88.8% 79.6%"]),
    (1, 3.0, ["Open hours <0.1 1 99.9% 0%"]),
    (0, 3.0, ["Open hours 0.0 0 – –"]),
    (10_000, 0.0, ["Open hours 200.0 0 – –"]),
    (4_000_000, 3.0, ["Open hours 80,000.0 4,013 81.9% 79.4%"]),
    (6_000_000, 3.0, []),
  )
  expect periods(at_desk(callers, minutes)) == listed
}

test "all of 24 periods are listed in order, and one with no share has no seats" {
  hourly = List.filled_by(24, i => Period {
    name: "Hour {i}",
    hours: 5.0,
    share: if i < 4 { 0 } else { 50 },
  })

  listed = periods(at_desk(20_000, 3.0, Target { is_on: true, periods: hourly }))
  expect listed == List.filled_by(24, i => if i < 4 {
    "Hour {i} 0.0 0 – –"
  } else {
    "Hour {i} 200.0 14 88.8% 79.6%"
  })
}

test "a trapped team has no seats, and the team that feeds it does" {
  tab = open_tab("/")
  open_example(tab, "The City Hall runaround")
  switch_target(tab)
  center(tab, "Front desk")
  expect tab.texts(css(".periods strong")) == ["5"]
  for name in ["Permits", "Zoning", "Records"] {
    center(tab, name)
    expect periods(tab) == [] and browsing.figures(tab) == []
  }
}

test "every column of the periods fits a phone" {
  tab = at_desk(10_000, 3.0)
  tab.resize(360, 740)
  expect not tab.overflows_horizontally(css(".periods"))
}
