import test_tabs { BrowserTab, css, open_tab }
import ../rules/examples
import ../rules/study { Study }
import ../rules/target { Period, Target }
import ./browsing { calls_in_all, center, centered, enter, figures }

with test_tabs

test "the page opens on the swamped team" {
  tab = open_tab("/")
  expect centered(tab) == "Billing" and tab.is_visible("2.6 people short")
  expect figures(tab) == ["2,951", "161", "348.6", "11.6"]
  expect tab.texts(css(".summary .note")) == [
    "21.9% of all 13,500",
    "3,112 calls in all",
    "2,614 answered × 8 min",
    "At 30 h a week each",
  ]
}

test "a menu has callers and repeat visits, but no work" {
  tab = open_tab("/")
  center(tab, "Main menu")
  expect centered(tab) == "Main menu" and figures(tab) == ["12,020", "1,802"]
}

test "a single call is written in the singular" {
  tab = open_tab("/")
  center(tab, "Sales number")
  enter(tab, "New callers a week", "1")
  expect calls_in_all(tab) == "1 call in all"
}

fn at_billing_with(periods: List<Period>) -> BrowserTab {
  var plan = examples.swamped_billing()
  plan.target = Target { is_on: true, periods }
  tab = browsing.open_saved(Study(plan))
  center(tab, "Billing")
  tab
}

const peak = Period { name: "Peak", hours: 10.0, share: 350 }
const day = Period { name: "Day", hours: 30.0, share: 550 }
const evening = Period { name: "Evening", hours: 20.0, share: 100 }

const too_few_for_peak =
  "Billing has enough people for the week, but Peak has 19 seats, which is more than its 18 people."

test "a team that isn't short is told if it can't fill its busiest period" {
  set_time_limit(120s)
  tab = at_billing_with([peak, day, evening])
  enter(tab, "People on the team", "18")
  expect figures(tab)[3] == "17.1" and tab.count(css(".summary .badge.danger")) == 0
  expect tab.texts(css(".peak")) == [too_few_for_peak]

  enter(tab, "People on the team", "19")
  expect tab.count(css(".peak")) == 0
  enter(tab, "People on the team", "17")
  expect tab.count(css(".peak")) == 0 and tab.is_visible("0.1 people short")

  enter(tab, "People on the team", "18")
  browsing.switch_target(tab)
  center(tab, "Billing")
  expect tab.count(css(".peak")) == 0 and figures(tab)[3] == "11.6"
}

test "the busiest period is named wherever it's listed" {
  tab = at_billing_with([day, peak, evening])
  enter(tab, "People on the team", "18")
  expect tab.texts(css(".peak")) == [too_few_for_peak]
}
