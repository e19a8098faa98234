import test_tabs { css, open_tab, role }
import ../views/browsing {
  center, centered, downloaded_plan, drop_plan, enter, figures, open_example, overall,
  pick_from_plan_menu, team_hours,
}

with test_tabs

test "a plan is built from scratch" {
  tab = open_tab("/")
  open_example(tab, "Start from scratch")
  expect tab.has_text(css("nav"), "There are no teams yet.") and centered(tab) == "Main menu"
  tab.click("Add a step")
  enter(tab, "Name", "Help desk")
  enter(tab, "Share to Help desk", "80")
  center(tab, "Help desk")
  tab.click("Add a route")
  tab.type("Goes to", "Main number")
  tab.click("Add")
  enter(tab, "Share to Main number", "25")

  // A call comes back with chance 0.25 × 0.8, so 800 callers make 800 / 0.8 calls.
  expect figures(tab) == ["800", "200", "100.0", "3.3"] and tab.is_visible("80% of all 1,000")
}

test "the runaround is a trap until Records lets some callers go" {
  tab = open_tab("/")
  open_example(tab, "The City Hall runaround")
  expect tab.is_visible("Callers caught each week: 540.")
  expect team_hours(tab) == ["140.0 h", "Trap", "Trap", "Trap"]
  center(tab, "Records")
  enter(tab, "Share to Resolved", "50")
  expect team_hours(tab) == ["140.0 h", "94.0 h", "162.0 h", "54.0 h"]
}

test "a downloaded plan opens as it was, with its what-if" {
  tab = open_tab("/")
  enter(tab, "Minutes a call", "4")
  text = downloaded_plan(tab)
  open_example(tab, "Start from scratch")
  drop_plan(tab, text)
  expect overall(tab) == ["−174.3 h"]
  tab.click("Undo")
  expect tab.has_text(css("nav"), "There are no teams yet.")
}

test "a file that breaks a rule is refused" {
  set_time_limit(120s)
  (sound, damaged) = each(
    ("[880,120]", "[880,119]"),
    ("[880,120]", "[1120,-120]"),
    ("[880,120]", "[1000]"),
    ("[880,120]", "[9223372036854775807,9223372036854775807]"),
    (`"to":14`, `"to":15`),
    (`"plan"`, `"poem"`),
  )
  tab = open_tab("/")
  drop_plan(tab, downloaded_plan(tab).replace(sound, damaged))
  expect tab.has_text(css("dialog .alert"), "plan.json wasn't opened.")
  tab.click("Cancel")
  expect tab.is_disabled("Undo")
}

test "fewer hours for each person means more people for the same work" {
  tab = open_tab("/")
  pick_from_plan_menu(tab, "Settings…")
  enter(tab, "Hours on calls, per person per week", "0")
  expect tab.is_visible(role(:heading, "Plan settings"))
  enter(tab, "Hours on calls, per person per week", "20")
  expect figures(tab) == ["2,951", "161", "348.6", "17.4"]
}
