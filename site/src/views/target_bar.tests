// What the page says that teams need, with the target on and off.
import test_tabs { css, open_tab, role }
import ../rules/sketch { ending, line, plan_of, team }
import ../rules/study { Study }
import ./browsing {
  all_needs, center, csv_lines, enter, figures, needs, open_example, open_saved, open_with_target,
  switch_target, team_hours,
}

with test_tabs

test "every need is for the target while it's on, and is the average again once it's off" {
  tab = open_with_target()
  expect needs(tab) == "17.1 25.7 17.1 12.9 11.4 5.7 7.1" and tab.count(css("nav .need.short")) == 7
  expect all_needs(tab) == "All teams need 97.1 people." and not tab.is_visible("Put back")
  expect tab.is_visible("Needs are for 80% within 20 s")
  expect tab.is_visible("80% within 20 s, in 1 period, at 35 h a week each")

  center(tab, "Billing")
  expect figures(tab) == ["2,951", "161", "348.6", "17.1"] and tab.is_visible("8.1 people short")
  expect tab.is_visible("For 80% within 20 s")

  switch_target(tab)
  expect needs(tab) == "11.6 21.0 11.8 7.0 8.2 2.8 3.8" and all_needs(tab) == ""
  expect not tab.is_visible("Needs are for 80% within 20 s")
  tab.click("Undo")
  expect tab.is_checked("Staff to a service target") and needs(tab).starts_with("17.1 ")
}

test "the table and its CSV have the average beside the people for the target" {
  tab = open_with_target()
  expect tab.texts(css("th"))[4..] == ["Hours", "Average", "Needs", "Has"]
  expect tab.texts(css("td"))[16..24]
    == ["Billing", "2,951", "161", "2,614", "348.6", "11.6", "17.1", "9"]
  lines = csv_lines(tab)
  expect lines[0]
    == "Team,Callers,Repeats,Answered,Hours,Average,Needs,Has,Target percent,Target seconds"
  expect lines[1].ends_with(",629.19,20.97,25.71,23.00,80,20") and lines.size == 8
}

test "a table that's sorted by the average outlasts the target" {
  tab = open_with_target()
  tab.click("Average")
  switch_target(tab)
  expect tab.count(css("td button")) == 7 and not tab.is_visible("Average")
}

test "one team is staffed for any number of callers, until it's too large" {
  tab = open_saved(Study(plan_of([line(10_000, 1), team("Desk", 3.0, [(100, 2)]), ending()])))
  switch_target(tab)
  expect tab.texts(css("td"))[5..7] == ["16.7", "20.0"]
  center(tab, "Line")
  for (callers, people) in [("1", "1.4"), ("0", "0.0"), ("4000000", "5,732.9")] {
    enter(tab, "New callers a week", callers)
    expect tab.texts(css("nav .need")) == ["Needs {people}, has 1"]
  }

  enter(tab, "New callers a week", "6000000")
  expect needs(tab) == "Too large to staff" and team_hours(tab) == ["300,000.0 h"]
  expect all_needs(tab) == "There's no total of people, since a team is too large to staff."
  expect tab.texts(css("td"))[4..7] == ["300,000.0", "10,000.0", "Too large to staff"]
  expect csv_lines(tab)[1].contains(",300000.00,10000.00,Too large to staff,1.00,")

  center(tab, "Desk")
  expect figures(tab)[2..] == ["300,000.0", "–"]
  expect tab.texts(css(".summary .badge")) == ["Team", "Too large to staff"]
  enter(tab, "Minutes a call", "0")
  expect needs(tab) == "0.0"
}

test "a trapped team has no people for the target, and there's no total until it's let out" {
  tab = open_tab("/")
  open_example(tab, "The City Hall runaround")
  switch_target(tab)
  expect needs(tab) == "7.1 No estimate No estimate No estimate"
  expect all_needs(tab) == "There's no total of people, since a team is in a trap."
  expect tab.texts(css("td .badge")) == ["Trap", "Trap", "Trap"]
  expect csv_lines(tab)[2] == "Permits,Trap,Trap,Trap,Trap,Trap,Trap,4.00,80,20"

  center(tab, "Records")
  enter(tab, "Share to Resolved", "50")
  expect needs(tab) == "7.1 5.7 8.6 4.3" and all_needs(tab) == "All teams need 25.7 people."
}

test "the table follows the teams when a step before them is removed, and when that's undone" {
  tab = open_with_target()
  before = tab.texts(css("td"))
  for button in ["Rename or remove", "Remove step…"] { tab.click(button) }
  tab.type("Send those calls to", "Resolved")
  tab.click("Remove")
  expect tab.count(css("td button")) == 6 and tab.count(css("td strong")) == 6
  tab.click("Undo")
  expect tab.texts(css("td")) == before
}
