import test_tabs { css, open_tab, role }
import ../rules/plan { Role, Step, Team }
import ../rules/sketch { ending, line, plan_of, team }
import ../rules/study { Study }
import ./browsing {
  all_needs, center, csv_lines, enter, figures, needs, open_example, open_saved, open_with_target,
  switch_target, team_hours,
}

with test_tabs

test "the table has each team's estimate, with the most hours first" {
  tab = open_tab("/")
  tab.click(role(:tab, "Staffing"))
  expect tab.texts(css("td button"))[..3] == ["Tech support", "Sales", "Billing"]
  expect tab.texts(css("tr:has(strong.danger) td"))
    == ["Billing", "2,951", "161", "2,614", "348.6", "11.6", "9"]
}

test "a trapped team has no estimate in the table or in its download" {
  tab = open_tab("/")
  open_example(tab, "The City Hall runaround")
  tab.click(role(:tab, "Staffing"))
  expect tab.texts(css("td .badge")) == ["Trap", "Trap", "Trap"]
  tab.click("Download CSV")
  expect tab.downloads()[0].body.starts_with("\u{feff}")
  text = tab.downloads()[0].text().replace("\"", "")
  expect text.lines()[..3] == [
    "Team,Callers,Repeats,Answered,Hours,Needs,Has",
    "Front desk,1400.00,0.00,1400.00,140.00,4.67,5.00",
    "Permits,Trap,Trap,Trap,Trap,Trap,4.00",
  ]
}

test "no column is cut off in the narrowest window that has three panels" {
  tab = open_tab("/")
  tab.resize(1200, 700)
  tab.click(role(:tab, "Staffing"))
  if each(false, true) { tab.click("Staff to a service target") }
  (last, stage) = (tab.bounding_box(css("th", text: "Has")), tab.bounding_box(css("main")))
  expect last.x + last.width <= stage.x + stage.width
}

test "picking a team in the table shows its streams" {
  tab = open_tab("/")
  tab.click(role(:tab, "Staffing"))
  tab.click(css("td button", text: "Sales"))
  expect browsing.centered(tab) == "Sales"
}

test "a phone's cards leave the same room for their labels with the target on" {
  tab = open_tab("/")
  tab.resize(360, 740)
  tab.click(role(:tab, "Staffing"))
  before = tab.bounding_boxes(css("td strong"))[0].x
  tab.click("Staff to a service target")
  expect tab.bounding_boxes(css("td strong"))[0].x == before
}

test "the CSV is in the table's order, and both downloads are named for the trimmed title" {
  set_time_limit(120s)
  tab = open_tab("/")
  tab.resize(1440, 900)
  browsing.pick_from_plan_menu(tab, "Settings…")
  enter(tab, "Title", "  Spring week ")
  expect tab.count(css("dialog")) == 0 and not tab.is_visible("Put back")

  tab.click(role(:tab, "Staffing"))
  tab.click(css("th button", text: "Team"))
  rows = csv_lines(tab)[1..]
  teams: List<Text> = [
    "Billing", "Cancellations", "Complaints", "Engineers", "Moving home", "Sales", "Tech support",
  ]
  expect tab.texts(css("td button")) == teams and rows.map(row => Text(row.cut(',').0)) == teams
  expect rows[0] == "Billing,2950.77,161.31,2614.15,348.55,11.62,9.00"

  browsing.pick_from_plan_menu(tab, "Download")
  expect tab.downloads().map(file => file.name) == ["Spring week staffing.csv", "Spring week.json"]
}

test "the table shows 25 teams at a time, and the CSV has all 78" {
  set_time_limit(120s)
  var steps: List<Step> = [line(1000, 1)]
  role_of_each: Role = :team(Team { minutes: 6.0, staff: 4.0 })
  for at in 1..=78 {
    steps.push(Step { ..team("Team {at}", 6.0, [(100, at + 1)]), role: role_of_each })
  }

  tab = open_saved(Study(plan_of(steps + [ending()])))
  lines = csv_lines(tab)
  expect browsing.all_hours(tab) == "7,800.0 h" and tab.count(css("td button")) == 25
  expect lines[0] == "Team,Callers,Repeats,Answered,Hours,Needs,Has"
  expect lines[1..].sorted()
    == List.filled_by(78, i => "Team {i + 1},1000.00,0.00,1000.00,100.00,3.33,4.00").sorted()
}

test "the table and its CSV have the average beside the people for the target" {
  tab = open_with_target()
  expect tab.texts(css("th"))[4..] == ["Hours", "Average", "Needs", "Has"]
  expect tab.texts(css("td"))[16..24]
    == ["Billing", "2,951", "161", "2,614", "348.6", "11.6", "17.1", "9"]
  lines = csv_lines(tab)
  expect lines[0]
    == "Team,Callers,Repeats,Answered,Hours,Average,Needs,Has,Target percent,Target seconds"
  expect lines[1].ends_with(",629.19,20.97,25.71,23.00,80,20") and lines.size == 8
}

test "a table that's sorted by the average outlasts the target" {
  tab = open_with_target()
  tab.click("Average")
  switch_target(tab)
  expect tab.count(css("td button")) == 7 and not tab.is_visible("Average")
}

test "one team is staffed for any number of callers, until it's too large" {
  tab = open_saved(Study(plan_of([line(10_000, 1), team("Desk", 3.0, [(100, 2)]), ending()])))
  switch_target(tab)
  expect tab.texts(css("td"))[5..7] == ["16.7", "20.0"]
  center(tab, "Line")
  for (callers, people) in [("1", "1.4"), ("0", "0.0"), ("4000000", "5,732.9")] {
    enter(tab, "New callers a week", callers)
    expect tab.texts(css("nav .need")) == ["Needs {people}, has 1"]
  }

  enter(tab, "New callers a week", "6000000")
  expect needs(tab) == "Too large to staff" and team_hours(tab) == ["300,000.0 h"]
  expect all_needs(tab) == "There's no total of people, since a team is too large to staff."
  expect tab.texts(css("td"))[4..7] == ["300,000.0", "10,000.0", "Too large to staff"]
  expect csv_lines(tab)[1].contains(",300000.00,10000.00,Too large to staff,1.00,")

  center(tab, "Desk")
  expect figures(tab)[2..] == ["300,000.0", "–"]
  expect tab.texts(css(".summary .badge")) == ["Team", "Too large to staff"]
  enter(tab, "Minutes a call", "0")
  expect needs(tab) == "0.0"
}

test "a trapped team has no people for the target, and there's no total until it's let out" {
  tab = open_tab("/")
  open_example(tab, "The City Hall runaround")
  switch_target(tab)
  expect needs(tab) == "7.1 No estimate No estimate No estimate"
  expect all_needs(tab) == "There's no total of people, since a team is in a trap."
  expect tab.texts(css("td .badge")) == ["Trap", "Trap", "Trap"]
  expect csv_lines(tab)[2] == "Permits,Trap,Trap,Trap,Trap,Trap,Trap,4.00,80,20"

  center(tab, "Records")
  enter(tab, "Share to Resolved", "50")
  expect needs(tab) == "7.1 5.7 8.6 4.3" and all_needs(tab) == "All teams need 25.7 people."
}

test "the table follows the teams when a step before them is removed, and when that's undone" {
  tab = open_with_target()
  before = tab.texts(css("td"))
  for button in ["Rename or remove", "Remove step…"] { tab.click(button) }
  tab.type("Send those calls to", "Resolved")
  tab.click("Remove")
  expect tab.count(css("td button")) == 6 and tab.count(css("td strong")) == 6
  tab.click("Undo")
  expect tab.texts(css("td")) == before
}
