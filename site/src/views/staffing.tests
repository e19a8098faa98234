import test_tabs { css, open_tab, role }
import ../rules/plan { Role, Step, Team }
import ../rules/sketch { ending, line, plan_of, team }
import ../rules/study { Study }
import ./browsing { csv_lines, open_example }

with test_tabs

test "the table has each team's estimate, with the most hours first" {
  tab = open_tab("/")
  tab.click(role(:tab, "Staffing"))
  expect tab.texts(css("td button"))[..3] == ["Tech support", "Sales", "Billing"]
  expect tab.texts(css("tr:has(strong.danger) td"))
    == ["Billing", "2,951", "161", "2,614", "348.6", "11.6", "9"]
}

test "a trapped team has no estimate in the table or in its download" {
  tab = open_tab("/")
  open_example(tab, "The City Hall runaround")
  tab.click(role(:tab, "Staffing"))
  expect tab.texts(css("td .badge")) == ["Trap", "Trap", "Trap"]
  tab.click("Download CSV")
  expect tab.downloads()[0].body.starts_with("\u{feff}")
  text = tab.downloads()[0].text().replace("\"", "")
  expect text.lines()[..3] == [
    "Team,Callers,Repeats,Answered,Hours,Needs,Has",
    "Front desk,1400.00,0.00,1400.00,140.00,4.67,5.00",
    "Permits,Trap,Trap,Trap,Trap,Trap,4.00",
  ]
}

test "no column is cut off in the narrowest window that has three panels" {
  tab = open_tab("/")
  tab.resize(1200, 700)
  tab.click(role(:tab, "Staffing"))
  if each(false, true) { tab.click("Staff to a service target") }
  (last, stage) = (tab.bounding_box(css("th", text: "Has")), tab.bounding_box(css("main")))
  expect last.x + last.width <= stage.x + stage.width
}

test "picking a team in the table shows its streams" {
  tab = open_tab("/")
  tab.click(role(:tab, "Staffing"))
  tab.click(css("td button", text: "Sales"))
  expect browsing.centered(tab) == "Sales"
}

test "a phone's cards leave the same room for their labels with the target on" {
  tab = open_tab("/")
  tab.resize(360, 740)
  tab.click(role(:tab, "Staffing"))
  before = tab.bounding_boxes(css("td strong"))[0].x
  tab.click("Staff to a service target")
  expect tab.bounding_boxes(css("td strong"))[0].x == before
}

test "the CSV is in the table's order, and both downloads are named for the trimmed title" {
  set_time_limit(120s)
  tab = open_tab("/")
  tab.resize(1440, 900)
  browsing.pick_from_plan_menu(tab, "Settings…")
  browsing.enter(tab, "Title", "  Spring week ")
  expect tab.count(css("dialog")) == 0 and not tab.is_visible("Put back")

  tab.click(role(:tab, "Staffing"))
  tab.click(css("th button", text: "Team"))
  rows = csv_lines(tab)[1..]
  teams: List<Text> = [
    "Billing", "Cancellations", "Complaints", "Engineers", "Moving home", "Sales", "Tech support",
  ]
  expect tab.texts(css("td button")) == teams and rows.map(row => Text(row.cut(',').0)) == teams
  expect rows[0] == "Billing,2950.77,161.31,2614.15,348.55,11.62,9.00"

  browsing.pick_from_plan_menu(tab, "Download")
  expect tab.downloads().map(file => file.name) == ["Spring week staffing.csv", "Spring week.json"]
}

test "the table shows 25 teams at a time, and the CSV has all 78" {
  set_time_limit(120s)
  var steps: List<Step> = [line(1000, 1)]
  role_of_each: Role = :team(Team { minutes: 6.0, staff: 4.0 })
  for at in 1..=78 {
    steps.push(Step { ..team("Team {at}", 6.0, [(100, at + 1)]), role: role_of_each })
  }

  tab = browsing.open_saved(Study(plan_of(steps + [ending()])))
  lines = csv_lines(tab)
  expect browsing.all_hours(tab) == "7,800.0 h" and tab.count(css("td button")) == 25
  expect lines[0] == "Team,Callers,Repeats,Answered,Hours,Needs,Has"
  expect lines[1..].sorted()
    == List.filled_by(78, i => "Team {i + 1},1000.00,0.00,1000.00,100.00,3.33,4.00").sorted()
}
