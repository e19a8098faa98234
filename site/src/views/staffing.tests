import test_tabs { css, open_tab, role }
import ./browsing { open_example }

with test_tabs

test "the table has each team's estimate, with the most hours first" {
  tab = open_tab("/")
  tab.click(role(:tab, "Staffing"))
  expect tab.texts(css("td button"))[..3] == ["Tech support", "Sales", "Billing"]
  expect tab.texts(css("tr:has(strong.danger) td"))
    == ["Billing", "2,951", "161", "2,614", "348.6", "11.6", "9"]
}

test "a trapped team has no estimate in the table or in its download" {
  tab = open_tab("/")
  open_example(tab, "The City Hall runaround")
  tab.click(role(:tab, "Staffing"))
  expect tab.texts(css("td .badge")) == ["Trap", "Trap", "Trap"]
  tab.click("Download CSV")
  expect tab.downloads()[0].body.starts_with("\u{feff}")
  text = tab.downloads()[0].text().replace("\"", "")
  expect text.lines()[..3] == [
    "Team,Callers,Repeats,Answered,Hours,Needs,Has",
    "Front desk,1400.00,0.00,1400.00,140.00,4.67,5.00",
    "Permits,Trap,Trap,Trap,Trap,Trap,4.00",
  ]
}

test "no column is cut off in the narrowest window that has three panels" {
  tab = open_tab("/")
  tab.resize(1200, 700)
  tab.click(role(:tab, "Staffing"))
  if each(false, true) { tab.click("Staff to a service target") }
  (last, stage) = (tab.bounding_box(css("th", text: "Has")), tab.bounding_box(css("main")))
  expect last.x + last.width <= stage.x + stage.width
}

test "picking a team in the table shows its streams" {
  tab = open_tab("/")
  tab.click(role(:tab, "Staffing"))
  tab.click(css("td button", text: "Sales"))
  expect browsing.centered(tab) == "Sales"
}

test "a phone's cards leave the same room for their labels with the target on" {
  tab = open_tab("/")
  tab.resize(360, 740)
  tab.click(role(:tab, "Staffing"))
  before = tab.bounding_boxes(css("td strong"))[0].x
  tab.click("Staff to a service target")
  expect tab.bounding_boxes(css("td strong"))[0].x == before
}
