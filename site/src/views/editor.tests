import test_tabs { BrowserTab, css, open_tab, role }
import ./browsing {
  center, changes, csv_lines, enter, figures, needs, open_with_target, overall, periods,
  switch_target,
}

with test_tabs

test "a team's handling time changes its hours, and not its callers" {
  tab = open_tab("/")
  enter(tab, "Minutes a call", "-4")
  expect figures(tab) == ["2,951", "161", "348.6", "11.6"]
  enter(tab, "Minutes a call", "4")
  expect figures(tab) == ["2,951", "161", "174.3", "5.8"]
  enter(tab, "People on the team", "5.5")
  expect tab.is_visible("0.3 people short")
}

const own_target = "Give it its own service target"

fn with_patient_complaints() -> BrowserTab {
  tab = open_with_target()
  center(tab, "Complaints")
  tab.click(own_target)
  expect tab.value("Its percent of calls") == "80" and tab.value("Its seconds") == "20"
  enter(tab, "Its percent of calls", "70")
  enter(tab, "Its seconds", "300")
  tab
}

test "a team's own target is a what-if that moves its people alone" {
  tab = with_patient_complaints()
  expect periods(tab)[0].starts_with("Open hours 7.6 4 84.7% ") and needs(tab).ends_with(" 5.7 5.7")
  expect changes(tab) == ["Complaints: the plan's target → 70% within 300 s"]
  expect tab.texts(css(".ripples button")) == ["±0 h −1.4 people Complaints changed here"]
  expect overall(tab) == ["±0 h", "−1.4 people"]

  tab.click("Put back")
  expect needs(tab).ends_with(" 5.7 7.1") and not tab.is_checked(own_target)
}

test "wherever a team's need is shown, so is its own target" {
  tab = with_patient_complaints()
  expect tab.is_visible("For 70% within 300 s")
    and tab.is_visible("Its own target: 70% within 300 s")
  tab.click(role(:tab, "Staffing"))
  expect tab.texts(css("td .own-goal")) == ["70% within 300 s"]
  expect csv_lines(tab)[6].ends_with(",5.71,4.00,70,300,113.56,7.14")
}

test "a team keeps its own target when the plan's is changed, or turned off and on" {
  tab = with_patient_complaints()
  tab.click("Keep")
  switch_target(tab)
  expect needs(tab).ends_with(" 3.8") and not tab.is_visible(own_target)
  expect tab.count(css(".own-goal")) == 0
  switch_target(tab)
  tab.click("Edit target…")
  enter(tab, "Percent of calls", "99")
  tab.reload()
  center(tab, "Complaints")
  expect needs(tab).ends_with(" 5.7") and tab.value("Its seconds") == "300"

  tab.click(own_target)
  expect changes(tab) == ["Complaints: 70% within 300 s → the plan's target"]
}

test "a team's own target is held to the same limits as the plan's" {
  tab = with_patient_complaints()
  before = tab.stored(:local, "study")
  for text in ["0.9", "100"] { enter(tab, "Its percent of calls", text) }
  for text in ["-1", "3601"] { enter(tab, "Its seconds", text) }

  expect tab.stored(:local, "study") == before
}
