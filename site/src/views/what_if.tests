import json
import test_tabs { BrowserTab, css, open_tab }
import ../rules/examples
import ./browsing {
  all_hours, all_needs, center, changes, csv_lines, enter, open_example, open_with_target, overall,
  switch_target,
}

with test_tabs

// Half as many callers hear the outage message.
fn with_more_faults() -> BrowserTab {
  tab = open_tab("/")
  center(tab, "Fault menu")
  enter(tab, "Share to Tech support", "84")
  tab
}

test "one share shows the hours that land on teams several steps away" {
  tab = with_more_faults()
  expect tab.texts(css(".ripples strong")) == [
    "Tech support", "Billing", "Sales", "Engineers", "Moving home", "Cancellations", "Complaints",
  ]
  expect tab.texts(css(".ripples .shift"))
    == ["+134.6 h", "+22.3 h", "−2.4 h", "+13.3 h", "−2.3 h", "−2.6 h", "+4.4 h"]
  expect tab.texts(css(".ripples small")).map(text => text.first_bytes(1)).join("") == "1222333"
  expect overall(tab) == ["+167.2 h"]
  expect tab.texts(css("nav .shift"))[..2] == ["+22.3 h", "+134.6 h"]
}

test "the changes are listed with what they were before" {
  tab = with_more_faults()
  center(tab, "Sales")
  enter(tab, "Minutes a call", "7.5")
  center(tab, "Main number")
  enter(tab, "New callers a week", "15000")
  expect changes(tab) == [
    "Main number: 12,000 → 15,000 callers",
    "Fault menu: Tech support 68% → 84%, Self-served 22% → 11%, Main menu 7% → 3.5%, Hung up 3% → 1.5%",
    "Sales: 7 → 7.5 minutes",
  ]
}

test "putting back restores the numbers, and can be undone" {
  tab = with_more_faults()
  tab.click("Put back")
  expect all_hours(tab) == "1,984.6 h" and tab.count(css(".shift")) == 0
  tab.click("Undo")
  expect overall(tab) == ["+167.2 h"]
}

test "after keeping a change, the next one is compared with it" {
  tab = with_more_faults()
  tab.click("Keep")
  expect all_hours(tab) == "2,151.8 h" and tab.count(css(".shift")) == 0
  enter(tab, "Share to Tech support", "68")
  expect overall(tab) == ["−167.2 h"]
}

test "putting back undoes every kind of number, even a dragged one, and keeps a new name" {
  tab = with_more_faults()
  for percent in ["5", "0.1"] { tab.type("Slide the share to Hung up", percent) }
  center(tab, "Main number")
  enter(tab, "New callers a week", "15000")
  center(tab, "Billing")
  enter(tab, "Minutes a call", "7.5")
  tab.click("Rename or remove")
  enter(tab, "Name", "Accounts")
  enter(tab, "People on the team", "12")

  tab.click("Put back")
  expect json.try_decode<Study>(tab.stored(:local, "study") else "")
    == Study(examples.swamped_billing()).after(:rename(5, "Accounts"))
}

test "hiring for a team doesn't make it the source of the hours that landed on it" {
  tab = with_more_faults()
  center(tab, "Billing")
  enter(tab, "People on the team", "13")
  shown = tab.texts(css(".ripples button"))
  expect shown[1] == "+22.3 h Billing 2 steps away" and shown[6] == "+4.4 h Complaints 3 steps away"
}

test "a name or a setting that was edited in the file isn't a what-if, and isn't put back" {
  baseline = json.encode(examples.swamped_billing())
  (was, now) = each((`"Billing"`, `"Accounts"`), ("Harbor", "Haven"), (`person":30`, `person":20`))
  plan = baseline.replace(was, now)
  tab = open_tab("/")
  tab.store(:local, "study", `{"plan":` + plan + `,"baseline":` + baseline + "}")
  tab.reload()
  expect plan != baseline and not tab.is_visible("Put back")

  enter(tab, "Minutes a call", "4")
  tab.click("Put back")
  expect tab.stored(:local, "study")
    == `{"plan":` + plan + `,"baseline":` + plan + `,"is_draft":false}`
}

fn cards(tab: BrowserTab) -> List<Text> { tab.texts(css(".ripples button")) }

test "with the target on, a what-if gives people too, and the CSV has the baseline" {
  tab = open_with_target()
  center(tab, "Fault menu")
  enter(tab, "Share to Self-served", "0")
  expect overall(tab) == ["+266.3 h", "+7.1 people"]
  expect cards(tab)[..2]
    == ["+187.4 h +5.7 people Tech support 1 step away", "+38.5 h +1.4 people Billing 2 steps away"]
  expect cards(tab).has("+19.2 h ±0 people Engineers 2 steps away")
  lines = csv_lines(tab)
  expect lines[0].ends_with(",Has,Target percent,Target seconds,Baseline hours,Baseline needs")
  expect lines[1].starts_with("Tech support,")
  expect lines[1].ends_with(",816.62,27.22,31.43,23.00,80,20,629.19,25.71")

  tab.click("Edit target…")
  enter(tab, "Hours at the phones, per person per week", "25")
  expect overall(tab) == ["+266.3 h", "+10.0 people"]
  tab.click("Put back")
  expect all_needs(tab) == "All teams need 136.0 people."
  expect tab.is_visible("80% within 20 s, in 1 period, at 25 h a week each")
}

test "a transfer's what-if has the same hours with the target on or off" {
  tab = open_with_target()
  enter(tab, "Share to Complaints", "20")
  shown = cards(tab)
  expect shown.has("+7.4 h ±0 people Billing changed here")
  expect shown.has("+117.2 h +4.3 people Complaints 1 step away")
  expect shown.has("+7.5 h +1.4 people Cancellations 2 steps away")

  hours = tab.texts(css(".ripples .shift:first-child"))
  switch_target(tab)
  expect tab.texts(css(".ripples .shift")) == hours
  expect csv_lines(tab)[0].ends_with(",Hours,Needs,Has")
}

test "teams that leave a trap or go into one gain and lose no people" {
  tab = open_tab("/")
  open_example(tab, "The City Hall runaround")
  switch_target(tab)
  center(tab, "Records")
  enter(tab, "Share to Resolved", "50")
  expect tab.texts(css(".dock .shift")) == List<Text>.filled(4, "Estimate is back")
  expect csv_lines(tab)[1].ends_with(",162.00,5.40,8.57,4.00,80,20,Trap,Trap")

  tab.click("Keep")
  enter(tab, "Share to Resolved", "0")
  expect tab.texts(css(".dock .shift")) == List<Text>.filled(4, "Estimate lost")
}

test "while a team stays trapped, the others' people are compared, and there's no total" {
  tab = open_tab("/")
  open_example(tab, "The City Hall runaround")
  switch_target(tab)
  enter(tab, "Minutes a call", "12")
  expect cards(tab) == ["+140.0 h +5.7 people Front desk changed here"]
  expect tab.count(css(".overall")) == 0
}

test "a team that's too large on either side of a what-if has its hours compared, and no people" {
  tab = open_with_target()
  center(tab, "Sales number")
  enter(tab, "New callers a week", "3000000")
  expect cards(tab)[0].ends_with(" h Too large to staff Sales 1 step away")
  expect overall(tab)[1..] == ["A team is too large to staff"]

  tab.click("Keep")
  enter(tab, "New callers a week", "1500")
  expect cards(tab)[0].ends_with(" h Estimate is back Sales 1 step away")
  expect overall(tab)[1..] == ["Estimate is back"]
  expect csv_lines(tab)[2].ends_with(",Too large to staff")
}

test "the baseline is staffed to the plan's target, even if a file gave it another" {
  baseline = json.encode(examples.swamped_billing())
  plan = baseline.replace(`"is_on":false`, `"is_on":true`)
  tab = open_tab("/")
  tab.store(:local, "study", `{"plan":` + plan + `,"baseline":` + baseline + "}")
  tab.reload()
  enter(tab, "People on the team", "12")
  expect tab.is_visible("No team's hours or people change.") and tab.count(css(".shift")) == 0
}
