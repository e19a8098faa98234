import json
import test_tabs { BrowserTab, css, open_tab }
import ../rules/examples
import ./browsing { center, enter }

with test_tabs

// Half as many callers hear the outage message.
fn with_more_faults() -> BrowserTab {
  tab = open_tab("/")
  center(tab, "Fault menu")
  enter(tab, "Share to Tech support", "84")
  tab
}

test "one share shows the hours that land on teams several steps away" {
  tab = with_more_faults()
  expect tab.texts(css(".ripples strong")) == [
    "Tech support", "Billing", "Sales", "Engineers", "Moving home", "Cancellations", "Complaints",
  ]
  expect tab.texts(css(".ripples .shift"))
    == ["+134.6 h", "+22.3 h", "−2.4 h", "+13.3 h", "−2.3 h", "−2.6 h", "+4.4 h"]
  expect tab.texts(css(".ripples small")).map(text => text.first_bytes(1)).join("") == "1222333"
  expect tab.texts(css(".overall .shift")) == ["+167.2 h"]
  expect tab.texts(css("nav .shift"))[..2] == ["+22.3 h", "+134.6 h"]
}

test "the changes are listed with what they were before" {
  tab = with_more_faults()
  center(tab, "Sales")
  enter(tab, "Minutes a call", "7.5")
  center(tab, "Main number")
  enter(tab, "New callers a week", "15000")
  expect tab.texts(css(".changes li")) == [
    "Main number: 12,000 → 15,000 callers",
    "Fault menu: Tech support 68% → 84%, Self-served 22% → 11%, Main menu 7% → 3.5%, Hung up 3% → 1.5%",
    "Sales: 7 → 7.5 minutes",
  ]
}

test "putting back restores the numbers, and can be undone" {
  tab = with_more_faults()
  tab.click("Put back")
  expect tab.texts(css("nav .total b")) == ["1,984.6 h"] and tab.count(css(".shift")) == 0
  tab.click("Undo")
  expect tab.texts(css(".overall .shift")) == ["+167.2 h"]
}

test "after keeping a change, the next one is compared with it" {
  tab = with_more_faults()
  tab.click("Keep")
  expect tab.texts(css("nav .total b")) == ["2,151.8 h"] and tab.count(css(".shift")) == 0
  enter(tab, "Share to Tech support", "68")
  expect tab.texts(css(".overall .shift")) == ["−167.2 h"]
}

test "putting back undoes every kind of number, even a dragged one, and keeps a new name" {
  tab = with_more_faults()
  for percent in ["5", "0.1"] { tab.type("Slide the share to Hung up", percent) }
  center(tab, "Main number")
  enter(tab, "New callers a week", "15000")
  center(tab, "Billing")
  enter(tab, "Minutes a call", "7.5")
  tab.click("Rename or remove")
  enter(tab, "Name", "Accounts")
  enter(tab, "People on the team", "12")

  tab.click("Put back")
  expect json.try_decode<Study>(tab.stored(:local, "study") else "")
    == Study(examples.swamped_billing()).after(:rename(5, "Accounts"))
}

test "hiring for a team doesn't make it the source of the hours that landed on it" {
  tab = with_more_faults()
  center(tab, "Billing")
  enter(tab, "People on the team", "13")
  shown = tab.texts(css(".ripples button"))
  expect shown[1] == "+22.3 h Billing 2 steps away" and shown[6] == "+4.4 h Complaints 3 steps away"
}

test "a name or a setting that was edited in the file isn't a what-if, and isn't put back" {
  baseline = json.encode(examples.swamped_billing())
  (was, now) = each((`"Billing"`, `"Accounts"`), ("Harbor", "Haven"), (`person":30`, `person":20`))
  plan = baseline.replace(was, now)
  tab = open_tab("/")
  tab.store(:local, "study", `{"plan":` + plan + `,"baseline":` + baseline + "}")
  tab.reload()
  expect plan != baseline and not tab.is_visible("Put back")

  enter(tab, "Minutes a call", "4")
  tab.click("Put back")
  expect tab.stored(:local, "study")
    == `{"plan":` + plan + `,"baseline":` + plan + `,"is_draft":false}`
}
