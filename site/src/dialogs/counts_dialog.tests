import test_tabs { BrowserTab, css, open_tab }
import ../rules/plan { Step }
import ../rules/sketch { ending, exits, line, menu, plan_of }
import ../rules/study { Study }
import ../views/browsing {
  calls_in_all, center, count_field, figures, overall, pinned, save_counts, shares, type_counts,
}

with test_tabs

fn in_fields(tab: BrowserTab) -> List<Text> {
  List.filled_by(tab.count(css(".counts input")), exit => tab.value(css(count_field(exit))))
}

fn total(tab: BrowserTab) -> Text { tab.texts(css(".counts output")).join("") }

fn delta_of(tab: BrowserTab, team: Str) -> Text? {
  at = try tab.texts(css(".ripples strong")).find_where(name => name == team)
  tab.texts(css(".ripples .shift"))[at]
}

test "a team's counts set its shares, overflows too, and one Undo takes them back" {
  tab = open_tab("/")
  type_counts(tab, "Billing", ["1300", "300"])
  expect total(tab) == "1,600"
  for exit, text in ["100", "200", "100"] { tab.type(css(count_field(exit + 2)), text) }
  expect total(tab) == "2,000"
  tab.click("Save")
  expect shares(tab) == "65.0 15.0 5.0 10.0 5.0"
  expect calls_in_all(tab) == "3,146 calls in all" and figures(tab)[2] == "356.6"
  expect overall(tab) == ["+75.6 h"] and delta_of(tab, "Complaints") == "+67.6 h"

  tab.click("Undo")
  expect shares(tab) == "70.0 8.0 6.0 10.0 6.0" and not tab.is_visible("Put back")
}

test "a menu's shares outlast a reload, and its counts don't" {
  tab = open_tab("/")
  save_counts(
    tab,
    "Fault menu",
    each(["4211", "1187", "409", "171"], ["42110", "11870", "4090", "1710"]),
  )
  for _ in 0..2 {
    center(tab, "Fault menu")
    expect shares(tab) == "70.4 19.9 6.8 2.9"
    expect overall(tab) == ["+28.4 h"] and delta_of(tab, "Tech support") == "+21.5 h"
    tab.click("Enter counts…")
    expect in_fields(tab) == ["", "", "", ""] and total(tab) == "0"
    tab.reload()
  }
}

test "counts move pinned shares and release that step's pins, until they're undone" {
  tab = open_tab("/")
  center(tab, "Sales")
  tab.click("Pin the share to Billing")
  center(tab, "Billing")
  for name in ["Resolved", "Main number"] { tab.click("Pin the share to {name}") }
  save_counts(tab, "Billing", ["2100", "240", "180", "330", "150"])
  expect shares(tab) == "70.0 8.0 6.0 11.0 5.0" and pinned(tab) == [] and overall(tab) == ["+4.6 h"]
  center(tab, "Sales")
  expect pinned(tab) == ["Billing"]

  tab.click("Undo")
  expect pinned(tab) == ["Resolved", "Main number"]
}

test "an empty field counts as 0, and its route stays" {
  tab = open_tab("/")
  save_counts(tab, "Complaints", ["270", "", "30"])
  expect shares(tab) == "90.0 0.0 10.0" and tab.value("Share to Billing") == "0.0"
  expect delta_of(tab, "Billing") == "−6.6 h"
}

test "counts that give the same shares start no what-if, and still release the pins" {
  tab = open_tab("/")
  center(tab, "Sales")
  tab.click("Pin the share to Billing")
  save_counts(tab, "Sales", ["78", "10", "12"])
  expect shares(tab) == "78.0 10.0 12.0" and pinned(tab) == []
  expect not tab.is_visible("Put back") and tab.is_disabled("Undo")
}

test "a line's count is its calls, and can be put back" {
  tab = open_tab("/")
  save_counts(tab, "Sales number", ["1800"])
  expect calls_in_all(tab) == "1,800 calls in all"
  expect overall(tab) == ["+41.3 h"] and delta_of(tab, "Sales") == "+30.9 h"
  tab.click("Put back")
  expect calls_in_all(tab) == "1,500 calls in all"
}

test "a new plan's counts start no what-if" {
  tab = open_tab("/")
  browsing.open_example(tab, "Start from scratch")
  save_counts(tab, "Main number", ["2500"])
  expect calls_in_all(tab) == "2,500 calls in all"
  expect tab.is_visible("Start comparing") and not tab.is_visible("Put back")
}

test "counts that can't be used are refused with their reason, and stay in the form" {
  set_time_limit(120s)
  invalid = "The count for Billing must be a whole number from 0 to 100,000,000."
  no_calls = "The counts total 0. Enter the calls for at least one route."
  (typed, sum, reason): ([Str; 3], Str, Str) = each(
    (["", "", ""], "0", no_calls),
    (["0", "0", "0"], "0", no_calls),
    (["5", "−1", "5"], "–", invalid),
    (["5", "-1", "5"], "–", invalid),
    (["5", "2.5", "5"], "–", invalid),
    (["5", "ten", "5"], "–", invalid),
    (["60000000", "40000000", "1"], "100,000,001", "The counts total more than 100,000,000."),
  )
  tab = open_tab("/")
  center(tab, "Sales")
  tab.click("Pin the share to Billing")
  type_counts(tab, "Sales", typed)
  tab.click("Save")
  expect tab.texts(css("dialog [role=alert]")) == [reason] and total(tab) == sum
  expect in_fields(tab).join("|") == typed.join("|")

  for exit in 0..3 { tab.type(css(count_field(exit)), "1") }
  expect tab.count(css("dialog [role=alert]")) == 0
  tab.click("Cancel")
  expect shares(tab) == "78.0 10.0 12.0" and pinned(tab) == ["Billing"] and tab.is_disabled("Undo")
}

test "an ending doesn't offer the form" {
  tab = open_tab("/")
  expect tab.is_visible("Enter counts…")
  center(tab, "Resolved")
  expect not tab.is_visible("Enter counts…")
}

test "a line that callers dial again has the total as its calls, and fewer new callers" {
  tab = open_tab("/")
  save_counts(tab, "Main number", ["13,000"])
  expect calls_in_all(tab) == "13,000 calls in all" and tab.value("New callers a week") == "12672"
}

// The line's first route leads straight back to it, and another line sends it all of its calls.
fn open_with_redials(from_other_line: Int) -> BrowserTab {
  redialed = Step { ..line(400, 1), name: "Redialed", exits: exits([(50, 0), (50, 1)]) }
  browsing.open_saved(Study(plan_of([redialed, ending(), line(from_other_line, 0)])))
}

test "one Undo takes back both a line's shares and its callers" {
  tab = open_with_redials(100)
  save_counts(tab, "Redialed", ["400", "1600"])
  expect shares(tab) == "20.0 80.0" and calls_in_all(tab) == "2,000 calls in all"
  expect tab.value("New callers a week") == "1500"
  tab.click("Undo")
  expect shares(tab) == "50.0 50.0" and tab.value("New callers a week") == "400"
  expect tab.is_disabled("Undo") and not tab.is_visible("Put back")
}

test "a line's counts are refused if it can't have their total" {
  set_time_limit(120s)
  (from_other_line, typed, reason): (Int, [Str; 2], Str) = each(
    (100, ["20", "80"], "already make 125 calls a week"),
    (100, ["150", ""], "the line would be in a trap"),
    (100, ["500000", "1"], "would round to 0%"),
    (0, ["1399", "1"], "The nearest is 1,000 calls."),
  )
  tab = open_with_redials(from_other_line)
  before = tab.stored(:local, "study")
  type_counts(tab, "Redialed", typed)
  tab.click("Save")
  expect tab.has_text(css("dialog [role=alert]"), reason) and tab.stored(:local, "study") == before
  expect in_fields(tab).join("|") == typed.join("|")
}

test "a form with many routes fits a phone, and its refusal comes into view" {
  set_time_limit(120s)
  steps = [
    line(100, 1),
    Step { ..menu(List.filled(20, (5, Size(2)))), name: "M".repeat(60) },
    Step { ..ending(), name: "W".repeat(60) },
  ]
  tab = browsing.open_saved(Study(plan_of(steps)))
  tab.resize(360, 700)
  type_counts(tab, "M".repeat(60), ["ten"])
  tab.press("enter")
  alert = tab.bounding_box(css("dialog [role=alert]"))
  expect 0.0 < alert.y and alert.y + alert.height <= 700.0
  expect not tab.overflows_horizontally(css("dialog"))
}

test "only a line's form says to enter its counts last" {
  step = each("Main number", "Main menu", "Billing")
  tab = open_tab("/")
  type_counts(tab, step, [])
  expect tab.has_text(css("dialog"), "Enter its counts last") == (step == "Main number")
}
