import random
import test_tabs { BrowserTab, css, open_tab }
import ../rules/plan { Step }
import ../rules/random_plans { draw_plan, pick }
import ../rules/sketch { ending, exits, line, menu, plan_of }
import ../rules/study { Study }
import ../views/browsing { all_hours, center, figures, overall, pinned, shares }

with test_tabs

fn field(exit: Size) -> Text { ".counts label:nth-of-type({exit + 1}) input" }

fn type_counts(tab: BrowserTab, step: Str, typed: [Str]) {
  center(tab, step)
  tab.click("Enter counts…")
  for exit, text in typed { tab.type(css(field(exit)), text) }
}

fn save_counts(tab: BrowserTab, step: Str, typed: [Str]) {
  type_counts(tab, step, typed)
  tab.click("Save")
  expect tab.count(css("dialog")) == 0
}

fn in_fields(tab: BrowserTab) -> List<Text> {
  List.filled_by(tab.count(css(".counts input")), exit => tab.value(css(field(exit))))
}

fn total(tab: BrowserTab) -> Text { tab.texts(css(".counts output")).join("") }

fn shift_of(tab: BrowserTab, team: Str) -> Text? {
  at = try tab.texts(css(".ripples strong")).find_where(name => name == team)
  tab.texts(css(".ripples .shift"))[at]
}

fn calls(tab: BrowserTab) -> Text { tab.texts(css(".summary .note"))[1] }

test "a team's counts set its shares, overflows too, and one Undo takes them back" {
  tab = open_tab("/")
  type_counts(tab, "Billing", ["1300", "300"])
  expect total(tab) == "1,600"
  for exit, text in ["100", "200", "100"] { tab.type(css(field(exit + 2)), text) }
  expect total(tab) == "2,000"
  tab.click("Save")
  expect shares(tab) == "65.0 15.0 5.0 10.0 5.0"
  expect calls(tab) == "3,146 calls in all" and figures(tab)[2] == "356.6"
  expect overall(tab) == ["+75.6 h"] and shift_of(tab, "Complaints") == "+67.6 h"

  tab.click("Undo")
  expect shares(tab) == "70.0 8.0 6.0 10.0 6.0" and not tab.is_visible("Put back")
}

test "a menu's shares outlast a reload, and its counts don't" {
  tab = open_tab("/")
  save_counts(
    tab,
    "Fault menu",
    each(["4211", "1187", "409", "171"], ["42110", "11870", "4090", "1710"]),
  )
  for _ in 0..2 {
    center(tab, "Fault menu")
    expect shares(tab) == "70.4 19.9 6.8 2.9"
    expect overall(tab) == ["+28.4 h"] and shift_of(tab, "Tech support") == "+21.5 h"
    tab.click("Enter counts…")
    expect in_fields(tab) == ["", "", "", ""] and total(tab) == "0"
    tab.reload()
  }
}

test "counts move pinned shares and release that step's pins, until they're undone" {
  tab = open_tab("/")
  center(tab, "Sales")
  tab.click("Pin the share to Billing")
  center(tab, "Billing")
  for name in ["Resolved", "Main number"] { tab.click("Pin the share to {name}") }
  save_counts(tab, "Billing", ["2100", "240", "180", "330", "150"])
  expect shares(tab) == "70.0 8.0 6.0 11.0 5.0" and pinned(tab) == [] and overall(tab) == ["+4.6 h"]
  center(tab, "Sales")
  expect pinned(tab) == ["Billing"]

  tab.click("Undo")
  expect pinned(tab) == ["Resolved", "Main number"]
}

test "an empty field counts as 0, and its route stays" {
  tab = open_tab("/")
  save_counts(tab, "Complaints", ["270", "", "30"])
  expect shares(tab) == "90.0 0.0 10.0" and tab.value("Share to Billing") == "0.0"
  expect shift_of(tab, "Billing") == "−6.6 h"
}

test "counts that give the same shares start no what-if, and still release the pins" {
  tab = open_tab("/")
  center(tab, "Sales")
  tab.click("Pin the share to Billing")
  save_counts(tab, "Sales", ["78", "10", "12"])
  expect shares(tab) == "78.0 10.0 12.0" and pinned(tab) == []
  expect not tab.is_visible("Put back") and tab.is_disabled("Undo")
}

test "a line's count is its calls, and can be put back" {
  tab = open_tab("/")
  save_counts(tab, "Sales number", ["1800"])
  expect calls(tab) == "1,800 calls in all"
  expect overall(tab) == ["+41.3 h"] and shift_of(tab, "Sales") == "+30.9 h"
  tab.click("Put back")
  expect calls(tab) == "1,500 calls in all"
}

test "a new plan's counts start no what-if" {
  tab = open_tab("/")
  browsing.open_example(tab, "Start from scratch")
  save_counts(tab, "Main number", ["2500"])
  expect calls(tab) == "2,500 calls in all"
  expect tab.is_visible("Start comparing") and not tab.is_visible("Put back")
}

test "counts that can't be used are refused with their reason, and stay in the form" {
  set_time_limit(120s)
  invalid = "The count for Billing must be a whole number from 0 to 100,000,000."
  no_calls = "The counts total 0. Enter the calls for at least one route."
  (typed, sum, reason): ([Str; 3], Str, Str) = each(
    (["", "", ""], "0", no_calls),
    (["0", "0", "0"], "0", no_calls),
    (["5", "−1", "5"], "–", invalid),
    (["5", "-1", "5"], "–", invalid),
    (["5", "2.5", "5"], "–", invalid),
    (["5", "ten", "5"], "–", invalid),
    (["60000000", "40000000", "1"], "100,000,001", "The counts total more than 100,000,000."),
  )
  tab = open_tab("/")
  center(tab, "Sales")
  tab.click("Pin the share to Billing")
  type_counts(tab, "Sales", typed)
  tab.click("Save")
  expect tab.texts(css("dialog [role=alert]")) == [reason] and total(tab) == sum
  expect in_fields(tab).join("|") == typed.join("|")

  for exit in 0..3 { tab.type(css(field(exit)), "1") }
  expect tab.count(css("dialog [role=alert]")) == 0
  tab.click("Cancel")
  expect shares(tab) == "78.0 10.0 12.0" and pinned(tab) == ["Billing"] and tab.is_disabled("Undo")
}

test "an ending doesn't offer the form" {
  tab = open_tab("/")
  expect tab.is_visible("Enter counts…")
  center(tab, "Resolved")
  expect not tab.is_visible("Enter counts…")
}

test "a line that callers dial again has the total as its calls, and fewer new callers" {
  tab = open_tab("/")
  save_counts(tab, "Main number", ["13,000"])
  expect calls(tab) == "13,000 calls in all" and tab.value("New callers a week") == "12672"
}

// The line's first route leads straight back to it, and another line sends it all of its calls.
fn open_with_redials(from_other_line: Int) -> BrowserTab {
  redialed = Step { ..line(400, 1), name: "Redialed", exits: exits([(50, 0), (50, 1)]) }
  browsing.open_saved(Study(plan_of([redialed, ending(), line(from_other_line, 0)])))
}

test "one Undo takes back both a line's shares and its callers" {
  tab = open_with_redials(100)
  save_counts(tab, "Redialed", ["400", "1600"])
  expect shares(tab) == "20.0 80.0" and calls(tab) == "2,000 calls in all"
  expect tab.value("New callers a week") == "1500"
  tab.click("Undo")
  expect shares(tab) == "50.0 50.0" and tab.value("New callers a week") == "400"
  expect tab.is_disabled("Undo") and not tab.is_visible("Put back")
}

test "a line's counts are refused if it can't have their total" {
  set_time_limit(120s)
  (from_other_line, typed, reason): (Int, [Str; 2], Str) = each(
    (100, ["20", "80"], "already make 125 calls a week"),
    (100, ["150", ""], "the line would be in a trap"),
    (100, ["500000", "1"], "would round to 0%"),
    (0, ["1399", "1"], "The nearest is 1,000 calls."),
  )
  tab = open_with_redials(from_other_line)
  before = tab.stored(:local, "study")
  type_counts(tab, "Redialed", typed)
  tab.click("Save")
  expect tab.has_text(css("dialog [role=alert]"), reason) and tab.stored(:local, "study") == before
  expect in_fields(tab).join("|") == typed.join("|")
}

test "a form with many routes fits a phone, and its refusal comes into view" {
  set_time_limit(120s)
  steps = [
    line(100, 1),
    Step { ..menu(List.filled(20, (5, Size(2)))), name: "M".repeat(60) },
    Step { ..ending(), name: "W".repeat(60) },
  ]
  tab = browsing.open_saved(Study(plan_of(steps)))
  tab.resize(360, 700)
  type_counts(tab, "M".repeat(60), ["ten"])
  tab.press("enter")
  alert = tab.bounding_box(css("dialog [role=alert]"))
  expect 0.0 < alert.y and alert.y + alert.height <= 700.0
  expect not tab.overflows_horizontally(css("dialog"))
}

const billing_report = ["1300", "300", "100", "600", "100"]

fn notice(tab: BrowserTab) -> Text { tab.texts(css(".moved-lines")).join("") }

test "a report that's entered from the top down is told that it moved its line's calls" {
  tab = open_tab("/")
  save_counts(tab, "Main number", ["13000"])
  expect tab.value("New callers a week") == "12672" and notice(tab) == ""

  save_counts(tab, "Billing", billing_report)
  expect notice(tab) == "Main number's calls went from 13,000 to 13,525. Enter its counts last."
  center(tab, "Main number")
  expect tab.value("New callers a week") == "12672" and all_hours(tab) == "2,142.4 h"

  save_counts(tab, "Main number", ["13000"])
  expect tab.value("New callers a week") == "12178" and calls(tab) == "13,000 calls in all"
  expect all_hours(tab) == "2,067.1 h" and notice(tab) == ""
}

test "only a line's form says to enter its counts last" {
  step = each("Main number", "Main menu", "Billing")
  tab = open_tab("/")
  type_counts(tab, step, [])
  expect tab.has_text(css("dialog"), "Enter its counts last") == (step == "Main number")
}

// The list has the lines first, in the plan's order, and shows "Trap" for one that has no count.
fn listed_calls(tab: BrowserTab) -> List<Text> { tab.texts(css("nav .calls")) }

test "whatever counts are saved, the notice has just the other lines whose listed calls moved" {
  set_time_limit(120s)
  var rng = random.new(u64(each(0..20)))
  plan = draw_plan(edit rng)
  tab = browsing.open_saved(if rng.chance(0.3) { Study.draft(plan) } else { Study(plan) })
  for at, step in plan.steps {
    if step.exits is none { continue }
    (before, saved, old_notice) = (listed_calls(tab), tab.stored(:local, "study"), notice(tab))
    typed = plan.links_from(at).map(_ => pick(edit rng, ["0", "1", "40", "700", "9000"]))
    type_counts(tab, step.name, typed.map(text => text[..]))
    tab.click("Save")
    if tab.count(css("dialog")) > 0 { tab.click("Cancel") }
    if tab.stored(:local, "study") == saved {
      expect notice(tab) == old_notice
      continue
    }

    after = listed_calls(tab)
    var moves = List<Text>()
    for i, line in plan.positions_of(:line) {
      if line == at or before[i] == after[i] or [before[i], after[i]].has("Trap") { continue }
      moves.push("Step {line}'s calls went from {before[i]} to {after[i]}.")
    }

    expect tab.texts(css(".moved-lines .move")) == moves
    expect notice(tab).ends_with("counts last.") == not moves.is_empty()
  }
}

test "the notice leaves out the line that was counted, and goes at the next change or a reload" {
  tab = open_tab("/")
  save_counts(tab, "Sales number", ["1800"])
  center(tab, "Billing")
  tab.click("Pin the share to Resolved")
  expect notice(tab) == "Main number's calls went from 12,311 to 12,315. Enter its counts last."

  match each("Undo", "Keep", "Put back", "reload", "number", "other tab") {
    "reload" => tab.reload()
    "number" => browsing.enter(tab, "Minutes a call", "9")
    "other tab" => {
      browsing.enter(open_tab("/"), "Minutes a call", "9")
      test_tabs.wait(1s)
    }
    button => tab.click(button)
  }

  expect notice(tab) == ""
}

test "there's no notice for counts that move no line, or for a share that isn't a count" {
  tab = open_tab("/")
  save_counts(tab, "Fault menu", ["680", "200", "70", "50"])
  expect shares(tab) == "68.0 20.0 7.0 5.0" and listed_calls(tab)[0] == "12,311"
  expect notice(tab) == ""

  center(tab, "Billing")
  browsing.enter(tab, "Share to Main number", "25")
  expect listed_calls(tab)[0] != "12,311" and notice(tab) == ""
}

// Each line gets an equal part of the calls that the menu sends back.
fn with_lines_that_are_redialed(lines: Int) -> Study {
  var steps: List<Step> = [menu(List.filled_by(lines, i => (1, Size(i + 2))) + [(100 - lines, 1)])]
  steps.push(ending())
  for i in 0..lines { steps.push(Step { ..line(1000, 0), name: "Line {i}" }) }

  Study(plan_of(steps))
}

test "the notice is in view on a phone or a laptop, even with the most lines" {
  set_time_limit(120s)
  (width, height) = each((390, 800), (1440, 900))
  has_most_lines = each(false, true)
  tab = if has_most_lines {
    browsing.open_saved(with_lines_that_are_redialed(78))
  } else {
    open_tab("/")
  }

  tab.resize(width, height)
  if has_most_lines {
    type_counts(tab, "Menu", [])
    tab.type(css(field(78)), "100,000,000")
    tab.click("Save")
  } else {
    save_counts(tab, "Billing", billing_report)
  }

  expect tab.count(css(".moved-lines .move")) == if has_most_lines { 78 } else { 1 }
  box = tab.bounding_box(css(".moved-lines"))
  expect 0.0 <= box.y and box.y + box.height <= F64(height)
  expect not tab.overflows_horizontally(css("html"))
}

test "Redo doesn't bring the notice back, and a reload keeps the shares without their pins" {
  set_time_limit(120s)
  tab = open_tab("/")
  tab.resize(1440, 900)
  save_counts(tab, "Sales number", ["1800"])
  expect notice(tab).starts_with("Main number's calls")
  for button in ["Undo", "Redo"] { tab.click(button) }

  expect listed_calls(tab)[0] == "12,315" and overall(tab) == ["+41.3 h"] and notice(tab) == ""

  center(tab, "Billing")
  browsing.enter(tab, "Share to Complaints", "20")
  expect pinned(tab) == ["Complaints"]
  tab.reload()
  center(tab, "Billing")
  expect shares(tab) == "58.9 20.0 5.1 10.0 6.0" and pinned(tab) == [] and tab.is_disabled("Undo")
  browsing.enter(tab, "Share to Resolved", "60")
  expect shares(tab) == "60 19.1 4.9 10.0 6.0"
}
