import random
import test_tabs { BrowserTab, css, open_tab }
import ../rules/plan { Step }
import ../rules/random_plans { draw_plan, pick }
import ../rules/sketch { ending, line, menu, plan_of }
import ../rules/study { Study }
import ./browsing {
  all_hours, calls_in_all, center, count_field, overall, pinned, save_counts, shares, type_counts,
}

with test_tabs

const billing_report = ["1300", "300", "100", "600", "100"]

fn notice(tab: BrowserTab) -> Text { tab.texts(css(".moved-lines")).join("") }

test "a report that's entered from the top down is told that it moved its line's calls" {
  tab = open_tab("/")
  save_counts(tab, "Main number", ["13000"])
  expect tab.value("New callers a week") == "12672" and notice(tab) == ""

  save_counts(tab, "Billing", billing_report)
  expect notice(tab) == "Main number's calls went from 13,000 to 13,525. Enter its counts last."
  center(tab, "Main number")
  expect tab.value("New callers a week") == "12672" and all_hours(tab) == "2,142.4 h"

  save_counts(tab, "Main number", ["13000"])
  expect tab.value("New callers a week") == "12178" and calls_in_all(tab) == "13,000 calls in all"
  expect all_hours(tab) == "2,067.1 h" and notice(tab) == ""
}

// The list has the lines first, in the plan's order, and shows "Trap" for one that has no count.
fn listed_calls(tab: BrowserTab) -> List<Text> { tab.texts(css("nav .calls")) }

test "whatever counts are saved, the notice has just the other lines whose listed calls moved" {
  set_time_limit(120s)
  var rng = random.new(u64(each(0..20)))
  plan = draw_plan(edit rng)
  tab = browsing.open_saved(if rng.chance(0.3) { Study.draft(plan) } else { Study(plan) })
  for at, step in plan.steps {
    if step.exits is none { continue }
    (before, saved, old_notice) = (listed_calls(tab), tab.stored(:local, "study"), notice(tab))
    typed = plan.links_from(at).map(_ => pick(edit rng, ["0", "1", "40", "700", "9000"]))
    type_counts(tab, step.name, typed.map(text => text[..]))
    tab.click("Save")
    if tab.count(css("dialog")) > 0 { tab.click("Cancel") }
    if tab.stored(:local, "study") == saved {
      expect notice(tab) == old_notice
      continue
    }

    after = listed_calls(tab)
    var moves = List<Text>()
    for i, line in plan.positions_of(:line) {
      if line == at or before[i] == after[i] or [before[i], after[i]].has("Trap") { continue }
      moves.push("Step {line}'s calls went from {before[i]} to {after[i]}.")
    }

    expect tab.texts(css(".moved-lines .move")) == moves
    expect notice(tab).ends_with("counts last.") == not moves.is_empty()
  }
}

test "the notice leaves out the line that was counted, and goes at the next change or a reload" {
  tab = open_tab("/")
  save_counts(tab, "Sales number", ["1800"])
  center(tab, "Billing")
  tab.click("Pin the share to Resolved")
  expect notice(tab) == "Main number's calls went from 12,311 to 12,315. Enter its counts last."

  match each("Undo", "Keep", "Put back", "reload", "number", "other tab") {
    "reload" => tab.reload()
    "number" => browsing.enter(tab, "Minutes a call", "9")
    "other tab" => {
      browsing.enter(open_tab("/"), "Minutes a call", "9")
      test_tabs.wait(1s)
    }
    button => tab.click(button)
  }

  expect notice(tab) == ""
}

test "there's no notice for counts that move no line, or for a share that isn't a count" {
  tab = open_tab("/")
  save_counts(tab, "Fault menu", ["680", "200", "70", "50"])
  expect shares(tab) == "68.0 20.0 7.0 5.0" and listed_calls(tab)[0] == "12,311"
  expect notice(tab) == ""

  center(tab, "Billing")
  browsing.enter(tab, "Share to Main number", "25")
  expect listed_calls(tab)[0] != "12,311" and notice(tab) == ""
}

// Each line gets an equal part of the calls that the menu sends back.
fn with_lines_that_are_redialed(lines: Int) -> Study {
  var steps: List<Step> = [menu(List.filled_by(lines, i => (1, Size(i + 2))) + [(100 - lines, 1)])]
  steps.push(ending())
  for i in 0..lines { steps.push(Step { ..line(1000, 0), name: "Line {i}" }) }

  Study(plan_of(steps))
}

test "the notice is in view on a phone or a laptop, even with the most lines" {
  set_time_limit(120s)
  (width, height) = each((390, 800), (1440, 900))
  has_most_lines = each(false, true)
  tab = if has_most_lines {
    browsing.open_saved(with_lines_that_are_redialed(78))
  } else {
    open_tab("/")
  }

  tab.resize(width, height)
  if has_most_lines {
    type_counts(tab, "Menu", [])
    tab.type(css(count_field(78)), "100,000,000")
    tab.click("Save")
  } else {
    save_counts(tab, "Billing", billing_report)
  }

  expect tab.count(css(".moved-lines .move")) == if has_most_lines { 78 } else { 1 }
  box = tab.bounding_box(css(".moved-lines"))
  expect 0.0 <= box.y and box.y + box.height <= F64(height)
  expect not tab.overflows_horizontally(css("html"))
}

test "Redo doesn't bring the notice back, and a reload keeps the shares without their pins" {
  set_time_limit(120s)
  tab = open_tab("/")
  tab.resize(1440, 900)
  save_counts(tab, "Sales number", ["1800"])
  expect notice(tab).starts_with("Main number's calls")
  for button in ["Undo", "Redo"] { tab.click(button) }

  expect listed_calls(tab)[0] == "12,315" and overall(tab) == ["+41.3 h"] and notice(tab) == ""

  center(tab, "Billing")
  browsing.enter(tab, "Share to Complaints", "20")
  expect pinned(tab) == ["Complaints"]
  tab.reload()
  center(tab, "Billing")
  expect shares(tab) == "58.9 20.0 5.1 10.0 6.0" and pinned(tab) == [] and tab.is_disabled("Undo")
  browsing.enter(tab, "Share to Resolved", "60")
  expect shares(tab) == "60 19.1 4.9 10.0 6.0"
}
