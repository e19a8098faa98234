import json
import test_tabs { BrowserTab, css, open_tab, wait }
import ./rules/plan { Step }
import ./rules/sketch { ending, line, plan_of }
import ./rules/study { Study }
import ./views/browsing { centered, enter, figures, overall, team_hours }
import ./rules/examples

with test_tabs

test "a what-if outlasts a reload, and the page opens on the team that's shortest of people" {
  tab = open_tab("/")
  browsing.center(tab, "Sales")
  enter(tab, "Minutes a call", "14")
  tab.reload()
  expect centered(tab) == "Sales" and overall(tab) == ["+352.7 h"]
}

test "two tabs build on each other's changes, and neither can undo the other's" {
  (first, second) = (open_tab("/"), open_tab("/"))
  enter(first, "Minutes a call", "4")
  wait(1s)
  first.click("Add a route")
  enter(second, "People on the team", "5")
  wait(1s)
  expect first.count(css("dialog")) == 0 and first.is_disabled("Undo")
  expect first.is_visible("0.8 people short") and second.is_visible("0.8 people short")
}

test "a tab that slept through another's save doesn't replace it with its own old plan" {
  tab = open_tab("/")
  tab.store(:local, "study", json.encode(Study(examples.runaround())), is_heard: false)
  enter(tab, "Minutes a call", "4")
  tab.reload()
  expect team_hours(tab) == ["140.0 h", "Trap", "Trap", "Trap"]
}

type Edit =
  | number
  | drag
  | counts
  | new_step
  | removed_step
  | removed_route
  | example
  | target
  | button(Text)

fn make(tab: BrowserTab, change: Edit) {
  match change {
    :number => enter(tab, "Minutes a call", "1")
    :drag => tab.type("Slide the share to Resolved", "1")
    :counts => {
      tab.click("Enter counts…")
      enter(tab, "Resolved Call ends", "1")
    }
    :new_step => {
      tab.click("Add a step")
      enter(tab, "Name", "Refunds")
    }
    :removed_step => {
      for button in ["Rename or remove", "Remove step…"] { tab.click(button) }
      tab.type("Send those calls to", "Resolved")
      tab.click("Remove")
    }
    :removed_route => for button in ["Edit the route to Resolved", "Remove route"] {
      tab.click(button)
    }
    :example => browsing.open_example(tab, "Start from scratch")
    :target => browsing.switch_target(tab)
    :button(label) => tab.click(label)
  }
}

test "no edit replaces a save that its tab hasn't seen, and the tab catches up" {
  set_time_limit(120s)
  change: Edit = each(
    :number,
    :drag,
    :counts,
    :new_step,
    :removed_step,
    :removed_route,
    :example,
    :target,
    :button("Keep"),
    :button("Put back"),
    :button("Undo"),
    :button("Redo"),
  )
  tab = open_tab("/")
  tab.type("Slide the share to Resolved", "50")
  if change == :removed_route { tab.click("Keep") }
  if change == :button("Redo") { tab.click("Undo") }

  newer = json.encode(Study(examples.runaround()))
  tab.store(:local, "study", newer, is_heard: false)
  make(tab, change)
  expect tab.stored(:local, "study") == newer
  expect tab.is_visible("City Hall") and tab.has_text(css(".alert"), "changed in another tab")
  expect tab.is_disabled("Undo") and tab.is_disabled("Redo")

  browsing.center(tab, "Front desk")
  enter(tab, "Minutes a call", "3")
  expect figures(tab)[2] == "70.0" and tab.count(css(".alert")) == 0
}

test "a saved plan whose shares don't total 100% isn't used" {
  tab = open_tab("/")
  enter(tab, "Minutes a call", "4")
  text = tab.stored(:local, "study") else panic("the change was saved")
  tab.store(:local, "study", text.replace("[880,120]", "[880,121]"))
  tab.reload()
  expect tab.has_text(css(".alert"), "couldn't be read") and figures(tab)[2] == "348.6"

  enter(tab, "Minutes a call", "4")
  expect figures(tab)[2] == "174.3" and tab.stored_keys(:local) == ["study", "study.unread"]
}

test "the page goes on working when the browser has no room to save" {
  tab = open_tab("/")
  tab.set_storage_full(true)
  enter(tab, "Minutes a call", "4")
  expect figures(tab)[2] == "174.3"
  enter(tab, "People on the team", "5")
  expect tab.is_visible("0.8 people short") and tab.screen().contains("couldn't be saved")

  tab.set_storage_full(false)
  enter(tab, "People on the team", "4")
  tab.reload()
  expect tab.is_visible("1.8 people short")
}

test "the tab's plan is kept when the browser's copy can't be updated, or has been wiped" {
  tab = open_tab("/")
  browsing.open_example(tab, "The City Hall runaround")
  match each("full", "wiped", "damaged") {
    "full" => tab.set_storage_full(true)
    "wiped" => tab.store(:local, "study", none, is_heard: false)
    else => tab.store(:local, "study", "junk", is_heard: false)
  }

  enter(tab, "Minutes a call", "3")
  enter(tab, "People on the team", "2")
  expect centered(tab) == "Front desk" and tab.is_visible("0.3 people short")
  expect tab.stored(:local, "study")?.contains("City Hall") == true
}

test "one Enter in a tab that slept isn't dropped once and then made on the newer plan" {
  tab = open_tab("/")
  newer = json.encode(Study(examples.swamped_billing()).after(:rename(0, "Front door")))
  tab.store(:local, "study", newer, is_heard: false)
  enter(tab, "Share to Resolved", "50")
  expect tab.stored(:local, "study") == newer and tab.has_text(css(".alert"), "another tab")
  expect tab.value("Share to Resolved") == "70.0" and browsing.pinned(tab) == []
}

test "a click that wakes a tab opens no form for a step or a route that the newer plan lacks" {
  // Billing is the sixth step, and this route is its fifth.
  (button, steps): (Str, List<Step>) = each(
    ("Rename or remove", [ending()]),
    ("Enter counts…", [ending()]),
    ("Add a route", [ending()]),
    ("Add a route", List.filled(6, ending())),
    ("Edit the route to Hung up", [ending()]),
    ("Edit the route to Hung up", List.filled(6, line(1, 0))),
  )
  tab = open_tab("/")
  newer = json.encode(Study(plan_of(steps)))
  tab.store(:local, "study", newer, is_heard: false)
  tab.type("Minutes a call", "9")
  tab.click(button)
  expect tab.count(css("dialog")) == 0 and tab.has_text(css(".alert"), "changed in another tab")
  expect tab.stored(:local, "study") == newer
}
