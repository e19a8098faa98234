// The keys for Undo and Redo, in the centered step's number fields.
import random
import test_tabs { BrowserTab, css, open_tab }
import ../rules/random_plans { pick }
import ./browsing { center, centered, enter, figures, pinned, shares }

with test_tabs

test "Ctrl+Z takes back a share that was entered, and Tab doesn't enter it again" {
  tab = open_tab("/")
  enter(tab, "Share to Complaints", "85")
  for key in ["ctrl+z", "tab"] {
    tab.press(key)
    expect shares(tab) == "70.0 8.0 6.0 10.0 6.0" and pinned(tab) == []
    expect not tab.is_visible("Put back")
  }

  tab.press_in("Share to Complaints", "ctrl+shift+z")
  expect shares(tab) == "0.0 85.0 0.0 9.4 5.6" and pinned(tab) == ["Complaints"]
  expect tab.is_visible("Put back")
}

test "Ctrl+Z takes back a handling time without leaving its field" {
  tab = open_tab("/")
  enter(tab, "Minutes a call", "9")
  tab.press("ctrl+z")
  expect tab.is_focused("Minutes a call") and tab.value("Minutes a call") == "8"
  expect figures(tab)[2] == "348.6" and not tab.is_visible("Put back")
}

test "Ctrl+Z takes back only the typing that isn't saved yet" {
  tab = open_tab("/")
  enter(tab, "Minutes a call", "9")
  tab.type("Share to Complaints", "85")
  for key in ["ctrl+z", "tab"] { tab.press(key) }

  expect shares(tab) == "70.0 8.0 6.0 10.0 6.0" and pinned(tab) == []
  expect tab.value("Minutes a call") == "9" and figures(tab)[2] == "392.1"
}

test "typing after Enter goes back to the number that was entered, and Redo types it again" {
  tab = open_tab("/")
  enter(tab, "Minutes a call", "9")
  for key in ["5", "ctrl+z"] { tab.press(key) }

  expect tab.value("Minutes a call") == "9" and figures(tab)[2] == "392.1"
  tab.press("ctrl+shift+z")
  expect tab.value("Minutes a call") == "95" and figures(tab)[2] == "392.1"
  tab.press("tab")
  expect tab.texts(css(".changes li")) == ["Billing: 8 → 95 minutes"]
}

test "typing that has been rubbed out again doesn't keep Ctrl+Z from the plan" {
  tab = open_tab("/")
  enter(tab, "Share to Complaints", "20")
  for key in ["5", "backspace", "ctrl+z", "tab"] { tab.press(key) }

  expect shares(tab) == "70.0 8.0 6.0 10.0 6.0" and pinned(tab) == [] and tab.is_disabled("Undo")
}

test "Ctrl+Z in a form's field leaves the plan alone" {
  tab = open_tab("/")
  enter(tab, "Minutes a call", "9")
  tab.click("Enter counts…")
  tab.type("Resolved Call ends", "5")
  for _ in 0..2 { tab.press("ctrl+z") }

  expect tab.value("Resolved Call ends") == "" and figures(tab)[2] == "392.1"
}

// Between them, these steps have every kind of number field.
const steps: List<Text> = ["Billing", "Sales", "Main number"]

fn fields_of(step: Str) -> List<Text> {
  match step {
    "Billing" => ["Minutes a call", "Its percent of calls", "Its seconds", "Share to Complaints"]
    "Sales" => ["People on the team", "Share to Resolved", "Share to Billing"]
    else => ["New callers a week"]
  }
}

fn open_with_every_field(browser: Str) -> BrowserTab {
  tab = open_tab("/", browser: browser)

  // This moves the test to Chromium, whose fields have an Undo of their own, and keeps it quick.
  tab.set_reduced_motion(true)
  browsing.switch_target(tab)
  tab.click("Give it its own service target")
  tab.reload()
  center(tab, "Billing")
  tab
}

fn state(tab: BrowserTab) -> (Text?, Text, List<Text>, List<F64?>) {
  numbers = fields_of(centered(tab)).map(field => tab.value(field).to_float())
  (tab.stored(:local, "study"), centered(tab), pinned(tab), numbers)
}

type Move = enter | undo | redo | mistype | leave | center

test "in any number field, the keys do what the toolbar does, or else touch only unsaved typing" {
  set_time_limit(120s)
  var rng = random.new(u64(each(0..6)))
  (keys, toolbar) = (open_with_every_field("keys"), open_with_every_field("toolbar"))
  var field = "Minutes a call", mistyped = ""
  for _ in 0..24 {
    fields = fields_of(centered(keys))
    if not fields.has(field) or rng.chance(0.3) { field = pick(edit rng, fields) }
    number = "{1 + rng.below(98)}"
    match pick(edit rng, [Move.enter, :enter, :undo, :undo, :redo, :mistype, :leave, :center]) {
      :enter => for tab in [keys, toolbar] { enter(tab, field, number) }
      :undo => {
        keys.press_in(field, "ctrl+z")
        if toolbar.is_enabled("Undo") { toolbar.click("Undo") }
      }
      :redo => {
        keys.press_in(field, "ctrl+shift+z")
        if toolbar.is_enabled("Redo") {
          toolbar.click("Redo")
        } else if keys.value(field) == mistyped {
          keys.press("ctrl+z")
        }
      }
      :mistype => {
        mistyped = if rng.chance(0.3) { "x" } else { "0{number}" }
        keys.type(field, mistyped)
        if mistyped == "x" { keys.press("enter") }
        for key in ["ctrl+shift+z", "ctrl+z"] { keys.press(key) }
      }
      :leave => keys.press("tab")
      :center => {
        step = pick(edit rng, steps)
        for tab in [keys, toolbar] { center(tab, step) }
      }
    }

    expect state(keys) == state(toolbar) and keys.count(css("input:invalid")) == 0
  }
}
