import random
import test_tabs { BrowserTab, css, open_tab, role }
import ./rules/random_plans { pick }
import ./views/browsing {
  all_hours, center, centered, changes, enter, figures, pinned, press, shares, team_hours,
}

with test_tabs

// The keys for Undo and Redo, in the centered step's number fields.

test "Ctrl+Z takes back a share that was entered, and Tab doesn't enter it again" {
  tab = open_tab("/")
  enter(tab, "Share to Complaints", "85")
  for key in ["ctrl+z", "tab"] {
    tab.press(key)
    expect shares(tab) == "70.0 8.0 6.0 10.0 6.0" and pinned(tab) == []
    expect not tab.is_visible("Put back")
  }

  tab.press_in("Share to Complaints", "ctrl+shift+z")
  expect shares(tab) == "0.0 85.0 0.0 9.4 5.6" and pinned(tab) == ["Complaints"]
  expect tab.is_visible("Put back")
}

test "Ctrl+Z takes back a handling time without leaving its field" {
  tab = open_tab("/")
  enter(tab, "Minutes a call", "9")
  tab.press("ctrl+z")
  expect tab.is_focused("Minutes a call") and tab.value("Minutes a call") == "8"
  expect figures(tab)[2] == "348.6" and not tab.is_visible("Put back")
}

test "Ctrl+Z takes back only the typing that isn't saved yet" {
  tab = open_tab("/")
  enter(tab, "Minutes a call", "9")
  tab.type("Share to Complaints", "85")
  for key in ["ctrl+z", "tab"] { tab.press(key) }

  expect shares(tab) == "70.0 8.0 6.0 10.0 6.0" and pinned(tab) == []
  expect tab.value("Minutes a call") == "9" and figures(tab)[2] == "392.1"
}

test "typing after Enter goes back to the number that was entered, and Redo types it again" {
  tab = open_tab("/")
  enter(tab, "Minutes a call", "9")
  for key in ["5", "ctrl+z"] { tab.press(key) }

  expect tab.value("Minutes a call") == "9" and figures(tab)[2] == "392.1"
  tab.press("ctrl+shift+z")
  expect tab.value("Minutes a call") == "95" and figures(tab)[2] == "392.1"
  tab.press("tab")
  expect changes(tab) == ["Billing: 8 → 95 minutes"]
}

test "typing that has been rubbed out again doesn't keep Ctrl+Z from the plan" {
  tab = open_tab("/")
  enter(tab, "Share to Complaints", "20")
  for key in ["5", "backspace", "ctrl+z", "tab"] { tab.press(key) }

  expect shares(tab) == "70.0 8.0 6.0 10.0 6.0" and pinned(tab) == [] and tab.is_disabled("Undo")
}

test "Ctrl+Z in a form's field leaves the plan alone" {
  tab = open_tab("/")
  enter(tab, "Minutes a call", "9")
  tab.click("Enter counts…")
  tab.type("Resolved Call ends", "5")
  for _ in 0..2 { tab.press("ctrl+z") }

  expect tab.value("Resolved Call ends") == "" and figures(tab)[2] == "392.1"
}

// Between them, these steps have every kind of number field.
const steps: List<Text> = ["Billing", "Sales", "Main number"]

fn fields_of(step: Str) -> List<Text> {
  match step {
    "Billing" => ["Minutes a call", "Its percent of calls", "Its seconds", "Share to Complaints"]
    "Sales" => ["People on the team", "Share to Resolved", "Share to Billing"]
    else => ["New callers a week"]
  }
}

fn open_with_every_field(browser: Str) -> BrowserTab {
  tab = open_tab("/", browser: browser)

  // This moves the test to Chromium, whose fields have an Undo of their own, and keeps it quick.
  tab.set_reduced_motion(true)
  browsing.switch_target(tab)
  tab.click("Give it its own service target")
  tab.reload()
  center(tab, "Billing")
  tab
}

fn state(tab: BrowserTab) -> (Text?, Text, List<Text>, List<F64?>) {
  numbers = fields_of(centered(tab)).map(field => tab.value(field).to_float())
  (tab.stored(:local, "study"), centered(tab), pinned(tab), numbers)
}

type Move = enter | undo | redo | mistype | leave | center

test "in any number field, the keys do what the toolbar does, or else touch only unsaved typing" {
  set_time_limit(120s)
  var rng = random.new(u64(each(0..6)))
  (keys, toolbar) = (open_with_every_field("keys"), open_with_every_field("toolbar"))
  var field = "Minutes a call", mistyped = ""
  for _ in 0..24 {
    fields = fields_of(centered(keys))
    if not fields.has(field) or rng.chance(0.3) { field = pick(edit rng, fields) }
    number = "{1 + rng.below(98)}"
    match pick(edit rng, [Move.enter, :enter, :undo, :undo, :redo, :mistype, :leave, :center]) {
      :enter => for tab in [keys, toolbar] { enter(tab, field, number) }
      :undo => {
        keys.press_in(field, "ctrl+z")
        if toolbar.is_enabled("Undo") { toolbar.click("Undo") }
      }
      :redo => {
        keys.press_in(field, "ctrl+shift+z")
        if toolbar.is_enabled("Redo") {
          toolbar.click("Redo")
        } else if keys.value(field) == mistyped {
          keys.press("ctrl+z")
        }
      }
      :mistype => {
        mistyped = if rng.chance(0.3) { "x" } else { "0{number}" }
        keys.type(field, mistyped)
        if mistyped == "x" { keys.press("enter") }
        for key in ["ctrl+shift+z", "ctrl+z"] { keys.press(key) }
      }
      :leave => keys.press("tab")
      :center => {
        step = pick(edit rng, steps)
        for tab in [keys, toolbar] { center(tab, step) }
      }
    }

    expect state(keys) == state(toolbar) and keys.count(css("input:invalid")) == 0
  }
}

// A click or a tap straight after a number is typed, without Enter.

test "an entry that's left for another step goes to the step that it was typed in" {
  tab = open_tab("/")
  tab.type("Minutes a call", "4")
  center(tab, "Sales")
  expect team_hours(tab)[..3] == ["174.3 h", "629.2 h", "352.7 h"]
}

test "one click on Keep or Put back ends the what-if, with the number that was just typed" {
  set_time_limit(120s)
  (button, billing, sales, total) = each(
    ("Keep", "392.1 h", "453.4 h", "2,129.0 h"),
    ("Put back", "348.6 h", "352.7 h", "1,984.6 h"),
  )
  tab = open_tab("/")
  tab.resize(1440, 900)
  enter(tab, "Minutes a call", "9")
  center(tab, "Sales")
  tab.type("Minutes a call", "9")
  tab.click(button)
  expect not tab.is_visible(button) and all_hours(tab) == total
  expect team_hours(tab)[..3] == [billing, "629.2 h", sales]
  expect tab.value("Minutes a call") == if button == "Keep" { "9" } else { "7" }
}

test "one tap opens the counts, though the what-if then covers their button" {
  set_time_limit(120s)
  tab = open_tab("/")
  tab.resize(390, 800)
  tab.type("Minutes a call", "9")
  box = tab.bounding_box("Enter counts…")
  tab.scroll_by("Minutes a call", 0.0, box.y + box.height - 795.0)
  expect tab.bounding_box("Enter counts…").y > 750.0

  tab.finger_down("Enter counts…", box.width / 2.0, box.height / 2.0)
  tab.finger_up()
  tab.click("Cancel")
  expect changes(tab) == ["Billing: 8 → 9 minutes"]
}

// The share that's typed lets the calls out of a trap. Saving it takes away the trap's alert, adds
// to the what-if and moves Records' other share, so nearly everything on the page moves.
fn with_way_out_typed(is_touch: Bool, browser: Str = "tab") -> BrowserTab {
  tab = open_tab("/", browser: browser)
  tab.set_reduced_motion(true)
  if is_touch { tab.resize(390, 800) } else { tab.resize(1440, 900) }
  browsing.open_example(tab, "The City Hall runaround")
  browsing.switch_target(tab)
  center(tab, "Front desk")
  enter(tab, "Minutes a call", "9")
  center(tab, "Records")
  tab.type("Share to Resolved", "25.0")
  tab
}

test "each kind of control does the same straight after typing as it does after Enter" {
  set_time_limit(120s)
  is_touch = each(false, true)
  control = each(
    "Keep",
    "Undo",
    "Add a route",
    "Minutes a call",
    "Slide the share to Permits",
    "Give it its own service target",
    css("#plan-menu"),
    role(:tab, "Staffing"),
    css(".side-incoming button"),
    css(".side-incoming .band"),
    css(".ripples strong", text: "Front desk"),
    css("nav .name", text: "Zoning"),
  )
  (hasty, careful) = (with_way_out_typed(is_touch), with_way_out_typed(is_touch, "careful"))
  careful.press("enter")
  for tab in [hasty, careful] { press(tab, control, is_touch) }

  expect hasty.stored(:local, "study") == careful.stored(:local, "study")
  expect hasty.screen() == careful.screen()
}

test "a button that the typed number takes away still centers its step" {
  set_time_limit(120s)
  is_touch = each(false, true)
  tab = with_way_out_typed(is_touch)
  press(tab, css(".trap button", text: "Zoning"), is_touch)
  expect centered(tab) == "Zoning" and tab.count(css(".trap")) == 0
}

test "a team that the typed number takes out of the what-if is still centered" {
  set_time_limit(120s)
  tab = open_tab("/")
  center(tab, "Sales number")
  enter(tab, "New callers a week", "2000")
  tab.type("New callers a week", "1500")
  tab.click(css(".ripples strong", text: "Sales"))
  expect centered(tab) == "Sales" and not tab.is_visible("Put back")
}

test "a press on Undo while it's off only saves the number" {
  set_time_limit(120s)
  tab = open_tab("/")
  tab.type("Minutes a call", "9")

  // A test can't aim at a control that's disabled, so this aims at its place in the toolbar.
  undo = tab.bounding_box("Undo")
  (x, y) = (undo.x + 10.0, undo.y + 10.0)
  if each(false, true) {
    tab.finger_down(css(".toolbar"), x, y)
    tab.finger_up()
  } else {
    tab.point_at(css(".toolbar"), x, y)
    tab.pointer_down()
    tab.pointer_up()
  }

  expect changes(tab) == ["Billing: 8 → 9 minutes"]
}

test "a click on Redo saves the number that was just typed, which leaves nothing to redo" {
  set_time_limit(120s)
  tab = open_tab("/")
  tab.resize(1440, 900)
  enter(tab, "Minutes a call", "9")
  tab.click("Undo")
  tab.type("Minutes a call", "10")
  tab.click("Redo")
  expect changes(tab) == ["Billing: 8 → 10 minutes"]
  expect team_hours(tab)[0] == "435.7 h" and tab.is_disabled("Redo")

  tab.click("Undo")
  expect team_hours(tab)[0] == "348.6 h" and tab.is_disabled("Undo")
}

test "one click leaves a number that isn't valid, and saves nothing" {
  set_time_limit(120s)
  tab = open_tab("/")
  tab.resize(1440, 900)
  tab.type("Minutes a call", "1441")
  center(tab, "Tech support")
  expect centered(tab) == "Tech support" and team_hours(tab)[0] == "348.6 h"
  expect not tab.is_visible("Put back") and tab.is_disabled("Undo")

  center(tab, "Billing")
  expect tab.value("Minutes a call") == "8"
}

test "a pin that shows as off is turned on, straight after its share is typed" {
  is_touch = each(false, true)
  tab = open_tab("/")
  if is_touch { tab.resize(390, 800) } else { tab.resize(1440, 900) }
  tab.type("Share to Complaints", "20")
  press(tab, "Pin the share to Complaints", is_touch)
  expect pinned(tab) == ["Complaints"]

  enter(tab, "Share to Resolved", "60.0")
  expect shares(tab) == "60.0 20 4.0 10.0 6.0"
  expect team_hours(tab).last() == "230.2 h"
}

test "a pin that shows as on is turned off, straight after its share is typed" {
  tab = open_tab("/")
  enter(tab, "Share to Complaints", "20")
  tab.type("Share to Complaints", "21.0")
  tab.click("Pin the share to Complaints")
  expect shares(tab) == "58.0 21.0 5.0 10.0 6.0" and pinned(tab) == []
}

const billing_routes = ["Resolved", "Complaints", "Tech support", "Main number", "Hung up"]

test "whatever has just been typed, a click, a tap or a key turns a pin from what it showed" {
  set_time_limit(120s)
  var rng = random.new(u64(each(0..4)))
  tab = open_tab("/")
  tab.set_reduced_motion(true)
  for _ in 0..12 {
    typed_in = pick(edit rng, billing_routes)
    pressed = if rng.chance(0.4) { typed_in } else { pick(edit rng, billing_routes) }

    // A large share makes other pins give way as it's saved.
    share = "{rng.below(100)}.{rng.below(10)}"
    tab.type("Share to {typed_in}", share)
    is_by_key = rng.chance(0.2)
    if is_by_key { tab.focus("Pin the share to {pressed}") }
    was_pinned = pinned(tab).has(pressed)
    if is_by_key {
      tab.press("space")
    } else {
      press(tab, "Pin the share to {pressed}", rng.chance(0.5))
    }

    expect pinned(tab).has(pressed) != was_pinned and tab.value("Share to {typed_in}") == share
  }
}
