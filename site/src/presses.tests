// A click or a tap straight after a number is typed, without Enter.
import test_tabs { BrowserTab, css, open_tab, role }
import ./views/browsing { all_hours, center, centered, enter, press }

with test_tabs

test "one click on Keep or Put back ends the what-if, with the number that was just typed" {
  set_time_limit(120s)
  (button, billing, sales, total) = each(
    ("Keep", "392.1 h", "453.4 h", "2,129.0 h"),
    ("Put back", "348.6 h", "352.7 h", "1,984.6 h"),
  )
  tab = open_tab("/")
  tab.resize(1440, 900)
  enter(tab, "Minutes a call", "9")
  center(tab, "Sales")
  tab.type("Minutes a call", "9")
  tab.click(button)
  expect not tab.is_visible(button) and all_hours(tab) == total
  expect tab.texts(css("nav .hours"))[..3] == [billing, "629.2 h", sales]
  expect tab.value("Minutes a call") == if button == "Keep" { "9" } else { "7" }
}

test "one tap opens the counts, though the what-if then covers their button" {
  set_time_limit(120s)
  tab = open_tab("/")
  tab.resize(390, 800)
  tab.type("Minutes a call", "9")
  box = tab.bounding_box("Enter counts…")
  tab.scroll_by("Minutes a call", 0.0, box.y + box.height - 795.0)
  expect tab.bounding_box("Enter counts…").y > 750.0

  tab.finger_down("Enter counts…", box.width / 2.0, box.height / 2.0)
  tab.finger_up()
  tab.click("Cancel")
  expect tab.texts(css(".changes li")) == ["Billing: 8 → 9 minutes"]
}

// The share that's typed lets the calls out of a trap. Saving it takes away the trap's alert, adds
// to the what-if and moves Records' other share, so nearly everything on the page moves.
fn with_way_out_typed(is_touch: Bool, browser: Str = "tab") -> BrowserTab {
  tab = open_tab("/", browser: browser)
  tab.set_reduced_motion(true)
  if is_touch { tab.resize(390, 800) } else { tab.resize(1440, 900) }
  browsing.open_example(tab, "The City Hall runaround")
  browsing.switch_target(tab)
  center(tab, "Front desk")
  enter(tab, "Minutes a call", "9")
  center(tab, "Records")
  tab.type("Share to Resolved", "25.0")
  tab
}

test "each kind of control does the same straight after typing as it does after Enter" {
  set_time_limit(120s)
  is_touch = each(false, true)
  control = each(
    "Keep",
    "Undo",
    "Add a route",
    "Minutes a call",
    "Slide the share to Permits",
    "Give it its own service target",
    css("#plan-menu"),
    role(:tab, "Staffing"),
    css(".side-incoming button"),
    css(".side-incoming .band"),
    css(".ripples strong", text: "Front desk"),
    css("nav .name", text: "Zoning"),
  )
  (hasty, careful) = (with_way_out_typed(is_touch), with_way_out_typed(is_touch, "careful"))
  careful.press("enter")
  for tab in [hasty, careful] { press(tab, control, is_touch) }

  expect hasty.stored(:local, "study") == careful.stored(:local, "study")
  expect hasty.screen() == careful.screen()
}

test "a button that the typed number takes away still centers its step" {
  set_time_limit(120s)
  is_touch = each(false, true)
  tab = with_way_out_typed(is_touch)
  press(tab, css(".trap button", text: "Zoning"), is_touch)
  expect centered(tab) == "Zoning" and tab.count(css(".trap")) == 0
}

test "a team that the typed number takes out of the what-if is still centered" {
  set_time_limit(120s)
  tab = open_tab("/")
  center(tab, "Sales number")
  enter(tab, "New callers a week", "2000")
  tab.type("New callers a week", "1500")
  tab.click(css(".ripples strong", text: "Sales"))
  expect centered(tab) == "Sales" and not tab.is_visible("Put back")
}

test "a press on Undo while it's off only saves the number" {
  set_time_limit(120s)
  tab = open_tab("/")
  tab.type("Minutes a call", "9")

  // A test can't aim at a control that's disabled, so this aims at its place in the toolbar.
  undo = tab.bounding_box("Undo")
  (x, y) = (undo.x + 10.0, undo.y + 10.0)
  if each(false, true) {
    tab.finger_down(css(".toolbar"), x, y)
    tab.finger_up()
  } else {
    tab.point_at(css(".toolbar"), x, y)
    tab.pointer_down()
    tab.pointer_up()
  }

  expect tab.texts(css(".changes li")) == ["Billing: 8 → 9 minutes"]
}

test "a click on Redo saves the number that was just typed, which leaves nothing to redo" {
  set_time_limit(120s)
  tab = open_tab("/")
  tab.resize(1440, 900)
  enter(tab, "Minutes a call", "9")
  tab.click("Undo")
  tab.type("Minutes a call", "10")
  tab.click("Redo")
  expect tab.texts(css(".changes li")) == ["Billing: 8 → 10 minutes"]
  expect tab.texts(css("nav .hours"))[0] == "435.7 h" and tab.is_disabled("Redo")

  tab.click("Undo")
  expect tab.texts(css("nav .hours"))[0] == "348.6 h" and tab.is_disabled("Undo")
}

test "one click leaves a number that isn't valid, and saves nothing" {
  set_time_limit(120s)
  tab = open_tab("/")
  tab.resize(1440, 900)
  tab.type("Minutes a call", "1441")
  center(tab, "Tech support")
  expect centered(tab) == "Tech support" and tab.texts(css("nav .hours"))[0] == "348.6 h"
  expect not tab.is_visible("Put back") and tab.is_disabled("Undo")

  center(tab, "Billing")
  expect tab.value("Minutes a call") == "8"
}
