// A click or a tap straight after a number is typed, without Enter.
import test_tabs { BrowserTab, css, open_tab }
import ./views/browsing { all_hours, center, enter }

with test_tabs

test "one click on Keep or Put back ends the what-if, with the number that was just typed" {
  set_time_limit(120s)
  (button, billing, sales, total) = each(
    ("Keep", "392.1 h", "453.4 h", "2,129.0 h"),
    ("Put back", "348.6 h", "352.7 h", "1,984.6 h"),
  )
  tab = open_tab("/")
  tab.resize(1440, 900)
  enter(tab, "Minutes a call", "9")
  center(tab, "Sales")
  tab.type("Minutes a call", "9")
  tab.click(button)
  expect not tab.is_visible(button) and all_hours(tab) == total
  expect tab.texts(css("nav .hours"))[..3] == [billing, "629.2 h", sales]
  expect tab.value("Minutes a call") == if button == "Keep" { "9" } else { "7" }
}

test "one tap opens the counts, though the what-if then covers their button" {
  set_time_limit(120s)
  tab = open_tab("/")
  tab.resize(390, 800)
  tab.type("Minutes a call", "9")
  box = tab.bounding_box("Enter counts…")
  tab.scroll_by("Minutes a call", 0.0, box.y + box.height - 795.0)
  expect tab.bounding_box("Enter counts…").y > 750.0

  tab.finger_down("Enter counts…", box.width / 2.0, box.height / 2.0)
  tab.finger_up()
  tab.click("Cancel")
  expect tab.texts(css(".changes li")) == ["Billing: 8 → 9 minutes"]
}
