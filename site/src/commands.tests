import test_tabs { css, open_tab, role, wait }
import ./views/browsing { centered }

with test_tabs

test "the keys undo and redo a drag, and the next move starts a new one" {
  tab = open_tab("/")
  tab.type("Slide the share to Resolved", "40")
  tab.press("ctrl+z")
  expect tab.value("Share to Resolved") == "70.0"
  tab.press("ctrl+shift+z")
  tab.type("Slide the share to Resolved", "10")
  tab.press("ctrl+z")
  expect tab.value("Share to Resolved") == "40.0"
}

test "a step is found by typing part of its name" {
  tab = open_tab("/")
  tab.press("ctrl+k")
  tab.type(css("dialog input"), "cancel")
  tab.press("enter")
  expect centered(tab) == "Cancellations" and tab.count(css("dialog")) == 0
}

test "a question mark opens the help" {
  tab = open_tab("/")
  tab.press("?")
  expect tab.is_visible(role(:heading, "How it works"))
}

test "the shortcut for finding a step works straight after a number is typed" {
  tab = open_tab("/")
  tab.type("Minutes a call", "4")
  tab.press("ctrl+k")
  expect tab.count(css("dialog")) == 1
}

test "opening a dialog saves any entry that's pending, and the dialog stays open" {
  field = each("Minutes a call", "Share to Resolved")
  opener = each("ctrl+k", "How it works", "Add a step", "Add a route")
  tab = open_tab("/")
  tab.type(field, "4")
  if opener == "ctrl+k" { tab.press(opener) } else { tab.click(opener) }
  expect tab.count(css("dialog")) == 1
  tab.press("escape")
  expect tab.has_text(css(".changes"), "→ 4")
}

test "the search follows a plan that another tab opens" {
  (first, second) = (open_tab("/"), open_tab("/"))
  first.press("ctrl+k")
  browsing.open_example(second, "Start from scratch")
  wait(1s)
  expect first.texts(role(:option)) == ["Main menu", "Main number", "Resolved", "Hung up"]
}
