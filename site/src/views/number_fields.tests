// The keys for Undo and Redo, in the centered step's number fields.
import test_tabs { BrowserTab, css, open_tab }
import ./browsing { center, enter, figures, pinned, shares }

with test_tabs

test "Ctrl+Z takes back a share that was entered, and Tab doesn't enter it again" {
  tab = open_tab("/")
  enter(tab, "Share to Complaints", "85")
  for key in ["ctrl+z", "tab"] {
    tab.press(key)
    expect shares(tab) == "70.0 8.0 6.0 10.0 6.0" and pinned(tab) == []
    expect not tab.is_visible("Put back")
  }

  tab.press_in("Share to Complaints", "ctrl+shift+z")
  expect shares(tab) == "0.0 85.0 0.0 9.4 5.6" and pinned(tab) == ["Complaints"]
  expect tab.is_visible("Put back")
}

test "Ctrl+Z takes back a handling time without leaving its field" {
  tab = open_tab("/")
  enter(tab, "Minutes a call", "9")
  tab.press("ctrl+z")
  expect tab.is_focused("Minutes a call") and tab.value("Minutes a call") == "8"
  expect figures(tab)[2] == "348.6" and not tab.is_visible("Put back")
}

test "Ctrl+Z takes back only the typing that isn't saved yet" {
  tab = open_tab("/")
  enter(tab, "Minutes a call", "9")
  tab.type("Share to Complaints", "85")
  for key in ["ctrl+z", "tab"] { tab.press(key) }

  expect shares(tab) == "70.0 8.0 6.0 10.0 6.0" and pinned(tab) == []
  expect tab.value("Minutes a call") == "9" and figures(tab)[2] == "392.1"
}
