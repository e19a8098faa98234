import test_tabs { css, open_tab }
import ./browsing { center, centered, figures }

with test_tabs

test "the page opens on the swamped team" {
  tab = open_tab("/")
  expect centered(tab) == "Billing" and tab.is_visible("2.6 people short")
  expect figures(tab) == ["2,951", "161", "348.6", "11.6"]
  expect tab.texts(css(".summary .note")) == [
    "21.9% of all 13,500",
    "3,112 calls in all",
    "2,614 answered × 8 min",
    "At 30 h a week each",
  ]
}

test "a menu has callers and repeat visits, but no work" {
  tab = open_tab("/")
  center(tab, "Main menu")
  expect centered(tab) == "Main menu" and figures(tab) == ["12,020", "1,802"]
}

test "a single call is written in the singular" {
  tab = open_tab("/")
  center(tab, "Sales number")
  browsing.enter(tab, "New callers a week", "1")
  expect tab.texts(css(".summary .note"))[1] == "1 call in all"
}
