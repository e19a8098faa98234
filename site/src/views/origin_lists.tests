import test_tabs { css, open_tab }
import ./browsing { center }

with test_tabs

test "most of Billing's work is traced to callers who chose another team" {
  tab = open_tab("/")
  expect tab.texts(css(".headline")) == [
    "Of the 2,951 callers who get here, 794 chose this team. 73.1% of its work begins with another.",
  ]
  expect tab.texts(css(".by-team .name"))
    == ["Tech support", "Billing", "Sales", "Cancellations", "Moving home"]
  expect tab.texts(css(".by-team b")) == ["116.5 h", "93.8 h", "50.6 h", "45.3 h", "42.4 h"]
  expect tab.texts(css(".by-line b")) == ["325.9 h", "22.7 h"]
  expect tab.texts(css(".by-line small")) == ["93.5%", "6.5%"]
}

test "a team may have no callers of its own, and a menu has no work to trace" {
  tab = open_tab("/")
  center(tab, "Engineers")
  expect tab.has_text(css(".headline"), "No caller chooses this team first.")
  center(tab, "Main menu")
  expect tab.count(css(".headline, .origins")) == 0
}

test "a team that no other passes calls to owes all of its work to its own callers" {
  tab = open_tab("/")
  browsing.open_example(tab, "The City Hall runaround")
  expect tab.texts(css(".headline")) == ["Every caller who gets here chose this team."]
}

test "a team that has callers but no hours has no work to trace" {
  (field, entry) = each(("Minutes a call", "0"), ("Share to Hung up", "100"))
  tab = open_tab("/")
  expect tab.count(css(".headline, .origins")) == 2
  browsing.enter(tab, field, entry)
  expect browsing.figures(tab)[2] == "0.0" and tab.texts(css(".headline, .origins")) == []
}
