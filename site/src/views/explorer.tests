import test_tabs { css, open_tab }
import ../rules/plan { Step }
import ../rules/sketch { ending, line, menu, plan_of, team }
import ../rules/study { Study }
import ./browsing { center, centered, follow_in, follow_out, open_saved }

with test_tabs

test "a team's streams in and out each add up to its calls" {
  tab = open_tab("/")
  expect tab.texts(css(".hub small")) == ["3,112 calls"]
  expect tab.texts(css(".side-incoming strong")) == [
    "Tech support", "Main menu", "Moving home", "Cancellations", "Sales", "Engineers", "Complaints",
  ]
  expect tab.texts(css(".side-incoming b")) == ["947", "829", "446", "389", "344", "100", "57"]
  expect tab.texts(css(".side-outgoing b")) == ["2,178", "249", "187", "311", "187"]
}

test "each stream is marked with why its calls take it" {
  tab = open_tab("/")
  center(tab, "Tech support")
  expect tab.texts(css(".stream.passage-choice strong")) == ["Fault menu"]
  expect tab.texts(css(".stream.passage-transfer strong")) == ["Billing", "Billing", "Engineers"]
  expect tab.texts(css(".stream.passage-restart small")) == ["5% · Wrong team"]
  expect tab.texts(css(".stream.passage-overflow strong")) == ["Hung up"]
  expect tab.texts(css(".stream.passage-finish strong")) == ["Resolved"]
}

test "following a stream centers the step at its far end" {
  tab = open_tab("/")
  follow_in(tab, "Moving home")
  expect centered(tab) == "Moving home" and tab.is_focused(css("#hub"))
  follow_out(tab, "Resolved")
  expect centered(tab) == "Resolved" and tab.is_visible("Calls end here.")
}

test "a line shows its new callers apart from those who dial again" {
  tab = open_tab("/")
  center(tab, "Main number")
  expect tab.texts(css(".side-incoming strong")) == ["Billing", "New callers"]
  expect tab.texts(css(".side-incoming b")) == ["311", "12,000"]
}

test "a ribbon is as thick as its part of the step's calls" {
  tab = open_tab("/")
  center(tab, "Engineers")

  // Of 150 pixels, 88% go to Resolved and 12% to Billing.
  for (passage, thickness) in [("finish", " v132"), ("transfer", " v18")] {
    path = tab.attribute(css(".side-outgoing .passage-{passage} .band"), "d") else ""
    expect path.contains(thickness)
  }
}

test "going on to a submenu that has its own phone line isn't going back to the start" {
  tab = open_saved(Study(plan_of([
    Step { ..line(1000, 2), name: "Main number" },
    Step { ..line(200, 3), name: "Fault line" },
    Step { ..menu([(60, 3), (40, 5)]), name: "Main menu" },
    Step { ..menu([(90, 4), (10, 2)]), name: "Fault menu" },
    team("Tech", 6.0, [(100, 5)]),
    ending(),
  ])))
  center(tab, "Main menu")
  expect tab.texts(css(".side-outgoing button"))[0] == "Fault menu 651 60% · Caller's choice"
  center(tab, "Fault menu")
  expect tab.texts(css(".side-outgoing button"))[1] == "Main menu 85 10% · Back to the start"
}

test "an incoming card says whose calls its percentage is of, and keeps its note" {
  tab = open_tab("/")
  expect tab.texts(css(".side-incoming button"))[1]
    == "Main menu 829 6% of Main menu's calls Press 4"
}

test "every incoming card names the step that its percentage is of, with nothing cut off" {
  set_time_limit(120s)
  tab = open_tab("/")
  tab.resize(1440, 900)
  for step in ["Billing", "Main menu", "Resolved", "Hung up"] {
    center(tab, step)
    cards = tab.texts(css(".side-incoming button"))
    for at, source in tab.texts(css(".side-incoming strong")) {
      expect cards[at].contains("% of {source}'")
    }

    expect not tab.overflows_horizontally(css(".side-incoming small"))
    boxes = tab.bounding_boxes(css(".side-incoming button"))
    for text in tab.bounding_boxes(css(".side-incoming small")) {
      expect boxes.any(card => card.y < text.y and text.y + text.height < card.y + card.height)
    }
  }
}
