// Names in Hebrew or Arabic, which would take the numbers and arrows after them along backward.
import json
import test_tabs { BrowserTab, css, open_tab, role }
import ../rules/examples
import ../rules/plan { Plan }
import ../rules/study { Study }
import ./browsing { center, changes, enter }

with test_tabs

test "a change is drawn after a Hebrew or Arabic name, which downloads as it was typed" {
  set_time_limit(120s)
  name = each("חיובים", "الفواتير")
  tab = open_tab("/")
  tab.resize(1440, 900)
  tab.click("Rename or remove")
  enter(tab, "Name", name)
  enter(tab, "Minutes a call", "12")
  center(tab, "Sales")
  enter(tab, "Share to {name}", "30")
  expect changes(tab) == ["{name}: 8 → 12 minutes", "Sales: Resolved 78% → 58%, {name} 10% → 30%"]

  // If the numbers had joined the name's direction, they'd be on its left.
  rows = tab.bounding_boxes(css(".changes li"))
  expect tab.bounding_boxes(css(".changes strong")).map(box => box.x) == rows.map(row => row.x)

  expect browsing.downloaded_plan(tab).contains("\"name\":\"{name}\"")
  expect browsing.csv_lines(tab).any(line => line.starts_with("{name},"))
}

const mark = "א"

// Puts a Hebrew letter in the title, and in each step's and period's name and each route's note.
fn open_marked(plan: Plan) -> BrowserTab {
  var text = json.encode(Study(plan))
  for field in ["title", "name", "label"] {
    text = text.replace("\"{field}\":\"", "\"{field}\":\"{mark}")
  }

  browsing.open_saved(json.decode<Study>(text))
}

fn marks_in(tab: BrowserTab, selector: Str) -> Int {
  tab.texts(css(selector)).sum(text => text.split_text(mark).list().size - 1)
}

// A <bdi> keeps its text's direction from whatever is beside it. A form's heading has no numbers.
fn expect_names_apart(tab: BrowserTab) {
  expect marks_in(tab, "body") == marks_in(tab, "bdi, dialog h2") > 0
  expect tab.texts(css("bdi")).all(text => text.split_text(mark).list().size <= 2)
  expect not tab.texts(css("bdi")).any(text => text.contains("→") or text.contains("%"))
}

test "every name and note that's drawn is kept apart from the numbers and arrows beside it" {
  set_time_limit(120s)
  has_trap = each(false, true)
  tab = open_marked(if has_trap { examples.runaround() } else { examples.swamped_billing() })
  browsing.switch_target(tab)
  center(tab, if has_trap { "{mark}Front desk" } else { "{mark}Billing" })
  enter(tab, "Minutes a call", "12")
  tab.click(css(".side-outgoing button:first-of-type"))
  tab.click(css(".trail li:first-child button"))

  tab.click("Enter counts…")
  expect_names_apart(tab)
  tab.type(css(".counts label:first-child input"), "5")
  tab.click("Save")
  expect tab.is_visible(css(if has_trap { ".trap" } else { ".moved-lines" }))
  for lens in ["Streams", "Switchboard", "Staffing"] {
    tab.click(role(:tab, lens))
    expect_names_apart(tab)
  }

  tab.click("Find a step")
  expect_names_apart(tab)
}

test "a stream's tooltip keeps its route's note apart from the share" {
  tab = open_marked(examples.swamped_billing())
  expect tab.attribute(css(".side-outgoing button:nth-of-type(2)"), "data-tip")
    == "\u{2068}אWants a manager\u{2069}: 8% of the calls at אBilling go to אComplaints"
}
