// Names in Hebrew or Arabic, which would take the numbers and arrows after them along backward.
import test_tabs { BrowserTab, css, open_tab }
import ./browsing { center, enter }

with test_tabs

test "a change is drawn after a Hebrew or Arabic name, which downloads as it was typed" {
  set_time_limit(120s)
  name = each("חיובים", "الفواتير")
  tab = open_tab("/")
  tab.resize(1440, 900)
  tab.click("Rename or remove")
  enter(tab, "Name", name)
  enter(tab, "Minutes a call", "12")
  center(tab, "Sales")
  enter(tab, "Share to {name}", "30")
  expect tab.texts(css(".changes li"))
    == ["{name}: 8 → 12 minutes", "Sales: Resolved 78% → 58%, {name} 10% → 30%"]

  // If the numbers had joined the name's direction, they'd be on its left.
  rows = tab.bounding_boxes(css(".changes li"))
  expect tab.bounding_boxes(css(".changes strong")).map(box => box.x) == rows.map(row => row.x)

  expect browsing.downloaded_plan(tab).contains("\"name\":\"{name}\"")
  expect browsing.csv_lines(tab).any(line => line.starts_with("{name},"))
}
