import test_tabs { css, open_tab, role }
import ./browsing { open_example }

with test_tabs

test "the board has every step, and lights the cords of the one that's picked" {
  tab = open_tab("/")
  open_example(tab, "The City Hall runaround")
  tab.click(role(:tab, "Switchboard"))
  expect tab.texts(css(".jack strong"))[1..6]
    == ["Main menu", "Front desk", "Permits", "Zoning", "Records"]
  expect tab.texts(css(".jack span"))
    == ["2,000", "2,000", "1,400", "Trap", "Trap", "Trap", "200", "1,260"]
  expect tab.count(css(".upward .cord")) == 1 and tab.count(css(".downward .cord")) == 8

  tab.click(css(".jack strong", text: "Resolved"))
  expect tab.is_visible("Adjust Resolved")

  // This runs from the third row to the eighth, with 1,260 calls to the thickest cord's 2,000.
  path = tab.attribute(css(".cord.lit"), "d") else ""
  expect path.starts_with("M0 100") and path.contains(" 0 300")
  expect tab.attribute(css(".cord.lit"), "stroke-width") == "18.9"
}
