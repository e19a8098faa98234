// What becomes of the plan that another one replaces.
import test_tabs { BrowserTab, css, open_tab }
import ../views/browsing { enter, figures, open_example, pick_from_plan_menu }

with test_tabs

// The title of the plan that "New or open…" says was set aside, if there is one.
fn offered(tab: BrowserTab) -> Text? {
  pick_from_plan_menu(tab, "New or open…")
  titles = tab.texts(css(".set-aside strong"))
  tab.click("Cancel")
  titles.first()
}

fn bring_back(tab: BrowserTab) {
  pick_from_plan_menu(tab, "New or open…")
  tab.click(css(".set-aside"))
}

test "an edited plan outlasts a look at an example, a new plan and a reload" {
  tab = open_tab("/")
  enter(tab, "Minutes a call", "4")
  for name in ["The City Hall runaround", "Start from scratch"] { open_example(tab, name) }
  tab.reload()
  expect offered(tab) == "Harbor Broadband"

  bring_back(tab)
  browsing.center(tab, "Billing")
  expect figures(tab)[2] == "174.3" and tab.texts(css(".overall .shift")) == ["−174.3 h"]
  tab.click("Put back")
  expect tab.value("Minutes a call") == "8" and figures(tab)[2] == "348.6"
}
