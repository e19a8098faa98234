import test_tabs { css, open_tab }
import ./browsing { all_hours, center, centered, enter, figures, follow_out, overall, team_hours }

with test_tabs

test "closing a loop's last way out reports a trap, and the smallest opening ends it" {
  tab = open_tab("/")
  enter(tab, "Share to Complaints", "100")
  expect tab.count(css(".trap")) == 0
  center(tab, "Complaints")
  enter(tab, "Share to Billing", "100")

  expect tab.texts(css(".trap button")) == ["Billing", "Complaints"]
  expect team_hours(tab).count(hours => hours == "Trap") == 2
  expect all_hours(tab) == "No estimate" and figures(tab).is_empty()
  expect overall(tab) == ["Estimate lost"]
  expect tab.texts(css(".side-outgoing b")) == ["0", "Trap", "0"]
  follow_out(tab, "Billing")
  expect tab.is_visible("This route starts in a trap, so its calls can't be counted.")

  tab.click(css(".trap button", text: "Complaints"))
  enter(tab, "Share to Resolved", "0.1")
  expect centered(tab) == "Complaints" and tab.count(css(".trap")) == 0 and figures(tab).size == 4
}

test "a menu that only repeats itself is a trap, and the teams outside it keep their estimates" {
  tab = open_tab("/")
  center(tab, "Main menu")
  enter(tab, "Share to Main menu", "100")
  expect tab.texts(css(".caught")) == ["Callers caught each week: 12,020."]
  center(tab, "Sales")
  expect figures(tab) == ["1,500", "0", "154.0", "5.1"]
}
