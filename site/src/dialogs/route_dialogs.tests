import test_tabs { BrowserTab, css, open_tab }
import ../views/browsing { all_hours, center, enter, figures, follow_in, overall, routes, shares }

with test_tabs

test "a route that loops back adds repeat visits and work, but no callers" {
  tab = open_tab("/")
  center(tab, "Engineers")
  expect figures(tab) == ["833", "2", "83.4", "2.8"]
  tab.click("Add a route")
  tab.type("Goes to", "Engineers")
  tab.click("Add")
  enter(tab, "Share to Engineers", "50")
  expect figures(tab) == ["833", "836", "166.9", "5.6"]
}

test "calls that overflow take none of the team's time" {
  tab = open_tab("/")
  center(tab, "Engineers")
  tab.click("Edit the route to Billing")
  tab.click("This is an overflow")
  tab.click("Save")
  expect tab.is_visible("734 answered × 6 min") and figures(tab)[2] == "73.4"
}

test "removing a route hands on its share and ends a trail that took it, but the last one stays" {
  tab = open_tab("/")
  follow_in(tab, "Engineers")
  tab.click("Edit the route to Billing")
  tab.click("Remove route")
  expect routes(tab) == ["Resolved"]
    and shares(tab) == "100.0"
    and tab.count(css(".trail .stop")) == 0
  tab.click("Edit the route to Resolved")
  expect not tab.is_visible("Remove route")
}

test "a pin doesn't pass to another route when its own is removed" {
  tab = open_tab("/")
  tab.click("Pin the share to Complaints")
  expect tab.count(css(".pin[aria-pressed=true]")) == 1
  tab.click("Edit the route to Complaints")
  tab.click("Remove route")
  expect tab.count(css(".pin[aria-pressed=true]")) == 0
}

test "a new trail can be followed after the old one has lost a route" {
  tab = open_tab("/")
  follow_in(tab, "Engineers")
  tab.click("Edit the route to Billing")
  tab.type("Goes to", "Sales")
  tab.click("Save")
  follow_in(tab, "Moving home")
  expect tab.texts(css(".trail .stop")) == ["Moving home", "Engineers"]
}

test "a removed route's share goes to the routes that aren't pinned" {
  tab = open_tab("/")
  center(tab, "Fault menu")
  tab.type("Slide the share to Tech support", "84")
  tab.click("Keep")
  browsing.remove_route(tab, "Self-served")
  expect routes(tab) == ["Tech support", "Main menu", "Hung up"] and shares(tab) == "84.0 11.2 4.8"
}

test "if the other routes are all pinned, the oldest pin gives way to a removed route's share" {
  tab = open_tab("/")
  center(tab, "Fault menu")
  for name in ["Self-served", "Main menu", "Hung up", "Tech support"] {
    tab.click("Pin the share to {name}")
  }

  browsing.remove_route(tab, "Self-served")
  expect routes(tab) == ["Tech support", "Main menu", "Hung up"] and shares(tab) == "68.0 29.0 3.0"
  expect browsing.pinned(tab) == ["Tech support", "Hung up"] and not tab.is_visible("Put back")
}

fn expect_removal_is_refused(tab: BrowserTab, to: Str) {
  before = tab.stored(:local, "study")
  browsing.remove_route(tab, to)
  expect tab.stored(:local, "study") == before
  expect tab.has_text(css("dialog [role=alert]"), "Keep the what-if or put it back first")
  tab.click("Cancel")
}

test "a route that only the what-if has closed can't be removed until that's kept" {
  tab = open_tab("/")
  center(tab, "Fault menu")
  enter(tab, "Share to Self-served", "0")
  expect_removal_is_refused(tab, "Self-served")
  expect overall(tab) == ["+266.3 h"]

  if each("Put back", "Keep") == "Put back" {
    tab.click("Put back")
    expect routes(tab) == ["Tech support", "Self-served", "Main menu", "Hung up"]
      and shares(tab) == "68.0 22.0 7.0 3.0"
    expect all_hours(tab) == "1,984.6 h"
  } else {
    tab.click("Keep")
    browsing.remove_route(tab, "Self-served")
    expect routes(tab) == ["Tech support", "Main menu", "Hung up"] and shares(tab) == "87.2 9.0 3.8"
    expect all_hours(tab) == "2,251.0 h" and not tab.is_visible("Put back")
  }
}

test "during a what-if at another step, only a route at 0% in both plans can be removed" {
  tab = open_tab("/")
  center(tab, "Sales")
  enter(tab, "Minutes a call", "14")
  center(tab, "Fault menu")
  expect_removal_is_refused(tab, "Self-served")

  center(tab, "Engineers")
  tab.click("Add a route")
  tab.type("Goes to", "Sales")
  tab.click("Add")
  enter(tab, "Share to Sales", "5")
  expect_removal_is_refused(tab, "Sales")
  tab.click("Undo")
  browsing.remove_route(tab, "Sales")
  expect routes(tab) == ["Resolved", "Billing"]
  expect overall(tab) == ["+352.7 h"]
}

test "a route's note is trimmed, a blank one gives way to its kind, and neither is a what-if" {
  set_time_limit(120s)
  tab = open_tab("/")
  tab.resize(1440, 900)
  for (typed, shown) in [("  Asks for a refund ", "Asks for a refund"), (" ", "Transfer")] {
    tab.click("Edit the route to Complaints")
    enter(tab, "Note (optional)", typed)
    expect tab.texts(css(".side-outgoing button"))[1] == "Complaints 249 8% · {shown}"
    expect not tab.is_visible("Put back")
  }
}
