import test_tabs { BrowserTab, css, open_tab }
import ./browsing { center, centered, enter, pinned, remove_route, routes, shares }

with test_tabs

const slider = "Slide the share to Tech support"

fn at_fault_menu() -> BrowserTab {
  tab = open_tab("/")
  center(tab, "Fault menu")
  tab
}

test "the other shares make up the difference, apart from those already set" {
  tab = at_fault_menu()
  enter(tab, "Share to Tech support", "84")
  expect shares(tab) == "84 11.0 3.5 1.5" and tab.is_visible("Total 100%")
  enter(tab, "Share to Self-served", "6")
  expect shares(tab) == "84 6 7.0 3.0"
}

test "a share can be pinned by hand, until there's no room for it" {
  tab = at_fault_menu()
  tab.click("Pin the share to Self-served")
  tab.type(slider, "58")
  expect shares(tab) == "58.0 22.0 14.0 6.0"
  tab.type(slider, "84")
  expect shares(tab) == "84.0 11.0 3.5 1.5"
  expect tab.attribute("Pin the share to Self-served", "aria-pressed") == "false"
}

test "a drag to the end and back keeps the proportions, and is one step to undo" {
  tab = at_fault_menu()
  for percent in ["90", "100", "84"] { tab.type(slider, percent) }
  expect shares(tab) == "84.0 11.0 3.5 1.5"
  center(tab, "Sales")
  tab.click("Undo")
  expect centered(tab) == "Fault menu" and tab.is_disabled("Undo")
  expect shares(tab) == "68.0 22.0 7.0 3.0"
}

test "a share that isn't a percentage changes nothing" {
  tab = at_fault_menu()
  enter(tab, "Share to Tech support", each("101", "-1", "lots", "", "12.34"))
  tab.focus("Share to Hung up")
  expect shares(tab) == "68.0 22.0 7.0 3.0" and tab.is_disabled("Undo")
}

test "each share that's typed is its own step to undo" {
  tab = at_fault_menu()
  for percent in ["84", "50"] { enter(tab, "Share to Tech support", percent) }
  tab.click("Undo")
  expect shares(tab) == "84.0 11.0 3.5 1.5"
}

test "a pin doesn't pass to another route when a removal is undone" {
  tab = open_tab("/")
  remove_route(tab, "Resolved")
  tab.click("Pin the share to Complaints")
  expect pinned(tab) == ["Complaints"]
  tab.click("Undo")
  expect pinned(tab) == []
}

test "a removed step's pins don't pass to the step that takes its place" {
  tab = open_tab("/")
  for button in ["Pin the share to Complaints", "Rename or remove", "Remove step…"] {
    tab.click(button)
  }

  tab.type("Send those calls to", "Tech support")
  tab.click("Remove")
  expect centered(tab) == "Tech support" and pinned(tab) == []
}

test "a share stays pinned through a look at another step" {
  tab = at_fault_menu()
  enter(tab, "Share to Tech support", "84")
  for name in ["Billing", "Fault menu"] { center(tab, name) }
  enter(tab, "Share to Self-served", "6")
  expect shares(tab) == "84.0 6 7.0 3.0"
}

test "a share that's entered as it was stays there when the next one is set" {
  tab = open_tab("/")
  enter(tab, "Share to Resolved", "70.0")
  expect pinned(tab) == ["Resolved"] and not tab.is_visible("Put back")
  enter(tab, "Share to Complaints", "20")
  expect shares(tab).words().list().map(text => text.to_float())
    == [some(70.0), some(20.0), some(0.0), some(6.3), some(3.7)]
}

test "overflows hold still while the other shares can make up the difference" {
  (route, typed, expected) = each(
    ("Complaints", "20.0", "58.9 20.0 5.1 10.0 6.0"),
    ("Main number", "0.0", "78.3 9.0 6.7 0.0 6.0"),
  )
  tab = open_tab("/")
  enter(tab, "Share to {route}", typed)
  expect shares(tab) == expected
}

test "overflows give up what the other shares can't, before a pin does" {
  tab = open_tab("/")
  tab.click("Pin the share to Resolved")
  enter(tab, "Share to Complaints", "22.0")
  expect shares(tab) == "70.0 22.0 0.0 5.0 3.0"
}

test "overflows get none of a removed route's share" {
  tab = open_tab("/")
  remove_route(tab, "Complaints")
  expect routes(tab) == ["Resolved", "Tech support", "Main number", "Hung up"]
    and shares(tab) == "77.4 6.6 10.0 6.0"
}

test "Enter pins a valid share however it was typed, and moves the others only if it's new" {
  (typed, others) = each(
    (none, "22.0 7.0 3.0"),
    (some("68.0"), "22.0 7.0 3.0"),
    (some("68"), "22.0 7.0 3.0"),
    (some("84"), "11.0 3.5 1.5"),
  )
  tab = at_fault_menu()
  if typed is some(text) { tab.type("Share to Tech support", text) }

  // A second press doesn't take the pin off.
  for _ in 0..2 {
    tab.press_in("Share to Tech support", "enter")
    expect pinned(tab) == ["Tech support"]
    expect shares(tab).cut(' ').1 == others and tab.is_enabled("Undo") == (typed == "84")
  }
}

test "Enter on a share that isn't valid pins nothing" {
  tab = at_fault_menu()
  enter(tab, "Share to Tech support", each("101", "lots", "", "12.34"))
  expect pinned(tab) == []
}

test "tabbing through the shares pins nothing" {
  tab = at_fault_menu()
  tab.focus("Share to Tech support")
  for _ in 0..12 { tab.press("tab") }

  expect tab.is_focused("Share to Hung up") and pinned(tab) == []
}
