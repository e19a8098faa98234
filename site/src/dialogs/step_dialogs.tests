import test_tabs { css, open_tab }
import ../views/browsing { center, centered, enter, figures, routes, shares }

with test_tabs

test "teams are added one after another, and each keeps the share that it was given" {
  tab = open_tab("/")
  center(tab, "Sales number")
  for (name, share) in [("Business", "60"), ("Students", "30")] {
    tab.click("Add a step")
    enter(tab, "Name", name)
    expect tab.is_focused("Share to {name}")
    enter(tab, "Share to {name}", share)
  }

  expect tab.texts(css(".side-outgoing b")) == ["150", "900", "450"]
  center(tab, "Business")
  expect figures(tab) == ["900", "0", "90.0", "3.0"]
}

test "a new line brings new callers" {
  tab = open_tab("/")
  tab.click("Add a step")
  tab.type("Kind", "Phone line")
  tab.type("Passes its calls to", "Billing")
  enter(tab, "Name", "Number on the bill")
  expect centered(tab) == "Number on the bill" and tab.is_visible("6.9% of all 14,500")
  expect tab.is_disabled("Share to Billing")
}

test "a step needs a name of its own, and a canceled form changes nothing" {
  tab = open_tab("/")
  tab.click("Add a step")
  enter(tab, "Name", "  ")
  enter(tab, "Name", " billing ")
  expect tab.is_visible("Another step has that name.") and tab.is_disabled("Add")
  tab.press("escape")
  expect tab.is_disabled("Undo")
  tab.click("Add a step")
  expect tab.value("Name") == ""
}

test "a renamed step isn't a what-if" {
  tab = open_tab("/")
  tab.click("Rename or remove")
  enter(tab, "Name", "Accounts")
  expect centered(tab) == "Accounts" and not tab.is_visible("Put back")
}

test "a removed step's calls go where the person says, and Undo brings it back" {
  tab = open_tab("/")
  tab.click("Rename or remove")
  tab.click("Remove step…")
  expect tab.is_disabled("Remove")
  tab.type("Send those calls to", "Self-served")
  tab.click("Remove")
  expect centered(tab) == "Self-served"
  center(tab, "Engineers")
  expect routes(tab) == ["Resolved", "Self-served"] and shares(tab) == "88.0 12.0"
  tab.click("Undo")
  expect centered(tab) == "Billing" and figures(tab)[2] == "348.6"
}

test "the last step in the plan can be removed while it's centered" {
  tab = open_tab("/")
  center(tab, "Hung up")
  tab.click("Rename or remove")
  tab.click("Remove step…")
  tab.type("Send those calls to", "Resolved")
  tab.click("Remove")
  expect centered(tab) == "Resolved" and figures(tab) == ["11,670", "0"]
}

test "steps that nothing leads to are removed without a question, until one is left" {
  tab = open_tab("/")
  browsing.open_example(tab, "Start from scratch")
  center(tab, "Main number")
  for _ in 0..3 {
    for button in ["Rename or remove", "Remove step…", "Remove"] { tab.click(button) }
  }

  expect centered(tab) == "Hung up" and tab.is_visible("Nobody dials in")
  tab.click("Rename or remove")
  expect not tab.is_visible("Remove step…")
}

test "a menu that nothing leads to is centered, and can be a trap that catches nobody" {
  set_time_limit(120s)
  tab = open_tab("/")
  tab.resize(1440, 900)
  tab.click("Add a step")
  tab.type("Kind", "Menu")
  tab.type("Gets calls from", "Nowhere yet")
  tab.type("Passes its calls to", "Billing")
  enter(tab, "Name", "Night menu")
  expect centered(tab) == "Night menu" and figures(tab) == ["0", "0"]
  expect tab.is_visible("No route leads here yet.") and not tab.is_visible("Put back")

  tab.click("Add a route")
  tab.type("Goes to", "Night menu")
  tab.click("Add")
  enter(tab, "Share to Night menu", "100")
  expect tab.texts(css(".trap button")) == ["Night menu"]
  expect tab.texts(css(".caught")) == ["No caller reaches it yet."]
  expect browsing.all_hours(tab) == "1,984.6 h" and tab.is_visible("No team's hours change.")
}
