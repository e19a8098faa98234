import test_tabs { css, open_tab }
import ./browsing { centered, enter, follow_in, follow_out, remove_route }

with test_tabs

test "the trail counts the calls that take the whole route" {
  tab = open_tab("/")
  for name in ["Tech support", "Fault menu", "Main menu"] { follow_in(tab, name) }

  expect tab.texts(css(".trail .stop")) == ["Main menu", "Fault menu", "Tech support", "Billing"]
  expect tab.texts(css(".trail .leg")) == ["46% →", "68% →", "21% →"]
  expect tab.texts(css(".trail b")) == ["13,822", "6,358", "4,324", "908"]
  expect tab.texts(css(".trail p")) == [
    "This route carries 908 calls a week. That's 29.2% of the calls at Billing, and 101.7 h of its work.",
  ]
  expect tab.texts(css(".stream.on-trail strong")) == ["Fault menu"]
}

test "a stop can be revisited without losing the trail, and the trail can be cleared" {
  tab = open_tab("/")
  follow_in(tab, "Tech support")
  tab.click(css(".trail .stop", text: "Billing"))
  follow_out(tab, "Hung up")
  expect tab.texts(css(".trail b")) == ["4,510", "947", "57"]
  expect tab.has_text(css(".trail p"), "That's 4.3% of the calls at Hung up.")

  tab.click("Clear the trail")
  expect centered(tab) == "Hung up" and tab.count(css(".trail .stop")) == 0
}

test "the trail stays on its route when an earlier one is removed" {
  tab = open_tab("/")
  follow_in(tab, "Tech support")
  tab.click("Edit the route to Engineers")
  tab.type("Goes to", "Billing")
  tab.click("Save")
  remove_route(tab, "Resolved")
  expect tab.texts(css(".stream.on-trail small")) == ["48.8% · Cut off for arrears"]
}

test "the trail follows a change to one of its shares" {
  tab = open_tab("/")
  follow_in(tab, "Tech support")
  enter(tab, "Share to Billing", "0")
  expect tab.texts(css(".trail p")) == ["This route carries 0 calls a week."]
}
