// What the page says that teams need, with the target on and off.
import test_tabs { css }
import ./browsing { all_needs, center, figures, needs, open_with_target, switch_target }

with test_tabs

test "every need is for the target while it's on, and is the average again once it's off" {
  tab = open_with_target()
  expect needs(tab) == "17.1 25.7 17.1 12.9 11.4 5.7 7.1" and tab.count(css("nav .need.short")) == 7
  expect all_needs(tab) == "All teams need 97.1 people." and not tab.is_visible("Put back")
  expect tab.is_visible("Needs are for 80% within 20 s")
  expect tab.is_visible("80% within 20 s, in 1 period, at 35 h a week each")

  center(tab, "Billing")
  expect figures(tab) == ["2,951", "161", "348.6", "17.1"] and tab.is_visible("8.1 people short")
  expect tab.is_visible("For 80% within 20 s")

  switch_target(tab)
  expect needs(tab) == "11.6 21.0 11.8 7.0 8.2 2.8 3.8" and all_needs(tab) == ""
  expect not tab.is_visible("Needs are for 80% within 20 s")
  tab.click("Undo")
  expect tab.is_checked("Staff to a service target") and needs(tab).starts_with("17.1 ")
}
