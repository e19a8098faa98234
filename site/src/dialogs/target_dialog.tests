import test_tabs { BrowserTab, css, role }
import ../rules/examples
import ../rules/study { Study }
import ../views/browsing {
  all_needs, bring_back, center, downloaded_plan, drop_plan, enter, needs, open_example,
  open_with_target, periods, switch_target,
}

with test_tabs

fn type_period(tab: BrowserTab, number: Int, name: Str, hours: Str, share: Str) {
  tab.type("Name of period {number}", name)
  tab.type("Hours of period {number}", hours)
  tab.type("Share of period {number}", share)
}

fn with_three_periods() -> BrowserTab {
  tab = open_with_target()
  tab.click("Edit target…")
  for _ in 0..2 { tab.click("Add a period") }
  type_period(tab, 1, "Peak", "10", "35")
  type_period(tab, 2, "Day", "30", "55")
  type_period(tab, 3, "Evening", "20", "10")
  tab.click("Save")
  tab
}

test "periods give each team its seats, and stay with the plan wherever it goes" {
  set_time_limit(120s)
  tab = with_three_periods()
  match each("straight away", "after a reload", "from a file", "set aside", "turned off and on") {
    "after a reload" => tab.reload()
    "from a file" => {
      text = downloaded_plan(tab)
      open_example(tab, "The swamped billing team")
      drop_plan(tab, text)
    }
    "set aside" => {
      open_example(tab, "The swamped billing team")
      expect needs(tab).starts_with("11.6 ")
      bring_back(tab)
    }
    "turned off and on" => for _ in 0..2 { switch_target(tab) }
    else => {}
  }

  expect needs(tab) == "17.1 26.3 16.9 12.3 12.3 6.0 6.6"
  expect all_needs(tab) == "All teams need 97.4 people." and not tab.is_visible("Put back")
  center(tab, "Billing")
  expect periods(tab).map(text => text.cut_last(' ').0)
    == ["Peak 108.9 19 83.8%", "Day 57.1 11 83.6%", "Evening 15.6 4 82.2%"]
}

test "periods that don't make a week are refused with their total, and change nothing" {
  set_time_limit(120s)
  (shares, hours) = (
    "The periods' shares total 99.9%, and must total exactly 100%.",
    "The periods total 169 hours, and a week has only 168.",
  )
  (typed, reasons): ((Str, Str, Str), List<Text>) = each(
    (("Evening", "20", "9.9"), [shares]),
    (("Evening", "129", "10"), [hours]),
    (("Evening", "129", "9.9"), [shares, hours]),
    (("Evening", "128.01", "10"), [hours.replace("169", "168.01")]),
    (("  ", "20", "10"), ["Give each period a name."]),
  )
  tab = with_three_periods()
  before = tab.stored(:local, "study")
  tab.click("Edit target…")
  tab.type("Percent of calls", "90")
  type_period(tab, 3, typed.0, typed.1, typed.2)
  tab.click("Save")
  expect tab.texts(css("dialog [role=alert]")) == [reasons.join(" ")]
    and tab.stored(:local, "study") == before

  type_period(tab, 3, "Evening", "128", "10")
  expect tab.count(css("dialog [role=alert]")) == 0
  tab.click("Save")
  expect tab.is_visible("90% within 20 s, in 3 periods, at 35 h a week each")
}

test "each number is taken at its limits, and refused beyond them" {
  set_time_limit(120s)
  (field, refused, taken) = each(
    ("Percent of calls", ["0.9", "100", ""], "99.9"),
    ("Within seconds", ["-1", "3601"], "0"),
    ("Hours at the phones, per person per week", ["0.9", "169"], "168"),
    ("Hours of period 1", ["0.4", ""], "0.5"),
    ("Share of period 1", ["99.95", "101"], "100.0"),
  )
  tab = open_with_target()
  before = tab.stored(:local, "study")
  tab.click("Edit target…")
  for text in refused {
    enter(tab, field, text)
    expect tab.count(css("dialog")) == 1 and tab.stored(:local, "study") == before
  }

  enter(tab, field, taken)
  tab.click("Edit target…")
  expect tab.value(field) == taken
}

test "the right period is removed, and Undo takes back a whole edit" {
  tab = with_three_periods()
  tab.click("Edit target…")
  tab.click("Remove period 1")
  tab.type("Share of period 1", "90")
  enter(tab, "Within seconds", "60")
  center(tab, "Billing")
  expect periods(tab).map(text => text.cut(' ').0) == ["Day", "Evening"]
  tab.click("Undo")
  expect needs(tab) == "17.1 26.3 16.9 12.3 12.3 6.0 6.6"
}

test "there's always one period, and never more than 24" {
  tab = open_with_target()
  tab.click("Edit target…")
  expect tab.is_disabled("Remove period 1")
  for _ in 1..24 { tab.click("Add a period") }

  expect tab.is_disabled("Full at 24") and tab.is_focused("Name of period 24")
}

test "a refusal comes into view, even from the top of 24 periods" {
  set_time_limit(120s)
  var plan = examples.swamped_billing()
  plan.target = Target {
    is_on: true,
    periods: List.filled_by(24, i => Period {
      name: "Hour",
      hours: 7.0,
      share: if i < 4 { 0 } else { 50 },
    }),
  }

  tab = browsing.open_saved(Study(plan))
  tab.resize(1280, 700)
  tab.click(role(:tab, "Staffing"))
  tab.click("Edit target…")
  enter(tab, "Hours of period 1", "8")
  (alert, save) = (tab.bounding_box(css("dialog [role=alert]")), tab.bounding_box("Save"))
  expect 0.0 < alert.y and alert.y + alert.height <= min(save.y, 700.0)
}
