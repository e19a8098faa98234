import json
import test_tabs { css, open_tab, role }
import ./rules/plan { Step, max_steps }
import ./rules/sketch { ending, line, plan_of, team }
import ./rules/study { Study }
import ./rules/target { Period, Target }
import ./views/browsing { all_hours, center, centered, enter, figures, follow_in, overall, shares }

with test_tabs

test "the example in README.md runs as shown" {
  tab = open_tab("/")
  center(tab, "Billing")
  expect figures(tab) == ["2,951", "161", "348.6", "11.6"] and tab.is_visible("Needs 11.6, has 9")
  expect tab.has_text(css(".headline"), "794 chose this team")

  for name in ["Tech support", "Fault menu"] { follow_in(tab, name) }

  expect tab.texts(css(".trail .stop")) == ["Fault menu", "Tech support", "Billing"]
  expect tab.has_text(css(".trail p"), "This route carries 908 calls a week.")
  expect centered(tab) == "Fault menu" and tab.value("Share to Tech support") == "68.0"

  enter(tab, "Share to Tech support", "84")
  expect shares(tab) == "84 11.0 3.5 1.5" and overall(tab) == ["+167.2 h"]
  cards = tab.texts(css(".ripples button"))
  expect cards[..2] == ["+134.6 h Tech support 1 step away", "+22.3 h Billing 2 steps away"]
  expect cards.last() == "+4.4 h Complaints 3 steps away"

  tab.click("Put back")
  expect all_hours(tab) == "1,984.6 h"
}

test "every view fits a phone, a tablet and a laptop" {
  set_time_limit(120s)
  tab = open_tab("/")
  follow_in(tab, "Tech support")
  enter(tab, "Share to Billing", "30")
  tab.click("Rename or remove")
  enter(tab, "Name", "W".repeat(60))
  if each(false, true) {
    browsing.switch_target(tab)
    tab.click("Give it its own service target")
    tab.click("Edit target…")
    enter(tab, "Name of period 1", "W".repeat(60))
  }

  for width in [360, 820, 1200] {
    tab.resize(width, 800)
    for choice in Lens.all {
      tab.click(role(:tab, choice.label))
      for area in ["html", "main", "aside", "nav.roster"] {
        expect not tab.overflows_horizontally(css(area))
      }
    }
  }
}

test "a slider is dragged with the pointer, and one Undo takes it back" {
  tab = open_tab("/")
  tab.resize(1280, 800)
  slider = "Slide the share to Resolved"
  box = tab.bounding_box(slider)
  tab.point_at(slider, box.width / 2.0, box.height / 2.0)
  tab.pointer_down()
  tab.point_at(slider, box.width - 1.0, box.height / 2.0)
  expect tab.value("Share to Complaints") == "0.0"
  tab.point_at(slider, 1.0, box.height / 2.0)
  tab.pointer_up()
  expect tab.value("Share to Complaints") == "48.0"
  tab.click("Undo")
  expect tab.value("Share to Complaints") == "8.0" and tab.is_disabled("Undo")
}

test "every view follows a change to a smaller plan, and back" {
  tab = open_tab("/")
  follow_in(tab, "Complaints")
  tab.click(role(:tab, each("Streams", "Switchboard", "Staffing")))
  before = tab.texts(css("main"))
  browsing.open_example(tab, "The City Hall runaround")
  expect tab.has_text(css(".panel"), "Front desk")
  tab.click("Undo")
  expect tab.texts(css("main")) == before
}

// Every team passes calls to four others, all over the plan.
fn largest_study() -> Study {
  teams = max_steps - 2
  var steps: List<Step> = [line(1000, 2), ending()]
  for i in 0..teams {
    onward: List<(Int, Size)> =
      [1, 7, 19, 41].map(stride => (20, Size(2 + (i * stride + 1) % teams)))
    steps.push(team("Team {i}", 6.0, onward + [(20, 1)]))
  }

  Study(plan_of(steps))
}

test "the largest plan is worked out, and takes no more steps" {
  tab = open_tab("/")
  tab.store(:local, "study", json.encode(largest_study()))
  tab.reload()

  // A fifth of the calls end at each team, so each caller is handled five times.
  expect all_hours(tab) == "500.0 h" and tab.is_disabled("Add a step")
}

test "the largest plan takes the largest count" {
  set_time_limit(120s)
  tab = browsing.open_saved(largest_study())
  center(tab, "Line")
  tab.click("Enter counts…")
  tab.type(css(".counts input"), "100,000,000")
  tab.click("Save")
  expect all_hours(tab) == "50,000,000.0 h"
}

// Every call goes through every team, with a load of 5,000 in 16 periods and 4,881 in the other 8.
fn study_with_most_seats() -> Study {
  var steps: List<Step> = [line(5_000_000, 1)]
  for at in 1..max_steps - 1 { steps.push(team("Team {at}", 6.0, [(100, at + 1), (0, 0)])) }

  var plan = plan_of(steps + [ending()])
  periods = List.filled_by(24, i => Period {
    name: "Hour {i}",
    hours: 4.2,
    share: if i < 16 { 42 } else { 41 },
  })

  plan.target = Target { is_on: true, periods }
  Study(plan)
}

test "the most teams are staffed for the largest load, in the most periods" {
  set_time_limit(120s)
  tab = browsing.open_saved(study_with_most_seats())
  expect tab.texts(css(".periods strong"))
    == List<Text>.filled(16, "5,022") + List<Text>.filled(8, "4,903")
  expect browsing.all_needs(tab) == "All teams need 1,119,231.4 people."
}

test "nothing that's done at random breaks the page" {
  set_time_limit(120s)
  open_tab("/").run_random_steps(120)
}

test "nothing that's done at random breaks the page while the target is on" {
  set_time_limit(120s)
  browsing.open_with_target().run_random_steps(120)
}
