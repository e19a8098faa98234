// Opens generated plans in the page, and compares the figures that it draws with the exact model's.
import test_tabs { css, role }
import ../rules/exact_model { Model }
import ../rules/random_plans { random_plan }
import ../rules/study { Study }
import ./browsing { open_saved }

with test_tabs

// Whether `text` is this figure, rounded to the nearest `unit`.
fn shows(text: Str, figure: F64, unit: F64) -> Bool {
  if text == "over a trillion" { return figure >= 1e12 * (1.0 - 1e-9) }
  margin = unit / 2.0 + 1e-9 * figure
  if text.starts_with("<") { return 0.0 < figure <= margin }
  shown = text.cut(' ').0.replace(",", "").to_float() else return false
  (shown - figure).abs() <= margin and (shown == 0.0) == (figure == 0.0)
}

test "the roster and the staffing table have each team's figures, or none in a trap" (seed: u64) {
  set_time_limit(120s)
  plan = random_plan(seed)
  model = Model(plan)
  tab = open_saved(Study(plan))
  expect tab.texts(css(".trap button")).sorted() == model.trapped.map(at => "Step {at}")

  tab.click(role(:tab, "Staffing"))
  (roster, cells) = (tab.texts(css("nav .hours")), tab.texts(css("td")))
  var total: F64? = 0.0
  for i, at in plan.positions_of(:team) {
    row = cells[(cells.find("Step {at}") else panic("every team has a row"))..]
    calls = model.calls()[at]
    hours = model.hours(at, calls) else {
      expect roster[i] == "Trap" and row[1..6] == ["–", "–", "–", "–", "Trap"]
      total = none
      continue
    }

    expect shows(row[1], model.callers(at), 1.0) and shows(row[2], model.repeats(at), 1.0)
    expect shows(row[3], model.answered(at, calls), 1.0)
    expect shows(row[4], hours, 0.1) and shows(roster[i], hours, 0.1)
    expect shows(row[5], hours / plan.hours_per_person, 0.1)
    total = total.map(so_far => so_far + hours)
  }

  if roster.is_empty() { return }
  all_teams = tab.texts(css("nav .total b"))[0]
  expect if total is some(hours) {
    shows(all_teams, hours, 0.1)
  } else {
    all_teams == "No estimate"
  }
}
