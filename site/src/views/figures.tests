// Opens generated plans in the page, and compares the figures that it draws with the exact model's.
import test_tabs { css, role }
import ../rules/exact_model { Model }
import ../rules/forecast { Forecast }
import ../rules/plan { Plan }
import ../rules/random_plans { random_plan }
import ../rules/study { Study }
import ./browsing { all_hours, open_saved, team_hours }

with test_tabs

// Whether `text` is this figure, rounded to the nearest `unit`.
fn shows(text: Str, figure: F64, unit: F64) -> Bool {
  if text == "over a trillion" { return figure >= 1e12 * (1.0 - 1e-9) }
  margin = unit / 2.0 + 1e-9 * figure
  if text.starts_with("<") { return 0.0 < figure <= margin }
  shown = text.cut(' ').0.replace(",", "").to_float() else return false
  (shown - figure).abs() <= margin and (shown == 0.0) == (figure == 0.0)
}

fn team_cell(plan: Plan, at: Size) -> Text {
  if plan.target.is_on and plan.steps[at].role is :team(team) and team.goal is some(own) {
    "Step {at} {own.percent}% within {own.seconds.without_exponent().with_commas()} s".replace(
      ".0",
      "",
    )
  } else {
    "Step {at}"
  }
}

// forecast.tests compares the people for a target with the models.
fn expect_needs(in_table: Str, in_roster: Str, people: F64?) {
  expect if people is some(figure) {
    shows(in_table, figure, 0.1) and in_roster.starts_with("Needs {in_table}, has")
  } else {
    in_table == "Too large to staff" and in_roster == in_table
  }
}

test "the roster and the staffing table have each team's figures, or none in a trap" (seed: u64) {
  set_time_limit(120s)
  plan = random_plan(seed)
  model = Model(plan)
  tab = open_saved(Study(plan))
  expect tab.texts(css(".trap button")).sorted() == model.trapped.map(at => "Step {at}")

  tab.click(role(:tab, "Staffing"))
  (roster, cells) = (team_hours(tab), tab.texts(css("td")))
  (needs, forecast) = (tab.texts(css("nav .need")), Forecast.of(plan))
  var total: F64? = 0.0
  for i, at in plan.positions_of(:team) {
    row = cells[(cells.find(team_cell(plan, at)) else panic("every team has a row"))..]
    calls = model.calls()[at]
    hours = model.hours(at, calls) else {
      expect roster[i] == "Trap" and row[1..5] == ["–", "–", "–", "–"]
      expect if plan.target.is_on { row[5..7] == ["–", "Trap"] } else { row[5] == "Trap" }
      total = none
      continue
    }

    expect shows(row[1], model.callers(at), 1.0) and shows(row[2], model.repeats(at), 1.0)
    expect shows(row[3], model.answered(at, calls), 1.0)
    expect shows(row[4], hours, 0.1) and shows(roster[i], hours, 0.1)
    expect shows(row[5], hours / plan.hours_per_person, 0.1)
    if plan.target.is_on { expect_needs(row[6], needs[i], forecast.people_at(at)) }
    total = total.map(so_far => so_far + hours)
  }

  if roster.is_empty() { return }
  all_teams = all_hours(tab)
  expect if total is some(hours) {
    shows(all_teams, hours, 0.1)
  } else {
    all_teams == "No estimate"
  }
}
