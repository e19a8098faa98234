// Every team's estimate in one table, to sort or to take to a spreadsheet.
import browser
import csv
import fields
import icons { Icon }
import extra/data_table
import ../rules/forecast { Estimate, Forecast }
import ../rules/plan { Plan }
import ../rules/rota { goal_of }
import ../rules/target { Goal }
import ../rules/workload { is_short }
import ../typed_numbers { StepButton }
import ../wording
import ../workspace
import ./target_bar { TargetBar }

// The table sorts by the fields that its columns are named for. If one of those has no figure,
// `estimate` says why.
pub data TeamRow {
  at: Size,
  team: Text,
  callers: F64?,
  repeats: F64?,
  answered: F64?,
  hours: F64?,
  average: F64?,
  needs: F64?,
  staff: F64,
  goal: Goal,
  has_own_goal: Bool,
  estimate: Estimate,
  baseline: Estimate,
}

pub TeamRow is fields.Fields

// When a column is there. With the target off, what a team needs is the average.
type Shown = always | with_target | with_target_and_what_if

// The table's columns, and then those that only the CSV has.
table Column     | heading: Str     | shown: Shown             | is_on_page: Bool {
  team           | "Team"           | :always                  | true
  callers        | "Callers"        | :always                  | true
  repeats        | "Repeats"        | :always                  | true
  answered       | "Answered"       | :always                  | true
  hours          | "Hours"          | :always                  | true
  average        | "Average"        | :with_target             | true
  needs          | "Needs"          | :always                  | true
  staff          | "Has"            | :always                  | true
  target_percent | "Target percent" | :with_target             | false
  target_seconds | "Target seconds" | :with_target             | false
  baseline_hours | "Baseline hours" | :with_target_and_what_if | false
  baseline_needs | "Baseline needs" | :with_target_and_what_if | false
}

// What's in a cell, which the page and the CSV each write in their own way.
type Entry = name | count(F64) | tenths(F64) | needs(F64) | staff(F64) | setting(F64)

// Returns none if the forecast has no such figure.
fn TeamRow.entry(self, column: Column) -> Entry? {
  match column {
    :team => :name
    :callers => :count(try @callers)
    :repeats => :count(try @repeats)
    :answered => :count(try @answered)
    :hours => :tenths(try @hours)
    :average => :tenths(try @average)
    :needs => :needs(try @needs)
    :staff => :staff(@staff)
    :target_percent => :setting(@goal.percent)
    :target_seconds => :setting(@goal.seconds)
    :baseline_hours => :tenths(try @baseline.hours())
    :baseline_needs => :needs(try @baseline.people())
  }
}

fn TeamRow.why_missing(self, column: Column) -> Str {
  estimate = if column is :baseline_hours | :baseline_needs { @baseline } else { @estimate }
  match estimate {
    :in_trap => "Trap"
    :too_large(_) => "Too large to staff"
    :staffed(_, _) => panic("a team that's staffed has every figure")
  }
}

live target = workspace.plan.target

live columns = Column.all.filter(column => match column.shown {
  :always => true
  :with_target => @target.is_on
  :with_target_and_what_if => @target.is_on and workspace.study.is_what_if()
})

live page_columns = @columns
  .filter(column => column.is_on_page)
  .map(column => data_table.column(column.name, column.heading))

pub view Staffing() {
  live rows = team_rows(workspace.plan, workspace.forecast, workspace.baseline_forecast)
  live table = data_table.table(@rows, row => "{row.at}", @page_columns, default_sort: "-hours")
  live hours_per_person = wording.entered(workspace.plan.hours_per_person)

  <TargetBar/>
  <div class="row">
    <span class="muted">"Each team's week, and how many people it needs and has."</span>
    <button class="small end" on.click={download(@table.matching_rows())}>
      <Icon name={icons.download}/>"Download CSV"
    </button>
  </div>
  <data_table.Table
    table={@table}
    class.tight={@target.is_on}
    label="Staffing"
    empty="There are no teams yet."
    cell={Cell}
  />
  if @rows.size > @table.page.size { <data_table.Footer table={@table}/> }
  if @target.is_on and not @rows.is_empty() { <Total/> }
  <small class="muted">
    "Answered calls are the callers and their repeat visits, less those that overflow. "
    if @target.is_on {
      "The average is the hours divided by {@hours_per_person}, which is in the plan's settings. A team needs enough people to meet its target in every period, for all the calls that reach its queue, even those that overflow today."
    } else {
      "The people needed are the hours divided by {@hours_per_person}, which is in the plan's settings. That's an average, with no allowance for peaks or for a target waiting time."
    }
  </small>
}

view Total() {
  <p class="all-needs">
    match workspace.forecast.total_estimate(workspace.plan) {
      :staffed(_, people) => {
        "All teams need " <strong>"{wording.tenths(people)} people"</strong> "."
      }
      :too_large(_) => "There's no total of people, since a team is too large to staff."
      :in_trap => "There's no total of people, since a team is in a trap."
    }
  </p>
}

fn team_rows(plan: Plan, forecast: Forecast, baseline: Forecast) -> List<TeamRow> {
  var rows = List<TeamRow>()
  for at, step in plan.steps {
    :team(team) = step.role else continue
    (traffic, work) = (forecast.outcomes[at].traffic, forecast.outcomes[at].workload)
    rows.push(TeamRow {
      at,
      team: step.name,
      callers: traffic?.callers,
      repeats: traffic?.repeats,
      answered: work?.answered,
      hours: work?.hours,
      average: work?.people,
      needs: forecast.people_at(at),
      staff: team.staff,
      goal: goal_of(team, plan.target),
      has_own_goal: team.goal is not none,
      estimate: forecast.estimate_at(at),
      baseline: baseline.estimate_at(at),
    })
  }

  rows
}

view Cell(row: TeamRow, field: Text) {
  column = Column.from_name(field) else panic("the table has only these columns")

  match row.entry(column) {
    some(:name) => {
      <StepButton class="link" at={row.at}><bdi>{row.team}</bdi></StepButton>
      if @target.is_on and row.has_own_goal {
        <small class="own-goal muted">{wording.goal(row.goal)}</small>
      }
    }
    some(:count(calls)) => "{wording.count(calls)}"
    some(:tenths(figure)) => "{wording.tenths(figure)}"
    some(:needs(people)) => <strong class.danger={is_short(people, row.staff)}>
      {wording.tenths(people)}
    </strong>
    some(:staff(number) | :setting(number)) => "{wording.entered(number)}"
    none if column == :needs => <span class="badge danger">{row.why_missing(column)}</span>
    none => "–"
  }
}

fn TeamRow.csv_cell(self, column: Column) -> Text {
  entry = @entry(column) else return @why_missing(column)
  match entry {
    :name => @team
    :count(figure) | :tenths(figure) | :needs(figure) | :staff(figure) => figure.to_fixed(2)
    :setting(number) => number.without_exponent()
  }
}

fn download(rows: [TeamRow]) {
  var writer = csv.Writer.for_people(',', [:words])
  writer.write_row(@columns.map(column => Text(column.heading)))
  for row in rows {
    for column in @columns { writer.write_cell(row.csv_cell(column)) }

    writer.end_row()
  }

  // Excel needs the byte order mark in order to read the file as UTF-8.
  Files.download(File(["\u{feff}{writer.take_text()}"], "{workspace.plan.title} staffing.csv"))
}
