// Every team's estimate in one table, to sort or to take to a spreadsheet.
import browser
import csv
import fields
import icons { Icon }
import extra/data_table
import ../rules/forecast { Forecast }
import ../rules/plan { Plan, Team }
import ../rules/rota { goal_of }
import ../rules/workload { is_short }
import ../typed_numbers { StepButton }
import ../wording
import ../workspace
import ./target_bar { TargetBar }

// A team that's in a trap has none of the optional figures, and one that's too large has no
// `needs`.
pub data TeamRow {
  at: Size,
  team: Text,
  callers: F64?,
  repeats: F64?,
  answered: F64?,
  hours: F64?,
  average: F64?,
  needs: F64?,
  staff: F64,
}

pub TeamRow is fields.Fields

live target = workspace.plan.target

// With the target off, what a team needs is the average.
live columns = [
  data_table.column("team", "Team"),
  data_table.column("callers", "Callers"),
  data_table.column("repeats", "Repeats"),
  data_table.column("answered", "Answered"),
  data_table.column("hours", "Hours"),
  data_table.column("average", "Average"),
  data_table.column("needs", "Needs"),
  data_table.column("staff", "Has"),
].filter(column => @target.is_on or column.field != "average")

pub view Staffing() {
  live rows = team_rows(workspace.plan, workspace.forecast)
  live table = data_table.table(@rows, row => "{row.at}", @columns, default_sort: "-hours")
  live hours_per_person = wording.entered(workspace.plan.hours_per_person)

  <TargetBar/>
  <div class="row">
    <span class="muted">"Each team's week, and how many people it needs and has."</span>
    <button class="small end" on.click={download(@table.matching_rows())}>
      <Icon name={icons.download}/>"Download CSV"
    </button>
  </div>
  <data_table.Table
    table={@table}
    class.tight={@target.is_on}
    label="Staffing"
    empty="There are no teams yet."
    cell={Cell}
  />
  if @rows.size > @table.page.size { <data_table.Footer table={@table}/> }
  if @target.is_on and not @rows.is_empty() { <Total/> }
  <small class="muted">
    "Answered calls are the callers and their repeat visits, less those that overflow. "
    if @target.is_on {
      "The average is the hours divided by {@hours_per_person}, which is in the plan's settings. A team needs enough people to meet its target in every period, for all the calls that reach its queue, even those that overflow today."
    } else {
      "The people needed are the hours divided by {@hours_per_person}, which is in the plan's settings. That's an average, with no allowance for peaks or for a target waiting time."
    }
  </small>
}

view Total() {
  <p class="all-needs">
    if workspace.forecast.total_people(workspace.plan) is some(people) {
      "All teams need " <strong>"{wording.tenths(people)} people"</strong> "."
    } else if workspace.forecast.total_hours(workspace.plan) is none {
      "There's no total of people, since a team is in a trap."
    } else {
      "There's no total of people, since a team is too large to staff."
    }
  </p>
}

fn team_rows(plan: Plan, forecast: Forecast) -> List<TeamRow> {
  var rows = List<TeamRow>()
  for at, step in plan.steps {
    :team(team) = step.role else continue
    (traffic, work) = (forecast.outcomes[at].traffic, forecast.outcomes[at].workload)
    rows.push(TeamRow {
      at,
      team: step.name,
      callers: traffic?.callers,
      repeats: traffic?.repeats,
      answered: work?.answered,
      hours: work?.hours,
      average: work?.people,
      needs: forecast.people_at(at),
      staff: team.staff,
    })
  }

  rows
}

fn TeamRow.why_missing(self) -> Str {
  if @hours is none { "Trap" } else { "Too large to staff" }
}

fn TeamRow.written(self, figure: F64?) -> Text { figure?.to_fixed(2) else @why_missing() }

fn team_at(at: Size) -> Team {
  :team(team) = workspace.plan.steps[at].role else panic("each row is a team's")
  team
}

view Cell(row: TeamRow, field: Text) {
  match field {
    "team" => {
      <StepButton class="link" at={row.at}><bdi>{row.team}</bdi></StepButton>
      if @target.is_on and team_at(row.at).goal is some(own) {
        <small class="own-goal muted">{wording.goal(own)}</small>
      }
    }
    "callers" => <Figure text={row.callers.map(wording.count)}/>
    "repeats" => <Figure text={row.repeats.map(wording.count)}/>
    "answered" => <Figure text={row.answered.map(wording.count)}/>
    "hours" => <Figure text={row.hours.map(wording.tenths)}/>
    "average" => <Figure text={row.average.map(wording.tenths)}/>
    "needs" => if row.needs is some(people) {
      <strong class.danger={is_short(people, row.staff)}>{wording.tenths(people)}</strong>
    } else {
      <span class="badge danger">{row.why_missing()}</span>
    }
    else => "{wording.entered(row.staff)}"
  }
}

view Figure(text: Text?) {
  if text is some(shown) { {shown} } else { "–" }
}

fn download(rows: [TeamRow]) {
  var writer = csv.Writer.for_people(',', [:words])
  var headings: List<Text> = @columns.map(column => column.label)
  if @target.is_on { headings += ["Target percent", "Target seconds"] }
  has_baseline = @target.is_on and workspace.study.is_what_if()
  if has_baseline { headings += ["Baseline hours", "Baseline needs"] }
  baseline = team_rows(workspace.plan, workspace.baseline_forecast)

  writer.write_row(headings)
  for row in rows {
    var figures: List<F64?> = [row.callers, row.repeats, row.answered, row.hours]
    if @target.is_on { figures.push(row.average) }
    figures += [row.needs, some(row.staff)]

    writer.write_cell(row.team)
    for figure in figures { writer.write_cell(row.written(figure)) }

    if @target.is_on {
      goal = goal_of(team_at(row.at), @target)
      writer.write_cell(goal.percent.without_exponent())
      writer.write_cell(goal.seconds.without_exponent())
    }

    if has_baseline {
      was = baseline.first_where(other => other.at == row.at) else panic("both have every team")
      for figure in [was.hours, was.needs] { writer.write_cell(was.written(figure)) }
    }

    writer.end_row()
  }

  // Excel needs the byte order mark in order to read the file as UTF-8.
  Files.download(File(["\u{feff}{writer.take_text()}"], "{workspace.plan.title} staffing.csv"))
}
