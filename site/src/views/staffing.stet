// Every team's estimate in one table, to sort or to take to a spreadsheet.
import browser
import csv
import fields
import icons { Icon }
import extra/data_table
import ../rules/forecast { Forecast }
import ../rules/plan { Plan }
import ../lens
import ../wording
import ../workspace

// A team that's in a trap has none of the optional figures.
pub data TeamRow {
  at: Size,
  team: Text,
  callers: F64?,
  repeats: F64?,
  answered: F64?,
  hours: F64?,
  needs: F64?,
  staff: F64,
}

pub TeamRow is fields.Fields

const columns = [
  data_table.column("team", "Team"),
  data_table.column("callers", "Callers"),
  data_table.column("repeats", "Repeats"),
  data_table.column("answered", "Answered"),
  data_table.column("hours", "Hours"),
  data_table.column("needs", "Needs"),
  data_table.column("staff", "Has"),
]

pub view Staffing() {
  live rows = team_rows(workspace.plan, workspace.forecast)
  live table = data_table.table(@rows, row => "{row.at}", columns, default_sort: "-hours")

  <div class="row">
    <span class="muted">"Each team's week, and how many people it needs and has."</span>
    <button class="small end" on.click={download(@table.matching_rows())}>
      <Icon name={icons.download}/>"Download CSV"
    </button>
  </div>
  <data_table.Table table={@table} label="Staffing" empty="There are no teams yet." cell={Cell}/>
  if @rows.size > @table.page.size { <data_table.Footer table={@table}/> }
  <small class="muted">
    "Answered calls are the callers and their repeat visits, less those that overflow. The people needed are the hours divided by {wording.entered(workspace.plan.hours_per_person)}, which is in the plan's settings. That's an average, with no allowance for peaks or for a target waiting time."
  </small>
}

fn team_rows(plan: Plan, forecast: Forecast) -> List<TeamRow> {
  var rows = List<TeamRow>()
  for at, step in plan.steps {
    :team(team) = step.role else continue
    (traffic, work) = (forecast.outcomes[at].traffic, forecast.outcomes[at].workload)
    rows.push(TeamRow {
      at,
      team: step.name,
      callers: traffic?.callers,
      repeats: traffic?.repeats,
      answered: work?.answered,
      hours: work?.hours,
      needs: work?.people,
      staff: team.staff,
    })
  }

  rows
}

view Cell(row: TeamRow, field: Text) {
  match field {
    "team" => <button class="link" on.click={lens.go_to(row.at)}>{row.team}</button>
    "callers" => <Figure text={row.callers.map(wording.count)}/>
    "repeats" => <Figure text={row.repeats.map(wording.count)}/>
    "answered" => <Figure text={row.answered.map(wording.count)}/>
    "hours" => <Figure text={row.hours.map(wording.tenths)}/>
    "needs" => if workspace.forecast.outcomes[row.at].workload is some(work) {
      <strong class.danger={work.exceeds(row.staff)}>{wording.tenths(work.people)}</strong>
    } else {
      <span class="badge danger">"Trap"</span>
    }
    else => "{wording.entered(row.staff)}"
  }
}

view Figure(text: Text?) {
  if text is some(shown) { {shown} } else { "–" }
}

fn download(rows: [TeamRow]) {
  var writer = csv.Writer.for_people(',', [:words])
  writer.write_row(columns.map(column => column.label))
  for row in rows {
    writer.write_cell(row.team)
    for figure in [row.callers, row.repeats, row.answered, row.hours, row.needs, some(row.staff)] {
      writer.write_cell(figure?.to_fixed(2) else "Trap")
    }

    writer.end_row()
  }

  // Excel needs the byte order mark in order to read the file as UTF-8.
  Files.download(File(["\u{feff}{writer.take_text()}"], "{workspace.plan.title} staffing.csv"))
}
