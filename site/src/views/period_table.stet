// The centered team's seats and service in each period.
import fields
import extra/data_table
import ../rules/rota { Rota }
import ../rules/target { Goal, Period }
import ../wording

// A period that has no load has no service.
pub data PeriodRow { at: Size, name: Text, calls: F64, seats: Int, service: F64?, one_fewer: F64? }

pub PeriodRow is fields.Fields

const columns = [
  data_table.column("name", "Period", sortable: false),
  data_table.column("calls", "Calls an hour", sortable: false),
  data_table.column("seats", "Seats", sortable: false),
  data_table.column("service", "Service", sortable: false),
  data_table.column("one_fewer", "With one fewer", sortable: false),
]

pub view PeriodTable(rota: Rota, periods: [Period], goal: Goal) {
  live rows = List.filled_by(rota.periods.size, at => PeriodRow {
    at,
    name: periods[at].name,
    calls: rota.periods[at].calls_per_hour,
    seats: rota.periods[at].seats(),
    service: rota.periods[at].seating?.service,
    one_fewer: rota.periods[at].seating?.service_with_one_fewer,
  })

  live table = data_table.table(@rows, row => "{row.at}", columns)

  <data_table.Table table={@table} class="periods" label="Seats in each period" cards={false}>
    view cell(row, field) {
      match field {
        "name" => <bdi>{row.name}</bdi>
        "calls" => "{wording.tenths(row.calls)}"
        "seats" => <strong>{row.seats.with_commas()}</strong>
        "service" => <Service fraction={row.service} goal={goal}/>
        else => <Service fraction={row.one_fewer} goal={goal}/>
      }
    }
  </data_table.Table>
}

view Service(fraction: F64?, goal: Goal) {
  if fraction is some(found) { {wording.service(found, goal)} } else { "–" }
}
