// The numbers of the plan's service target, and its periods.
import icons { Icon }
import ../modal
import ../rules/plan { WeeklyHours, parse_name }
import ../rules/split { Percent, Tenths, whole }
import ../rules/target {
  Fault, Goal, GoalPercent, GoalSeconds, Period, PeriodHours, Periods, Target, faults_of,
  max_periods,
}
import ../wording
import ../workspace
import ./parts { FormDialog, NameInput }

// A period as it's being typed.
data Entry { key id: Int, name: Text = "", hours: PeriodHours? = none, percent: Percent? = none }

fn Entry.period(self) -> Period? {
  Period { name: try parse_name(@name), hours: try @hours, share: (try @percent).units }
}

pub view EditTarget() {
  live current = workspace.plan.target

  var percent: GoalPercent? = @current.goal.percent
  var seconds: GoalSeconds? = @current.goal.seconds
  var hours: WeeklyHours? = @current.hours_at_phones
  var entries = entries_of(@current.periods)

  live periods = @entries.filter_map(entry => entry.period())
  live faults = faults_of(@periods)

  // A number that isn't valid is refused by its own field.
  live refusal: Text? = if @entries.any(entry => parse_name(entry.name) is none) {
    "Give each period a name."
  } else if @periods.size == @entries.size and not @faults.is_empty() {
    @faults.map(describe).join(" ")
  } else {
    none
  }

  fn edited() -> Target? {
    if @periods.size < @entries.size { return none }
    Target {
      ..@current,
      goal: Goal { percent: try @percent, seconds: try @seconds },
      hours_at_phones: try @hours,
      periods: try Periods.of(@periods),
    }
  }

  fn save() {
    workspace.make_change(:set_target(edited() else return))
    modal.close()
  }

  fn add_period() {
    id = @entries[@entries.size - 1].id + 1
    @entries.push(Entry { id })
    Window.focus("period-{id}")
  }

  fn remove_period(id: Int) {
    @entries.retain(entry => entry.id != id)
    Window.focus("add-period")
  }

  <FormDialog title="Service target" accept="Save" refusal={@refusal} on.accept={save()}>
    <div class="pair">
      <label>"Percent of calls" <input required inputmode="decimal" value={edit @percent}/></label>
      <label>"Within seconds" <input required inputmode="decimal" value={edit @seconds}/></label>
    </div>
    <label>
      "Hours at the phones, per person per week"
      <input required inputmode="decimal" value={edit @hours}/>
    </label>
    <small class="muted">"Include the time spent waiting for the next call."</small>
    <div class="entries" role="group" aria-label="Periods">
      <span>"Period"</span><span>"Hours"</span><span>"% of calls"</span><span></span>
      for i, entry in @entries {
        <NameInput
          id="period-{entry.id}"
          aria-label="Name of period {i + 1}"
          typed={edit @entries[i].name}
        />
        <input
          aria-label="Hours of period {i + 1}"
          required
          inputmode="decimal"
          value={edit @entries[i].hours}
        />
        <input
          aria-label="Share of period {i + 1}"
          required
          inputmode="decimal"
          value={edit @entries[i].percent}
        />
        <button
          type="button"
          class="ghost icon small"
          aria-label="Remove period {i + 1}"
          disabled={@entries.size == 1}
          on.click={remove_period(entry.id)}
        >
          <Icon name={icons.x}/>
        </button>
      }
      <button
        id="add-period"
        type="button"
        class="small"
        disabled={@entries.size >= max_periods}
        on.click={add_period()}
      >
        if @entries.size >= max_periods { "Full at {max_periods}" } else { "Add a period" }
      </button>
    </div>
  </FormDialog>
}

fn entries_of(periods: [Period]) -> List<Entry> {
  List.filled_by(periods.size, id => Entry {
    id,
    name: periods[id].name,
    hours: periods[id].hours,
    percent: Tenths.units(periods[id].share),
  })
}

fn describe(fault: Fault) -> Text {
  match fault {
    :shares(total) => "The periods' shares total {wording.percent(F64(total) / F64(whole))}, and must total exactly 100%."
    :hours(total) => {
      figure = if total < wording.too_many { wording.entered(total) } else { wording.count(total) }
      "The periods total {figure} hours, and a week has only 168."
    }
  }
}
