// The numbers of the plan's service target, and its periods.
import icons { Icon }
import unicode
import ../modal
import ../rules/plan { Name, WeeklyHours }
import ../rules/split { whole }
import ../rules/target {
  Fault, Goal, GoalPercent, GoalSeconds, Period, PeriodHours, Periods, Target, faults_of,
  max_periods,
}
import ../views/shares { Percent, Tenths }
import ../wording
import ../workspace
import ./parts { FormDialog }

// A period as it's being typed.
data Entry { key id: Int, name: Text = "", hours: PeriodHours? = none, percent: Percent? = none }

fn Entry.period(self) -> Period? {
  Period { name: try Name.of(unicode.trim(@name)), hours: try @hours, share: (try @percent).units }
}

pub view EditTarget() {
  live current = workspace.plan.target

  var percent: GoalPercent? = @current.goal.percent
  var seconds: GoalSeconds? = @current.goal.seconds
  var hours: WeeklyHours? = @current.hours_at_phones
  var entries = entries_of(@current.periods)
  var is_refused = false

  live periods = @entries.filter_map(entry => entry.period())

  // A number that isn't valid is refused by its own field.
  live reasons: List<Text> = if @periods.size == @entries.size {
    faults_of(@periods).map(describe)
  } else if @entries.any(entry => Name.of(unicode.trim(entry.name)) is none) {
    ["Give each period a name."]
  } else {
    []
  }

  fn edited() -> Target? {
    if @periods.size < @entries.size { return none }
    Target {
      ..@current,
      goal: Goal { percent: try @percent, seconds: try @seconds },
      hours_at_phones: try @hours,
      periods: try Periods.of(@periods),
    }
  }

  fn save() {
    target = edited() else {
      @is_refused = true

      // The reason is below the periods, which may fill the screen.
      Window.scroll_into_view("refusal")
      return
    }

    workspace.make_change(:set_target(target))
    modal.close()
  }

  fn add_period() {
    id = @entries[@entries.size - 1].id + 1
    @entries.push(Entry { id })
    Window.focus("period-{id}")
  }

  fn remove_period(id: Int) {
    @entries.retain(entry => entry.id != id)
    Window.focus("add-period")
  }

  <FormDialog title="Service target" accept="Save" on.accept={save()}>
    <div class="pair">
      <label>"Percent of calls" <input required inputmode="decimal" value={edit @percent}/></label>
      <label>"Within seconds" <input required inputmode="decimal" value={edit @seconds}/></label>
    </div>
    <label>
      "Hours at the phones, per person per week"
      <input required inputmode="decimal" value={edit @hours}/>
    </label>
    <small class="muted">"Include the time spent waiting for the next call."</small>
    <div class="entries" role="group" aria-label="Periods">
      <span>"Period"</span><span>"Hours"</span><span>"% of calls"</span><span></span>
      for i, entry in @entries {
        <input
          id="period-{entry.id}"
          aria-label="Name of period {i + 1}"
          required
          maxlength="60"
          value={edit @entries[i].name}
        />
        <input
          aria-label="Hours of period {i + 1}"
          required
          inputmode="decimal"
          value={edit @entries[i].hours}
        />
        <input
          aria-label="Share of period {i + 1}"
          required
          inputmode="decimal"
          value={edit @entries[i].percent}
        />
        <button
          type="button"
          class="ghost icon small"
          aria-label="Remove period {i + 1}"
          disabled={@entries.size == 1}
          on.click={remove_period(entry.id)}
        >
          <Icon name={icons.x}/>
        </button>
      }
      <button
        id="add-period"
        type="button"
        class="small"
        disabled={@entries.size >= max_periods}
        on.click={add_period()}
      >
        if @entries.size >= max_periods { "Full at {max_periods}" } else { "Add a period" }
      </button>
    </div>
    if @is_refused and not @reasons.is_empty() {
      <p id="refusal" class="alert danger" role="alert">{@reasons.join(" ")}</p>
    }
  </FormDialog>
}

fn entries_of(periods: [Period]) -> List<Entry> {
  List.filled_by(periods.size, id => Entry {
    id,
    name: periods[id].name,
    hours: periods[id].hours,
    percent: Tenths.units(periods[id].share),
  })
}

fn describe(fault: Fault) -> Text {
  match fault {
    :shares(total) => "The periods' shares total {wording.percent(F64(total) / F64(whole))}, and must total exactly 100%."
    :hours(total) => {
      figure = if total < wording.too_many { wording.entered(total) } else { wording.count(total) }
      "The periods total {figure} hours, and a week has only 168."
    }
  }
}
