// The form for a count of the calls that took each of a step's routes.
import ../modal
import ../rules/counts { Refusal, parse_count }
import ../rules/streams
import ../wording
import ../workspace
import ./parts { FormDialog }

pub view EnterCounts(at: Size) {
  live flows = streams.outgoing(workspace.plan, workspace.forecast, at)

  // The fields hold text, so that one that isn't valid is kept, and isn't taken for an empty one.
  var typed = List<Text>.filled(@flows.size, "")
  var refusal: Text? = none

  live valid: List<Int> = @typed.filter_map(text => parse_count(text).map(count => Int(count)))

  fn save() {
    if @typed.find_where(text => parse_count(text) is none) is some(exit) {
      name = workspace.name_of(@flows[exit].link.route.to)
      @refusal = "The count for {name} must be a whole number from 0 to 100,000,000."
      return
    }

    workspace.enter_counts(at, @valid) catch refused {
      @refusal = describe(refused)
      return
    }

    modal.close()
  }

  <FormDialog
    title="Counts at {workspace.name_of(at)}"
    accept="Save"
    refusal={@refusal}
    on.accept={save()}
  >
    <p class="muted">
      if workspace.plan.steps[at].kind() == :line {
        "Enter the calls that took each route in a week. Their total becomes this line's calls, and any that come back to it aren't counted as new callers. Enter its counts last, since other steps' counts can change its calls."
      } else {
        "Enter the calls that took each route. They set only this step's shares."
      }
    </p>
    <div class="counts">
      for exit, stream in @flows key exit {
        name = workspace.name_of(stream.link.route.to)
        <label>
          <span>
            <strong><bdi>{name}</bdi></strong>" "
            <small class="muted"><bdi>{stream.label()}</bdi></small>
          </span>
          <input
            inputmode="numeric"
            aria-invalid={parse_count(@typed[exit]) is none}
            value={edit @typed[exit]}
            on.input={@refusal = none}
          />
        </label>
      }
      <p class="sum">
        "Total "
        <output>
          if @valid.size == @typed.size { {@valid.sum().with_commas()} } else { "–" }
        </output>
      </p>
    </div>
  </FormDialog>
}

fn describe(refusal: Refusal) -> Text {
  match refusal {
    :no_calls => "The counts total 0. Enter the calls for at least one route."
    :too_many => "The counts total more than 100,000,000."
    :closes_way_out => "The calls that leave this loop are so few that their share would round to 0%, and it would be reported as a trap."
    :line_in_trap =>
      "With these counts the line would be in a trap, so it can't have a number of calls a week."
    :too_few(least) => "Other lines' callers already make {wording.calls(least)} a week to this line, so its total can't be less than that."
    :out_of_reach(nearest) => "So many calls come back to this line that no whole number of new callers gives it that total. The nearest is {wording.calls(nearest)}."
  }
}
