// The route traced so far, with how many calls are still on it at each stop.
import icons { Icon }
import ../marks
import ../wording
import ../workspace

pub view TrailBar() {
  live trail = marks.trail
  live links = @trail.links(workspace.plan) else panic("the trail is fitted to the plan")
  live counts = @trail.calls(workspace.plan, workspace.forecast)

  <section class="trail" class.unstarted={@links.is_empty()} aria-label="Trail">
    <Icon name={icons.route}/>
    if @links.is_empty() {
      <p>
        "Pick a stream to follow it. Your trail will show here, with how many calls take that route."
      </p>
    } else {
      <div>
        <ol>
          for i, step in @trail.stops key i {
            <li>
              if i > 0 {
                <small class="leg">"{wording.percent(@links[i - 1].fraction())} →"</small>
              }
              <button
                class="small"
                aria-current={if i == @trail.focus { "step" } else { "false" }}
                on.click={marks.move_to_stop(i)}
              >
                <span class="stop clipped"><bdi>{workspace.name_of(step)}</bdi></span>
                if @counts is some(counts) { <b>{wording.count(counts[i])}</b> }
              </button>
            </li>
          }
        </ol>
        <p role="status">
          if @counts?.last() is some(calls) {
            <Verdict calls={calls} end={@trail.end()}/>
          } else {
            "This route starts in a trap, so its calls can't be counted."
          }
        </p>
      </div>
      <button
        class="ghost icon small"
        aria-label="Clear the trail"
        data-tip="Clear the trail"
        on.click={marks.center_on(marks.center)}
      >
        <Icon name={icons.x}/>
      </button>
    }
  </section>
}

view Verdict(calls: F64, end: Size) {
  <strong>"This route carries {wording.calls(calls)} a week."</strong>

  all_calls = workspace.forecast.calls_at(end) else return

  if calls > 0.0 {
    part = calls / all_calls
    " That's {wording.percent(part)} of the calls at "<bdi>{workspace.name_of(end)}</bdi>
    if workspace.forecast.hours_at(end) is some(hours) {
      ", and {wording.hours(hours * part)} of its work"
    }
    "."
  }
}
