// What has been changed since the baseline, and the hours that it moves.
import icons { Icon }
import ../rules/plan { Role }
import ../rules/ripples { Shift }
import ../rules/study { Study }
import ../lens
import ../wording
import ../workspace

pub view WhatIf(...section) {
  live study = workspace.study
  live affected = ripples.find(@study, workspace.baseline_forecast, workspace.forecast)
  live overall = ripples.shift_between(
    workspace.baseline_forecast.total_hours(@study.baseline),
    workspace.forecast.total_hours(@study.plan),
  )

  <section aria-label="What if" ...>
    <header>
      <h2><Icon name={icons.flask_conical} class="wide-only"/>"What if"</h2>
      if @overall is some(shift) {
        <p class="overall">
          <span class="wide-only">"All teams "</span><ShiftBadge shift={shift}/>
        </p>
      }
      <button
        class="small end"
        data-tip="Return to the numbers from before these changes"
        on.click={workspace.put_back()}
      >
        "Put back"
      </button>
      <button
        class="small primary"
        data-tip="Compare later changes with these numbers"
        on.click={workspace.keep()}
      >
        "Keep"
      </button>
    </header>
    <ul class="changes">
      for at in @study.changed_steps() {
        <li><strong>"{workspace.name_of(at)}: "</strong>{differences(@study, at).join(", ")}</li>
      }
    </ul>
    <div class="ripples">
      for ripple in @affected {
        <button class="plain" on.click={lens.go_to(ripple.team)}>
          <ShiftBadge shift={ripple.shift}/>
          <strong class="clipped">{workspace.name_of(ripple.team)}</strong>
          <small class="muted">
            if ripple.distance == 0 {
              "changed here"
            } else {
              "{ripple.distance.with_noun("step", "steps")} away"
            }
          </small>
        </button>
      }
      if @affected.is_empty() { <p class="muted">"No team's hours change."</p> }
    </div>
  </section>
}

pub view ShiftBadge(shift: Shift) {
  match shift {
    :hours(more) if more > 0.0 => <span class="shift badge warning">"+{wording.hours(more)}"</span>
    :hours(more) => <span class="shift badge success">"−{wording.hours(-more)}"</span>
    :trapped => <span class="shift badge danger">"Estimate lost"</span>
    :freed => <span class="shift badge success">"Estimate is back"</span>
  }
}

fn differences(study: Study, at: Size) -> List<Text> {
  var found = role_differences(study.baseline.steps[at].role, study.plan.steps[at].role)
  before = study.baseline.links_from(at)
  for exit, link in study.plan.links_from(at) {
    if link.share == before[exit].share { continue }
    (was, now) = (wording.percent(before[exit].fraction()), wording.percent(link.fraction()))
    found.push("{study.plan.steps[link.route.to].name} {was} → {now}")
  }

  found
}

fn role_differences(before: Role, after: Role) -> List<Text> {
  numbers: List<(F64, F64, Str)> = match (before, after) {
    (:line(was), :line(now)) => [(F64(was), F64(now), "callers")]
    (:team(was), :team(now)) => [
      (was.minutes, now.minutes, "minutes"),
      (was.staff, now.staff, "people"),
    ]
    else => []
  }

  var found = List<Text>()
  for (was, now, unit) in numbers {
    if was != now {
      found.push("{wording.entered(was)} → {wording.entered(now)} {unit}")
    }
  }

  found
}
