// What has been changed since the baseline, and the hours and people that it moves.
import icons { Icon }
import ../rules/forecast { Estimate }
import ../rules/plan { Role }
import ../rules/ripples { Delta }
import ../rules/study { Study }
import ../typed_numbers { StepButton }
import ../wording
import ../workspace

pub view WhatIf() {
  live study = workspace.study
  live affected = ripples.find(@study, workspace.baseline_forecast, workspace.forecast)
  live baseline_total = workspace.baseline_forecast.total_estimate(@study.baseline)
  live total = workspace.forecast.total_estimate(@study.plan)
  live overall = ripples.delta_between(@baseline_total.hours(), @total.hours())
  live overall_people = ripples.delta_between(@baseline_total.people(), @total.people())
  live has_target = @study.plan.target.is_on

  <section aria-label="What if">
    <header>
      <h2><Icon name={icons.flask_conical} class="wide-only"/>"What if"</h2>
      if @overall is not none
          or (@has_target and @total is :staffed(_, _) and not @affected.is_empty()) {
        <p class="overall">
          <span class="wide-only">"All teams "</span>
          <Deltas whose={:all_teams} hours={@overall} people={@overall_people} now={@total}/>
        </p>
      }
      <button
        class="small end"
        data-tip="Return to the numbers from before these changes"
        on.click={workspace.put_back()}
      >
        "Put back"
      </button>
      <button
        class="small primary"
        data-tip="Compare later changes with these numbers"
        on.click={workspace.make_baseline()}
      >
        "Keep"
      </button>
    </header>
    <ul class="changes">
      for at in @study.changed_steps() {
        <li>
          <strong><bdi>{workspace.name_of(at)}</bdi>": "</strong>
          for i, difference in differences(@study, at) key i {
            if i > 0 { ", " }
            if difference.route_to is some(to) { <bdi>{workspace.name_of(to)}</bdi>" " }
            {difference.text}
          }
        </li>
      }
    </ul>
    <div class="ripples">
      for ripple in @affected {
        <StepButton class="plain" at={ripple.team}>
          <Deltas
            whose={:one_team}
            hours={ripple.hours}
            people={ripple.people}
            now={workspace.forecast.estimate_at(ripple.team)}
          />
          <strong class="clipped"><bdi>{workspace.name_of(ripple.team)}</bdi></strong>
          <small class="muted">
            if ripple.distance == 0 {
              "changed here"
            } else {
              "{ripple.distance.with_noun("step", "steps")} away"
            }
          </small>
        </StepButton>
      }
      if @affected.is_empty() {
        <p class="muted">
          if @has_target { "No team's hours or people change." } else { "No team's hours change." }
        </p>
      }
    </div>
  </section>
}

table Whose | too_large: Str {
  one_team  | "Too large to staff"
  all_teams | "A team is too large to staff"
}

// `now` is the estimate with the what-if's numbers.
view Deltas(whose: Whose, hours: Delta?, people: Delta?, now: Estimate) {
  if hours is some(delta) {
    <DeltaBadge delta={delta}/>
  } else {
    <span class="shift badge">"±0 h"</span>
  }

  if not workspace.plan.target.is_on { return }

  // Going into a trap or out of one affects both figures, which the first badge has said.
  match now {
    :in_trap => {}
    :too_large(_) => <span class="shift badge danger">{whose.too_large}</span>
    :staffed(_, _) => if people is some(delta) {
      if hours is not some(:back) { <DeltaBadge delta={delta} unit="people"/> }
    } else {
      <span class="shift badge">"±0 people"</span>
    }
  }
}

pub view DeltaBadge(delta: Delta, unit: Str = "h") {
  match delta {
    :by(more) if more > 0.0 => <span class="shift badge warning">
      "+{wording.tenths(more)} {unit}"
    </span>
    :by(more) => <span class="shift badge success">"−{wording.tenths(-more)} {unit}"</span>
    :lost => <span class="shift badge danger">"Estimate lost"</span>
    :back => <span class="shift badge success">"Estimate is back"</span>
  }
}

// `route_to` is the step that a changed share leads to.
data Difference { text: Text, route_to: Size? = none }

fn differences(study: Study, at: Size) -> List<Difference> {
  var found = role_differences(study.baseline.steps[at].role, study.plan.steps[at].role)
    .map(text => Difference { text })
  before = study.baseline.links_from(at)
  for exit, link in study.plan.links_from(at) {
    if link.share == before[exit].share { continue }
    (was, now) = (wording.percent(before[exit].fraction()), wording.percent(link.fraction()))
    found.push(Difference { text: "{was} → {now}", route_to: link.route.to })
  }

  found
}

fn role_differences(before: Role, after: Role) -> List<Text> {
  numbers: List<(F64, F64, Str)> = match (before, after) {
    (:line(was), :line(now)) => [(F64(was), F64(now), "callers")]
    (:team(was), :team(now)) => [
      (was.minutes, now.minutes, "minutes"),
      (was.staff, now.staff, "people"),
    ]
    else => []
  }

  var found = List<Text>()
  for (was, now, unit) in numbers {
    if was != now {
      found.push("{wording.entered(was)} → {wording.entered(now)} {unit}")
    }
  }

  if (before, after) is (:team(was), :team(now)) and was.goal != now.goal {
    goals = [was.goal, now.goal].map(goal => goal.map(wording.goal) else "the plan's target")
    found.push(goals.join(" → "))
  }

  found
}
