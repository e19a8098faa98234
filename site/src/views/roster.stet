// The list of every step, with each team's workload. Picking one centers it.
import ../marks
import ../rules/plan { Kind, Step, Team }
import ../rules/ripples
import ../rules/workload { is_short }
import ../lens
import ../wording
import ../workspace
import ./kind_icon { KindIcon }
import ./what_if { DeltaBadge }

pub view Roster(...nav) {
  live total = workspace.forecast.total_hours(workspace.plan)

  <nav aria-label="Steps" ...>
    <section>
      <header><h2 class="eyebrow">"Teams"</h2><span class="eyebrow">"Hours a week"</span></header>
      if workspace.plan.target.is_on {
        <p class="goal muted">"Needs are for {wording.goal(workspace.plan.target.goal)}"</p>
      }
      for at, step in workspace.plan.steps key at {
        if step.role is :team(team) { <TeamRow at={at} name={step.name} team={team}/> }
      }
      if workspace.plan.positions_of(:team).is_empty() {
        <p class="muted">"There are no teams yet. Use “Add a step” to put one behind a menu."</p>
      } else {
        <p class="total">
          "All teams"
          <b>
            if @total is some(hours) { {wording.hours(hours)} } else { "No estimate" }
          </b>
        </p>
      }
    </section>
    for kind in [Kind.line, Kind.menu, Kind.ending] {
      if workspace.plan.positions_of(kind).is_empty() { continue }
      <section>
        <header><h2 class="eyebrow">{kind.plural}</h2><span class="eyebrow">"Calls"</span></header>
        for at, step in workspace.plan.steps key at {
          if step.kind() == kind { <StepRow at={at} step={step}/> }
        }
      </section>
    }
  </nav>
}

view Pick(at: Size, children: view(), ...button) {
  <button
    class="plain pick"
    aria-current={if at == marks.center { "true" } else { "false" }}
    on.click={lens.go_to(at)}
    ...
  >
    children()
  </button>
}

view StepRow(at: Size, step: Step) {
  <Pick at={at} class="step-row">
    <KindIcon kind={step.kind()}/>
    <span class="name clipped"><bdi>{step.name}</bdi></span>
    if workspace.forecast.calls_at(at) is some(calls) {
      <span class="calls muted">{wording.count(calls)}</span>
    } else {
      <span class="calls badge danger">"Trap"</span>
    }
  </Pick>
}

view TeamRow(at: Size, name: Str, team: Team) {
  live delta =
    ripples.delta_between(workspace.baseline_forecast.hours_at(at), workspace.forecast.hours_at(at))

  <Pick at={at} class="team-row">
    <span class="name clipped"><bdi>{name}</bdi></span>
    match workspace.forecast.estimate_at(at) {
      :staffed(hours, people) => {
        <b class="hours">{wording.hours(hours)}</b>
        <Load people={people} staff={team.staff}/>
      }
      :too_large(hours) => {
        <b class="hours">{wording.hours(hours)}</b>
        <small class="need short">"Too large to staff"</small>
      }
      :in_trap => {
        <span class="hours badge danger">"Trap"</span>
        <small class="need">"No estimate"</small>
      }
    }
    if @delta is some(delta) { <span class="moved"><DeltaBadge delta={delta}/></span> }
    if workspace.plan.target.is_on and team.goal is some(own) {
      <small class="own-goal muted">"Its own target: {wording.goal(own)}"</small>
    }
  </Pick>
}

// The bar is the people that a team needs, and the notch is the people that it has.
view Load(people: F64, staff: F64) {
  live full_width = max(max(people, staff * 1.5), 0.1)

  <span class="gauge" class.short={is_short(people, staff)}>
    <span class="fill" style.width="{people / @full_width * 100.0}%"></span>
    <span class="notch" style.left="{staff / @full_width * 100.0}%"></span>
  </span>
  <small class="need" class.short={is_short(people, staff)}>
    "Needs {wording.tenths(people)}, has {wording.entered(staff)}"
  </small>
}
