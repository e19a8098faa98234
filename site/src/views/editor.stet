// The fields of the centered step.
import ../rules/plan { Role, Team }
import ../workspace
import ./shares { Shares }

pub view Editor(at: Size, ...aside) {
  live step = workspace.plan.steps[at]

  <aside aria-label="Edit {@step.name}" ...>
    <div class="fields">
      <h2>"Adjust {@step.name}"</h2>
      <Numbers role={@step.role} on.set={workspace.apply(:set_role(at, value))}/>
      if @step.exits is some(exits) {
        // Pins go by position, so they start over when a route comes or goes.
        <Shares key={exits.routes.size} at={at} exits={exits}/>
      } else {
        <p class="muted">"Calls end here, so there's nothing to pass on."</p>
      }
    </div>
  </aside>
}

view Numbers(role: Role, on.set: Role) {
  match role {
    :line(callers) => <label>
      "New callers a week"
      <input inputmode="numeric" value={callers} on.change={on.set(:line(value))}/>
    </label>
    :team(team) => <div class="pair">
      <label>
        "Minutes a call"
        <input
          inputmode="decimal"
          value={team.minutes}
          on.change={on.set(:team(Team { ..team, minutes: value }))}
        />
      </label>
      <label>
        "People on the team"
        <input
          inputmode="decimal"
          value={team.staff}
          on.change={on.set(:team(Team { ..team, staff: value }))}
        />
      </label>
    </div>
    :menu | :ending => {}
  }
}
