// The fields of the centered step.
import icons { Icon }
import ../modal
import ../rules/plan { Role, Team }
import ../rules/target { Goal }
import ../typed_numbers { NumberFields }
import ../workspace
import ./shares { Shares }

pub view Editor(at: Size, ...aside) {
  live step = workspace.plan.steps[at]

  <aside aria-label="Edit {@step.name}" ...>
    <NumberFields class="fields">
      <header>
        <h2>"Adjust "<bdi>{@step.name}</bdi></h2>
        <button
          class="ghost icon small"
          aria-label="Rename or remove"
          data-tip="Rename or remove"
          on.click={modal.open(:step(at))}
        >
          <Icon name={icons.pencil}/>
        </button>
      </header>
      <Numbers role={@step.role} on.set={workspace.make_change(:set_role(at, value))}/>
      if workspace.plan.target.is_on and @step.role is :team(team) {
        <OwnGoal
          goal={team.goal}
          on.set={workspace.make_change(:set_role(at, :team(Team { ..team, goal: value })))}
        />
      }
      if @step.exits is some(exits) {
        <Shares at={at} exits={exits}/>
        <button on.click={modal.open(:counts(at))}>
          <Icon name={icons.hash}/>"Enter counts…"
        </button>
        <button on.click={modal.open(:new_route(at))}>
          <Icon name={icons.split}/>"Add a route"
        </button>
      } else {
        <p class="muted">"Calls end here, so there's nothing to pass on."</p>
      }
    </NumberFields>
  </aside>
}

view Numbers(role: Role, on.set: Role) {
  match role {
    :line(callers) => <label>
      "New callers a week"
      <input inputmode="numeric" value={callers} on.change={on.set(:line(value))}/>
    </label>
    :team(team) => <div class="pair">
      <label>
        "Minutes a call"
        <input
          inputmode="decimal"
          value={team.minutes}
          on.change={on.set(:team(Team { ..team, minutes: value }))}
        />
      </label>
      <label>
        "People on the team"
        <input
          inputmode="decimal"
          value={team.staff}
          on.change={on.set(:team(Team { ..team, staff: value }))}
        />
      </label>
    </div>
    :menu | :ending => {}
  }
}

// A team's own goal begins as the plan's.
view OwnGoal(goal: Goal?, on.set: Goal?) {
  <label>
    <input
      type="checkbox"
      checked={goal is not none}
      on.change={on.set(if checked { some(workspace.plan.target.goal) } else { none })}
    />
    "Give it its own service target"
  </label>
  if goal is some(own) {
    <div class="pair">
      <label>
        "Its percent of calls"
        <input
          inputmode="decimal"
          value={own.percent}
          on.change={on.set(Goal { ..own, percent: value })}
        />
      </label>
      <label>
        "Its seconds"
        <input
          inputmode="decimal"
          value={own.seconds}
          on.change={on.set(Goal { ..own, seconds: value })}
        />
      </label>
    </div>
  }
}
