// Reports each loop that has no way out.
import icons { Icon }
import ../typed_numbers { StepButton }
import ../wording
import ../workspace

pub view TrapAlerts() {
  for trap in workspace.forecast.traps key trap.steps[0] {
    <div class="trap" role="alert">
      <p class="loop">
        <Icon name={icons.triangle_alert}/>
        <strong>"Trap: a loop with no way out"</strong>
        for step in trap.steps {
          <StepButton class="small" at={step}>
            <span class="clipped"><bdi>{workspace.name_of(step)}</bdi></span>
          </StepButton>
        }
      </p>
      <p>
        <span class="caught">
          if trap.callers == 0.0 {
            "No caller reaches it yet."
          } else {
            "Callers caught each week: {wording.count(trap.callers)}."
          }
        </span>
        " These steps get no staffing estimate until one of them gives a share to a route that leaves the loop."
      </p>
    </div>
  }
}
