// Which dialog is open.
import ./rules/plan { Plan }
import ./saving
import ./workspace

pub type Modal =
  | new_step
  | step(at: Size)
  | new_route(at: Size)
  | route(at: Size, exit: Size)
  | counts(at: Size)
  | settings
  | target
  | open_plan
  | find_step
  | help

var requested: Modal? = none
var requested_at = 0

// A change to the plan closes the dialog, since the step that it's about may have moved or gone.
// The search and the help aren't about one step.
live is_outdated = @requested_at != saving.revision and @requested is not some(:find_step | :help)

live is_about_nothing = @requested is some(modal) and not modal.fits(workspace.plan)

pub live current = if @is_outdated or @is_about_nothing { none } else { @requested }

// The click that asks for a dialog may first have saved a typed number, and so brought in another
// tab's plan, which needn't have that step or route.
fn Modal.fits(self, plan: Plan) -> Bool {
  match self {
    :step(at) => at < plan.steps.size
    :new_route(at) | :counts(at) => plan.steps.get(at)?.exits is not none
    :route(at, exit) => at < plan.steps.size and exit < plan.links_from(at).size
    else => true
  }
}

pub fn open(modal: Modal) {
  @requested = modal
  @requested_at = saving.revision
}

pub fn close() { @requested = none }
