// Which dialog is open.
import ./saving

pub type Modal =
  | new_step
  | step(at: Size)
  | new_route(at: Size)
  | route(at: Size, exit: Size)
  | counts(at: Size)
  | settings
  | target
  | open_plan
  | find_step
  | help

var requested: Modal? = none
var requested_at = 0

// A change to the plan closes the dialog, since the step that it's about may have moved or gone.
// The search and the help aren't about one step.
live is_outdated = @requested_at != saving.revision and @requested is not some(:find_step | :help)

pub live current = if @is_outdated { none } else { @requested }

pub fn open(modal: Modal) {
  @requested = modal
  @requested_at = saving.revision
}

pub fn close() { @requested = none }
