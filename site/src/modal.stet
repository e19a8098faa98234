// Which dialog is open.
import ./workspace

pub type Modal =
  | new_step
  | step(at: Size)
  | new_route(at: Size)
  | route(at: Size, exit: Size)
  | settings
  | open_plan
  | find_step
  | help

var requested: Modal? = none
var requested_at = 0

// Any change to the plan closes the dialog, since the step that it's about may have moved or gone.
pub live current = if @requested_at == workspace.revision { @requested } else { none }

pub fn open(modal: Modal) {
  @requested = modal
  @requested_at = workspace.revision
}

pub fn close() { @requested = none }
