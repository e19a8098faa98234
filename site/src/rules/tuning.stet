// Setting the shares of one step, one after another.
import ./split { Share, Split }

// Sets a share, and pins it so that setting the next one won't disturb it. `pins` has the oldest
// first, and the oldest are released if there's no other way to keep the total at 100%. A step's
// only route stays at 100%.
pub fn set_and_pin(edit split: Split, edit pins: List<Size>, exit: Size, share: Share) {
  require exit < split.routes.size

  pins.retain(pinned => pinned != exit)
  while not split.set_share(exit, share, pins) {
    if pins.is_empty() { return }
    _ = pins.remove(0)
  }

  pins.push(exit)
}
