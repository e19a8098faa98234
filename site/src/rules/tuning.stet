// Setting the shares of one step, one after another.
import ./split { Share, Split, are_overflows_last }

// Sets a share, and pins it so that setting the next one won't disturb it. `pins` has the oldest
// first, and the oldest are released if there's no other way to keep the total at 100%. A step's
// only route stays at 100%.
pub fn set_and_pin(edit split: Split, edit pins: List<Size>, exit: Size, share: Share) {
  require exit < split.routes.size
  claim split.routes == old split.routes
  claim if split.routes.size > 1 { split.shares[exit] == share and pins.last() == exit }

  // The shares that are still pinned keep their values.
  claim every i in 0..split.shares.size {
    if i != exit and pins.has(i) { split.shares[i] == old split.shares[i] }
  }

  // An overflow moves only for what the other unpinned shares can't make up.
  claim are_overflows_last(split.routes, old split.shares, split.shares, exit, pins)

  // A pin is released only if all the older ones are.
  spec others = (old pins).filter(pinned => pinned != exit)
  claim if split.routes.size > 1 {
    1 <= pins.size <= others.size + 1 and pins == others[others.size + 1 - pins.size..] + [exit]
  }

  pins.retain(pinned => pinned != exit)
  while not split.set_share(exit, share, pins) {
    if pins.is_empty() { return }
    _ = pins.remove(0)
  }

  pins.push(exit)
}
