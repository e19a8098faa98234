// The shares that are pinned, at every step of a plan.
import ./plan { Plan, position_after_removal }

data Pin { step: Size, exit: Size }

pub type Pins { oldest_first: List<Pin> = [] }

pub fn Pins.new() -> Pins { Pins {} }

// A step's pinned exits, with the oldest first.
pub fn Pins.at(self, step: Size) -> List<Size> {
  @oldest_first.filter(pin => pin.step == step).map(pin => pin.exit)
}

pub fn Pins.set(edit self, step: Size, exits: [Size]) {
  @oldest_first.retain(pin => pin.step != step)
  for exit in exits { @oldest_first.push(Pin { step, exit }) }
}

// This also releases a pin that had to give way, and take the removed route's share.
pub fn Pins.remove_route(edit self, step: Size, removed: Size, before: Plan, after: Plan) {
  (was, now) = (before.links_from(step), after.links_from(step))
  var held = List<Size>()
  for exit in @at(step) {
    moved = position_after_removal(exit, removed)
    if exit != removed and now[moved].share == was[exit].share { held.push(moved) }
  }

  @set(step, held)
}

pub fn Pins.remove_step(edit self, removed: Size) {
  @oldest_first.retain(pin => pin.step != removed)
  for edit pin in @oldest_first { pin.step = position_after_removal(pin.step, removed) }
}
