// The shares that are pinned, at every step of a plan.
import ./plan { position_after_removal }

data Pin { step: Size, exit: Size }

pub type Pins { oldest_first: List<Pin> = [] }

pub fn Pins.new() -> Pins { Pins {} }

// A step's pinned exits, with the oldest first.
pub fn Pins.at(self, step: Size) -> List<Size> {
  @oldest_first.filter(pin => pin.step == step).map(pin => pin.exit)
}

pub fn Pins.set(edit self, step: Size, exits: [Size]) {
  @oldest_first.retain(pin => pin.step != step)
  for exit in exits { @oldest_first.push(Pin { step, exit }) }
}

pub fn Pins.remove_route(edit self, step: Size, removed: Size) {
  others = @at(step).filter(exit => exit != removed)
  @set(step, others.map(exit => position_after_removal(exit, removed)))
}

pub fn Pins.remove_step(edit self, removed: Size) {
  @oldest_first.retain(pin => pin.step != removed)
  for edit pin in @oldest_first { pin.step = position_after_removal(pin.step, removed) }
}
