// What the person has marked in the open plan: the trail, which has the centered step, and the
// pins. Both name steps and routes by position, and neither is saved.
import ./rules/forecast { Forecast }
import ./rules/pins { Pins }
import ./rules/plan { Link, Plan, position_after_removal }
import ./rules/study { Change }
import ./rules/trail { Direction, Trail }
import ./workspace

pub type Marks { trail: Trail, pins: Pins }

var traced = Trail(first_center(workspace.plan))
pub var pins = Pins()

pub live trail = @traced.fitted_to(workspace.plan)
pub live center = @trail.center()

pub fn center_on(step: Size) { @traced = Trail(step) }

pub fn follow(link: Link, direction: Direction) {
  @traced = @trail
  @traced.follow(link, direction)
}

pub fn move_to_stop(stop: Size) { @traced.move_to(stop) }

pub fn set_pins(at: Size, exits: [Size]) { @pins.set(at, exits) }

// Clears the trail and every pin.
pub fn start_over_at(step: Size) {
  center_on(step)
  @pins = Pins()
}

// A plan with no team to look at opens on a menu, since that's where one would be added.
pub fn first_center(opened: Plan) -> Size {
  Forecast.of(opened).most_strained(opened) else opened.positions_of(:menu).first() else 0
}

// A removal renumbers whatever came after it. `before` is the plan that `change` was made to.
pub fn renumber_after(change: Change, before: Plan) {
  match change {
    :remove_step(at, heir) => {
      center_on(position_after_removal(heir, at))
      @pins.remove_step(at)
    }
    :remove_route(at, exit, _) => {
      @traced = @traced.fitted_to(before).without_route(at, exit)
      @pins.remove_route(at, exit, before, workspace.plan)
    }
    else => {}
  }
}

pub fn current() -> Marks { Marks { trail: @trail, pins: @pins } }

pub fn restore(earlier: Marks) { (@traced, @pins) = (earlier.trail, earlier.pins) }
