// The plan that's open, and where the person is in it.
import ./rules/examples
import ./rules/forecast { Forecast }
import ./rules/origins { Origins }
import ./rules/plan { Link }
import ./rules/trail { Direction, Trail }

pub var plan = examples.swamped_billing()
pub var trail = Trail(5)

pub live forecast = Forecast.of(@plan)
pub live center = @trail.center()
pub live origins = Origins.of(@plan, @forecast, @center)

pub fn center_on(step: Size) { @trail = Trail(step) }

pub fn follow(link: Link, direction: Direction) { @trail.follow(link, direction) }

pub fn move_to_stop(stop: Size) { @trail.move_to(stop) }

pub fn name_of(step: Size) -> Text { @plan.steps[step].name }
