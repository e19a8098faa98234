// The plan that's open, and where the person is in it.
import ./rules/examples
import ./rules/forecast { Forecast }
import ./rules/trail { Trail }

pub var plan = examples.swamped_billing()
pub var trail = Trail(5)

pub live forecast = Forecast.of(@plan)
pub live center = @trail.center()

pub fn center_on(step: Size) { @trail = Trail(step) }
