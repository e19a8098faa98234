// The route that someone has traced, by following streams into and out of the centered step.
import ./forecast { Forecast }
import ./plan { Link, Plan, position_after_removal }

pub type Direction = incoming | outgoing

// `exits[i]` is the exit of the step `stops[i]` that leads to the next stop. The centered step is
// `stops[focus]`.
pub type Trail {
  pub readonly stops: List<Size>,
  pub readonly exits: List<Size> = [],
  pub readonly focus: Size = 0,
}
  claim @stops.size == @exits.size + 1 and @focus < @stops.size

pub fn Trail.new(center: Size) -> Trail { Trail { stops: [center] } }

pub fn Trail.center(self) -> Size { @stops[@focus] }

pub fn Trail.end(self) -> Size { @stops[@stops.size - 1] }

pub fn Trail.move_to(edit self, stop: Size) {
  require stop < @stops.size

  @focus = stop
}

// Whether the trail takes this link straight into the center, or straight out of it.
pub fn Trail.continues_by(self, link: Link, direction: Direction) -> Bool {
  leg = if direction == :incoming { @focus - 1 } else { @focus }
  0 <= leg < @exits.size and @stops[leg] == link.from and @exits[leg] == link.exit
}

// Centers the step at the far end of one of the center's links. The trail is kept on the other
// side of the old center, and on this side too if it already went this way.
pub fn Trail.follow(edit self, link: Link, direction: Direction) {
  is_retraced = @continues_by(link, direction)
  match direction {
    :incoming if is_retraced => @focus -= 1
    :outgoing if is_retraced => @focus += 1
    :incoming => self = Trail {
      stops: [link.from] + @stops[@focus..],
      exits: [link.exit] + @exits[@focus..],
    }
    :outgoing => self = Trail {
      stops: @stops[..@focus + 1] + [link.route.to],
      exits: @exits[..@focus] + [link.exit],
      focus: @focus + 1,
    }
  }
}

// The same trail once a step has lost a route, or one that starts over if it took that route.
pub fn Trail.without_route(self, step: Size, removed: Size) -> Trail {
  var exits = List<Size>()
  for leg, exit in @exits {
    is_at_step = @stops[leg] == step
    if is_at_step and exit == removed { return Trail(@center()) }
    exits.push(if is_at_step { position_after_removal(exit, removed) } else { exit })
  }

  Trail { ..self, exits }
}

// Returns none if the plan has changed, and no longer has this route.
pub fn Trail.links(self, plan: Plan) -> List<Link>? {
  if @stops.any(stop => stop >= plan.steps.size) { return none }
  var links = List<Link>()
  for leg, exit in @exits {
    choices = plan.links_from(@stops[leg])
    link = try choices.get(exit)
    if link.route.to != @stops[leg + 1] { return none }
    links.push(link)
  }

  links
}

// This trail if the plan still has its route, or else one that starts over.
pub fn Trail.fitted_to(self, plan: Plan) -> Trail {
  claim result.center() < plan.steps.size

  if @links(plan) is not none { return self }
  Trail(if @center() < plan.steps.size { @center() } else { 0 })
}

// How many calls get to each stop along the trail, so the last is how many take the whole route.
// Returns none if the trail starts in a trap.
pub fn Trail.calls(self, plan: Plan, forecast: Forecast) -> List<F64>? {
  claim if forecast.outcomes.get(@stops[0])?.traffic is none { result is none }

  links = try @links(plan)
  var remaining = try forecast.calls_at(@stops[0])
  var counts: List<F64> = [remaining]
  for link in links {
    remaining *= link.fraction()
    counts.push(remaining)
  }

  counts
}
