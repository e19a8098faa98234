// What a what-if does to each team, and how far that team is from the change.
import graph
import ./forecast { Forecast }
import ./study { Study }

// Hours can't be compared with a trap's, so going into or coming out of one has no figure.
pub type Shift = hours(F64) | trapped | freed

// `distance` is the fewest routes from a change that could have moved the team's hours.
pub data Ripple { key team: Size, shift: Shift, distance: Int }

// Returns none if the two are the same, apart from errors in rounding.
pub fn shift_between(before: F64?, after: F64?) -> Shift? {
  match (before, after) {
    (none, none) => none
    (none, some(_)) => :freed
    (some(_), none) => :trapped
    (some(was), some(now)) => if (now - was).abs() > 1e-9 * was { :hours(now - was) } else { none }
  }
}

// The teams that are affected, with the nearest first.
pub fn find(study: Study, before: Forecast, after: Forecast) -> List<Ripple> {
  plan = study.plan
  backward = graph.Graph.from_edges(plan.steps.size, open_links_reversed(study))
    else panic("every route leads to a step")
  changed = study.changed_steps()

  var ripples = List<Ripple>()
  for team in plan.positions_of(:team) {
    shift = shift_between(before.hours_at(team), after.hours_at(team)) else continue
    causes = changed.filter(at => could_affect(study, at, team) and has_calls(at, before, after))
    ripples.push(Ripple { team, shift, distance: distance_to(causes, team, backward) })
  }

  ripples.sort_by(ripple => ripple.distance)
  ripples
}

// Shares and callers move calls. A handling time affects only its own team, and a head count none.
fn could_affect(study: Study, at: Size, team: Size) -> Bool {
  (was, now) = (study.baseline.steps[at], study.plan.steps[at])
  was.exits != now.exits or match (was.role, now.role) {
    (:team(former), :team(current)) => at == team and former.minutes != current.minutes
    else => was.role != now.role
  }
}

// A step in a trap has no count, which isn't a count of zero.
fn has_calls(at: Size, before: Forecast, after: Forecast) -> Bool {
  before.calls_at(at) != 0.0 or after.calls_at(at) != 0.0
}

fn distance_to(causes: [Size], team: Size, backward: graph.Graph) -> Int {
  if causes.has(team) { return 0 }
  path = backward.shortest_path(team, step => causes.any(it => it == step))
    else panic("only a change upstream can affect a team")
  path.size - 1
}

// A route counts if it carries calls either before the change or after it.
fn open_links_reversed(study: Study) -> List<(Int, Int)> {
  links = study.plan.links() + study.baseline.links()
  links.filter(link => link.share > 0).map(link => (Int(link.route.to), Int(link.from)))
}
