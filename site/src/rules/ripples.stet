// What a what-if does to each team, and how far that team is from the change.
import graph
import ./forecast { Forecast }
import ./study { Study }

// Hours can't be compared with a trap's, so going into or coming out of one has no figure.
pub type Shift = hours(F64) | trapped | freed

// `distance` is the fewest routes from a step that was changed.
pub data Ripple { key team: Size, shift: Shift, distance: Int }

// Returns none if the two are the same, apart from errors in rounding.
pub fn shift_between(before: F64?, after: F64?) -> Shift? {
  match (before, after) {
    (none, none) => none
    (none, some(_)) => :freed
    (some(_), none) => :trapped
    (some(was), some(now)) => if (now - was).abs() > 1e-9 * was { :hours(now - was) } else { none }
  }
}

// The teams that are affected, with the nearest first.
pub fn find(study: Study, before: Forecast, after: Forecast) -> List<Ripple> {
  plan = study.plan
  backward = graph.Graph.from_edges(plan.steps.size, open_links_reversed(study))
    else panic("every route leads to a step")
  changed = study.changed_steps()

  var ripples = List<Ripple>()
  for team in plan.positions_of(:team) {
    shift = shift_between(before.hours_at(team), after.hours_at(team)) else continue
    ripples.push(Ripple { team, shift, distance: distance_to(changed, team, backward) })
  }

  ripples.sort_by(ripple => ripple.distance)
  ripples
}

fn distance_to(changed: [Size], team: Size, backward: graph.Graph) -> Int {
  if changed.has(team) { return 0 }
  path = backward.shortest_path(team, step => changed.any(it => it == step))
    else panic("only a change upstream can affect a team")
  path.size - 1
}

// A route counts if it carries calls either before the change or after it.
fn open_links_reversed(study: Study) -> List<(Int, Int)> {
  links = study.plan.links() + study.baseline.links()
  links.filter(link => link.share > 0).map(link => (Int(link.route.to), Int(link.from)))
}
