// What a what-if does to each team, and how far that team is from the change.
import graph
import ./forecast { Forecast }
import ./rota { goal_of }
import ./study { Study }

// A gain or a loss of hours or of people. An estimate that's lost or is back, as when a team goes
// into a trap or comes out of one, has nothing to be compared with.
pub type Delta = by(F64) | lost | back

// `distance` is the fewest routes from a change that could have moved the team's hours or people.
// People are compared only while the target is on.
pub data Ripple { key team: Size, hours: Delta?, people: Delta? = none, distance: Int }

// Returns none if the two are the same, apart from errors in rounding.
pub fn delta_between(before: F64?, after: F64?) -> Delta? {
  match (before, after) {
    (none, none) => none
    (none, some(_)) => :back
    (some(_), none) => :lost
    (some(was), some(now)) => if (now - was).abs() > 1e-9 * was { :by(now - was) } else { none }
  }
}

// The teams that are affected, with the nearest first.
pub fn find(study: Study, before: Forecast, after: Forecast) -> List<Ripple> {
  plan = study.plan
  backward = graph.Graph.from_edges(plan.steps.size, open_links_reversed(study))
    else panic("every route leads to a step")
  changed = study.changed_steps()

  var ripples = List<Ripple>()
  for team in plan.positions_of(:team) {
    hours = delta_between(before.hours_at(team), after.hours_at(team))
    people = if plan.target.is_on {
      delta_between(before.people_at(team), after.people_at(team))
    } else {
      none
    }

    if hours is none and people is none { continue }
    causes = changed.filter(at => could_affect(study, at, team) and has_calls(at, before, after))
    ripples.push(Ripple { team, hours, people, distance: distance_to(causes, team, backward) })
  }

  ripples.sort_by(ripple => ripple.distance)
  ripples
}

// Shares and callers move calls. A handling time or a goal affects only its own team, and a head
// count none.
fn could_affect(study: Study, at: Size, team: Size) -> Bool {
  (was, now) = (study.baseline.steps[at], study.plan.steps[at])
  target = study.plan.target
  was.exits != now.exits or match (was.role, now.role) {
    (:team(former), :team(current)) => at == team
      and (former.minutes != current.minutes
        or (target.is_on and goal_of(former, target) != goal_of(current, target)))
    else => was.role != now.role
  }
}

// A step in a trap has no count, which isn't a count of zero.
fn has_calls(at: Size, before: Forecast, after: Forecast) -> Bool {
  before.calls_at(at) != 0.0 or after.calls_at(at) != 0.0
}

fn distance_to(causes: [Size], team: Size, backward: graph.Graph) -> Int {
  if causes.has(team) { return 0 }
  path = backward.shortest_path(team, step => causes.any(it => it == step))
    else panic("only a change upstream can affect a team")
  path.size - 1
}

// A route counts if it carries calls either before the change or after it.
fn open_links_reversed(study: Study) -> List<(Int, Int)> {
  links = study.plan.links() + study.baseline.links()
  links.filter(link => link.share > 0).map(link => (Int(link.route.to), Int(link.from)))
}
