// The calls that flow along each link.
import ./forecast { Forecast }
import ./plan { Link, Plan }
import ./trail { Direction }

// Why calls take a link.
pub table Passage | label: Str {
  choice          | "Caller's choice"
  transfer        | "Transfer"
  overflow        | "Overflow"
  restart         | "Back to the start"
  finish          | "Call ends"
}

pub fn passage(plan: Plan, link: Link) -> Passage {
  from = plan.steps[link.from].kind()
  if from == :team and link.route.is_overflow { return :overflow }
  if plan.steps[link.route.to].role is :ending { return :finish }
  if from != :line and is_start(plan, link.route.to) { return :restart }
  if from == :team { :transfer } else { :choice }
}

fn is_start(plan: Plan, at: Size) -> Bool {
  match plan.steps[at].kind() {
    :line => true
    :menu => main_menu(plan) == at
    :team | :ending => false
  }
}

// The menu that the lines send the most new callers to directly, or the first of those that tie.
fn main_menu(plan: Plan) -> Size? {
  var sent = List.filled(plan.steps.size, 0)
  for step in plan.steps {
    if step.role is :line(callers) and step.exits is some(split) {
      for exit, route in split.routes { sent[route.to] += callers * split.shares[exit] }
    }
  }

  plan.positions_of(:menu).filter(menu => sent[menu] > 0).max_by(menu => (sent[menu], -Int(menu)))
}

// `calls` is none if the stream comes from a step that's in a trap.
pub data Stream { link: Link, passage: Passage, calls: F64? }

pub fn Stream.along(link: Link, plan: Plan, forecast: Forecast) -> Stream {
  require link.from < forecast.outcomes.size
  claim (result.calls is none) == (link.share != 0 and forecast.outcomes[link.from].traffic is none)

  calls = if link.share == 0 {
    some(0.0)
  } else {
    forecast.calls_at(link.from).map(all => all * link.fraction())
  }

  Stream { link, passage: passage(plan, link), calls }
}

pub fn Stream.far_end(self, direction: Direction) -> Size {
  if direction == :incoming { @link.from } else { @link.route.to }
}

pub fn Stream.label(self) -> Str {
  if @link.route.label.is_empty() { @passage.label } else { @link.route.label }
}

// The largest comes first.
pub fn incoming(plan: Plan, forecast: Forecast, at: Size) -> List<Stream> {
  links = plan.links().filter(link => link.route.to == at)
  var streams = links.map(link => Stream.along(link, plan, forecast))
  streams.sort_with((a, b) => (a.calls else F64.infinity()) > (b.calls else F64.infinity()))
  streams
}

// These stay in the order of the step's routes, so that they don't jump about as a share changes.
pub fn outgoing(plan: Plan, forecast: Forecast, at: Size) -> List<Stream> {
  plan.links_from(at).map(link => Stream.along(link, plan, forecast))
}
