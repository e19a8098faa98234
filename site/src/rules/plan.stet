// A phone system: its steps, and the routes that calls take between them.
import json { Json }
import unicode
import ./split { Route, Split, whole }
import ./target { Goal, Target }

// The forecast is worked out again at each move of a slider, which has to stay quick. This limit
// also keeps the figures of the longest possible chain of loops within the range of an F64.
pub const max_steps = 80

pub type Name = Text where not it.is_blank() and it.char_count() <= 60, "Use 1 to 60 characters."
pub type Callers = Int where 0 <= it <= 100_000_000, "Enter a whole number from 0 to 100,000,000."
pub type Minutes = F64 where 0.0 <= it <= 1440.0, "Enter from 0 to 1,440 minutes."
pub type People = F64 where 0.0 <= it <= 100_000.0, "Enter from 0 to 100,000 people."
pub type WeeklyHours = F64 where 1.0 <= it <= 168.0, "Enter from 1 to 168 hours."

// This is Name's limit, for the fields that take one.
pub const max_name_length = 60

pub fn parse_name(typed: Str) -> Name? { Name.of(unicode.trim(typed)) }

// `minutes` is how long the team takes to handle a call, and `staff` is how many people it has.
// If it has a `goal`, that takes the place of the one in the plan's target.
pub data Team { minutes: Minutes, staff: People, goal: Goal? = none }

// New callers come in only by a line, which has this many of them in a week.
pub type Role = line(callers: Callers) | menu | team(Team) | ending

pub table Kind | label: Str   | plural: Str {
  line         | "Phone line" | "Phone lines"
  menu         | "Menu"       | "Menus"
  team         | "Team"       | "Teams"
  ending       | "Ending"     | "Endings"
}

// Calls stop at an ending, and every other step passes all of its calls on.
pub data Step { name: Name, role: Role, exits: Split? } where (exits is none) == (role is :ending)

pub fn Step.kind(self) -> Kind {
  match @role {
    :line(_) => :line
    :menu => :menu
    :team(_) => :team
    :ending => :ending
  }
}

pub fn Step.new_callers(self) -> Callers {
  if @role is :line(callers) { callers } else { 0 }
}

// A route along with its place in the plan, where it's exit number `exit` of the step `from`.
pub data Link { from: Size, exit: Size, route: Route, share: Int }

pub fn Link.fraction(self) -> F64 { F64(@share) / F64(whole) }

// `hours_per_person` is the time that one person spends on calls in a week.
pub type Plan {
  pub title: Name,
  pub hours_per_person: WeeklyHours = 30.0,
  pub target: Target = Target {},
  pub readonly steps: List<Step>,
}
  claim 1 <= @steps.size <= max_steps
  // No route leads to a step that isn't there.
  claim every step in @steps { step.stays_within(@steps.size) }

pub Plan is Json

fn Step.stays_within(self, count: Int) -> Bool {
  split = @exits else return true
  split.routes.all(route => route.to < count)
}

pub fn Plan.of(title: Name, steps: [Step]) -> Plan? {
  if not 1 <= steps.size <= max_steps { return none }
  if not steps.all(step => step.stays_within(steps.size)) { return none }
  Plan { title, steps }
}

pub fn Plan.new_callers(self) -> Int { @steps.sum(step => Int(step.new_callers())) }

pub fn Plan.positions_of(self, kind: Kind) -> List<Size> {
  claim every at in result { at < @steps.size and @steps[at].kind() == kind }
  claim every at, step in @steps {
    if step.kind() == kind { result.has(at) }
  }

  var positions = List<Size>()
  for at, step in @steps {
    if step.kind() == kind { positions.push(at) }
  }

  positions
}

pub fn Plan.links_from(self, from: Size) -> List<Link> {
  split = @steps[from].exits else return []
  List.filled_by(split.routes.size, exit => Link {
    from,
    exit,
    route: split.routes[exit],
    share: split.shares[exit],
  })
}

pub fn Plan.links(self) -> List<Link> {
  var links = List<Link>()
  for from in 0..@steps.size { links.append(@links_from(from)) }

  links
}

pub fn Plan.add_step(edit self, step: Step) {
  require @steps.size < max_steps and step.stays_within(@steps.size + 1)

  @steps.push(step)
}

pub fn Plan.replace_step(edit self, at: Size, step: Step) {
  require step.stays_within(@steps.size)

  @steps[at] = step
}

pub fn Plan.with_numbers_of(self, other: Plan) -> Plan {
  require other.steps.size == @steps.size

  steps = List.filled_by(@steps.size, at => Step { ..other.steps[at], name: @steps[at].name })
  Plan { ..self, steps }
}

// Where the step or route at `position` will be, once the one at `removed` has gone.
pub fn position_after_removal(position: Size, removed: Size) -> Size {
  if position > removed { position - 1 } else { position }
}

// Removes a step. The routes that led to it lead to `heir` instead, so no share changes.
pub fn Plan.remove_step(edit self, at: Size, heir: Size) {
  require at < @steps.size and heir < @steps.size and heir != at
  claim is_after_removal(old self, self, at, heir)

  _ = @steps.remove(at)
  @steps = @steps.map(step => step.redirected(at, heir))
}

fn Step.redirected(self, removed: Size, heir: Size) -> Step {
  var split = @exits else return self
  split.redirect(to => position_after_removal(if to == removed { heir } else { to }, removed))
  Step { ..self, exits: split }
}

// Whether `after` has all of `before`'s steps but one, with the same names, numbers and shares, and
// each route leads to the step that it led to, or to `heir` if that was the one removed.
pub spec fn is_after_removal(before: Plan, after: Plan, removed: Size, heir: Size) -> Bool {
  after.title == before.title
    and identical(after.hours_per_person, before.hours_per_person)
    and identical(after.target, before.target)
    and after.steps.size == before.steps.size - 1
    and every at, step in after.steps {
      is_same_step(before.steps[former_position(at, removed)], step, removed, heir)
    }
}

spec fn former_position(position: Int, removed: Int) -> Int {
  if position < removed { position } else { position + 1 }
}

spec fn is_same_step(before: Step, after: Step, removed: Size, heir: Size) -> Bool {
  if after.name != before.name or not identical(after.role, before.role) { return false }
  was = before.exits else return after.exits is none
  now = after.exits else return false
  now.shares == was.shares and every exit, route in now.routes {
    former = was.routes[exit]
    route.label == former.label
      and route.is_overflow == former.is_overflow
      and former_position(route.to, removed) == if former.to == removed { heir } else { former.to }
  }
}
