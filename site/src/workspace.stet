// The plan that's open, where the person is in it, and what they can undo.
import storage
import extra/undo
import ./rules/counts { with_counts }
import ./rules/desk { Desk, is_edited }
import ./rules/examples
import ./rules/forecast { Forecast }
import ./rules/moved_lines { MovedLine }
import ./rules/origins { Origins }
import ./rules/pins { Pins }
import ./rules/plan { Link, Plan, Step, position_after_removal }
import ./rules/split { Route }
import ./rules/study { Change, Study, have_same_shape }
import ./rules/trail { Direction, Trail }

// The trail and the pins name routes by position, so Undo has to bring them back with their study.
data Snapshot { desk: Desk, trail: Trail, pins: Pins }

type OutOfDate {}

pub data NoRoom {}

var history = undo.History<Snapshot>.new(200)

// This goes up at every change to the study.
pub var revision = 0

// Whether the last edit was dropped, because this tab had missed another's save.
pub var was_out_of_date = false

// The other lines whose calls were moved by the last change, if that was to save some counts.
pub var lines_moved = List<MovedLine>()

live saved = storage.slot(
  "study",
  Desk(Study(examples.swamped_billing())),
  on.outside_change: adopt_outside_change(),
)

var traced = first_trail(@saved.value.study().plan)
pub var pins = Pins()

// The plan whose positions those two refer to, for telling whether another tab has moved them.
var marked_plan = @saved.value.study().plan

live desk = @saved.value
pub live study = @desk.study()
pub live set_aside = @desk.set_aside
pub live is_save_unreadable = @saved.is_unreadable
pub live plan = @study.plan
pub live forecast = Forecast.of(@plan)

// The plan's settings apply to the baseline too, even if a file gave it others.
live baseline = @study.put_back()
pub live baseline_forecast = Forecast.of(@baseline)
pub live trail = @traced.fitted_to(@plan)
pub live center = @trail.center()
pub live origins = Origins.of(@plan, @forecast, @center)
pub live can_undo = @history.can_undo()
pub live can_redo = @history.can_redo()

pub fn name_of(step: Size) -> Text { @plan.steps[step].name }

pub fn center_on(step: Size) { @traced = Trail(step) }

pub fn follow(link: Link, direction: Direction) {
  @traced = @trail
  @traced.follow(link, direction)
}

pub fn move_to_stop(stop: Size) { @traced.move_to(stop) }

pub fn set_pins(at: Size, exits: [Size]) { @pins.set(at, exits) }

// Returns false if the tab was out of date, and now shows the newer plan without this change.
pub fn apply(change: Change) -> ignorable Bool {
  before = current_snapshot()
  if not commit(@study.after(change)) { return false }

  // A removal renumbers whatever came after it.
  match change {
    :remove_step(at, heir) => {
      center_on(position_after_removal(heir, at))
      @pins.remove_step(at)
    }
    :remove_route(at, exit, _) => {
      @traced = before.trail.without_route(at, exit)
      @pins.remove_route(at, exit, before.desk.study().plan, @plan)
    }
    else => {}
  }

  true
}

// Makes a change as part of the last one, so that a single Undo takes back a whole drag.
pub fn amend(change: Change) -> Bool { show(@desk.after_edit(@study.after(change))) }

// Fails with a Refusal, and changes nothing, if the counts can't be used.
pub fn enter_counts(at: Size, counted: [Int]) {
  (before, last_revision) = (copy @forecast, @revision)
  if not commit(with_counts(@study, at, counted)) { return }
  set_pins(at, [])
  if @revision != last_revision {
    @lines_moved = moved_lines.find(@plan, before, @forecast, at)
  }
}

// Adds a step, with a route to it from `source`. One that has no source is centered.
pub fn add_step(step: Step, source: Size?) -> Bool {
  added = @plan.steps.size
  grown = @study.after(:add_step(step))
  if source is some(from) {
    return commit(grown.after(:add_route(from, Route { to: added })))
  }

  if not commit(grown) { return false }
  center_on(added)
  true
}

// Fails with NoRoom, and changes nothing, if the browser can't keep the plan that this would
// replace.
pub fn open(opened: Study) {
  before = current_snapshot()
  next = @desk.after_opening(opened)
  if next != before.desk {
    if not save(next) { return }
    if @saved.has_failed and is_edited(before.desk.study()) {
      @saved.set(before.desk)
      fail NoRoom {}
    }

    @history.record(before)
    start_revision()
  }

  @traced = first_trail(opened.plan)
  @pins = Pins()
}

// These end a what-if, with its numbers or with the baseline's.
pub fn keep() { commit(Study(@plan)) }

pub fn put_back() { commit(Study(@study.put_back())) }

pub fn start_comparing() { commit(Study(@plan)) }

pub fn step_back() {
  var snapshot = current_snapshot()
  if @history.undo(edit snapshot) { restore(snapshot) }
}

pub fn step_forward() {
  var snapshot = current_snapshot()
  if @history.redo(edit snapshot) { restore(snapshot) }
}

fn current_snapshot() -> Snapshot { Snapshot { desk: @desk, trail: @trail, pins: @pins } }

fn restore(snapshot: Snapshot) {
  if not show(snapshot.desk) { return }
  @traced = snapshot.trail
  @pins = snapshot.pins
}

fn commit(next: Study) -> ignorable Bool {
  if next == @study { return true }
  @history.record(current_snapshot())
  show(@desk.after_edit(next))
}

fn show(next: Desk) -> ignorable Bool {
  if not save(next) { return false }
  start_revision()
  true
}

// A tab that the browser has frozen doesn't hear of other tabs' saves. So this replaces the saved
// desk only if it's still the one that `next` was made from, or there's none that can be read.
fn save(next: Desk) -> Bool {
  seen = copy @desk
  @saved.change(newest => {
    if newest != seen { fail OutOfDate {} }
    newest = next
  }) catch OutOfDate(_) {
    if @saved.found is not none {
      @was_out_of_date = true
      adopt_outside_change()
      return false
    }

    @saved.set(next)
  }

  @was_out_of_date = false
  true
}

fn adopt_outside_change() {
  // An Undo here would now erase another tab's work.
  @history.clear()
  if not have_same_shape(@marked_plan, @plan) {
    center_on(@center)
    @pins = Pins()
  }

  start_revision()
}

fn start_revision() {
  @revision += 1
  @marked_plan = @plan
  @lines_moved = []
}

// A plan with no team to look at opens on a menu, since that's where one would be added.
fn first_trail(opened: Plan) -> Trail {
  Trail(Forecast.of(opened).most_strained(opened) else opened.positions_of(:menu).first() else 0)
}
