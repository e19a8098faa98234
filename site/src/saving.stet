// Keeps the desk in the browser, where every tab shares it.
import storage
import ./history
import ./marks
import ./rules/desk { Desk }
import ./rules/examples
import ./rules/study { Study, have_same_shape }

// What came of a change. A tab that was `out_of_date` now shows the newer plan without it.
pub type Outcome = saved | unchanged | out_of_date | no_room

type OutOfDate {}

live slot = storage.slot(
  "study",
  Desk(Study(examples.swamped_billing())),
  on.outside_change: catch_up_with_other_tab(),
)

pub live desk = @slot.value
pub live is_unreadable = @slot.is_unreadable

// This goes up at every change to the desk, whichever tab made it.
pub var revision = 0

// The plan as of that revision, for telling whether another tab has moved its steps or routes.
var known_plan = @slot.value.study().plan

// Whether the last edit was dropped, because this tab had missed another's save.
pub var was_out_of_date = false

// If the browser has no room, the page goes on with `next` anyway, unless it `needs_room`.
pub fn save(next: Desk, needs_room: Bool = false) -> Outcome {
  seen = copy @desk
  @was_out_of_date = not replace_if_newest(seen, next)
  if @was_out_of_date {
    catch_up_with_other_tab()
    return :out_of_date
  }

  if needs_room and @slot.has_failed {
    @slot.set(seen)
    return :no_room
  }

  start_revision()
  :saved
}

// A tab that the browser has frozen doesn't hear of other tabs' saves. So this replaces the saved
// desk only if it's still the one that was `seen`, or there's none that can be read.
fn replace_if_newest(seen: Desk, next: Desk) -> Bool {
  @slot.change(newest => {
    if newest != seen { fail OutOfDate {} }
    newest = next
  }) catch OutOfDate(_) {
    if @slot.found is not none { return false }
    @slot.set(next)
  }

  true
}

fn catch_up_with_other_tab() {
  // An Undo here would now erase that tab's work.
  history.clear()
  if not have_same_shape(@known_plan, @desk.study().plan) { marks.start_over_at(marks.center) }
  start_revision()
}

fn start_revision() {
  @revision += 1
  @known_plan = @desk.study().plan
}
