// The plan that's open, its figures, and the ways to change it.
import ./history
import ./line_notice
import ./marks
import ./rules/counts { with_counts }
import ./rules/desk { is_edited }
import ./rules/forecast { Forecast }
import ./rules/moved_lines
import ./rules/origins { Origins }
import ./rules/plan { Step }
import ./rules/split { Route }
import ./rules/study { Change, Study }
import ./saving { Outcome }

pub data NoRoom {}

pub live study = saving.desk.study()
pub live set_aside = saving.desk.set_aside
pub live plan = @study.plan
pub live forecast = Forecast.of(@plan)

// The plan's settings apply to the baseline too, even if a file gave it others.
live baseline = @study.put_back()
pub live baseline_forecast = Forecast.of(@baseline)
pub live origins = Origins.of(@plan, @forecast, marks.center)

pub fn name_of(step: Size) -> Text { @plan.steps[step].name }

// Returns false if the tab was out of date, and now shows the newer plan without this change.
pub fn make_change(change: Change) -> ignorable Bool {
  before = copy @plan
  if replace_study(@study.after(change)) == :out_of_date { return false }
  marks.renumber_after(change, before)
  true
}

// The same for new numbers, but as part of the last change, so that one Undo takes back a whole
// drag.
pub fn extend_last_change(change: Change) -> Bool {
  saving.save(saving.desk.after_edit(@study.after(change))) == :saved
}

// Fails with a Refusal, and changes nothing, if the counts can't be used.
pub fn enter_counts(at: Size, counted: [Int]) {
  before = copy @forecast
  outcome = replace_study(with_counts(@study, at, counted))
  if outcome == :out_of_date { return }
  marks.set_pins(at, [])
  if outcome == :saved {
    line_notice.post(moved_lines.find(@plan, before, @forecast, at))
  }
}

// Adds a step, with a route to it from `source`. One that has no source is centered.
pub fn add_step(step: Step, source: Size?) -> Bool {
  added = @plan.steps.size
  var grown = @study.after(:add_step(step))
  if source is some(from) { grown = grown.after(:add_route(from, Route { to: added })) }
  if replace_study(grown) == :out_of_date { return false }
  if source is none { marks.center_on(added) }
  true
}

// Ends a what-if with its own numbers, or starts comparing a draft.
pub fn make_baseline() { replace_study(Study(@plan)) }

// Ends a what-if with the baseline's numbers.
pub fn put_back() { replace_study(Study(@study.put_back())) }

// Fails with NoRoom, and changes nothing, if the browser can't keep the plan that this would
// replace.
pub fn open(opened: Study) {
  match history.save_with_undo(saving.desk.after_opening(opened), needs_room: is_edited(@study)) {
    :saved | :unchanged => marks.start_over_at(marks.first_center(opened.plan))
    :out_of_date => {}
    :no_room => fail NoRoom {}
  }
}

fn replace_study(next: Study) -> ignorable Outcome {
  history.save_with_undo(saving.desk.after_edit(next))
}
