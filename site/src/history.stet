// Undo and Redo.
import extra/undo
import ./marks { Marks }
import ./rules/desk { Desk }
import ./saving { Outcome }

// The marks name routes by position, so Undo has to bring them back with their plan.
data Snapshot { desk: Desk, marks: Marks }

var snapshots = undo.History<Snapshot>.new(200)

pub live can_undo = @snapshots.can_undo()
pub live can_redo = @snapshots.can_redo()

// Saves `next` as one change to undo, unless it's no change at all.
pub fn save_with_undo(next: Desk, needs_room: Bool = false) -> Outcome {
  if next == saving.desk { return :unchanged }
  before = current_snapshot()
  outcome = saving.save(next, needs_room: needs_room)
  if outcome == :saved { @snapshots.record(before) }
  outcome
}

pub fn step_back() {
  var snapshot = current_snapshot()
  if @snapshots.undo(edit snapshot) { restore(snapshot) }
}

pub fn step_forward() {
  var snapshot = current_snapshot()
  if @snapshots.redo(edit snapshot) { restore(snapshot) }
}

pub fn clear() { @snapshots.clear() }

fn current_snapshot() -> Snapshot { Snapshot { desk: saving.desk, marks: marks.current() } }

fn restore(snapshot: Snapshot) {
  if saving.save(snapshot.desk) == :saved { marks.restore(snapshot.marks) }
}
