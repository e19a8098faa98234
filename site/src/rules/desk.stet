// All that the browser keeps: the study that's open, and one that an opening has set aside.
import format { Flat }
import json { Json }
import ./examples
import ./study { Study }

// They're saved as one value, so that a save that fails can't leave half of a swap. The open
// study's fields are at the top of it, so a study that was saved by itself reads as a Desk.
pub data Desk { open: Flat<Study>, set_aside: Study? = none }

pub Desk is Json

pub fn Desk.new(study: Study) -> Desk { Desk { open: Flat(study) } }

pub fn Desk.study(self) -> read Study { @open.value }

pub fn Desk.after_edit(self, edited: Study) -> Desk {
  claim identical(result.study(), edited) and identical(result.set_aside, @set_aside)

  Desk { ..self, open: Flat(edited) }
}

pub fn Desk.after_opening(self, opened: Study) -> Desk {
  claim identical(result.study(), opened)
  claim identical(result.set_aside, if is_edited(@study()) { some(@study()) } else { @set_aside })

  Desk { open: Flat(opened), set_aside: if is_edited(@study()) { @study() } else { @set_aside } }
}

// Whether the study has anything that the page's own plans don't. Starting to compare adds nothing.
pub fn is_edited(study: Study) -> Bool {
  claim if study.is_what_if() { result }

  study.baseline != study.plan or not examples.all().has(study.plan)
}
