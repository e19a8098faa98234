// Which view of the plan fills the middle of the page.
import ./marks

pub table Lens | label: Str {
  streams      | "Streams"
  switchboard  | "Switchboard"
  staffing     | "Staffing"
}

pub var current = Lens.streams

pub fn choose(lens: Lens) { @current = lens }

// Centers a step, and makes sure that the person can see that it has been.
pub fn go_to(step: Size) {
  marks.center_on(step)
  if @current == :staffing { @current = :streams }
  Window.scroll_into_view("lens")
}
