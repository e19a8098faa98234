// Lets a click or a tap straight after a typed number do what its control offered.
//
// A field saves as it loses the focus, which a browser moves at the press. Saving redraws the page,
// so by the release the control may have moved or been covered. So the field keeps the focus until
// the click has found its control, and saves just before that control's handler runs.
import browser
import ./lens
import ./views/number_fields

// Saving may enable a button that offered nothing when it was pressed, such as Undo.
var is_press_on_disabled = false

pub fn watch() {
  document.on_pointerdown(event => begin_press(event), capture: true)
  document.on_mousedown(event => hold_focus(event), capture: true)
  document.on_click(event => save_before_click(event), capture: true)
  document.on_click(event => stand_in_for_removed_button(event))
}

fn begin_press(event: Event) {
  target = event.target_element else return
  @is_press_on_disabled = target.closest("button:disabled") is not none

  // A slider acts at the press, and a finger on one moves no focus.
  if target.matches("input[type=range]") { number_fields.focused()?.blur() }
}

fn hold_focus(event: Event) {
  if number_fields.focused() is not none and control_of(event) is not none {
    event.prevent_default()
  }
}

fn save_before_click(event: browser.PointerEvent) {
  // A click that a key makes has a count of 0, and no press before it.
  if @is_press_on_disabled and event.detail > 0 { event.stop_propagation() }

  field = number_fields.focused() else return
  control = control_of(event) else return
  field.blur()
  control.focus(focus_visible: false, prevent_scroll: true)
}

// The control that would act at the click. A field that's pressed just takes the focus.
fn control_of(event: Event) -> Element? {
  target = try event.target_element
  if target.matches("input:not([type=checkbox])") { return none }
  target.closest("button, label, .followable")
}

// A button that centers a step, for a list that saving a number can take it out of.
pub view StepButton(at: Size, children: view(), ...button) {
  <button data-step={at} on.click={lens.go_to(at)} ...>children()</button>
}

// A button's own handler doesn't run once it has been removed.
fn stand_in_for_removed_button(event: Event) {
  button = event.target_element?.closest("[data-step]") else return
  at = button.get_attribute("data-step")?.to_int() else panic("a StepButton has a step's position")
  if not button.is_connected { lens.go_to(at) }
}
