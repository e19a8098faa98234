// What becomes of a number that has been typed for the centered step, and isn't saved yet: at the
// keys for Undo and Redo, and at a click or a tap on some other control.
import browser
import ./commands { Action }
import ./history
import ./lens

const fields_id = "number-fields"
const number_field = "#{fields_id} input[inputmode]"

fn focused_field() -> HTMLInputElement? {
  document.query_selector("{number_field}:focus")?.as<HTMLInputElement>()
}

// The focused field may have been typed in `over` the text of its saved number, or Undo may have
// just taken back what was `typed`.
type Typing = untouched | begun(over: Text) | undone(typed: Text)

// The fields whose typing this file looks after. The keys for Undo and Redo are never left to the
// browser there, since its own Undo would bring back text from before a number was saved.
pub view NumberFields(children: view(), ...div) {
  var typing = Typing.untouched

  // Changing this makes the fields anew, with their saved numbers and no entry under way.
  var resets = 0

  fn begin_typing() {
    if @typing is not :begun(_) and focused_field() is some(field) { @typing = :begun(field.value) }
  }

  fn reset_fields() {
    at = Window.find(number_field, "id").find_where(((_, is_focused)) => is_focused) else return
    @resets += 1
    Window.focus_match(number_field, at)
  }

  fn has_unsaved_typing(field: HTMLInputElement) -> Bool {
    @typing is :begun(over) and (field.value != over or not field.validity.valid)
  }

  fn undo_typing(field: HTMLInputElement) {
    reset_fields()
    @typing = :undone(field.value)
  }

  fn redo_typing(field: HTMLInputElement, typed: Text) {
    begin_typing()
    field.select()
    _ = document.exec_command(:insert_text, typed)
  }

  fn pass_to_plan(chosen: Action) {
    // Typing that was rubbed out again could still count as a change when the field is left.
    if @typing is :begun(_) { reset_fields() }
    @typing = :untouched
    commands.run(chosen)
  }

  fn handle_undo_or_redo(key: KeyEvent) {
    chosen = commands.history_action(key) else return
    field = focused_field() else return
    key.prevent_default()
    if has_unsaved_typing(field) {
      if chosen == :undo { undo_typing(field) }
    } else if chosen == :redo and not history.can_redo and @typing is :undone(typed) {
      redo_typing(field, copy typed)
    } else {
      pass_to_plan(chosen)
    }
  }

  <div
    id={fields_id}
    key={@resets}
    on.beforeinput={begin_typing()}
    on.change={if focused_field()?.validity.valid == true { @typing = :untouched }}
    on.focusout={@typing = :untouched}
    on.keydown={if event.in_text_field { handle_undo_or_redo(event) }}
    ...
  >
    children()
  </div>
}

// Lets a click or a tap straight after a typed number do what its control offered.
//
// A field saves as it loses the focus, which a browser moves at the press. Saving redraws the page,
// so by the release the control may have moved or been covered. So the field keeps the focus until
// the click has found its control, and saves just before that control's handler runs.
pub fn watch_presses() {
  document.on_pointerdown(event => begin_press(event), capture: true)
  document.on_mousedown(event => hold_focus(event), capture: true)
  document.on_click(event => save_before_click(event), capture: true)
  document.on_click(event => stand_in_for_removed_button(event))
}

// What a control showed when it was pressed. Saving the typed number can change that before the
// control acts, by enabling Undo, or by turning a pin on or off.
data Offer { is_disabled: Bool = false, is_on: Bool = false }

var last_offer = Offer {}

// A click that a key makes has a count of 0, and no press before it.
fn offer_for_click(click_count: Int) -> Offer? {
  if click_count == 0 { none } else { @last_offer }
}

fn note_offer(event: Event) {
  target = event.target_element else return
  @last_offer = Offer {
    is_disabled: target.closest("button:disabled") is not none,
    is_on: target.closest("[aria-pressed=true]") is not none,
  }
}

fn begin_press(event: Event) {
  note_offer(event)

  // A slider acts at the press, and a finger on one moves no focus.
  if event.target_element?.matches("input[type=range]") == true { focused_field()?.blur() }
}

fn hold_focus(event: Event) {
  if control_of(event) is none { return }

  // A browser may give a tap to a control that the finger only came near.
  note_offer(event)
  if focused_field() is not none { event.prevent_default() }
}

fn save_before_click(event: browser.PointerEvent) {
  if offer_for_click(event.detail)?.is_disabled == true { event.stop_propagation() }

  field = focused_field() else return
  control = control_of(event) else return
  field.blur()
  control.focus(focus_visible: false, prevent_scroll: true)
}

// The control that would act at the click. A field that's pressed just takes the focus.
fn control_of(event: Event) -> Element? {
  target = try event.target_element
  if target.matches("input:not([type=checkbox])") { return none }
  target.closest("button, label, [data-shape-button]")
}

// Part of a drawing, which takes a click as a button does.
pub view ShapeButton(children: view(), ...g) {
  <g role="presentation" data-shape-button="" ...>children()</g>
}

// A button that asks to be turned on if it showed as off when it was pressed, and otherwise off.
pub view ToggleButton(is_on: Bool, on.turn: Bool, children: view(), ...button) {
  <button
    aria-pressed={is_on}
    on.click={on.turn(not (offer_for_click(event.click_count)?.is_on else is_on))}
    ...
  >
    children()
  </button>
}

// A button that centers a step, for a list that saving a number can take it out of.
pub view StepButton(at: Size, children: view(), ...button) {
  <button data-step={at} on.click={lens.go_to(at)} ...>children()</button>
}

// A button's own handler doesn't run once it has been removed.
fn stand_in_for_removed_button(event: Event) {
  button = event.target_element?.closest("[data-step]") else return
  at = button.get_attribute("data-step")?.to_int() else panic("a StepButton has a step's position")
  if not button.is_connected { lens.go_to(at) }
}
