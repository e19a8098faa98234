// Gives the keys for Undo and Redo their meaning in the number fields that are inside it. They're
// never left to the browser, whose own Undo would bring back text from before a number was saved.
import browser
import ../commands
import ../workspace

const number_field = ".editor input[inputmode]"

pub view NumberFields(children: view(), ...div) {
  // What the focused field held before it was typed in, until the typing is saved or left.
  var saved_text: Text? = none

  // The typing that Undo has just taken back. Redo brings it back if the plan has nothing to redo.
  var undone_text: Text? = none

  // Changing this makes the fields anew, with their saved numbers and no entry under way.
  var resets = 0

  fn start_typing() {
    if @saved_text is none { @saved_text = focused()?.value }
    @undone_text = none
  }

  fn end_typing() { (@saved_text, @undone_text) = (none, none) }

  fn reset() {
    at = Window.find(number_field, "id").find_where(((_, is_focused)) => is_focused) else return
    @resets += 1
    @saved_text = none
    Window.focus_match(number_field, at)
  }

  fn type_again(field: HTMLInputElement, typed: Text) {
    start_typing()
    field.select()
    _ = document.exec_command(:insert_text, typed)
  }

  fn press(key: KeyEvent) {
    chosen = commands.history_action(key) else return
    field = focused() else return
    key.prevent_default()
    if @saved_text is some(saved) and (saved != field.value or not field.validity.valid) {
      if chosen == :redo { return }
      reset()
      @undone_text = field.value
    } else if chosen == :redo and not workspace.can_redo and @undone_text is some(typed) {
      type_again(field, copy typed)
    } else {
      // Typing that was rubbed out again could still count as a change when the field is left.
      if @saved_text is not none { reset() }
      @undone_text = none
      commands.run(chosen)
    }
  }

  <div
    key={@resets}
    on.beforeinput={start_typing()}
    on.change={if focused()?.validity.valid == true { end_typing() }}
    on.focusout={end_typing()}
    on.keydown={if event.in_text_field { press(event) }}
    ...
  >
    children()
  </div>
}

pub fn focused() -> HTMLInputElement? {
  document.query_selector("{number_field}:focus")?.as<HTMLInputElement>()
}
