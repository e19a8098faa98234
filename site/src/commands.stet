// The keyboard shortcuts.
import widgets/shortcuts { Command }
import ./history
import ./modal { Modal }

pub type Action = undo | redo | open(Modal)

pub const all: List<Command<Action>> = [
  Command { id: :open(:find_step), label: "Find a step", keys: "mod+k" },
  Command { id: :undo, label: "Undo", keys: "mod+z" },
  Command { id: :redo, label: "Redo", keys: "mod+shift+z" },
  Command { id: :open(:help), label: "How it works", keys: "?" },
]

pub fn run(chosen: Action) {
  match chosen {
    :undo => history.step_back()
    :redo => history.step_forward()
    :open(dialog) => modal.open(dialog)
  }
}

// Undo or Redo, if this key is for one of them. The shortcuts' listener skips those in a field.
pub fn history_action(key: KeyEvent) -> Action? {
  keys = try shortcuts.keys_of(key)
  all.first_where(command => command.keys == keys and command.id is :undo | :redo)?.id
}
