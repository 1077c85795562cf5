// The page's keys, and what each does to the plan.
import widgets/shortcuts { Command }
import ./draft

pub type Shortcut = undo | redo | cancel_drag

pub const commands = [
  Command { id: Shortcut.undo, label: "Undo", keys: "mod+z" },
  Command { id: Shortcut.redo, label: "Redo", keys: "mod+shift+z" },
  Command { id: Shortcut.cancel_drag, label: "Abandon a drag", keys: "escape" },
]

// Unlike a `shortcuts.Listener`, this knows the keys for undo and redo in a text field too.
pub fn shortcut_of(event: KeyEvent) -> Shortcut? {
  pressed = try shortcuts.keys_of(event)
  commands.first_where(command => command.keys == pressed)?.id
}

pub fn run(shortcut: Shortcut) {
  match shortcut {
    :undo => draft.go_back()
    :redo => draft.go_forward()
    :cancel_drag => draft.cancel_drag()
  }
}
