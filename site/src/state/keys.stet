// The keys for Undo and Redo.
import widgets/shortcuts { Command }

pub type Shortcut = undo | redo

const commands = [
  Command { id: Shortcut.undo, label: "Undo", keys: "mod+z" },
  Command { id: Shortcut.redo, label: "Redo", keys: "mod+shift+z" },
]

var listener = shortcuts.Listener()

// These are taken in a field too, where the browser's own undo would change only its text.
pub fn shortcut_of(event: KeyEvent) -> Shortcut? {
  @listener.press(KeyEvent { ..event, in_text_field: false }, commands)
}
