// What the keys mean: Undo and Redo, and the arrows that move a point or a picker's ring.
import widgets/shortcuts { Command }

pub type Shortcut = undo | redo

const commands = [
  Command { id: Shortcut.undo, label: "Undo", keys: "mod+z" },
  Command { id: Shortcut.redo, label: "Redo", keys: "mod+shift+z" },
]

var listener = shortcuts.Listener()

// These are taken in a field too, where the browser's own undo would change only its text.
pub fn shortcut_of(event: KeyEvent) -> Shortcut? {
  @listener.press(KeyEvent { ..event, in_text_field: false }, commands)
}

// With one of these held, a key is left to the page's shortcuts and the browser's.
pub fn is_reserved(event: KeyEvent) -> Bool { event.ctrl or event.meta or event.alt }

pub data Move { right: Int = 0, up: Int = 0 }

// An arrow key moves by one, or by ten with Shift.
pub fn move_of(event: KeyEvent) -> Move? {
  if is_reserved(event) { return none }
  distance = if event.shift { 10 } else { 1 }
  match event.key {
    "ArrowLeft" => Move { right: -distance }
    "ArrowRight" => Move { right: distance }
    "ArrowDown" => Move { up: -distance }
    "ArrowUp" => Move { up: distance }
    else => none
  }
}
