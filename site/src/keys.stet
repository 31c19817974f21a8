// The keyboard's shortcuts.
import widgets/shortcuts { Command }
import ./dragging
import ./replay
import ./workshop

type Shortcut = undo | redo | put_back | let_go | play_or_pause

const workshop_commands = [
  Command { id: Shortcut.undo, label: "Undo", keys: "mod+z" },
  Command { id: Shortcut.redo, label: "Redo", keys: "mod+shift+z" },
  Command { id: Shortcut.put_back, label: "Put it back", keys: "delete" },
  Command { id: Shortcut.put_back, label: "Put it back", keys: "backspace" },
  Command { id: Shortcut.let_go, label: "Let go", keys: "escape" },
]

const replay_commands = [Command { id: Shortcut.play_or_pause, label: "Play or pause", keys: "k" }]

var listener = shortcuts.Listener()

pub fn press(event: KeyEvent) {
  commands = if replay.outing is none { workshop_commands[..] } else { replay_commands[..] }

  // The Place list counts as a text field, but needs none of these keys, and there's no other.
  shortcut = @listener.press(KeyEvent { ..event, in_text_field: false }, commands) else return

  // Any shortcut ends a drag, which would otherwise be dropped on a board that has changed.
  dragging.cancel()
  match shortcut {
    :undo => workshop.undo_change()
    :redo => workshop.redo_change()
    :put_back => if workshop.selected is some(item) { workshop.detach(item) }
    :let_go => workshop.select(none)
    :play_or_pause => replay.play_or_pause()
  }
}
