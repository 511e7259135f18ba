// The keyboard's shortcuts.
import widgets/shortcuts { Command }
import ../state/play
import ./maps

pub type Shortcut = left | right | up | down | undo | hint | restart

pub const commands: List<Command<Shortcut>> = [
  Command { id: :left, label: "Move left", keys: "left" },
  Command { id: :right, label: "Move right", keys: "right" },
  Command { id: :up, label: "Move up", keys: "up" },
  Command { id: :down, label: "Move down", keys: "down" },
  Command { id: :undo, label: "Undo", keys: "u" },
  Command { id: :hint, label: "Hint", keys: "h" },
  Command { id: :restart, label: "Restart", keys: "r" },
]

var listener = shortcuts.Listener()

pub fn press(event: KeyEvent) {
  shortcut = @listener.press(event, commands) else return
  match shortcut {
    :left => maps.move_cursor(-1, 0)
    :right => maps.move_cursor(1, 0)
    :up => maps.move_cursor(0, 1)
    :down => maps.move_cursor(0, -1)
    :undo => play.undo()
    :hint => play.ask_for_hint()
    :restart => play.restart()
  }

  if shortcut is :undo | :hint { maps.move_cursor_to_hint() }
}
