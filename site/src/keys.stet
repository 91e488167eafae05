import widgets/shortcuts { Command }
import ./play
import ./views/hand
import ./views/reader
import ./views/spaces

pub type Shortcut = step(right: Int, down: Int) | write | remove | brackets | undo | redo

// As a const, this would hold up the claims in app.stet, which can't prove that it holds valid
// keys.
pub live commands: List<Command<Shortcut>> = [
  Command { id: :step(-1, 0), label: "Move left", keys: "left" },
  Command { id: :step(1, 0), label: "Move right", keys: "right" },
  Command { id: :step(0, -1), label: "Move up", keys: "up" },
  Command { id: :step(0, 1), label: "Move down", keys: "down" },
  Command { id: :write, label: "Type words", keys: "/" },
  Command { id: :remove, label: "Remove a tile", keys: "backspace" },
  Command { id: :remove, label: "Remove a tile", keys: "delete" },
  Command { id: :brackets, label: "Show or hide brackets", keys: "b" },
  Command { id: :undo, label: "Undo", keys: "mod+z" },
  Command { id: :redo, label: "Redo", keys: "mod+shift+z" },
]

var listener = shortcuts.Listener()

pub fn press(event: KeyEvent) {
  if event.key == "Escape" { hand.cancel_drag_and_presses() }
  if hand.carried is not none { return }

  shortcut = @listener.press(event, @commands) else return
  match shortcut {
    :step(right, down) => {
      play.step(right, down)
      spaces.focus_cursor()
    }
    :write => Window.focus("typewriter")
    :remove => play.remove()
    :brackets => reader.toggle_brackets()
    :undo => play.undo_move()
    :redo => play.redo_move()
  }
}
