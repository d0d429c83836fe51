// The keyboard shortcuts of the drawing board.
import widgets/shortcuts { Command, Listener }
import ./pen
import ./workshop

type Shortcut = undo | redo | drop_stroke

const commands: List<Command<Shortcut>> = [
  Command { id: Shortcut.undo, label: "Undo", keys: "mod+z" },
  Command { id: Shortcut.redo, label: "Redo", keys: "mod+shift+z" },
  Command { id: Shortcut.drop_stroke, label: "Drop the stroke", keys: "escape" },
]

var listener = Listener()

pub fn press(event: KeyEvent) {
  shortcut = @listener.press(event, commands) else return
  was_mid_stroke = pen.anchor is not none
  pen.cancel()
  match shortcut {
    :undo => if not was_mid_stroke { workshop.undo() }
    :redo => workshop.redo()
    :drop_stroke => {}
  }
}
