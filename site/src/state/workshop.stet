// The drawing that's being worked on, and its history.
import extra/undo { History }
import ../rules/drawing { Drawing }
import ../rules/part { Part }

pub var drawing = Drawing(:bicycle)
pub var history = History<Drawing>.new()

pub fn place(part: Part) { @history.change(edit @drawing, it => it.place(part)) }
pub fn erase(index: Int) { @history.change(edit @drawing, it => it.erase(index)) }

pub fn clear() {
  @history.change(edit @drawing, it => it = Drawing(it.challenge))
}

pub fn undo() { @history.undo(edit @drawing) }
pub fn redo() { @history.redo(edit @drawing) }
