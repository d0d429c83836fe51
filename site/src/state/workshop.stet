// The player's drawings, one for each challenge, which are saved in the browser.
import json { Json }
import storage
import extra/undo { History }
import ../rules/challenge { Challenge }
import ../rules/drawing { Drawing }
import ../rules/part { Part }

data Saved { drawings: List<Drawing> = [] }
Saved is Json

pub var challenge = Challenge.bicycle
pub var history = History<Drawing>.new()

// Undoing past another tab's change would wipe it out.
live saved = storage.slot("drawings", Saved {}, on.outside_change: @history.clear())

pub live drawing =
  @saved.value.drawings.first_where(it => it.challenge == @challenge) else Drawing(@challenge)

pub fn open(choice: Challenge) {
  if choice != @challenge { @history.clear() }
  @challenge = choice
}

pub fn place(part: Part) { change(it => it.place(part)) }
pub fn erase(index: Int) { change(it => it.erase(index)) }
pub fn clear() { change(it => it = Drawing(it.challenge)) }

pub fn undo() {
  var next = copy @drawing
  if @history.undo(edit next) { save(next) }
}

pub fn redo() {
  var next = copy @drawing
  if @history.redo(edit next) { save(next) }
}

fn change<E>(make_change: pure fn(edit Drawing) fails E) fails E {
  var next = copy @drawing
  @history.change(edit next, make_change)
  save(next)
}

fn save(next: Drawing) {
  @saved.change(it => {
    it.drawings.retain(other => other.challenge != next.challenge)
    it.drawings.push(next)
  })
}
