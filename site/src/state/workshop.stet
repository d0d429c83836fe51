// The player's drawings, one for each challenge, which are saved in the browser.
import json { Json }
import storage
import extra/undo { History }
import ../rules/challenge { Challenge }
import ../rules/drawing { Drawing }
import ../rules/part { Part }
import ../rules/repair { Repair }

data Saved { drawings: List<Drawing> = [] }
Saved is Json

pub var challenge = Challenge.bicycle
var histories = no_histories()

// Undoing past another tab's change would wipe it out.
live saved = storage.slot("drawings", Saved {}, on.outside_change: @histories = no_histories())

pub live drawing =
  @saved.value.drawings.first_where(it => it.challenge == @challenge) else Drawing(@challenge)

pub live can_undo = @histories[Int(@challenge)].can_undo()
pub live can_redo = @histories[Int(@challenge)].can_redo()

fn no_histories() -> List<History<Drawing>> { Challenge.all.map(_ => History<Drawing>.new()) }

pub fn open(choice: Challenge) { @challenge = choice }

pub fn place(part: Part) { change(it => it.place(part)) }
pub fn erase(index: Int) { change(it => it.erase(index)) }
pub fn clear() { change(it => it = Drawing(it.challenge)) }

// A repair of any other bike would wipe out the player's own.
pub fn can_keep(repair: Repair) -> Bool { repair.drawn == @drawing }

pub fn keep(repair: Repair) {
  if can_keep(repair) { change(it => it = repair.mended) }
}

pub fn undo() {
  var next = copy @drawing
  if @histories[Int(@challenge)].undo(edit next) { save(next) }
}

pub fn redo() {
  var next = copy @drawing
  if @histories[Int(@challenge)].redo(edit next) { save(next) }
}

fn change<E>(make_change: pure fn(edit Drawing) fails E) fails E {
  var next = copy @drawing
  @histories[Int(@challenge)].change(edit next, make_change)
  save(next)
}

fn save(next: Drawing) {
  @saved.change(it => {
    it.drawings.retain(other => other.challenge != next.challenge)
    it.drawings.push(next)
  })
}
