// The mechanic's search for a repair, which runs in a worker, and the answer that it came to.
import worker
import ../rules/drawing { Drawing }
import ../rules/facing { Facing }
import ../rules/mechanic { propose }
import ../rules/repair { Repair }
import ../rules/step { Workpiece }

pub type Answer = found(Repair) | gave_up

pub var answer: Answer? = none
pub live repair: Repair? = if @answer is some(:found(found)) { found } else { none }
pub live is_looking = look_for_repair.running

// If the worker can't be loaded, this ends with no answer, which isn't the same as giving up.
pub action look_for_repair(drawing: Drawing, facing: Facing) {
  skip if running

  @answer = await worker.run(() => answer_for(drawing, facing))
}

fn answer_for(drawing: Drawing, facing: Facing) -> Answer {
  steps = propose(Workpiece.of(facing.turn(drawing))) else return :gave_up
  :found(Repair.of(drawing, steps) else panic("the gauge passed a bike that the checks fail"))
}

pub fn forget() {
  look_for_repair.stop()
  @answer = none
}
