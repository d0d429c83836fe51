// A repair that's fit to offer. Whatever the mechanic proposes has to get past `Repair.of`, which
// takes the steps itself and runs the real checks.
import ./assembly { assemble }
import ./drawing { Drawing }
import ./facing { Facing, facing_of, passes_facing }
import ./manual { is_about, is_step }
import ./step { Step, Workpiece }
import ./verdict { inspect }

pub const most_steps = 4

// `stages` has the bike before each step, and then after the last. Those and the steps are turned
// to face right, while `drawn` and `mended` are the way round that they go on the sheet.
pub type Repair {
  pub readonly drawn: Drawing,
  pub readonly facing: Facing,
  pub readonly steps: List<Step>,
  pub readonly stages: List<Workpiece>,
  pub readonly mended: Drawing,
}
  // The mended bike passes every check of the drawing's challenge, with parts from its box. It does
  // so the way round that the drawing faces.
  claim @facing == facing_of(@drawn)
  claim @mended.challenge == @drawn.challenge and passes_facing(@mended, @facing)
  claim @mended.fits_the_box()
  // It differs from the drawing by just the steps that are listed.
  claim 1 <= @steps.size <= 4 and @stages.size == @steps.size + 1
  claim @stages[0].slots == @facing.turn(@drawn).parts.map(part => some(part))
  claim every index, step in @steps {
    is_step(@drawn.challenge, @stages[index].slots, step, @stages[index + 1].slots)
  }
  claim @facing.turn(@mended).parts == @stages[@steps.size].slots.filter_map(slot => slot)
  // The player loses nothing that they weren't told about.
  claim every index, part in @facing.turn(@drawn).parts {
    @mended.parts.has(@drawn.parts[index]) or any step in @steps { is_about(step, index, part) }
  }

// Returns none unless these are one to four steps that are allowed, and make the drawing pass.
pub fn Repair.of(drawn: Drawing, steps: [Step]) -> Repair? {
  claim if result is some(repair) { repair.drawn == drawn and repair.steps == steps }

  if not 1 <= steps.size <= most_steps { return none }

  facing = facing_of(drawn)
  start = facing.turn(drawn)
  var stages: List<Workpiece> = [Workpiece.of(start)]
  for taken, step in steps {
    invariant stages[taken].challenge == drawn.challenge
    invariant every index, part in start.parts {
      stages[taken].slots.get(index) == some(some(part))
        or any earlier in steps[..taken] { is_about(earlier, index, part) }
    }

    if not stages[taken].allows(step) { return none }
    stages.push(stages[taken].after(step))
  }

  mended = try stages[steps.size].drawing()
  if not inspect(assemble(mended).bike).is_sound() { return none }
  proof mended.mirrors_back()
  Repair { drawn, facing, steps, stages, mended: facing.turn(mended) }
}

pub fn Repair.only_closes_gaps(self) -> Bool { @steps.all(step => step is :close(_, _)) }
