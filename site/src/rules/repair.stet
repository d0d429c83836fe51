// A repair that's fit to offer. Whatever the mechanic proposes has to get past `Repair.of`, which
// takes the steps itself and runs the real checks.
import ./assembly { assemble }
import ./drawing { Drawing }
import ./step { Step, Workpiece }
import ./verdict { inspect }

pub const most_steps = 4

pub type Repair {
  pub readonly drawn: Drawing,
  pub readonly steps: List<Step>,
  pub readonly mended: Drawing,
}

// Returns none unless these are one to four steps that are allowed, and make the drawing pass.
pub fn Repair.of(drawn: Drawing, steps: [Step]) -> Repair? {
  if not 1 <= steps.size <= most_steps { return none }

  var piece = Workpiece.of(drawn)
  for step in steps {
    if not piece.allows(step) { return none }
    piece = piece.after(step)
  }

  mended = try piece.drawing()
  if not inspect(assemble(mended).bike).is_sound() { return none }
  Repair { drawn, steps, mended }
}

// The bike as it is once this many of the steps have been taken.
pub fn Repair.stage(self, taken: Int) -> Workpiece {
  var piece = Workpiece.of(@drawn)
  for step in @steps[..taken] { piece = piece.after(step) }
  piece
}

pub fn Repair.only_closes_gaps(self) -> Bool { @steps.all(step => step is :close(_, _)) }
