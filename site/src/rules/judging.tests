// What the real checks make of a drawing, in the forms that the other tests compare. There are no
// tests here.
import ./assembly { assemble }
import ./bikes { linked }
import ./drawing { Drawing }
import ./facing { facing_of }
import ./fault { checks_for }
import ./verdict { inspect }
import ./wording { names_in }

pub fn works_facing_right(drawing: Drawing) -> Bool { inspect(assemble(drawing).bike).is_sound() }

pub fn works_either_way(drawing: Drawing) -> Bool {
  works_facing_right(drawing) or works_facing_right(drawing.mirrored())
}

// Each fault with the names that it gives, and then each check that's stamped as passed.
pub fn report_on(code: Str) -> List<Text> {
  bike = assemble(facing_of(linked(code)).turn(linked(code))).bike
  verdict = inspect(bike)
  passed = checks_for(bike.challenge).filter(check => verdict.outcome(bike, check) == :passed)
  verdict.faults.map(fault => "{fault.flaw.name}: {names_in(bike, fault).join(", ")}")
    + ["passed: {passed.map(check => "{check.name}").join(", ")}"]
}

pub const rides: List<Text> = ["passed: frame, drive, steering"]

pub fn goes_straight(names: Str) -> List<Text> {
  ["fork_locked: {names}, front wheel", "passed: frame, drive"]
}
