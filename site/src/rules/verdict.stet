// Runs every check on a bike.
import ./bike { Bike, front_hub, rear_hub }
import ./drive { drive_faults }
import ./fault { Check, Fault, Flaw }
import ./fold { fold_faults }
import ./frame { frame_faults }
import ./head { Head, free_heads }
import ./part { Kind }
import ./steering { steering_faults }

// The faults are in order, with the worst first.
pub type Verdict { pub readonly head: Head?, pub readonly faults: List<Fault> }
  claim every fault in @faults { Int(@faults[0].flaw) <= Int(fault.flaw) }

pub fn Verdict.is_sound(self) -> Bool { @faults.is_empty() }

pub fn Verdict.has_failed(self, check: Check) -> Bool {
  @faults.any(fault => fault.flaw.check == check)
}

pub fn Verdict.worst(self) -> Fault? { @faults.first() }

pub type Outcome = passed | failed | untested

// A check that found nothing hasn't passed if the parts that it's about had already fallen off.
pub fn Verdict.outcome(self, bike: Bike, check: Check) -> Outcome {
  if @has_failed(check) { return :failed }
  if check != :drive and not bike.has_wheels_joined() { return :untested }
  if bike.loose().any(index => bike.members[index].kind == key_part(check)) { return :untested }
  :passed
}

table key_part(check: Check) -> Kind {
  :frame    => :saddle
  :drive    => :pedals
  :steering => :handlebars
  :fold     => :hinge
}

spec fn is_equipped(bike: Bike) -> Bool {
  every kind in [Kind.saddle, :pedals, :handlebars] {
    bike.members.count(member => member.kind == kind) >= bike.challenge.riders
  }
}

// If several places could be the head, the bike is judged by the one that does it most credit.
pub fn inspect(bike: Bike) -> Verdict {
  claim if result.is_sound() { is_equipped(bike) }

  verdicts = free_heads(bike).map(head => judge(bike, head))
  verdicts.max_by(verdict => merit(verdict)) else judge(bike, none)
}

fn judge(bike: Bike, take head: Head?) -> Verdict {
  claim if result.is_sound() { is_equipped(bike) }

  faults = frame_faults(bike, head)
    + drive_faults(bike)
    + steering_faults(bike, head)
    + fold_faults(bike, head)
  Verdict { head, faults: faults.sorted_by(fault => Int(fault.flaw)) }
}

// Lists compare item by item, so a milder worst fault wins, and the last item makes having no more
// faults beat having any.
fn merit(verdict: Verdict) -> List<Int> {
  verdict.faults.map(fault => Int(fault.flaw)) + [Flaw.all.size]
}
