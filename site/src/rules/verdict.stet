// Runs every check on a bike.
import ./bike { Bike, front_hub, rear_hub }
import ./drive { drive_faults, has_bare_pedals }
import ./fault { Check, Fault, Flaw, blame_is_real }
import ./fold { fold_faults }
import ./frame { frame_faults }
import ./head { Head, free_heads }
import ./part { Kind }
import ./steering { steering_faults }

// The faults are in order, with the worst first.
pub type Verdict { pub readonly head: Head?, pub readonly faults: List<Fault> }
  claim every fault in @faults { Int(@faults[0].flaw) <= Int(fault.flaw) }

pub fn Verdict.is_sound(self) -> Bool { @faults.is_empty() }

pub fn Verdict.has_failed(self, check: Check) -> Bool {
  @faults.any(fault => fault.flaw.check == check)
}

pub fn Verdict.worst(self) -> Fault? { @faults.first() }

pub type Outcome = passed | failed | untested

// A check that found nothing hasn't passed if the parts that it's about had already fallen off.
pub fn Verdict.outcome(self, bike: Bike, check: Check) -> Outcome {
  if @has_failed(check) { return :failed }
  if check != :drive and not bike.has_wheels_joined() { return :untested }
  if bike.loose().any(index => bike.members[index].kind == key_part(check)) { return :untested }
  :passed
}

table key_part(check: Check) -> Kind {
  :frame    => :saddle
  :drive    => :pedals
  :steering => :handlebars
  :fold     => :hinge
}

// Whatever else the checks allow, they must never pass one of these.
spec fn is_plainly_unridable(bike: Bike) -> Bool {
  not is_equipped(bike) or has_floating_part(bike) or has_wheels_tied(bike) or has_bare_pedals(bike)
}

spec fn is_equipped(bike: Bike) -> Bool {
  every kind in [Kind.saddle, :pedals, :handlebars] {
    bike.members.count(member => member.kind == kind) >= bike.challenge.riders
  }
}

spec fn has_floating_part(bike: Bike) -> Bool {
  any member in bike.members {
    any joint in member.joints { bike.is_in_mid_air(joint) }
  }
}

// These are two of the commonest slips: a tube or a chain that runs from one hub to the other.
spec fn has_wheels_tied(bike: Bike) -> Bool {
  bike.members.any(
    member => member.kind.is_stroke and member.ends_at(rear_hub) and member.ends_at(front_hub)
  )
}

// If several places could be the head, the bike is judged by the one that does it most credit.
pub fn inspect(bike: Bike) -> Verdict {
  claim blame_is_real(result.faults, bike)
  claim if is_plainly_unridable(bike) { not result.is_sound() }

  verdicts = free_heads(bike).map(head => judge(bike, head))
  verdicts.max_by(verdict => merit(verdict)) else judge(bike, none)
}

fn judge(bike: Bike, take head: Head?) -> Verdict {
  proved require if head is some(found) { found.parts_the_wheels(bike) and found.is_true_to(bike) }
  claim blame_is_real(result.faults, bike)
  claim if result.is_sound() { is_equipped(bike) }
  claim if result.is_sound() { not has_floating_part(bike) }
  claim if result.is_sound() { not has_wheels_tied(bike) }
  claim if result.is_sound() { not has_bare_pedals(bike) }

  faults = frame_faults(bike, head)
    + drive_faults(bike)
    + steering_faults(bike, head)
    + fold_faults(bike, head)
  Verdict { head, faults: faults.sorted_by(fault => Int(fault.flaw)) }
}

// Milder faults on the road win, and then fewer parts to blame for them. The fold only breaks a
// tie.
fn merit(verdict: Verdict) -> (List<Int>, Int, List<Int>) {
  on_road = verdict.faults.filter(fault => fault.flaw.check != :fold)
  (mildness(on_road), -on_road.sum(fault => fault.culprits.size), mildness(verdict.faults))
}

// Lists compare item by item, so a milder worst fault wins, and the last item makes having no more
// faults beat having any.
fn mildness(faults: [Fault]) -> List<Int> { faults.map(fault => Int(fault.flaw)) + [Flaw.all.size] }
