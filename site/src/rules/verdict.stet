// Runs every check on a bike.
import ./bike { Bike, Joint }
import ./drive { drive_faults }
import ./fairness { is_fair }
import ./fault { Check, Fault, Flaw }
import ./fold { fold_faults }
import ./frame { frame_faults }
import ./head { Head, free_heads }
import ./part { Kind }
import ./rulebook { has_nothing_loose, meets_every_rule, meets_rules_with, rig_of }
import ./steering { steering_faults }
import ./unridable { is_plainly_unridable, rules_bar_the_unridable }

// The faults are in order, with the worst first.
pub type Verdict { pub readonly head: Head?, pub readonly faults: List<Fault> }
  claim every fault in @faults { Int(@faults[0].flaw) <= Int(fault.flaw) }

pub fn Verdict.is_sound(self) -> Bool { @faults.is_empty() }

pub fn Verdict.has_failed(self, check: Check) -> Bool {
  @faults.any(fault => fault.flaw.check == check)
}

pub fn Verdict.worst(self) -> Fault? { @faults.first() }

pub type Outcome = passed | failed | untested

// A check that found nothing hasn't passed if the parts that it's about had already fallen off.
pub fn Verdict.outcome(self, bike: Bike, check: Check) -> Outcome {
  if @has_failed(check) { return :failed }
  if check != :drive and not bike.has_wheels_joined() { return :untested }
  if bike.loose().any(index => bike.members[index].kind == key_part(check)) { return :untested }
  :passed
}

table key_part(check: Check) -> Kind {
  :frame    => :saddle
  :drive    => :pedals
  :steering => :handlebars
  :fold     => :hinge
}

// The blame is fair, and goes by a head that the bike really has.
spec fn Verdict.is_fair_to(self, bike: Bike) -> Bool {
  (every fault in @faults { is_fair(fault, bike, @head) })
    and if @head is some(head) { is_head_of(bike, head) }
}

spec fn is_head_of(bike: Bike, head: Head) -> Bool {
  head.is_true_to(bike) and if has_nothing_loose(bike) { rig_of(bike).is_head(head.joints) }
}

// If several places could be the head, the bike is judged by the one that does it most credit.
pub fn inspect(bike: Bike) -> Verdict {
  claim if result.head is none and has_nothing_loose(bike) {
    every joints: List<Joint> { not rig_of(bike).is_head(joints) }
  }

  claim result.is_sound() == meets_every_rule(bike)
  claim result.is_fair_to(bike)
  claim if is_plainly_unridable(bike) { not result.is_sound() }

  proof rules_bar_the_unridable(bike)
  verdicts = free_heads(bike).map(head => judge(bike, head))
  prove meets_every_rule(bike) == verdicts.any(verdict => verdict.is_sound())
  kindest(verdicts) else judge(bike, none)
}

fn kindest(verdicts: [Verdict]) -> Verdict? {
  claim (result is none) == verdicts.is_empty()
  claim if result is some(best) {
    verdicts.has(best) and every other in verdicts { other.progress() <= best.progress() }
  }

  verdicts.max_by(verdict => (verdict.progress(), merit(verdict)))
}

// How far down the list of flaws a bike gets before one stops it.
fn Verdict.progress(self) -> Int {
  if @worst() is some(fault) { Int(fault.flaw) } else { Flaw.all.size }
}

fn judge(bike: Bike, take head: Head?) -> Verdict {
  proved require if head is some(found) { is_head_of(bike, found) }
  claim result.head == head
  claim result.is_fair_to(bike)
  claim result.is_sound() == (head is some(found) and meets_rules_with(bike, found.joints))

  faults = frame_faults(bike, head)
    + drive_faults(bike)
    + steering_faults(bike, head)
    + fold_faults(bike, head)
  Verdict { head, faults: faults.sorted_by(fault => Int(fault.flaw)) }
}

// Milder faults on the road win, and then fewer parts to blame for them. The fold only breaks a
// tie.
fn merit(verdict: Verdict) -> (List<Int>, Int, List<Int>) {
  on_road = verdict.faults.filter(fault => fault.flaw.check != :fold)
  (mildness(on_road), -on_road.sum(fault => fault.culprits.size), mildness(verdict.faults))
}

// Lists compare item by item, so a milder worst fault wins, and the last item makes having no more
// faults beat having any.
fn mildness(faults: [Fault]) -> List<Int> { faults.map(fault => Int(fault.flaw)) + [Flaw.all.size] }
