// Runs every check on a bike.
import ./bike { Bike, Joint }
import ./drive { drive_faults }
import ./fairness { are_fair, are_fair_to_pieces, is_fair }
import ./fault { Check, Fault, Flaw }
import ./fold { fold_faults }
import ./frame { frame_faults }
import ./head { free_heads }
import ./part { Kind }
import ./rulebook { folds, has_nothing_loose, meets_every_rule, meets_rules_with, rig_of }
import ./steering { steering_faults }
import ./swivel { Head }
import ./unridable { is_plainly_unridable, rules_bar_the_unridable }

// The faults are in order, with the worst first.
pub type Verdict { pub readonly head: Head?, pub readonly faults: List<Fault> }
  claim every fault in @faults { Int(@faults[0].flaw) <= Int(fault.flaw) }

pub fn Verdict.is_sound(self) -> Bool { @faults.is_empty() }

pub fn Verdict.has_failed(self, check: Check) -> Bool {
  @faults.any(fault => fault.flaw.check == check)
}

// Whether it passed every check but the fold.
pub fn Verdict.rides(self) -> Bool { @faults.all(fault => fault.flaw.check == :fold) }

pub fn Verdict.worst(self) -> Fault? { @faults.first() }

pub type Outcome = passed | failed | untested

// A check that found nothing hasn't passed if the parts that it's about had already fallen off.
pub fn Verdict.outcome(self, bike: Bike, check: Check) -> Outcome {
  claim (result == :failed) == @has_failed(check)
  claim if has_nothing_loose(bike) and rig_of(bike).has_wheels_joined() { result != :untested }
  claim if result == :passed { check == :drive or rig_of(bike).has_wheels_joined() }

  if @has_failed(check) { return :failed }
  if check != :drive and not bike.has_wheels_joined() { return :untested }
  if bike.loose().any(index => bike.members[index].kind == key_part(check)) { return :untested }
  :passed
}

table key_part(check: Check) -> Kind {
  :frame    => :saddle
  :drive    => :pedals
  :steering => :handlebars
  :fold     => :hinge
}

// A check is marked as failed just when its own rule is broken. Two of the rules need a head.
spec fn Verdict.marks_each_check(self, bike: Bike) -> Bool {
  rig = rig_of(bike)
  @has_failed(:drive) == (not rig.is_driven()) and match @head {
    none => @has_failed(:steering)
    some(head) => @has_failed(:steering) == (not rig.steers(head.joints))
      and @has_failed(:frame) == (rig.saddles.size < rig.riders or not rig.is_braced(head.joints))
      and @has_failed(:fold) == (bike.challenge == :folding and not folds(bike, head.joints))
  }
}

// The blame is fair, and goes by a head that the bike really has.
spec fn Verdict.is_fair_to(self, bike: Bike) -> Bool {
  (every fault in @faults { is_fair(fault, bike, @head) })
    and if @head is some(head) { is_head_of(bike, head) }
}

spec fn is_head_of(bike: Bike, head: Head) -> Bool {
  head.is_true_to(bike) and if has_nothing_loose(bike) { rig_of(bike).is_head(head.joints) }
}

// If several places could be the head, the bike is judged by the one that does it most credit.
pub fn inspect(bike: Bike) -> Verdict {
  spec rig = rig_of(bike)
  claim result.is_sound() == meets_every_rule(bike)
  claim result.rides() == (has_nothing_loose(bike) and rig.rides())
  claim if has_nothing_loose(bike) and rig.has_wheels_joined() { result.marks_each_check(bike) }
  claim if is_plainly_unridable(bike) { not result.is_sound() }
  claim result.is_fair_to(bike)
  claim if not rig.has_wheels_joined() { are_fair_to_pieces(result.faults) }
  claim if result.head is none and has_nothing_loose(bike) {
    every joints: List<Joint> { not rig.is_head(joints) }
  }

  proof rules_bar_the_unridable(bike)
  kindest(free_verdicts(bike)) else judge(bike, none)
}

// These are listed from the worst up.
pub type Grade = unfit | fails_only_the_fold | sound

// How `inspect` would come out. It's far quicker on a tangle, since it never works out whom to
// blame for a locked fork.
pub fn grade(bike: Bike) -> Grade {
  claim (result == :sound) == meets_every_rule(bike)
  claim (result != :unfit) == (has_nothing_loose(bike) and rig_of(bike).rides())

  verdicts = free_verdicts(bike)
  if verdicts.any(verdict => verdict.is_sound()) { return :sound }
  if verdicts.any(verdict => verdict.rides()) { :fails_only_the_fold } else { :unfit }
}

fn free_verdicts(bike: Bike) -> List<Verdict> {
  claim meets_every_rule(bike) == result.any(verdict => verdict.is_sound())
  claim (has_nothing_loose(bike) and rig_of(bike).rides())
    == any verdict in result { verdict.rides() }

  free_heads(bike).map(head => judge(bike, head))
}

fn kindest(verdicts: [Verdict]) -> Verdict? {
  claim (result is none) == verdicts.is_empty()
  claim if result is some(best) {
    verdicts.has(best) and every other in verdicts { other.progress() <= best.progress() }
  }

  verdicts.max_by(verdict => (verdict.progress(), merit(verdict)))
}

// How far down the list of flaws a bike gets before one stops it.
fn Verdict.progress(self) -> Int {
  claim @is_sound() == (result >= Flaw.all.size) and @rides() == (result >= Int(Flaw.no_hinge))

  if @worst() is some(fault) { Int(fault.flaw) } else { Flaw.all.size }
}

fn judge(bike: Bike, take head: Head?) -> Verdict {
  proved require if head is some(found) { is_head_of(bike, found) }
  claim result.head == head
  claim result.is_fair_to(bike)
  claim if not rig_of(bike).has_wheels_joined() { are_fair_to_pieces(result.faults) }
  claim result.is_sound() == (head is some(found) and meets_rules_with(bike, found.joints))
  claim result.rides()
    == (has_nothing_loose(bike) and head is some(found) and rig_of(bike).rides_with(found.joints))
  claim if has_nothing_loose(bike) and rig_of(bike).has_wheels_joined() {
    result.marks_each_check(bike)
  }

  (frame, drive) = (frame_faults(bike, head), drive_faults(bike))
  (steering, fold) = (steering_faults(bike, head), fold_faults(bike, head))
  spec found = (frame, drive, steering, fold)
  verdict = Verdict.of(head, frame + drive + steering + fold)
  proof sorts_by_check(verdict, found.0, found.1, found.2, found.3)
  verdict
}

fn Verdict.of(take head: Head?, faults: [Fault]) -> Verdict {
  claim result.head == head and is_permutation(result.faults, faults)

  Verdict { head, faults: faults.sorted_by(fault => Int(fault.flaw)) }
}

proof fn sorts_by_check(
  verdict: Verdict,
  frame: [Fault],
  drive: [Fault],
  steering: [Fault],
  fold: [Fault],
) {
  require is_permutation(verdict.faults, frame + drive + steering + fold)
  require are_all_from(frame, :frame) and are_all_from(drive, :drive)
  require are_all_from(steering, :steering) and are_all_from(fold, :fold)
  claim verdict.has_failed(:frame) == (frame.size > 0)
  claim verdict.has_failed(:drive) == (drive.size > 0)
  claim verdict.has_failed(:steering) == (steering.size > 0)
  claim verdict.has_failed(:fold) == (fold.size > 0)
  claim verdict.rides() == (frame.size + drive.size + steering.size == 0)

  prove if frame.size > 0 { verdict.faults.has(frame[0]) }
  prove if drive.size > 0 { verdict.faults.has(drive[0]) }
  prove if steering.size > 0 { verdict.faults.has(steering[0]) }
}

spec fn are_all_from(faults: [Fault], check: Check) -> Bool {
  every fault in faults { fault.flaw.check == check }
}

// Milder faults on the road win, and then fewer parts to blame for them. The fold only breaks a
// tie.
fn merit(verdict: Verdict) -> (List<Int>, Int, List<Int>) {
  on_road = verdict.faults.filter(fault => fault.flaw.check != :fold)
  (mildness(on_road), -on_road.sum(fault => fault.culprits.size), mildness(verdict.faults))
}

// Lists compare item by item, so a milder worst fault wins, and the last item makes having no more
// faults beat having any.
fn mildness(faults: [Fault]) -> List<Int> { faults.map(fault => Int(fault.flaw)) + [Flaw.all.size] }
