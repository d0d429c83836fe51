// The fold check: hinges cut the frame in two between the wheels, and no chain crosses the cut.
// Hinges are latched for riding, so the other checks ask only that they're attached.
import ./bike { Bike, Joint, front_hub, rear_hub }
import ./fairness { are_fair, are_fair_to_pieces, is_cause }
import ./fault { Fault, as_culprits, blame }
import ./head { Head }
import ./rulebook { has_nothing_loose, rig_of }
import ./walk { reach }

pub fn fold_faults(bike: Bike, head: Head?) -> List<Fault> {
  proved require if head is some(found) { found.is_true_to(bike) }
  claim if bike.challenge != :folding { result.is_empty() }
  claim if bike.challenge == :folding
      and has_nothing_loose(bike)
      and rig_of(bike).has_wheels_joined()
      and head is some(found) {
    result.is_empty() == rulebook.folds(bike, found.joints)
  }

  claim are_fair(result, :fold, bike, head)
  claim if not rig_of(bike).has_wheels_joined() { are_fair_to_pieces(result) }

  if bike.challenge != :folding { return [] }

  hinges = bike.all(:hinge)
  if hinges.is_empty() { return [Fault(:no_hinge, [:missing(:hinge)])] }
  if not bike.has_wheels_joined() { return [] }

  if is_blocked(bike, head) {
    return [Fault(:fold_blocked, as_culprits(unhinged_run(bike, head) + hinges))]
  }

  stretched_chains(bike)
}

fn is_blocked(bike: Bike, head: Head?) -> Bool {
  proved require if head is some(found) { found.is_true_to(bike) }
  claim if head is some(found) { result == not rulebook.is_cut_behind(bike, found.joints) }

  rear_half(bike).any(joint => is_at_front(joint, head))
}

fn stretched_chains(bike: Bike) -> List<Fault> {
  claim every head: Head? { are_fair(result, :fold, bike, head) }
  claim if has_nothing_loose(bike) {
    result.is_empty()
      == every chain in rig_of(bike).chains { not rulebook.crosses_fold(bike, chain) }
  }

  fold = fold_of(bike)
  stretched = bike.attached(:chain).filter(index => fold.is_crossed_by(bike.members[index].joints))
  prove every index: Int {
    stretched.has(index) == is_cause(:part(index), :chain_across_fold, bike, none)
  }

  prove if stretched.first() is some(index) {
    rig_of(bike).chains.has(bike.members[index].joints)
      and rulebook.crosses_fold(bike, bike.members[index].joints)
  }

  blame(:chain_across_fold, stretched)
}

// The hinges that a bike folds at, and the joints that swing round them with the front wheel. Any
// other hinge stays latched.
pub data Fold { crease: List<Joint>, swinging: List<Joint> }

pub fn fold_of(bike: Bike) -> Fold {
  claim every joint: Joint {
    result.crease.has(joint)
      == (rulebook.is_in_front_half(bike, joint) and rulebook.first_hinges(bike).has(joint))
  }

  claim every joint: Joint {
    result.swinging.has(joint)
      == (rulebook.is_in_front_half(bike, joint) and not rulebook.first_hinges(bike).has(joint))
  }

  rear = rear_half(bike)
  first_hinges = hinged(bike).filter(joint => rear.has(joint))
  prove first_hinges == rulebook.first_hinges(bike)
  front = reach(bike.hinged_spans(), [front_hub], stops: first_hinges)
  Fold {
    crease: front.filter(joint => first_hinges.has(joint)),
    swinging: front.filter(joint => not first_hinges.has(joint)),
  }
}

fn Fold.is_crossed_by(self, ends: [Joint]) -> Bool {
  ends.any(joint => @swinging.has(joint))
    and ends.any(joint => not @swinging.has(joint) and not @crease.has(joint))
}

// The joints from the rear wheel up to and including the first hinge on each run of tubes.
fn rear_half(bike: Bike) -> List<Joint> {
  claim every joint: Joint { result.has(joint) == rulebook.is_in_rear_half(bike, joint) }

  reach(bike.hinged_spans(), [rear_hub], stops: hinged(bike))
}

// A hinge at the rear hub isn't in the frame.
fn hinged(bike: Bike) -> List<Joint> {
  claim result == rulebook.frame_hinges(bike)

  bike.joints_with(:hinge).filter(joint => joint != rear_hub)
}

fn is_at_front(joint: Joint, head: Head?) -> Bool {
  joint == front_hub or (head is some(found) and found.steers(joint))
}

// The tubes along a shortest way from the rear wheel to the fork that passes no hinge. The rear
// half lists nearer joints first, so stepping to the earliest neighbor leads back to the hub.
fn unhinged_run(bike: Bike, head: Head?) -> List<Int> {
  claim every tube in result { bike.is_a(:tube, tube) }

  (hinges, spans) = (hinged(bike), bike.hinged_spans())
  unhinged = rear_half(bike).filter(joint => not hinges.has(joint))
  var at = rear_half(bike).first_where(joint => is_at_front(joint, head))
    else panic("the fold isn't blocked")
  var tubes = List<Int>()
  while at != rear_hub {
    invariant every tube in tubes { bike.is_a(:tube, tube) }

    next = unhinged.first_where(joint => spans.any(span => span.has(joint) and span.has(at)))
      else panic("each joint was reached from an earlier one")
    tubes.append(
      bike.tubes_through(at)
        .filter(tube => bike.members[tube].path.has(next) and not tubes.has(tube))
    )
    at = next
  }

  tubes.reversed()
}
