// The fold check: hinges cut the frame in two between the wheels, and no chain crosses the cut.
// Hinges are latched for riding, so they play no part in the other checks.
import ./bike { Bike, Joint, front_hub, rear_hub }
import ./walk { reach }
import ./fault { Fault, as_culprits, blame, blame_is_real }
import ./head { Head }

pub fn fold_faults(bike: Bike, head: Head?) -> List<Fault> {
  claim blame_is_real(result, bike)

  if bike.challenge != :folding { return [] }

  hinges = bike.all(:hinge)
  if hinges.is_empty() { return [Fault(:no_hinge, [:missing(:hinge)])] }
  if not bike.has_wheels_joined() { return [] }

  if rear_half(bike).any(joint => is_at_front(joint, head)) {
    return [Fault(:fold_blocked, as_culprits(unhinged_run(bike, head) + hinges))]
  }

  fold = fold_of(bike)
  stretched = bike.attached(:chain).filter(index => fold.is_crossed_by(bike.members[index].joints))
  blame(:chain_across_fold, stretched)
}

// The hinges that a bike folds at, and the joints that swing round them with the front wheel. Any
// other hinge stays latched.
pub data Fold { crease: List<Joint>, swinging: List<Joint> }

pub fn fold_of(bike: Bike) -> Fold {
  rear = rear_half(bike)
  front = reach(bike.hinged_spans(), [front_hub], stops: rear)
  Fold {
    crease: front.filter(joint => rear.has(joint)),
    swinging: front.filter(joint => not rear.has(joint)),
  }
}

fn Fold.is_crossed_by(self, ends: [Joint]) -> Bool {
  ends.any(joint => @swinging.has(joint))
    and ends.any(joint => not @swinging.has(joint) and not @crease.has(joint))
}

// The joints from the rear wheel up to and including the first hinge on each run of tubes.
fn rear_half(bike: Bike) -> List<Joint> {
  reach(bike.hinged_spans(), [rear_hub], stops: hinged(bike))
}

// A hinge at the rear hub isn't in the frame.
fn hinged(bike: Bike) -> List<Joint> { bike.joints_with(:hinge).filter(joint => joint != rear_hub) }

fn is_at_front(joint: Joint, head: Head?) -> Bool {
  joint == front_hub or (head is some(found) and found.steers(joint))
}

// The tubes along a shortest way from the rear wheel to the fork that passes no hinge. The rear
// half lists nearer joints first, so stepping to the earliest neighbor leads back to the hub.
fn unhinged_run(bike: Bike, head: Head?) -> List<Int> {
  claim every tube in result { 0 <= tube < bike.members.size }

  (hinges, spans) = (hinged(bike), bike.hinged_spans())
  unhinged = rear_half(bike).filter(joint => not hinges.has(joint))
  var at = rear_half(bike).first_where(joint => is_at_front(joint, head))
    else panic("the fold isn't blocked")
  var tubes = List<Int>()
  while at != rear_hub {
    invariant every tube in tubes { 0 <= tube < bike.members.size }

    next = unhinged.first_where(joint => spans.any(span => span.has(joint) and span.has(at)))
      else panic("each joint was reached from an earlier one")
    tubes.append(
      bike.tubes_through(at)
        .filter(tube => bike.members[tube].path.has(next) and not tubes.has(tube))
    )
    at = next
  }

  tubes.reversed()
}
