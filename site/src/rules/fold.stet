// The fold check: hinges cut the frame in two between the wheels, and no chain crosses the cut.
// Hinges are latched for riding, so they play no part in the other checks.
import ./bike { Bike, Joint, front_hub, reach, rear_hub }
import ./fault { Fault, as_culprits, blame, blame_is_real }
import ./head { Head }

pub fn fold_faults(bike: Bike, head: Head?) -> List<Fault> {
  claim blame_is_real(result, bike)

  if bike.challenge != :folding { return [] }

  hinges = bike.all(:hinge)
  if hinges.is_empty() { return [Fault(:no_hinge, [:missing(:hinge)])] }
  if not bike.has_wheels_joined() { return [] }

  rear = rear_half(bike, head)
  if rear.has(front_hub) {
    return [Fault(:fold_blocked, as_culprits(unhinged_run(bike, head) + hinges))]
  }

  crease = crease_of(bike, head)
  stretched = bike.attached(:chain).filter(index => {
    ends = bike.members[index].joints.filter(joint => not crease.has(joint))
    ends.size == 2 and rear.has(ends[0]) != rear.has(ends[1])
  })

  blame(:chain_across_fold, stretched)
}

// The joints whose hinges count. One at a hub, at the head or on the fork isn't in the frame.
pub fn crease_of(bike: Bike, head: Head?) -> List<Joint> {
  bike.joints_with(:hinge).filter(joint => joint != rear_hub and not is_at_front(joint, head))
}

// The joints that stay with the rear wheel, up to and including the hinges.
pub fn rear_half(bike: Bike, head: Head?) -> List<Joint> {
  reach(bike.spans(), [rear_hub], stops: crease_of(bike, head))
}

fn is_at_front(joint: Joint, head: Head?) -> Bool {
  joint == front_hub or (head is some(found) and found.steers(joint))
}

// The tubes along a shortest way from the rear wheel to the fork that passes no hinge. The rear
// half lists nearer joints first, so stepping to the earliest neighbor leads back to the hub.
fn unhinged_run(bike: Bike, head: Head?) -> List<Int> {
  claim every tube in result { 0 <= tube < bike.members.size }

  (crease, spans) = (crease_of(bike, head), bike.spans())
  unhinged = rear_half(bike, head).filter(joint => not crease.has(joint))
  var at =
    unhinged.first_where(joint => is_at_front(joint, head)) else panic("the fold isn't blocked")
  var tubes = List<Int>()
  while at != rear_hub {
    invariant every tube in tubes { 0 <= tube < bike.members.size }

    next = unhinged.first_where(joint => spans.any(span => span.has(joint) and span.has(at)))
      else panic("each joint was reached from an earlier one")
    tubes.append(
      bike.tubes_at(at).filter(tube => bike.members[tube].joints.has(next) and not tubes.has(tube))
    )
    at = next
  }

  tubes.reversed()
}
