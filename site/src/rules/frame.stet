// The frame check: every part is attached, and triangles hold whatever carries a load.
import ./bike { Bike, front_hub }
import ./bracing { bracing_faults, is_braced, is_judged_by }
import ./fairness { are_fair }
import ./fault { Fault, blame, shortage }
import ./fork { without_front_hub }
import ./head { free_heads }
import ./rulebook { has_nothing_loose, rig_of }
import ./swivel { Head }

pub fn frame_faults(bike: Bike, head: Head?) -> List<Fault> {
  claim are_fair(result, :frame, bike, head)
  spec rig = rig_of(bike)
  spec is_whole =
    rig.has_wheels_joined() and has_nothing_loose(bike) and rig.saddles.size >= rig.riders
  claim if result.is_empty() { is_whole }
  claim if is_whole and head is some(found) and is_judged_by(bike, found) {
    result.is_empty() == rig.is_braced(found.joints)
  }

  collapse: List<Fault> = if bike.has_wheels_joined() {
    if head is some(found) { bracing_faults(bike, found) } else { locked_frame_faults(bike) }
  } else {
    [Fault(:wheels_apart, [:rear_wheel, :front_wheel])]
  }

  collapse + blame(:loose, bike.loose()) + shortage(bike, :saddle, :no_saddle)
}

// A fork that can't turn is part of the frame. Such a bike still gets the benefit of any head that
// the lock took from it, or locking a sound bike's steering would also make it collapse.
fn locked_frame_faults(bike: Bike) -> List<Fault> {
  faults = bracing_faults(bike, Head { joints: [], turning: [] })
  stands = faults.is_empty() or heads_if_unlocked(bike).any(head => stands_locked(bike, head))
  if stands { [] } else { faults }
}

// Any tube at the hub might be the fork, so only one that handlebars would turn is let off bracing.
fn stands_locked(bike: Bike, head: Head) -> Bool {
  is_steered = bike.joints_with(:handlebars).any(joint => head.steers(joint))
  (is_steered and is_braced(bike, head)) or is_braced(bike, Head { ..head, turning: [] })
}

// The heads that a bike would have with one tube fewer at its front hub.
fn heads_if_unlocked(bike: Bike) -> List<Head> {
  bike.tubes_at(front_hub).flat_map(tube => free_heads(cut_back(bike, tube)))
}

// Takes a tube off the front hub. The rest of it stays, if that still joins anything.
fn cut_back(bike: Bike, tube: Int) -> Bike {
  var cut = copy bike
  rest = without_front_hub(bike.members[tube].joints)
  if rest.size >= 2 { cut.members[tube].joints = rest } else { _ = cut.members.remove(tube) }
  cut
}
