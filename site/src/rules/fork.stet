// The fork is the tube from the front hub, and any that carry it on round a bend.
import ./bike { Bike, Joint, front_hub, rear_hub }
import ./rulebook { above_hub, is_end_of, rig_of }
import ./walk { reach }

// A fork may be drawn in several pieces. It carries on wherever just two tubes end, unless
// handlebars are there. Otherwise a top tube with no down tube would pass for a piece of it.
pub fn is_bend(bike: Bike, joint: Joint) -> Bool {
  claim result == rig_of(bike).is_bend(joint)

  tubes = bike.links(:tube).filter(tube => tube.has(joint))
  prove tubes.size == rig_of(bike).tubes.count(tube => tube.has(joint))
  joint != rear_hub
    and not bike.joints_with(:handlebars).has(joint)
    and tubes.size == 2
    and tubes.all(tube => ends_at(tube, joint))
}

// The joints at which a walk up the fork has to stop.
pub fn fork_ends(bike: Bike) -> List<Joint> {
  claim result == rig_of(bike).fork_ends()

  bike.links(:tube).flatten().filter(joint => joint != front_hub and not is_bend(bike, joint))
}

// A crown is a joint on the fork that every run of tubes between the wheels has to pass through.
pub fn crowns(bike: Bike) -> List<Joint> {
  claim are_crowns(bike, result)

  fork = reach(bike.links(:tube), [front_hub], stops: fork_ends(bike))
    .filter(joint => joint != front_hub and joint != rear_hub)
  fork.filter(joint => not reach(bike.spans(), [front_hub], stops: [joint]).has(rear_hub))
}

pub spec fn are_crowns(bike: Bike, joints: [Joint]) -> Bool {
  every joint: Joint { joints.has(joint) == rig_of(bike).is_crown(joint) }
}

// The fork's own tube may be the head tube, but the front hub is no part of that.
pub fn without_front_hub(tube: [Joint]) -> List<Joint> {
  claim result == above_hub(tube)

  tube.filter(joint => joint != front_hub)
}

pub fn ends_at(tube: [Joint], joint: Joint) -> Bool {
  claim result == is_end_of(tube, joint)

  tube.first() == joint or tube.last() == joint
}
