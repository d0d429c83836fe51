// How a head parts a bike into the frame behind it, and what turns with the front wheel. head.stet
// says where a head may be.
import ./bike { Bike, Joint, front_hub, rear_hub }
import ./rulebook { rig_of }
import ./walk { reach }

// `joints` is one joint, or those at which the frame meets a head tube. `turning` has the joints
// that turn with the front wheel: the fork's, and those of any stem that holds handlebars.
pub data Head { joints: List<Joint>, turning: List<Joint> }

pub fn Head.steers(self, joint: Joint) -> Bool { @joints.has(joint) or @turning.has(joint) }

// Whether `turning` has just the joints that the rulebook says turn.
pub spec fn Head.is_true_to(self, bike: Bike) -> Bool {
  @turning.has(front_hub)
    and every joint: Joint { @turning.has(joint) == rig_of(bike).turns(@joints, joint) }
}

// It's none if a tube runs on through these joints, or round them, from the frame to the fork.
pub fn swivel_on(bike: Bike, joints: [Joint]) -> Head? {
  claim (result is not none) == rig_of(bike).frees_fork(joints)
  claim if result is some(head) { head.joints == joints and head.is_true_to(bike) }

  // A hub can't be the head.
  if joints.has(rear_hub) or joints.has(front_hub) { return none }

  frame = frame_behind(bike, joints)
  if frame.has(front_hub) { return none }

  turning = reach(bike.links(:tube), stem_tops(bike, joints) + [front_hub], stops: joints)
    .filter(joint => not joints.has(joint) and not frame.has(joint))
  Head { joints, turning }
}

// The joints that have handlebars, and are beyond the head.
pub fn stem_tops(bike: Bike, head: [Joint]) -> List<Joint> {
  claim result == rig_of(bike).stem_tops(head)

  (attached, frame) = (reach(bike.links(:tube), [front_hub]), frame_behind(bike, head))
  bike.joints_with(:handlebars).filter(joint => attached.has(joint) and not frame.has(joint))
}

// The rest of a head tube may be the fork itself, and so has to be free to turn.
pub fn where_frame_meets(bike: Bike, head_tube: [Joint]) -> List<Joint> {
  claim result == rig_of(bike).where_frame_meets(head_tube)

  frame = frame_behind(bike, head_tube)
  head_tube.filter(joint => frame.has(joint))
}

// The joints that the rear wheel gets to without passing the head.
pub fn frame_behind(bike: Bike, head: [Joint]) -> List<Joint> {
  claim every joint: Joint { result.has(joint) == rig_of(bike).is_in_frame(head, joint) }

  reach(bike.links(:tube), [rear_hub], stops: head)
}
