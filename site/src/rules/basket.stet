// A basket is any tubes that join the stem to the fork below the head, and touch nothing else. They
// give the front hub a second way to the head, but both of their ends turn, so they lock nothing.
//
// Only a head tube is looked at here. A single joint that holds no load is on every run between the
// wheels with a basket or without, and the stem on one that holds a load has no basket.
//
//            N---.        The player doesn't say which tubes are the fork or the stem. So each tube
//            |    \       at the front hub is tried as the fork's `leg`, and each joint beyond the
//   frame ---H     |      frame as the `neck` N, where the basket leaves the stem. H to H is the
//   frame ---H     |      head tube, and F is the front hub. A `strut` is any other tube that
//             \    |      touches the fork below the head, as the basket's last one does.
//              F---'
import ./bike { Bike, Joint, cut_up, front_hub, rear_hub }
import ./fork { fork_ends, is_bend }
import ./rulebook { rig_of }
import ./swivel { frame_behind, where_frame_meets }
import ./walk { reach }

// Whether a head tube has a stem, and the fork is its only way to the front hub but for a basket.
// Any tube at that hub might be the start of the fork.
pub fn swivels_with_basket(bike: Bike, head_tube: [Joint]) -> Bool {
  claim result == rig_of(bike).swivels_with_basket(head_tube)

  if frame_behind(bike, head_tube).has(front_hub) { return false }
  bike.links(:tube)
    .any(leg => leg.has(front_hub) and has_neck(bike, fork_from(bike, head_tube, leg)))
}

// Whether a head is itself part of a stem on the head tube `behind` it. The fork gets to that tube
// no later than to the head, and some of the head is beyond it.
pub fn is_in_stem_on(bike: Bike, head: [Joint], behind: [Joint]) -> Bool {
  claim result == rig_of(bike).is_in_stem_on(head, behind)

  frame = frame_behind(bike, behind)
  if frame.has(front_hub) or head.all(joint => frame.has(joint)) { return false }
  bike.links(:tube).any(leg => leg.has(front_hub) and fork_meets_on_way_up(bike, head, leg, behind))
}

// Whether the fork that starts with this leg meets a tube below the head, or as it gets there.
fn fork_meets_on_way_up(bike: Bike, head: [Joint], leg: [Joint], tube: [Joint]) -> Bool {
  claim result == rig_of(bike).fork_meets_on_way_up(head, leg, tube)

  meets(tube, reach(cut_up(fork_tubes(bike, head, leg)), [front_hub], stops: head))
}

// One way that the fork might run up to a head tube.
data Fork {
  head_tube: List<Joint>,
  // The joints at which the frame meets the head tube.
  head: List<Joint>,
  tubes: List<List<Joint>>,
  // The fork's joints from the front hub up to the head.
  below: List<Joint>,
}

spec fn Fork.is_true_to(self, bike: Bike) -> Bool {
  @head == rig_of(bike).where_frame_meets(@head_tube)
    and @below == rig_of(bike).below_head(@head_tube, @tubes)
}

fn fork_from(bike: Bike, head_tube: [Joint], leg: [Joint]) -> Fork {
  claim result.head_tube == head_tube and result.tubes == rig_of(bike).fork_tubes(result.head, leg)
  claim result.is_true_to(bike)

  head = where_frame_meets(bike, head_tube)
  tubes = fork_tubes(bike, head, leg)
  up_to_head = reach(cut_up(tubes), [front_hub], stops: head)
  below = tubes.flatten().filter(joint => not head.has(joint) and up_to_head.has(joint))
  Fork { head_tube, head, tubes, below }
}

// The fork carries on round bends, but only as far as the tube that gets to the head.
fn fork_tubes(bike: Bike, head: [Joint], leg: [Joint]) -> List<List<Joint>> {
  claim result == rig_of(bike).fork_tubes(head, leg)

  all = bike.links(:tube)
  lower = all.filter(tube => not meets(tube, head) and (tube == leg or not tube.has(front_hub)))
  prove lower == rig_of(bike).short_of(head, leg)
  walked = reach(lower, [front_hub], stops: fork_ends(bike))
  all.filter(
    tube => tube == leg
      or tube.any(joint => joint != front_hub and walked.has(joint) and is_bend(bike, joint))
  )
}

fn has_neck(bike: Bike, fork: Fork) -> Bool {
  proved require fork.is_true_to(bike)
  claim result == rig_of(bike).has_neck(fork.head_tube, fork.tubes)

  if not fork.head_tube.any(joint => is_on(fork.tubes, joint)) { return false }
  frame = frame_behind(bike, fork.head_tube)
  reach(bike.links(:tube), [front_hub])
    .any(joint => not frame.has(joint) and is_neck(bike, fork, joint))
}

// The neck is a joint of the stem that's between the head and both the handlebars and the basket.
fn is_neck(bike: Bike, fork: Fork, joint: Joint) -> Bool {
  proved require fork.is_true_to(bike)
  claim result == rig_of(bike).is_neck(fork.head_tube, fork.tubes, joint)

  if fork.below.has(joint) or not has_crown(bike, fork, joint) { return false }
  neck = neck_at(bike, fork, joint) else return false
  struts_touch_nothing_else(bike, fork, neck) and is_stem(bike, fork, neck)
}

// One of the fork's joints on the head tube is on each run between the wheels that misses the neck.
fn has_crown(bike: Bike, fork: Fork, neck: Joint) -> Bool {
  claim result == rig_of(bike).has_crown_beside(fork.head_tube, fork.tubes, neck)

  fork.head_tube.any(
    joint => is_on(fork.tubes, joint)
      and not reach(bike.spans(), [front_hub], stops: [joint, neck]).has(rear_hub)
  )
}

data Neck {
  joint: Joint,
  // The joints that the neck leads to without passing the head, or the fork below that.
  stem_and_basket: List<Joint>,
  // The neck, and those of them that the frame only gets to by way of it.
  clear_of_frame: List<Joint>,
}

spec fn Neck.is_true_to(self, bike: Bike, fork: Fork) -> Bool {
  rig = rig_of(bike)
  fork.is_true_to(bike) and every other: Joint {
    @stem_and_basket.has(other)
        == rig.is_on_stem_or_basket(fork.head_tube, fork.tubes, @joint, other)
      and @clear_of_frame.has(other)
        == rig.is_clear_of_frame(fork.head_tube, fork.tubes, @joint, other)
  }
}

// It's none if the joint only hangs from the fork.
fn neck_at(bike: Bike, fork: Fork, joint: Joint) -> Neck? {
  proved require fork.is_true_to(bike)
  claim (result is not none) == rig_of(bike).is_behind(fork.head_tube, fork.tubes, joint, joint)
  claim if result is some(neck) { neck.joint == joint and neck.is_true_to(bike, fork) }

  behind = reach(bike.spans(), [rear_hub], stops: fork.below + [joint])
  if not behind.has(joint) { return none }

  around = reach(bike.spans(), [joint], stops: fork.head + fork.below)
  stem_and_basket = around.filter(other => not fork.head.has(other) and not fork.below.has(other))
  clear_of_frame = stem_and_basket.filter(other => other == joint or not behind.has(other))
  Neck { joint, stem_and_basket, clear_of_frame }
}

// The other tubes that touch the fork below the head.
fn struts_of(bike: Bike, fork: Fork) -> List<List<Joint>> {
  proved require fork.is_true_to(bike)
  claim result == rig_of(bike).struts(fork.head_tube, fork.tubes)

  bike.links(:tube)
    .filter(tube => not fork.tubes.has(tube) and tube != fork.head_tube and meets(tube, fork.below))
}

// Each strut to the stem or the basket leads nowhere else but to the neck.
fn struts_touch_nothing_else(bike: Bike, fork: Fork, neck: Neck) -> Bool {
  proved require neck.is_true_to(bike, fork)
  claim result == rig_of(bike).struts_touch_nothing_else(fork.head_tube, fork.tubes, neck.joint)

  struts_of(bike, fork).all(
    strut => not meets(strut, neck.stem_and_basket)
      or strut.all(joint => fork.below.has(joint) or neck.clear_of_frame.has(joint))
  )
}

// A stem holds handlebars with no help from a strut, or is the fork's own tube above a head tube.
fn is_stem(bike: Bike, fork: Fork, neck: Neck) -> Bool {
  proved require neck.is_true_to(bike, fork)
  claim result == rig_of(bike).is_stem(fork.head_tube, fork.tubes, neck.joint)

  if is_on(fork.tubes, neck.joint) {
    return meets_head_tube_once(bike, fork, neck.joint, neck.joint)
  }

  stem = reach(cut_up(all_but_struts(bike, fork)), [neck.joint], stops: fork.head + fork.below)
  bike.joints_with(:handlebars).any(
    top => stem.has(top)
      and neck.clear_of_frame.has(top)
      and meets_head_tube_once(bike, fork, neck.joint, top)
  )
}

// A stem has no basket if it meets the head tube in two places, since it could as well be the front
// of a frame with a locked fork. The stem goes from its neck up to `top`.
fn meets_head_tube_once(bike: Bike, fork: Fork, neck: Joint, top: Joint) -> Bool {
  proved require fork.is_true_to(bike)
  claim result == rig_of(bike).meets_head_tube_once(fork.head_tube, fork.tubes, neck, top)

  // A neck that's on the head tube has to be above the head, and not partway along it.
  if fork.head_tube.has(neck) and not has_one_foot(bike, fork, neck, fork.head, fork.head) {
    return false
  }

  // Where the fork's own tube runs on above or below the head, it isn't a second place.
  is_forks_own = fork.head_tube.all(joint => is_on(fork.tubes, joint))
  places = if is_forks_own { fork.head } else { fork.head_tube }
  has_one_foot(bike, fork, top, places, fork.head_tube)
}

// Whether one of the `feet` is on every run down the stem, `from` a joint to any of the `places`.
fn has_one_foot(bike: Bike, fork: Fork, from: Joint, places: [Joint], feet: [Joint]) -> Bool {
  proved require fork.is_true_to(bike)
  claim result == rig_of(bike).has_one_foot(fork.head_tube, fork.tubes, from, places, feet)

  spans = bike.spans()
  feet.any(foot => {
    stem = reach(spans, [from], stops: copy fork.below + [foot])
    places.all(joint => joint == foot or not stem.has(joint))
  })
}

fn all_but_struts(bike: Bike, fork: Fork) -> List<List<Joint>> {
  proved require fork.is_true_to(bike)
  claim result == rig_of(bike).all_but_struts(fork.head_tube, fork.tubes)

  struts = struts_of(bike, fork)
  bike.links(:tube).filter(tube => not struts.has(tube))
}

fn meets(tube: [Joint], joints: [Joint]) -> Bool { tube.any(joint => joints.has(joint)) }

fn is_on(tubes: [List<Joint>], joint: Joint) -> Bool { tubes.any(tube => tube.has(joint)) }
