// A basket is any tubes that join the stem to the fork below the head, and touch nothing else. They
// give the front hub a second way to the head, but both of their ends turn, so they lock nothing.
//
// Only a head tube is looked at here. A single joint that holds no load is on every run between the
// wheels with a basket or without, and the stem on one that holds a load has no basket.
import ./bike { Bike, Joint, cut_up, front_hub, rear_hub }
import ./fork { fork_ends, is_bend }
import ./rulebook { rig_of }
import ./swivel { frame_behind, where_frame_meets }
import ./walk { reach }

// Whether the head tube at `place` has a stem, and the fork is its only way to the front hub but
// for a basket. Any tube at that hub might be the start of the fork.
pub fn swivels_with_basket(bike: Bike, place: [Joint]) -> Bool {
  claim result == rig_of(bike).swivels_with_basket(place)

  if frame_behind(bike, place).has(front_hub) { return false }
  bike.links(:tube).any(leg => leg.has(front_hub) and has_neck(bike, fork_from(bike, place, leg)))
}

// Whether a head is itself part of a stem on the head tube `behind` it. The fork gets to that tube
// no later than to the head, and some of the head is beyond it.
pub fn is_in_stem_on(bike: Bike, head: [Joint], behind: [Joint]) -> Bool {
  claim result == rig_of(bike).is_in_stem_on(head, behind)

  frame = frame_behind(bike, behind)
  if frame.has(front_hub) or head.all(joint => frame.has(joint)) { return false }
  bike.links(:tube).any(leg => leg.has(front_hub) and gets_to(bike, head, leg, behind))
}

// The fork that starts with this leg meets a tube on its way up to the head, or as it gets there.
fn gets_to(bike: Bike, head: [Joint], leg: [Joint], tube: [Joint]) -> Bool {
  claim result == rig_of(bike).gets_to(head, leg, tube)

  meets(tube, reach(cut_up(tubes_from(bike, head, leg)), [front_hub], stops: head))
}

// One way that the fork might run up to a place. `head` has the joints at which the frame meets
// that, and `below` has the fork's own up to there.
data Fork { place: List<Joint>, head: List<Joint>, tubes: List<List<Joint>>, below: List<Joint> }

spec fn Fork.is_true_to(self, bike: Bike) -> Bool {
  @head == rig_of(bike).where_frame_meets(@place)
    and @below == rig_of(bike).below_head(@place, @tubes)
}

fn fork_from(bike: Bike, place: [Joint], leg: [Joint]) -> Fork {
  claim result.place == place and result.tubes == rig_of(bike).tubes_from(result.head, leg)
  claim result.is_true_to(bike)

  head = where_frame_meets(bike, place)
  tubes = tubes_from(bike, head, leg)
  up_to_head = reach(cut_up(tubes), [front_hub], stops: head)
  below = tubes.flatten().filter(joint => not head.has(joint) and up_to_head.has(joint))
  Fork { place, head, tubes, below }
}

// The fork carries on round bends, but only as far as the tube that gets to the head.
fn tubes_from(bike: Bike, head: [Joint], leg: [Joint]) -> List<List<Joint>> {
  claim result == rig_of(bike).tubes_from(head, leg)

  all = bike.links(:tube)
  lower = all.filter(tube => not meets(tube, head) and (tube == leg or not tube.has(front_hub)))
  prove lower == rig_of(bike).short_of(head, leg)
  walked = reach(lower, [front_hub], stops: fork_ends(bike))
  all.filter(
    tube => tube == leg
      or tube.any(joint => joint != front_hub and walked.has(joint) and is_bend(bike, joint))
  )
}

fn has_neck(bike: Bike, fork: Fork) -> Bool {
  proved require fork.is_true_to(bike)
  claim result == rig_of(bike).has_neck(fork.place, fork.tubes)

  if not fork.place.any(joint => is_on(fork.tubes, joint)) { return false }
  frame = frame_behind(bike, fork.place)
  reach(bike.links(:tube), [front_hub])
    .any(joint => not frame.has(joint) and is_neck(bike, fork, joint))
}

// The neck is a joint of the stem that's between the head and both the handlebars and the basket.
fn is_neck(bike: Bike, fork: Fork, joint: Joint) -> Bool {
  proved require fork.is_true_to(bike)
  claim result == rig_of(bike).is_neck(fork.place, fork.tubes, joint)

  if fork.below.has(joint) or not has_crown(bike, fork, joint) { return false }
  neck = neck_at(bike, fork, joint) else return false
  has_clear_struts(bike, fork, neck) and is_stem(bike, fork, neck)
}

// One of the fork's joints at its place is on every run between the wheels that misses the neck.
fn has_crown(bike: Bike, fork: Fork, neck: Joint) -> Bool {
  claim result == rig_of(bike).has_crown_beside(fork.place, fork.tubes, neck)

  fork.place.any(
    joint => is_on(fork.tubes, joint)
      and not reach(bike.spans(), [front_hub], stops: [joint, neck]).has(rear_hub)
  )
}

// `held` has the joints of the stem and the basket, and `past` has the neck and those of them that
// the frame only gets to by it. `roots` counts the head's joints that they get to.
data Neck { joint: Joint, held: List<Joint>, past: List<Joint>, roots: Int }

spec fn Neck.is_true_to(self, bike: Bike, fork: Fork) -> Bool {
  rig = rig_of(bike)
  fork.is_true_to(bike)
    and @roots == rig.roots(fork.place, fork.tubes, @joint)
    and every other: Joint {
      @held.has(other) == rig.is_held(fork.place, fork.tubes, @joint, other)
        and @past.has(other) == rig.is_past(fork.place, fork.tubes, @joint, other)
    }
}

// It's none if the joint only hangs from the fork.
fn neck_at(bike: Bike, fork: Fork, joint: Joint) -> Neck? {
  proved require fork.is_true_to(bike)
  claim (result is not none) == rig_of(bike).is_behind(fork.place, fork.tubes, joint, joint)
  claim if result is some(neck) { neck.joint == joint and neck.is_true_to(bike, fork) }

  behind = reach(bike.spans(), [rear_hub], stops: fork.below + [joint])
  if not behind.has(joint) { return none }

  around = reach(bike.spans(), [joint], stops: fork.head + fork.below)
  held = around.filter(other => not fork.head.has(other) and not fork.below.has(other))
  past = held.filter(other => other == joint or not behind.has(other))
  Neck { joint, held, past, roots: fork.head.count(other => around.has(other)) }
}

// The other tubes that touch the fork below the head.
fn struts_of(bike: Bike, fork: Fork) -> List<List<Joint>> {
  proved require fork.is_true_to(bike)
  claim result == rig_of(bike).struts(fork.place, fork.tubes)

  bike.links(:tube)
    .filter(tube => not fork.tubes.has(tube) and tube != fork.place and meets(tube, fork.below))
}

// Each strut to the stem or the basket leads nowhere else but to the neck.
fn has_clear_struts(bike: Bike, fork: Fork, neck: Neck) -> Bool {
  proved require neck.is_true_to(bike, fork)
  claim result == rig_of(bike).has_clear_struts(fork.place, fork.tubes, neck.joint)

  struts_of(bike, fork).all(
    strut => not meets(strut, neck.held)
      or strut.all(joint => fork.below.has(joint) or neck.past.has(joint))
  )
}

// A stem holds handlebars with no help from a strut, or is the fork's own tube above a head tube.
fn is_stem(bike: Bike, fork: Fork, neck: Neck) -> Bool {
  proved require neck.is_true_to(bike, fork)
  claim result == rig_of(bike).is_stem(fork.place, fork.tubes, neck.joint)

  // This is partway along the head tube, and not above it.
  if neck.roots > 1 and fork.place.has(neck.joint) { return false }
  if is_on(fork.tubes, neck.joint) { return meets_head_tube_once(bike, fork, neck.joint) }

  stem = reach(cut_up(all_but_struts(bike, fork)), [neck.joint], stops: fork.head + fork.below)
  bike.joints_with(:handlebars)
    .any(top => stem.has(top) and neck.past.has(top) and meets_head_tube_once(bike, fork, top))
}

// A stem that meets it twice could as well be the front of a frame with a locked fork. The fork's
// own tube is a stem above the head and the fork below it, so only the head's joints count on that.
fn meets_head_tube_once(bike: Bike, fork: Fork, on_stem: Joint) -> Bool {
  proved require fork.is_true_to(bike)
  claim result == rig_of(bike).meets_head_tube_once(fork.place, fork.tubes, on_stem)

  is_forks_own = fork.place.all(joint => is_on(fork.tubes, joint))
  head_tube = if is_forks_own { fork.head } else { fork.place }
  fork.place.any(foot => {
    stem = reach(bike.spans(), [on_stem], stops: copy fork.below + [foot])
    head_tube.all(joint => joint == foot or not stem.has(joint))
  })
}

fn all_but_struts(bike: Bike, fork: Fork) -> List<List<Joint>> {
  proved require fork.is_true_to(bike)
  claim result == rig_of(bike).all_but_struts(fork.place, fork.tubes)

  struts = struts_of(bike, fork)
  bike.links(:tube).filter(tube => not struts.has(tube))
}

fn meets(tube: [Joint], joints: [Joint]) -> Bool { tube.any(joint => joints.has(joint)) }

fn is_on(tubes: [List<Joint>], joint: Joint) -> Bool { tubes.any(tube => tube.has(joint)) }
