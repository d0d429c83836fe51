// Finds the head, which is where the fork swivels in the frame. The player never labels it, so a
// bike may have several places that could serve, or none.
import ./basket { is_in_stem_on, swivels_with_basket }
import ./bike { Bike, Joint, front_hub, rear_hub }
import ./frame { is_braced }
import ./part { Kind }
import ./rulebook { above_hub, has_nothing_loose, is_end_of, rig_of }
import ./walk { reach }

// `joints` is one joint, or those at which the frame meets a head tube. `turning` has the joints
// that turn with the front wheel: the fork's, and those of any stem that holds handlebars.
pub data Head { joints: List<Joint>, turning: List<Joint> }

pub fn Head.steers(self, joint: Joint) -> Bool { @joints.has(joint) or @turning.has(joint) }

// Whether `turning` has just the joints that the rulebook says turn.
pub spec fn Head.is_true_to(self, bike: Bike) -> Bool {
  @turning.has(front_hub)
    and every joint: Joint { @turning.has(joint) == rig_of(bike).turns(@joints, joint) }
}

// Every head on which the front wheel could turn freely.
pub fn free_heads(bike: Bike) -> List<Head> {
  claim every head in result { head.is_true_to(bike) }
  claim if has_nothing_loose(bike) {
    every joints: List<Joint> {
      rig_of(bike).is_head(joints) == any head in result { head.joints == joints }
    }
  }

  places_for_head(bike)
    .filter_map(joints => swivel_on(bike, joints))
    .filter(head => not (head.joints.size == 1 and is_barred(bike, head.joints[0])))
}

// The joints that would be the head, if it weren't for what they hold.
pub fn barred_heads(bike: Bike) -> List<Joint> {
  claim every joint: Joint { result.has(joint) == rig_of(bike).is_barred_head(joint) }

  crowns(bike).filter(joint => swivel_on(bike, [joint]) is not none and is_barred(bike, joint))
}

// Whether a saddle or pedals here keep one of the `barred` joints from being the head.
pub fn bars_a_head(bike: Bike, barred: [Joint], kind: Kind, at: Joint) -> Bool {
  spec is_exact = every joint: Joint { barred.has(joint) == rig_of(bike).is_barred_head(joint) }
  claim if is_exact { result == rig_of(bike).bars_a_head(kind, at) }

  barred.any(joint => holds(bike, joint, kind, at))
}

// Without this, a frame with no front triangle would pass for a long fork that swivels at the
// saddle or the pedals.
fn is_barred(bike: Bike, joint: Joint) -> Bool {
  claim result == rig_of(bike).is_barred(joint)

  is_loaded = bike.joints_with(:pedals).has(joint)
    or bike.joints_with(:saddle).any(saddle => holds(bike, joint, :saddle, saddle))
  is_loaded and not has_handlebars_over(bike, joint)
}

// Whether a joint holds the pedals or saddle that are fitted `at` a joint, or that saddle's post.
fn holds(bike: Bike, joint: Joint, kind: Kind, at: Joint) -> Bool {
  claim result == rig_of(bike).holds(joint, kind, at)

  match kind {
    :pedals => at == joint
    :saddle => bike.carried_joints().has(at)
      and (at == joint or not reach(bike.spans(), [rear_hub, front_hub], stops: [joint]).has(at))
    else => false
  }
}

fn has_handlebars_over(bike: Bike, joint: Joint) -> Bool {
  claim result == rig_of(bike).has_handlebars_over(joint)

  if bike.joints_with(:handlebars).has(joint) { return true }
  fork = reach(bike.spans(), [front_hub], stops: [joint])
  stem_tops(bike, [joint]).any(top => not fork.has(top))
}

// The heads that a bike would have with one tube fewer at its front hub.
pub fn heads_if_unlocked(bike: Bike) -> List<Head> {
  bike.tubes_at(front_hub).flat_map(tube => free_heads(cut_back(bike, tube)))
}

// Takes a tube off the front hub. The rest of it stays, if that still joins anything.
fn cut_back(bike: Bike, tube: Int) -> Bike {
  var cut = copy bike
  rest = without_front_hub(bike.members[tube].joints)
  if rest.size >= 2 { cut.members[tube].joints = rest } else { _ = cut.members.remove(tube) }
  cut
}

fn places_for_head(bike: Bike) -> List<List<Joint>> {
  claim if has_nothing_loose(bike) {
    every joints: List<Joint> { result.has(joints) == rig_of(bike).is_place_for_head(joints) }
  }

  on_fork = crowns(bike)
  tubes = head_tubes(bike).filter(
    tube => could_swivel(bike, tube, on_fork)
      and (tube.any(joint => on_fork.has(joint)) or not is_only_a_stem(bike, tube))
  )
  joint_heads = on_fork.map(crown => List.filled(1, crown))
  tube_heads = tubes.map(tube => where_frame_meets(bike, tube))
  spec rig = rig_of(bike)
  prove every joints: List<Joint> {
    joint_heads.has(joints) == (joints.size == 1 and rig.is_crown(joints[0]))
  }

  prove if has_nothing_loose(bike) {
    every tube in rig.tubes {
      if rig.is_head_tube(above_hub(tube)) { tubes.has(above_hub(tube)) }
    }
  }

  prove if has_nothing_loose(bike) {
    every found in tubes {
      any tube in rig.tubes {
        rig.is_head_tube(above_hub(tube)) and found == above_hub(tube)
      }
    }
  }

  prove every index, tube in tubes { tube_heads[index] == rig.where_frame_meets(tube) }
  joint_heads + tube_heads
}

fn could_swivel(bike: Bike, tube: [Joint], on_fork: [Joint]) -> Bool {
  (tube.any(joint => on_fork.has(joint)) or swivels_with_basket(bike, tube))
    and meets_frame_twice(bike, tube)
}

// If a stem meets a head tube twice, one of its own tubes can look like a head tube with a basket.
// That has to leave the frame braced, or a basket that locks the fork would collapse the bike.
fn is_only_a_stem(bike: Bike, tube: [Joint]) -> Bool {
  claim if has_nothing_loose(bike) { result == rig_of(bike).is_only_a_stem(tube) }

  joints = where_frame_meets(bike, tube)
  head = swivel_on(bike, joints) else return false
  head_tubes(bike)
      .any(behind => is_in_stem_on(bike, joints, behind) and meets_frame_twice(bike, behind))
    and not is_braced(bike, head)
}

// The tubes that could be a head tube, since they carry no saddle, pedals or rear wheel.
fn head_tubes(bike: Bike) -> List<List<Joint>> {
  spec rig = rig_of(bike)
  claim if has_nothing_loose(bike) {
    result == rig.tubes.map(tube => above_hub(tube)).filter(tube => rig.is_unloaded(tube))
  }

  tubes = bike.links(:tube).map(tube => without_front_hub(tube))
  prove tubes == rig.tubes.map(tube => above_hub(tube))
  saddles = bike.attached(:saddle).map(saddle => bike.joint_of(saddle))
  prove if has_nothing_loose(bike) { saddles == rig.saddles }
  tubes.filter(tube => is_unloaded(bike, tube, saddles))
}

fn without_front_hub(tube: [Joint]) -> List<Joint> {
  claim result == above_hub(tube)

  tube.filter(joint => joint != front_hub)
}

fn is_unloaded(bike: Bike, tube: [Joint], saddles: [Joint]) -> Bool {
  claim if saddles == rig_of(bike).saddles { result == rig_of(bike).is_unloaded(tube) }

  not tube.has(rear_hub)
    and not bike.joints_with(:pedals).any(joint => weighs_on(bike, tube, :pedals, joint))
    and not saddles.any(joint => weighs_on(bike, tube, :saddle, joint))
}

// Whether a saddle or pedals here weigh on a tube that would otherwise be a head tube. Only the
// fork's own tube is allowed a basket, or the seat tube would be blamed for many a locked fork.
pub fn loads_head_tube(bike: Bike, kind: Kind, joint: Joint) -> Bool {
  claim result == rig_of(bike).loads_head_tube(kind, joint)

  on_fork = crowns(bike)
  bike.links(:tube).any(whole => {
    tube = without_front_hub(whole)
    weighs_on(bike, tube, kind, joint)
      and (whole.has(front_hub) or tube.any(crown => on_fork.has(crown)))
      and could_swivel(bike, tube, on_fork)
      and swivel_on(bike, where_frame_meets(bike, tube)) is not none
  })
}

// A saddle that's beyond a tube, as on a post, weighs on it too.
fn weighs_on(bike: Bike, tube: [Joint], kind: Kind, joint: Joint) -> Bool {
  claim result == rig_of(bike).weighs_on(tube, kind, joint)

  match kind {
    :pedals => tube.has(joint)
    :saddle => tube.has(joint) or not reach(bike.spans(), [rear_hub], stops: tube).has(joint)
    else => false
  }
}

// A crown is a joint on the fork that every run of tubes between the wheels has to pass through.
fn crowns(bike: Bike) -> List<Joint> {
  claim every joint: Joint { result.has(joint) == rig_of(bike).is_crown(joint) }

  fork = reach(bike.links(:tube), [front_hub], stops: fork_ends(bike))
    .filter(joint => joint != front_hub and joint != rear_hub)
  fork.filter(joint => not reach(bike.spans(), [front_hub], stops: [joint]).has(rear_hub))
}

pub fn fork_ends(bike: Bike) -> List<Joint> {
  claim result == rig_of(bike).fork_ends()

  bike.links(:tube).flatten().filter(joint => joint != front_hub and not is_bend(bike, joint))
}

// A fork may be drawn in several pieces. It carries on wherever just two tubes end, unless
// handlebars are there. Otherwise a top tube with no down tube would pass for a piece of it.
pub fn is_bend(bike: Bike, joint: Joint) -> Bool {
  claim result == rig_of(bike).is_bend(joint)

  tubes = bike.links(:tube).filter(tube => tube.has(joint))
  prove tubes.size == rig_of(bike).tubes.count(tube => tube.has(joint))
  joint != rear_hub
    and not bike.joints_with(:handlebars).has(joint)
    and tubes.size == 2
    and tubes.all(tube => ends_at(tube, joint))
}

fn ends_at(tube: [Joint], joint: Joint) -> Bool {
  claim result == is_end_of(tube, joint)

  tube.first() == joint or tube.last() == joint
}

fn meets_frame_twice(bike: Bike, head_tube: [Joint]) -> Bool {
  claim result == rig_of(bike).is_met_twice(head_tube)

  frame = frame_behind(bike, head_tube).filter(joint => not head_tube.has(joint))
  frame_tubes = bike.links(:tube).filter(tube => tube.any(joint => frame.has(joint)))
  prove every joint in head_tube {
    frame_tubes.any(tube => ends_at(tube, joint))
      == rig_of(bike).has_frame_tube_ending(head_tube, joint)
  }

  head_tube.count(joint => frame_tubes.any(tube => ends_at(tube, joint))) >= 2
}

// The rest of a head tube may be the fork itself, and so has to be free to turn.
pub fn where_frame_meets(bike: Bike, head_tube: [Joint]) -> List<Joint> {
  claim result == rig_of(bike).where_frame_meets(head_tube)

  frame = frame_behind(bike, head_tube)
  head_tube.filter(joint => frame.has(joint))
}

fn swivel_on(bike: Bike, joints: [Joint]) -> Head? {
  claim (result is not none) == rig_of(bike).frees_fork(joints)
  claim if result is some(head) { head.joints == joints and head.is_true_to(bike) }

  // A hub can't be the head.
  if joints.has(rear_hub) or joints.has(front_hub) { return none }

  frame = frame_behind(bike, joints)
  if frame.has(front_hub) { return none }

  turning = reach(bike.links(:tube), stem_tops(bike, joints) + [front_hub], stops: joints)
    .filter(joint => not joints.has(joint) and not frame.has(joint))
  Head { joints, turning }
}

// The joints that have handlebars, and are beyond the head.
fn stem_tops(bike: Bike, head: [Joint]) -> List<Joint> {
  claim result == rig_of(bike).stem_tops(head)

  (attached, frame) = (reach(bike.links(:tube), [front_hub]), frame_behind(bike, head))
  bike.joints_with(:handlebars).filter(joint => attached.has(joint) and not frame.has(joint))
}

pub fn frame_behind(bike: Bike, head: [Joint]) -> List<Joint> {
  claim every joint: Joint { result.has(joint) == rig_of(bike).is_in_frame(head, joint) }

  reach(bike.links(:tube), [rear_hub], stops: head)
}
