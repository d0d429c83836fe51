// Finds the head, which is where the fork swivels in the frame. The player never labels it, so a
// bike may have several places that could serve, or none. The page's rule goes like this.
//
// - fork.stet finds the fork, and its crowns: the joints that are on every run between the wheels.
// - The head is a crown, unless that's barred by what it holds. That rule is in this file.
// - Or it's a head tube through a crown, which head_tube.stet finds.
// - basket.stet says when a tube still has a crown, once the runs through a basket are left out.
// - swivel.stet checks that no tube runs on through the head, and finds what turns with the fork.
import ./bike { Bike, Joint, front_hub, rear_hub }
import ./fork { crowns }
import ./head_tube { head_tubes }
import ./part { Kind }
import ./rulebook { above_hub, has_nothing_loose, rig_of }
import ./swivel { Head, stem_tops, swivel_on, where_frame_meets }
import ./walk { reach }

// Every head on which the front wheel could turn freely.
pub fn free_heads(bike: Bike) -> List<Head> {
  claim every head in result { head.is_true_to(bike) }
  claim if has_nothing_loose(bike) {
    every joints: List<Joint> {
      rig_of(bike).is_head(joints) == any head in result { head.joints == joints }
    }
  }

  places_for_head(bike)
    .filter_map(joints => swivel_on(bike, joints))
    .filter(head => not (head.joints.size == 1 and is_barred(bike, head.joints[0])))
}

// The head is a crown, or the joints at which the frame meets a head tube.
fn places_for_head(bike: Bike) -> List<List<Joint>> {
  claim if has_nothing_loose(bike) {
    every joints: List<Joint> { result.has(joints) == rig_of(bike).is_place_for_head(joints) }
  }

  crown_joints = crowns(bike)
  tubes = head_tubes(bike, crown_joints)
  joint_heads = crown_joints.map(crown => List.filled(1, crown))
  tube_heads = tubes.map(tube => where_frame_meets(bike, tube))
  spec rig = rig_of(bike)
  prove every joints: List<Joint> {
    joint_heads.has(joints) == (joints.size == 1 and rig.is_crown(joints[0]))
  }

  prove if has_nothing_loose(bike) {
    every tube in rig.tubes {
      if rig.is_head_tube(above_hub(tube)) { tubes.has(above_hub(tube)) }
    }
  }

  prove if has_nothing_loose(bike) {
    every found in tubes {
      any tube in rig.tubes {
        rig.is_head_tube(above_hub(tube)) and found == above_hub(tube)
      }
    }
  }

  prove every index, tube in tubes { tube_heads[index] == rig.where_frame_meets(tube) }
  joint_heads + tube_heads
}

// The joints that would be the head, if it weren't for what they hold.
pub fn barred_heads(bike: Bike) -> List<Joint> {
  claim every joint: Joint { result.has(joint) == rig_of(bike).is_barred_head(joint) }

  crowns(bike).filter(joint => swivel_on(bike, [joint]) is not none and is_barred(bike, joint))
}

// Whether a saddle or pedals here keep one of the `barred` joints from being the head.
pub fn bars_a_head(bike: Bike, barred: [Joint], kind: Kind, at: Joint) -> Bool {
  spec is_exact = every joint: Joint { barred.has(joint) == rig_of(bike).is_barred_head(joint) }
  claim if is_exact { result == rig_of(bike).bars_a_head(kind, at) }

  barred.any(joint => holds(bike, joint, kind, at))
}

// A single joint that holds pedals, a saddle or its post is the head only with handlebars over it.
// Otherwise a frame with no front triangle would pass for a long fork that swivels at that joint.
fn is_barred(bike: Bike, joint: Joint) -> Bool {
  claim result == rig_of(bike).is_barred(joint)

  is_loaded = bike.joints_with(:pedals).has(joint)
    or bike.joints_with(:saddle).any(saddle => holds(bike, joint, :saddle, saddle))
  is_loaded and not has_handlebars_over(bike, joint)
}

// Whether a joint holds the pedals or saddle that are fitted `at` a joint, or that saddle's post.
fn holds(bike: Bike, joint: Joint, kind: Kind, at: Joint) -> Bool {
  claim result == rig_of(bike).holds(joint, kind, at)

  match kind {
    :pedals => at == joint
    :saddle => bike.carried_joints().has(at)
      and (at == joint or not reach(bike.spans(), [rear_hub, front_hub], stops: [joint]).has(at))
    else => false
  }
}

// They're on the joint, or on a stem whose every run of tubes to the front wheel passes through it.
// That's why a stem on a joint that holds a load has no basket.
fn has_handlebars_over(bike: Bike, joint: Joint) -> Bool {
  claim result == rig_of(bike).has_handlebars_over(joint)

  if bike.joints_with(:handlebars).has(joint) { return true }
  fork = reach(bike.spans(), [front_hub], stops: [joint])
  stem_tops(bike, [joint]).any(top => not fork.has(top))
}
