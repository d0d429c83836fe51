// Which tubes can be a head tube.
import ./basket { is_in_stem_on, swivels_with_basket }
import ./bike { Bike, Joint, front_hub, rear_hub }
import ./bracing { is_braced }
import ./fork { crowns, ends_at, without_front_hub }
import ./part { Kind }
import ./rulebook { above_hub, has_nothing_loose, rig_of }
import ./swivel { frame_behind, swivel_on, where_frame_meets }
import ./walk { reach }

pub fn could_swivel(bike: Bike, tube: [Joint], on_fork: [Joint]) -> Bool {
  (tube.any(joint => on_fork.has(joint)) or swivels_with_basket(bike, tube))
    and meets_frame_twice(bike, tube)
}

// If a stem meets a head tube twice, one of its own tubes can look like a head tube with a basket.
// That has to leave the frame braced, or a basket that locks the fork would collapse the bike.
pub fn is_only_a_stem(bike: Bike, tube: [Joint]) -> Bool {
  claim if has_nothing_loose(bike) { result == rig_of(bike).is_only_a_stem(tube) }

  joints = where_frame_meets(bike, tube)
  head = swivel_on(bike, joints) else return false
  head_tubes(bike)
      .any(behind => is_in_stem_on(bike, joints, behind) and meets_frame_twice(bike, behind))
    and not is_braced(bike, head)
}

// The tubes that could be a head tube, since they carry no saddle, pedals or rear wheel.
pub fn head_tubes(bike: Bike) -> List<List<Joint>> {
  spec rig = rig_of(bike)
  claim if has_nothing_loose(bike) {
    result == rig.tubes.map(tube => above_hub(tube)).filter(tube => rig.is_unloaded(tube))
  }

  tubes = bike.links(:tube).map(tube => without_front_hub(tube))
  prove tubes == rig.tubes.map(tube => above_hub(tube))
  saddles = bike.attached(:saddle).map(saddle => bike.joint_of(saddle))
  prove if has_nothing_loose(bike) { saddles == rig.saddles }
  tubes.filter(tube => is_unloaded(bike, tube, saddles))
}

fn is_unloaded(bike: Bike, tube: [Joint], saddles: [Joint]) -> Bool {
  claim if saddles == rig_of(bike).saddles { result == rig_of(bike).is_unloaded(tube) }

  not tube.has(rear_hub)
    and not bike.joints_with(:pedals).any(joint => weighs_on(bike, tube, :pedals, joint))
    and not saddles.any(joint => weighs_on(bike, tube, :saddle, joint))
}

// Whether a saddle or pedals here weigh on a tube that would otherwise be a head tube. Only the
// fork's own tube is allowed a basket, or the seat tube would be blamed for many a locked fork.
pub fn loads_head_tube(bike: Bike, kind: Kind, joint: Joint) -> Bool {
  claim result == rig_of(bike).loads_head_tube(kind, joint)

  on_fork = crowns(bike)
  bike.links(:tube).any(whole => {
    tube = without_front_hub(whole)
    weighs_on(bike, tube, kind, joint)
      and (whole.has(front_hub) or tube.any(crown => on_fork.has(crown)))
      and could_swivel(bike, tube, on_fork)
      and swivel_on(bike, where_frame_meets(bike, tube)) is not none
  })
}

// A saddle that's beyond a tube, as on a post, weighs on it too.
fn weighs_on(bike: Bike, tube: [Joint], kind: Kind, joint: Joint) -> Bool {
  claim result == rig_of(bike).weighs_on(tube, kind, joint)

  match kind {
    :pedals => tube.has(joint)
    :saddle => tube.has(joint) or not reach(bike.spans(), [rear_hub], stops: tube).has(joint)
    else => false
  }
}

fn meets_frame_twice(bike: Bike, head_tube: [Joint]) -> Bool {
  claim result == rig_of(bike).is_met_twice(head_tube)

  frame = frame_behind(bike, head_tube).filter(joint => not head_tube.has(joint))
  frame_tubes = bike.links(:tube).filter(tube => tube.any(joint => frame.has(joint)))
  prove every joint in head_tube {
    frame_tubes.any(tube => ends_at(tube, joint))
      == rig_of(bike).has_frame_tube_ending(head_tube, joint)
  }

  head_tube.count(joint => frame_tubes.any(tube => ends_at(tube, joint))) >= 2
}
