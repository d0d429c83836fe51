// Which tubes can be a head tube. One has to go through a joint of the fork that's on every run of
// tubes between the wheels, not counting runs through a basket. The frame has to meet it twice, and
// it mustn't carry a load.
import ./basket { is_in_stem_on, swivels_with_basket }
import ./bike { Bike, Joint, front_hub, rear_hub }
import ./bracing { is_braced }
import ./fork { are_crowns, crowns, ends_at, without_front_hub }
import ./part { Kind }
import ./rulebook { above_hub, has_nothing_loose, rig_of }
import ./swivel { frame_behind, swivel_on, where_frame_meets }
import ./walk { reach }

// The tubes that meet every rule for a head tube.
pub fn head_tubes(bike: Bike, crown_joints: [Joint]) -> List<List<Joint>> {
  proved require are_crowns(bike, crown_joints)
  spec rig = rig_of(bike)
  claim if has_nothing_loose(bike) {
    result == rig.tubes
      .map(tube => above_hub(tube))
      .filter(tube => rig.is_unloaded(tube))
      .filter(tube => rig.is_head_tube(tube))
  }

  unloaded_tubes(bike).filter(tube => is_head_tube(bike, tube, crown_joints))
}

// It's given a tube that carries no load.
fn is_head_tube(bike: Bike, tube: [Joint], crown_joints: [Joint]) -> Bool {
  proved require are_crowns(bike, crown_joints)
  claim if has_nothing_loose(bike) and rig_of(bike).is_unloaded(tube) {
    result == rig_of(bike).is_head_tube(tube)
  }

  match swivel_in(bike, tube, crown_joints) {
    :at_crown => true
    :with_basket => not is_unbraced_stem_tube(bike, tube)
    :locked => false
  }
}

// Whether a saddle or pedals here weigh on a tube that would otherwise be a head tube. Only the
// fork's own tube is allowed a basket, or the seat tube would be blamed for many a locked fork.
pub fn loads_head_tube(bike: Bike, kind: Kind, joint: Joint) -> Bool {
  claim result == rig_of(bike).loads_head_tube(kind, joint)

  crown_joints = crowns(bike)
  bike.links(:tube).any(whole => {
    tube = without_front_hub(whole)
    weighs_on(bike, tube, kind, joint)
      and swivel_in(bike, tube, crown_joints, allows_basket: whole.has(front_hub)) != :locked
      and swivel_on(bike, where_frame_meets(bike, tube)) is not none
  })
}

// How the fork could swivel in a tube, whatever that carries. It's `with_basket` if the tube only
// has a crown once the runs through a basket are left out.
type Swivel = at_crown | with_basket | locked

fn swivel_in(
  bike: Bike,
  tube: [Joint],
  crown_joints: [Joint],
  allows_basket: Bool = true,
) -> Swivel {
  proved require are_crowns(bike, crown_joints)
  spec rig = rig_of(bike)
  spec has_basket = allows_basket and rig.swivels_with_basket(tube)
  claim (result != :locked) == ((rig.has_crown(tube) or has_basket) and rig.is_met_twice(tube))
  claim if result != :locked { (result == :at_crown) == rig.has_crown(tube) }

  has_crown = tube.any(joint => crown_joints.has(joint))
  is_free = has_crown or (allows_basket and swivels_with_basket(bike, tube))
  if not (is_free and is_met_twice(bike, tube)) { return :locked }
  if has_crown { :at_crown } else { :with_basket }
}

// The frame's tubes have to end on a head tube in at least two places.
fn is_met_twice(bike: Bike, head_tube: [Joint]) -> Bool {
  claim result == rig_of(bike).is_met_twice(head_tube)

  frame = frame_behind(bike, head_tube).filter(joint => not head_tube.has(joint))
  frame_tubes = bike.links(:tube).filter(tube => tube.any(joint => frame.has(joint)))
  prove every joint in head_tube {
    frame_tubes.any(tube => ends_at(tube, joint))
      == rig_of(bike).has_frame_tube_ending(head_tube, joint)
  }

  head_tube.count(joint => frame_tubes.any(tube => ends_at(tube, joint))) >= 2
}

// If a stem meets a head tube twice, one of its own tubes can be the head tube, with a basket
// beyond it, only if the frame is braced that way. Otherwise a basket that locks the fork would
// collapse the bike.
fn is_unbraced_stem_tube(bike: Bike, tube: [Joint]) -> Bool {
  claim if has_nothing_loose(bike) { result == rig_of(bike).is_unbraced_stem_tube(tube) }

  joints = where_frame_meets(bike, tube)
  head = swivel_on(bike, joints) else return false
  is_stems_own = unloaded_tubes(bike)
    .any(behind => is_in_stem_on(bike, joints, behind) and is_met_twice(bike, behind))
  is_stems_own and not is_braced(bike, head)
}

// The tubes that carry no saddle, pedals or rear wheel.
fn unloaded_tubes(bike: Bike) -> List<List<Joint>> {
  spec rig = rig_of(bike)
  claim if has_nothing_loose(bike) {
    result == rig.tubes.map(tube => above_hub(tube)).filter(tube => rig.is_unloaded(tube))
  }

  tubes = bike.links(:tube).map(tube => without_front_hub(tube))
  prove tubes == rig.tubes.map(tube => above_hub(tube))
  saddles = bike.attached(:saddle).map(saddle => bike.joint_of(saddle))
  prove if has_nothing_loose(bike) { saddles == rig.saddles }
  tubes.filter(tube => is_unloaded(bike, tube, saddles))
}

fn is_unloaded(bike: Bike, tube: [Joint], saddles: [Joint]) -> Bool {
  claim if saddles == rig_of(bike).saddles { result == rig_of(bike).is_unloaded(tube) }

  not tube.has(rear_hub)
    and not bike.joints_with(:pedals).any(joint => weighs_on(bike, tube, :pedals, joint))
    and not saddles.any(joint => weighs_on(bike, tube, :saddle, joint))
}

// A saddle that's beyond a tube, as on a post, weighs on it too.
fn weighs_on(bike: Bike, tube: [Joint], kind: Kind, joint: Joint) -> Bool {
  claim result == rig_of(bike).weighs_on(tube, kind, joint)

  match kind {
    :pedals => tube.has(joint)
    :saddle => tube.has(joint) or not reach(bike.spans(), [rear_hub], stops: tube).has(joint)
    else => false
  }
}
