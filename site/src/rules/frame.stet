// The frame check: every part is attached, and triangles hold whatever carries a load.
import ./bike { Bike, Joint, front_hub, rear_hub }
import ./fault { Culprit, Fault, as_culprits, blame, blame_is_real, shortage }
import ./head { Head, head_tubes }
import ./truss { Truss, lock_together }

pub fn frame_faults(bike: Bike, head: Head?) -> List<Fault> {
  claim blame_is_real(result, bike)
  claim if result.is_empty() { bike.has_wheels_joined() and bike.loose().is_empty() }

  collapse: List<Fault> = if bike.has_wheels_joined() {
    bracing_faults(bike, head else kindest_stand_in(bike))
  } else {
    [Fault(:wheels_apart, [:rear_wheel, :front_wheel])]
  }

  collapse + blame(:loose, bike.loose()) + shortage(bike, :saddle, :no_saddle)
}

// Something that the frame has to hold still, which it does if it holds any one of `joints`.
data Load { owner: Culprit, joints: List<Joint> }

fn Load.is_held_by(self, truss: Truss) -> Bool { @joints.any(joint => truss.joints.has(joint)) }

fn bracing_faults(bike: Bike, head: Head) -> List<Fault> {
  claim blame_is_real(result, bike)

  loads = loads_on(bike, head)
  trusses = lock_together(frame_tubes(bike, head))
  if trusses.any(truss => loads.all(load => load.is_held_by(truss))) { return [] }

  // The best part of the frame is let off, so that the blame points at what needs bracing.
  sound = best_truss(trusses, loads)
  unheld = loads.filter(load => not load.is_held_by(sound)).map(load => load.owner)
  pivoting = load_bearing(bike, head).filter(tube => not sound.tubes.has(tube))
  [Fault(:unbraced, as_culprits(pivoting) + unheld)]
}

fn best_truss(trusses: [Truss], loads: [Load]) -> Truss {
  triangulated = trusses.filter(truss => truss.tubes.size > 1)
  triangulated.max_by(truss => (loads.count(load => load.is_held_by(truss)), truss.tubes.size))
    else Truss { tubes: [], joints: [] }
}

// A fork that can't turn is part of the frame. Such a bike still gets the benefit of a head tube,
// or locking a sound bike's steering would also make it collapse.
fn kindest_stand_in(bike: Bike) -> Head {
  heads = head_tubes(bike).map(joints => Head { joints, turning: [] })
  heads.first_where(head => bracing_faults(bike, head).is_empty())
    else Head { joints: [], turning: [] }
}

// A head tube is so short and stout that all of its joints count as one corner.
fn corner(head: Head, joint: Joint) -> Joint {
  if head.joints.has(joint) { head.joints[0] } else { joint }
}

fn frame_tubes(bike: Bike, head: Head) -> List<Truss> {
  fixed = bike.attached(:tube)
    .filter(tube => not bike.members[tube].joints.any(joint => head.turning.has(joint)))
  fixed.map(tube => {
    var joints = bike.members[tube].joints.map(joint => corner(head, joint))
    joints.dedup()
    Truss { tubes: [tube], joints }
  })
}

fn loads_on(bike: Bike, head: Head) -> List<Load> {
  claim result.size >= 2
  claim every load in result {
    if load.owner is :part(index) { 0 <= index < bike.members.size }
  }

  var loads = axles(bike, head)
  for saddle in bike.attached(:saddle) {
    if head.turning.has(bike.joint_of(saddle)) { continue }

    // A saddle may stand on a post, so the frame only has to hold some joint of a tube under it.
    posts = bike.tubes_at(bike.joint_of(saddle)).flat_map(tube => bike.members[tube].joints.list())
    loads.push(Load { owner: :part(saddle), joints: posts.map(joint => corner(head, joint)) })
  }

  loads
}

fn axles(bike: Bike, head: Head) -> List<Load> {
  front = if head.turning.has(front_hub) { head.joints[0] } else { front_hub }
  var loads: List<Load> = [
    Load { owner: :rear_wheel, joints: [rear_hub] },
    Load { owner: :front_wheel, joints: [front] },
  ]
  for pedals in bike.attached(:pedals) {
    joint = bike.joint_of(pedals)
    if not head.turning.has(joint) { loads.push(Load { owner: :part(pedals), joints: [joint] }) }
  }

  loads
}

// The frame's tubes, less the seat posts and any that lead nowhere, such as a luggage rack's.
fn load_bearing(bike: Bike, head: Head) -> List<Int> {
  claim every tube in result { 0 <= tube < bike.members.size }

  axle_joints = axles(bike, head).flat_map(load => load.joints)
  anchors = axle_joints + bike.joints_with(:saddle)
  var tubes = frame_tubes(bike, head)
  for _ in bike.members { tubes = without_dead_ends(tubes, anchors) }

  kept = without_dead_ends(tubes, axle_joints)
  bike.all(:tube).filter(index => kept.any(tube => tube.tubes.has(index)))
}

fn without_dead_ends(tubes: [Truss], anchors: [Joint]) -> List<Truss> {
  joints = tubes.flat_map(tube => tube.joints)
  in_use = joints.filter(joint => anchors.has(joint) or joints.count(other => other == joint) > 1)
  tubes.filter(tube => tube.joints.count(joint => in_use.has(joint)) >= 2)
}
