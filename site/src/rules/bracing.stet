// Whether triangles hold whatever carries a load, going by a given head, and if not what to blame.
import ./bike { Bike, Joint, front_hub, rear_hub }
import ./fairness { bears_weight }
import ./fault { Culprit, Fault, as_culprits }
import ./part { Kind }
import ./rulebook { Rig, corners, has_nothing_loose, rig_of }
import ./swivel { Head }
import ./truss { Truss, could_split, joints_of, lock_together }

// The rulebook only speaks of a real head, and not of the stand-in for a fork that's locked.
pub spec fn is_judged_by(bike: Bike, head: Head) -> Bool {
  has_nothing_loose(bike) and head.is_true_to(bike)
}

spec fn blames_the_frame(fault: Fault, bike: Bike, head: Head) -> Bool {
  fault.flaw == :unbraced
    and every culprit in fault.culprits { bears_weight(culprit, bike, head.turning) }
}

// Something that the frame has to hold still, which it does if it holds any one of `joints`.
data Load { owner: Culprit, joints: List<Joint> }

fn Load.is_held_by(self, truss: Truss) -> Bool { @joints.any(joint => truss.joints.has(joint)) }

pub fn is_braced(bike: Bike, head: Head) -> Bool {
  claim if has_nothing_loose(bike) and head.is_true_to(bike) {
    result == rig_of(bike).is_braced(head.joints)
  }

  bracing_faults(bike, head).is_empty()
}

pub fn bracing_faults(bike: Bike, head: Head) -> List<Fault> {
  claim if is_judged_by(bike, head) { result.is_empty() == rig_of(bike).is_braced(head.joints) }
  claim every fault in result { blames_the_frame(fault, bike, head) }

  loads = loads_on(bike, head)
  trusses = lock_together(frame_tubes(bike, head))
  prove if is_judged_by(bike, head) {
    rig_of(bike).is_braced(head.joints)
      == any truss in trusses { rig_of(bike).rests_on(head.joints, truss.joints) }
  } by {
    finest_split_decides(rig_of(bike), head.joints, trusses)
  }

  if trusses.any(truss => holds_all(truss, loads)) { return [] }
  [weak_spot(bike, head, trusses, loads)]
}

proof fn finest_split_decides(rig: Rig, head: [Joint], trusses: [Truss]) {
  require could_split(rig.frame_pieces(head), joints_of(trusses))
  require every bodies: List<List<Joint>> {
    if could_split(rig.frame_pieces(head), bodies) { could_split(joints_of(trusses), bodies) }
  }

  require trusses.size <= Size.max_items()
  claim rig.is_braced(head) == any truss in trusses { rig.rests_on(head, truss.joints) }
}

fn holds_all(truss: Truss, loads: [Load]) -> Bool { loads.all(load => load.is_held_by(truss)) }

// The best part of the frame is let off, so that the blame points at what needs bracing.
fn weak_spot(bike: Bike, head: Head, trusses: [Truss], loads: [Load]) -> Fault {
  proved require loads.size >= 1 and not trusses.any(truss => holds_all(truss, loads))
  proved require every load in loads { bears_weight(load.owner, bike, head.turning) }

  claim blames_the_frame(result, bike, head)

  sound = best_truss(trusses, loads)
  unheld = loads.filter(load => not load.is_held_by(sound)).map(load => load.owner)
  pivoting = load_bearing(bike, head).filter(tube => not sound.tubes.has(tube))
  Fault(:unbraced, as_culprits(pivoting) + unheld)
}

fn best_truss(trusses: [Truss], loads: [Load]) -> Truss {
  triangulated = trusses.filter(truss => truss.tubes.size > 1)
  triangulated.max_by(truss => (loads.count(load => load.is_held_by(truss)), truss.tubes.size))
    else Truss { tubes: [], joints: [] }
}

// A head tube is so short and stout that all of its joints count as one corner.
fn corners_of(head: Head, tube: [Joint]) -> List<Joint> {
  claim result == corners(head.joints, tube)

  tube.map(joint => if head.joints.has(joint) { head.joints[0] } else { joint })
}

fn frame_tubes(bike: Bike, head: Head) -> List<Truss> {
  spec rig = rig_of(bike)
  claim if is_judged_by(bike, head) { joints_of(result) == rig.frame_pieces(head.joints) }

  var pieces = List<Truss>()
  for done, tube in bike.attached(:tube) {
    invariant if is_judged_by(bike, head) {
      joints_of(pieces) == rig.tubes[..done]
        .filter(it => rig.is_fixed(head.joints, it))
        .map(it => corners(head.joints, it))
    }

    joints = bike.members[tube].joints
    if joints.any(joint => head.turning.has(joint)) { continue }
    pieces.push(Truss { tubes: [tube], joints: corners_of(head, joints) })
  }

  pieces
}

fn loads_on(bike: Bike, head: Head) -> List<Load> {
  claim result.size >= 2
  claim every load in result { bears_weight(load.owner, bike, head.turning) }

  claim if is_judged_by(bike, head) {
    every truss: Truss {
      holds_all(truss, result) == rig_of(bike).rests_on(head.joints, truss.joints)
    }
  }

  axles(bike, head) + seats(bike, head)
}

fn axles(bike: Bike, head: Head) -> List<Load> {
  claim result.size >= 2
  claim every load in result { bears_weight(load.owner, bike, head.turning) }

  claim if is_judged_by(bike, head) {
    every truss: Truss {
      holds_all(truss, result) == rig_of(bike).has_axles_on(head.joints, truss.joints)
    }
  }

  front = if head.turning.has(front_hub) { head.joints[0] } else { front_hub }
  wheels: List<Load> = [
    Load { owner: :rear_wheel, joints: [rear_hub] },
    Load { owner: :front_wheel, joints: [front] },
  ]
  wheels + on_frame(bike, head, :pedals)
    .map(pedals => Load { owner: :part(pedals), joints: [bike.joint_of(pedals)] })
}

fn seats(bike: Bike, head: Head) -> List<Load> {
  claim every load in result { bears_weight(load.owner, bike, head.turning) }

  claim if is_judged_by(bike, head) {
    every truss: Truss {
      holds_all(truss, result) == rig_of(bike).has_saddles_on(head.joints, truss.joints)
    }
  }

  on_frame(bike, head, :saddle).map(saddle => seat(bike, head, saddle))
}

// A saddle may stand on a post, so the frame only has to hold some joint of a tube under it.
fn seat(bike: Bike, head: Head, saddle: Int) -> Load {
  proved require bike.is_a(:saddle, saddle)
  claim result.owner == :part(saddle)
  claim every truss: Truss {
    result.is_held_by(truss)
      == rig_of(bike).has_post_on(head.joints, truss.joints, bike.joint_of(saddle))
  }

  posts = bike.links(:tube).filter(tube => tube.has(bike.joint_of(saddle)))
  Load { owner: :part(saddle), joints: posts.flat_map(post => corners_of(head, post)) }
}

// The fittings of one kind that are attached, and don't turn with the fork.
fn on_frame(bike: Bike, head: Head, kind: Kind) -> List<Int> {
  claim every index in result {
    bike.is_a(kind, index)
      and rulebook.is_attached(bike, bike.members[index])
      and not head.turning.has(bike.joint_of(index))
      and rulebook.fitted(bike, kind).has(bike.joint_of(index))
  }

  claim if has_nothing_loose(bike) {
    every joint in rulebook.fitted(bike, kind) {
      head.turning.has(joint) or any index in result { bike.joint_of(index) == joint }
    }
  }

  bike.attached(kind).filter(index => not head.turning.has(bike.joint_of(index)))
}

// The frame's tubes, less the seat posts and any that lead nowhere, such as a luggage rack's.
fn load_bearing(bike: Bike, head: Head) -> List<Int> {
  claim every tube in result { bears_weight(:part(tube), bike, head.turning) }

  axle_joints = axles(bike, head).flat_map(load => load.joints)
  anchors = axle_joints + bike.joints_with(:saddle)
  var tubes = frame_tubes(bike, head)
  for edit tube in tubes { tube.joints.dedup() }
  for _ in bike.members { tubes = without_dead_ends(tubes, anchors) }

  kept = without_dead_ends(tubes, axle_joints)
  on_frame(bike, head, :tube).filter(index => kept.any(tube => tube.tubes.has(index)))
}

fn without_dead_ends(tubes: [Truss], anchors: [Joint]) -> List<Truss> {
  joints = tubes.flat_map(tube => tube.joints)
  in_use = joints.filter(joint => anchors.has(joint) or joints.count(other => other == joint) > 1)
  tubes.filter(tube => tube.joints.count(joint => in_use.has(joint)) >= 2)
}
