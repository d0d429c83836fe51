// The steering check: the fork swivels, handlebars turn it, and nothing else gets in its way.
import ./bike { Bike, Joint, front_hub }
import ./fairness { are_fair, are_fair_to_pieces, is_cause, is_fair, locks_fork }
import ./fault { Fault, as_culprits, blame, shortage }
import ./head { barred_heads, bars_a_head }
import ./head_tube { loads_head_tube }
import ./rulebook { has_nothing_loose, is_attached, rig_of }
import ./swivel { Head }

pub fn steering_faults(bike: Bike, head: Head?) -> List<Fault> {
  proved require if head is some(found) { found.is_true_to(bike) }
  claim if has_nothing_loose(bike) and rig_of(bike).has_wheels_joined() {
    result.is_empty() == (head is some(found) and rig_of(bike).steers(found.joints))
  }

  claim are_fair(result, :steering, bike, head)
  claim if not rig_of(bike).has_wheels_joined() { are_fair_to_pieces(result) }

  missing = shortage(bike, :handlebars, :no_handlebars)
  if not bike.has_wheels_joined() { return missing }
  if head is some(found) { return missing + hindrances(bike, found) }
  missing + [locked_fork(bike)] + chains_to_front_hub(bike)
}

fn locked_fork(bike: Bike) -> Fault {
  claim result.flaw == :fork_locked and is_fair(result, bike, none)

  Fault(:fork_locked, as_culprits(bike.tubes_at(front_hub) + locking_loads(bike)) + [:front_wheel])
}

// The saddles and pedals that leave a bike with no head.
fn locking_loads(bike: Bike) -> List<Int> {
  claim every index: Int {
    result.has(index)
      == (0 <= index < bike.members.size
        and is_attached(bike, bike.members[index])
        and locks_fork(rig_of(bike), bike.members[index].kind, bike.members[index].joints[0]))
  }

  loads = bike.attached(:saddle) + bike.attached(:pedals)
  barred = barred_heads(bike)
  if barred.is_empty() {
    return loads.filter(
      index => loads_head_tube(bike, bike.members[index].kind, bike.joint_of(index))
    )
  }

  prove rig_of(bike).is_barred_head(barred[0])
  loads.filter(index => bars_a_head(bike, barred, bike.members[index].kind, bike.joint_of(index)))
}

// Even with no head, the front hub is sure to be on the fork.
fn chains_to_front_hub(bike: Bike) -> List<Fault> {
  claim are_fair(result, :steering, bike, none)

  chains = chains_leaving(bike, [front_hub])
  prove every index: Int {
    chains.has(index) == is_cause(:part(index), :chain_on_fork, bike, none)
  }

  blame(:chain_on_fork, chains)
}

fn hindrances(bike: Bike, head: Head) -> List<Fault> {
  proved require head.is_true_to(bike)
  claim are_fair(result, :steering, bike, head)
  claim if has_nothing_loose(bike) and rig_of(bike).handlebars.size >= bike.challenge.riders {
    result.is_empty() == rig_of(bike).steers(head.joints)
  }

  chain_faults(bike, head) + saddle_faults(bike, head) + handlebar_faults(bike, head)
}

fn chain_faults(bike: Bike, head: Head) -> List<Fault> {
  proved require head.is_true_to(bike)
  spec rig = rig_of(bike)
  claim are_fair(result, :steering, bike, head)
  claim if has_nothing_loose(bike) {
    result.is_empty() == every chain in rig.chains { not rig.ties_fork(head.joints, chain) }
  }

  chains = chains_leaving(bike, head.turning)
  prove if chains.first() is some(index) {
    rig.chains.has(bike.members[index].joints)
      and rig.ties_fork(head.joints, bike.members[index].joints)
  }

  blame(:chain_on_fork, chains)
}

fn saddle_faults(bike: Bike, head: Head) -> List<Fault> {
  proved require head.is_true_to(bike)
  spec rig = rig_of(bike)
  claim are_fair(result, :steering, bike, head)
  claim if has_nothing_loose(bike) {
    result.is_empty() == every joint in rig.saddles { not rig.turns(head.joints, joint) }
  }

  saddles = bike.attached(:saddle).filter(index => head.turning.has(bike.joint_of(index)))
  prove every index: Int {
    saddles.has(index) == is_cause(:part(index), :saddle_on_fork, bike, head)
  }

  blame(:saddle_on_fork, saddles)
}

// Exactly one rider steers. On a tandem, the other's handlebars are only something to hold.
fn handlebar_faults(bike: Bike, head: Head) -> List<Fault> {
  proved require head.is_true_to(bike)
  spec rig = rig_of(bike)
  claim are_fair(result, :steering, bike, head)
  claim if has_nothing_loose(bike) and rig.handlebars.size >= 1 {
    result.is_empty()
      == (rig.handlebars.count(joint => rig.is_on_steering(head.joints, joint)) == 1)
  }

  all = bike.attached(:handlebars)
  steering = all.filter(index => head.steers(bike.joint_of(index)))
  spec joints = all.map(index => bike.members[index].joints[0])
  prove steering.size == joints.count(joint => rig.is_on_steering(head.joints, joint))
  prove every index: Int {
    steering.has(index) == (all.has(index) and head.steers(bike.joint_of(index)))
  }

  match steering.size {
    0 => blame(:handlebars_astray, all)
    1 => []
    else => blame(:two_captains, steering)
  }
}

// The chains that have just one of their ends among these joints.
fn chains_leaving(bike: Bike, joints: [Joint]) -> List<Int> {
  claim every index: Int {
    result.has(index)
      == (bike.is_a(:chain, index)
        and is_attached(bike, bike.members[index])
        and straddles(bike.members[index].joints, joints))
  }

  bike.attached(:chain).filter(index => straddles(bike.members[index].joints, joints))
}

fn straddles(ends: [Joint], joints: [Joint]) -> Bool {
  ends.any(end => joints.has(end)) and ends.any(end => not joints.has(end))
}
