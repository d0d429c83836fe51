// The drive check: each rider's pedals turn a wheel, from its hub or through chains.
import ./bike { Bike, Joint, front_hub, rear_hub }
import ./rulebook { has_nothing_loose, rig_of }
import ./walk { reach, reaches }
import ./fault { Culprit, Fault, as_culprits, blame_is_real, shortage }

pub fn drive_faults(bike: Bike) -> List<Fault> {
  claim blame_is_real(result, bike)
  claim if has_nothing_loose(bike) { result.is_empty() == rig_of(bike).is_driven() }

  shortage(bike, :pedals, :no_pedals) + idle_pedals(bike)
}

fn idle_pedals(bike: Bike) -> List<Fault> {
  claim blame_is_real(result, bike)
  claim if has_nothing_loose(bike) {
    result.is_empty()
      == every joint in rig_of(bike).pedals { rig_of(bike).is_chained_to_hub(joint) }
  }

  pedals = bike.attached(:pedals).filter(index => not carries_power(bike, bike.joint_of(index)))
  if pedals.is_empty() { return [] }

  loose = bike.loose()
  chains = bike.all(:chain)
    .filter(index => loose.has(index) or not carries_power(bike, bike.joint_of(index)))
  cause: List<Culprit> = if chains.is_empty() { [:missing(:chain)] } else { as_culprits(chains) }
  [Fault(:undriven, as_culprits(pedals) + cause)]
}

// The joints that turn when this one does.
pub fn chained_to(bike: Bike, joint: Joint) -> List<Joint> {
  claim if has_nothing_loose(bike) {
    every other: Joint {
      result.has(other) == reaches(rig_of(bike).chains, [joint], other, [])
    }
  }

  reach(bike.attached(:chain).map(index => bike.members[index].joints.list()), [joint])
}

fn carries_power(bike: Bike, joint: Joint) -> Bool {
  claim if has_nothing_loose(bike) and rig_of(bike).pedals.has(joint) {
    result == rig_of(bike).is_chained_to_hub(joint)
  }

  train = chained_to(bike, joint)
  has_pedals = bike.joints_with(:pedals).any(pedals => train.has(pedals))
  has_pedals and (train.has(rear_hub) or train.has(front_hub))
}
