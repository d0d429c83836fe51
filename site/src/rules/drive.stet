// The drive check: each rider's pedals turn a wheel, from its hub or through chains.
import ./bike { Bike, Joint, front_hub, rear_hub }
import ./fairness { are_fair, attached_chains, is_doubtful_chain, turns_a_hub }
import ./fault { Culprit, Fault, as_culprits, shortage }
import ./rulebook { has_nothing_loose, is_attached, rig_of }
import ./swivel { Head }
import ./walk { reach, reaches }

pub fn drive_faults(bike: Bike) -> List<Fault> {
  claim every head: Head? { are_fair(result, :drive, bike, head) }
  claim if has_nothing_loose(bike) { result.is_empty() == rig_of(bike).is_driven() }

  shortage(bike, :pedals, :no_pedals) + idle_pedals(bike)
}

fn idle_pedals(bike: Bike) -> List<Fault> {
  claim every head: Head? { are_fair(result, :drive, bike, head) }
  claim if has_nothing_loose(bike) {
    result.is_empty()
      == every joint in rig_of(bike).pedals { rig_of(bike).is_chained_to_hub(joint) }
  }

  pedals = bike.attached(:pedals).filter(index => not carries_power(bike, bike.joint_of(index)))
  prove every index: Int {
    pedals.has(index)
      == (bike.is_a(:pedals, index)
        and is_attached(bike, bike.members[index])
        and not turns_a_hub(bike, bike.joint_of(index)))
  }

  if pedals.is_empty() { return [] }
  prove rig_of(bike).pedals.has(bike.joint_of(pedals[0]))
    and not turns_a_hub(bike, bike.joint_of(pedals[0]))
  [Fault(:undriven, as_culprits(pedals) + idle_chains(bike))]
}

fn idle_chains(bike: Bike) -> List<Culprit> {
  claim result == [:missing(:chain)]
    or (result.size >= 1 and every culprit in result { is_doubtful_chain(culprit, bike) })

  loose = bike.loose()
  chains = bike.all(:chain).filter(index => loose.has(index) or leads_nowhere(bike, index))
  if chains.is_empty() { [:missing(:chain)] } else { as_culprits(chains) }
}

// A chain from one pair of pedals to another is doing its job, even if neither drives a wheel.
fn leads_nowhere(bike: Bike, chain: Int) -> Bool {
  pedals = bike.joints_with(:pedals)
  not bike.members[chain].joints.all(end => pedals.has(end))
    and not carries_power(bike, bike.joint_of(chain))
}

// The joints that turn when this one does.
pub fn chained_to(bike: Bike, joint: Joint) -> List<Joint> {
  claim every other: Joint {
    result.has(other) == reaches(attached_chains(bike), [joint], other, [])
  }

  reach(bike.working_chains(), [joint])
}

fn carries_power(bike: Bike, joint: Joint) -> Bool {
  claim if rig_of(bike).pedals.has(joint) { result == turns_a_hub(bike, joint) }

  train = chained_to(bike, joint)
  has_pedals = bike.joints_with(:pedals).any(pedals => train.has(pedals))
  has_pedals and (train.has(rear_hub) or train.has(front_hub))
}
