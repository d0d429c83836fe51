// The steering check: the fork swivels, handlebars turn it, and nothing else gets in its way.
import ./bike { Bike, Joint, front_hub }
import ./fault { Fault, as_culprits, blame, blame_is_real, shortage }
import ./head { Head }

pub fn steering_faults(bike: Bike, head: Head?) -> List<Fault> {
  claim blame_is_real(result, bike)

  missing = shortage(bike, :handlebars, :no_handlebars)
  if head is some(found) { return missing + hindrances(bike, found) }
  if not bike.has_wheels_joined() { return missing }

  locked = Fault(:fork_locked, as_culprits(bike.tubes_at(front_hub)) + [:front_wheel])
  missing + [locked] + blame(:chain_on_fork, chains_leaving(bike, [front_hub]))
}

fn hindrances(bike: Bike, head: Head) -> List<Fault> {
  saddles = bike.attached(:saddle).filter(index => head.turning.has(bike.joint_of(index)))
  chains = chains_leaving(bike, head.turning)
  blame(:chain_on_fork, chains) + blame(:saddle_on_fork, saddles) + handlebar_faults(bike, head)
}

// Exactly one rider steers. On a tandem, the other's handlebars are only something to hold.
fn handlebar_faults(bike: Bike, head: Head) -> List<Fault> {
  all = bike.attached(:handlebars)
  steering = all.filter(index => head.steers(bike.joint_of(index)))
  match steering.size {
    0 => blame(:handlebars_astray, all)
    1 => []
    else => blame(:two_captains, steering)
  }
}

// The chains that have just one of their ends among these joints.
fn chains_leaving(bike: Bike, joints: [Joint]) -> List<Int> {
  bike.attached(:chain).filter(index => {
    chain = bike.members[index]
    joints.has(chain.start()) != joints.has(chain.end())
  })
}
