// The rules that views/brief.stet gives the player, in a form that claims can use. Change the two
// together. Nothing here is ever run, and it calls none of the code that it's there to judge.
import ./bike { Bike, Joint, Member, front_hub, rear_hub }
import ./part { Kind }
import ./walk { reaches }

// All that the first three checks' rules may look at, which leaves out the hinges.
pub spec data Rig {
  riders: Int,
  tubes: List<List<Joint>>,
  chains: List<List<Joint>>,
  saddles: List<Joint>,
  pedals: List<Joint>,
  handlebars: List<Joint>,
}

pub spec fn rig_of(bike: Bike) -> Rig {
  Rig {
    riders: bike.challenge.riders,
    tubes: strokes(bike, :tube),
    chains: strokes(bike, :chain),
    saddles: fitted(bike, :saddle),
    pedals: fitted(bike, :pedals),
    handlebars: fitted(bike, :handlebars),
  }
}

pub spec fn strokes(bike: Bike, kind: Kind) -> List<List<Joint>> {
  bike.members.filter(member => member.kind == kind).map(member => member.joints)
}

pub spec fn fitted(bike: Bike, kind: Kind) -> List<Joint> {
  bike.members.filter(member => member.kind == kind).map(member => member.joints[0])
}

// Tubes attach every part to both wheels.

pub spec fn Rig.has_wheels_joined(self) -> Bool { reaches(@tubes, [rear_hub], front_hub, []) }

pub spec fn Rig.carries(self, joint: Joint) -> Bool {
  reaches(@tubes, [rear_hub, front_hub], joint, [])
}

pub spec fn has_nothing_loose(bike: Bike) -> Bool {
  every member in bike.members { is_attached(bike, member) }
}

pub spec fn is_attached(bike: Bike, member: Member) -> Bool {
  every joint in member.joints {
    rig_of(bike).carries(joint) or (member.kind == :hinge and is_along_attached_tube(bike, joint))
  }
}

spec fn is_along_attached_tube(bike: Bike, joint: Joint) -> Bool {
  any member in bike.members {
    member.kind == :tube and member.path.has(joint) and rig_of(bike).carries(member.joints[0])
  }
}

// A driven wheel.

pub spec fn Rig.is_driven(self) -> Bool {
  @pedals.size >= @riders and every joint in @pedals { @is_chained_to_hub(joint) }
}

pub spec fn Rig.is_chained_to_hub(self, joint: Joint) -> Bool {
  reaches(@chains, [joint], rear_hub, []) or reaches(@chains, [joint], front_hub, [])
}
