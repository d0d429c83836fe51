// Bikes that nobody could ride, described without the rulebook so as to catch a slip in it.
import ./bike { Bike, Joint, front_hub, rear_hub }
import ./part { Kind }
import ./rulebook { Rig, has_nothing_loose, meets_every_rule, meets_rules_with, rig_of }
import ./walk { needs_a_link, reaches, starts_are_reached, walks_on }

// Whatever else the checks allow, they must never pass one of these.
pub spec fn is_plainly_unridable(bike: Bike) -> Bool {
  not is_equipped(bike) or has_floating_part(bike) or has_wheels_tied(bike) or has_bare_pedals(bike)
}

spec fn is_equipped(bike: Bike) -> Bool {
  every kind in [Kind.saddle, :pedals, :handlebars] {
    bike.members.count(member => member.kind == kind) >= bike.challenge.riders
  }
}

spec fn has_floating_part(bike: Bike) -> Bool {
  any member in bike.members {
    any joint in member.joints { is_in_mid_air(bike, joint) }
  }
}

spec fn is_in_mid_air(bike: Bike, joint: Joint) -> Bool {
  joint != rear_hub
    and joint != front_hub
    and not bike.members.any(
      member => member.kind == :tube and (member.joints.has(joint) or member.path.has(joint))
    )
}

// These are two of the commonest slips: a tube or a chain that runs from one hub to the other.
spec fn has_wheels_tied(bike: Bike) -> Bool {
  bike.members.any(
    member => member.kind.is_stroke and member.ends_at(rear_hub) and member.ends_at(front_hub)
  )
}

// Whether a joint is on neither a hub nor a chain.
spec fn is_bare(bike: Bike, joint: Joint) -> Bool {
  joint != rear_hub
    and joint != front_hub
    and not bike.members.any(member => member.kind == :chain and member.joints.has(joint))
}

spec fn has_bare_pedals(bike: Bike) -> Bool {
  any member in bike.members { member.kind == :pedals and is_bare(bike, member.start()) }
}

pub proof fn rules_bar_the_unridable(bike: Bike) {
  claim if meets_every_rule(bike) { not is_plainly_unridable(bike) }

  prove every head: List<Joint> {
    if meets_rules_with(bike, head) { not is_plainly_unridable(bike) }
  } by {
    prove is_equipped(bike)
    nothing_floats(bike)
    wheels_are_untied(bike, head)
    no_pedals_are_bare(bike)
  }
}

proof fn nothing_floats(bike: Bike) {
  require has_nothing_loose(bike)
  claim not has_floating_part(bike)

  prove every joint: Joint {
    if is_in_mid_air(bike, joint) { not rig_of(bike).carries(joint) }
  } by {
    needs_a_link(rig_of(bike).tubes, [rear_hub, front_hub], joint)
  }
}

proof fn wheels_are_untied(bike: Bike, head: [Joint]) {
  require rig_of(bike).frees_fork(head) and rig_of(bike).steers(head)
  claim not has_wheels_tied(bike)

  rig = rig_of(bike)
  starts_are_reached(rig.tubes, [rear_hub], head)
  starts_are_reached(rig.tubes, rig.stem_tops(head) + [front_hub], head)
  walks_on(rig.tubes, [rear_hub], head, rear_hub, front_hub)
  prove rig.turns(head, front_hub) and not rig.turns(head, rear_hub)
  prove every link in rig.tubes { not (link.has(rear_hub) and link.has(front_hub)) }
  prove every link in rig.chains { not (link.has(rear_hub) and link.has(front_hub)) }
}

proof fn no_pedals_are_bare(bike: Bike) {
  require rig_of(bike).is_driven()
  claim not has_bare_pedals(bike)

  rig = rig_of(bike)
  prove every joint: Joint {
    if is_bare(bike, joint) { not rig.is_chained_to_hub(joint) }
  } by {
    walk.goes_nowhere(rig.chains, joint, rear_hub)
    walk.goes_nowhere(rig.chains, joint, front_hub)
  }
}
