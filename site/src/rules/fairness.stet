// What each flaw has to blame, and what else it may, for the checks' claims. None of this is run.
import ./bike { Bike, Joint, Member, front_hub, rear_hub }
import ./fault { Check, Culprit, Fault, Flaw }
import ./part { Kind }
import ./rulebook {
  Rig, crosses_fold, fitted, frame_hinges, has_nothing_loose, is_attached, rig_of,
}
import ./swivel { Head }
import ./walk { reaches }

// A check reports only its own flaws, and blames them fairly.
pub spec fn are_fair(faults: [Fault], check: Check, bike: Bike, head: Head?) -> Bool {
  every fault in faults { fault.flaw.check == check and is_fair(fault, bike, head) }
}

// Until the wheels are joined, there's no telling the frame from the fork. So the steering and the
// fold can only be faulted for a part that's missing.
pub spec fn are_fair_to_pieces(faults: [Fault]) -> Bool {
  every fault in faults {
    fault.flaw.check is :frame | :drive or fault.flaw is :no_handlebars | :no_hinge
  }
}

// A fault names every cause of its flaw, and nothing else but suspects.
pub spec fn is_fair(fault: Fault, bike: Bike, head: Head?) -> Bool {
  opaque
  every culprit: Culprit {
    if is_cause(culprit, fault.flaw, bike, head) {
      fault.culprits.has(culprit)
    } else {
      not fault.culprits.has(culprit) or is_suspect(culprit, fault.flaw, bike, head)
    }
  }
}

pub spec fn is_cause(culprit: Culprit, flaw: Flaw, bike: Bike, head: Head?) -> Bool {
  are_apart = flaw == :wheels_apart and not rig_of(bike).has_wheels_joined()
  riders = bike.challenge.riders
  match culprit {
    :rear_wheel => are_apart
    :front_wheel => are_apart or (flaw == :fork_locked and head is none)
    :missing(:saddle) => flaw == :no_saddle and fitted(bike, :saddle).size < riders
    :missing(:pedals) => flaw == :no_pedals and fitted(bike, :pedals).size < riders
    :missing(:handlebars) => flaw == :no_handlebars and fitted(bike, :handlebars).size < riders
    :missing(:hinge) => flaw == :no_hinge and fitted(bike, :hinge).size == 0
    :missing(_) => false
    :part(index) =>
      0 <= index < bike.members.size and is_at_fault(bike.members[index], flaw, bike, head)
  }
}

// A part that falls off is blamed for that, and not for what it would have done.
spec fn is_at_fault(member: Member, flaw: Flaw, bike: Bike, head: Head?) -> Bool {
  (kind, joint, stays_on) = (member.kind, member.joints[0], is_attached(bike, member))
  match flaw {
    :loose => not stays_on
    :undriven => kind == :pedals and stays_on and not turns_a_hub(bike, joint)
    :fork_locked => (kind == :tube and member.joints.has(front_hub))
      or (stays_on and locks_fork(rig_of(bike), kind, joint))
    :chain_on_fork => kind == :chain
      and stays_on
      and (any end in member.joints { is_on_fork(end, head) })
      and any end in member.joints { not is_on_fork(end, head) }
    :saddle_on_fork => kind == :saddle and stays_on and is_on_fork(joint, head)
    :handlebars_astray =>
      kind == :handlebars and stays_on and head is some(found) and not found.steers(joint)
    :two_captains =>
      kind == :handlebars and stays_on and head is some(found) and found.steers(joint)
    :fold_blocked => kind == :hinge
    :chain_across_fold =>
      kind == :chain and stays_on and crosses_fold(bike, frame_hinges(bike), member.joints)
    else => false
  }
}

// Whether a saddle or pedals here are why there's no head. Weighing on a head tube only counts if
// no joint is barred, or the seat tube over pedals that bar one would be taken for a head tube.
pub spec fn locks_fork(rig: Rig, kind: Kind, at: Joint) -> Bool {
  opaque
  if any joint: Joint { rig.is_barred_head(joint) } {
    rig.bars_a_head(kind, at)
  } else {
    rig.loads_head_tube(kind, at)
  }
}

pub spec fn turns_a_hub(bike: Bike, joint: Joint) -> Bool {
  reaches(attached_chains(bike), [joint], rear_hub, [])
    or reaches(attached_chains(bike), [joint], front_hub, [])
}

pub spec fn attached_chains(bike: Bike) -> List<List<Joint>> {
  opaque

  claim if has_nothing_loose(bike) { result == rig_of(bike).chains }

  bike.members
    .filter(member => member.kind == :chain)
    .filter(member => is_attached(bike, member))
    .map(member => member.joints)
}

spec fn is_on_fork(joint: Joint, head: Head?) -> Bool {
  if head is some(found) { found.turning.has(joint) } else { joint == front_hub }
}

// Three flaws can be mended in several ways, so the report chooses what to point at.
spec fn is_suspect(culprit: Culprit, flaw: Flaw, bike: Bike, head: Head?) -> Bool {
  match flaw {
    :unbraced => bears_weight(culprit, bike, if head is some(found) { found.turning } else { [] })
    :undriven => culprit == :missing(:chain) or is_doubtful_chain(culprit, bike)
    :fold_blocked => culprit is :part(index) and bike.is_a(:tube, index)
    else => false
  }
}

// Any chain but one that's attached, and has pedals at each end.
pub spec fn is_doubtful_chain(culprit: Culprit, bike: Bike) -> Bool {
  culprit is :part(index)
    and bike.is_a(:chain, index)
    and not links_pedals(bike, bike.members[index])
}

pub spec fn links_pedals(bike: Bike, chain: Member) -> Bool {
  is_attached(bike, chain) and every end in chain.joints { fitted(bike, :pedals).has(end) }
}

// A wheel, or a tube, pedals or a saddle that's attached and doesn't turn with the fork.
pub spec fn bears_weight(culprit: Culprit, bike: Bike, turning: [Joint]) -> Bool {
  match culprit {
    :rear_wheel | :front_wheel => true
    :missing(_) => false
    :part(index) => (bike.is_a(:tube, index)
        or bike.is_a(:pedals, index)
        or bike.is_a(:saddle, index))
      and is_attached(bike, bike.members[index])
      and not turning.has(bike.members[index].joints[0])
  }
}
