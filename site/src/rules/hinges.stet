// The proof that hinges have no say in whether a bike rides.
import ./assembly { assemble, hinges_leave_the_rig_alone }
import ./bike { Bike }
import ./drawing { Drawing }
import ./part { Kind }
import ./rulebook { has_nothing_loose, is_attached, rig_of, strokes }
import ./verdict { inspect }

// If two drawings differ only in their hinges, and those are attached, both ride or neither does.
pub proof fn hinges_have_no_say(one: Drawing, other: Drawing) {
  require one.challenge == other.challenge
  require one.parts.filter(part => part.kind != :hinge)
    == other.parts.filter(part => part.kind != :hinge)
  claim if assemble(one) returns first
      and assemble(other) returns second
      and has_hinges_attached(first.bike)
      and has_hinges_attached(second.bike)
      and inspect(first.bike) returns verdict
      and inspect(second.bike) returns other_verdict {
    verdict.rides() == other_verdict.rides()
  }

  hinges_leave_the_rig_alone(one, other)
  if assemble(one) returns first and assemble(other) returns second {
    same_rig(first.bike, second.bike)
    same_rig(second.bike, first.bike)
  }
}

spec fn has_hinges_attached(bike: Bike) -> Bool {
  every member in bike.members { member.kind != :hinge or is_attached(bike, member) }
}

proof fn same_rig(one: Bike, other: Bike) {
  require one.challenge == other.challenge
  require every kind: Kind { kind == :hinge or strokes(one, kind) == strokes(other, kind) }
  claim identical(rig_of(one), rig_of(other))
  claim if has_nothing_loose(one) and has_hinges_attached(other) { has_nothing_loose(other) }

  prove every kind: Kind {
    kind == :hinge or rulebook.fitted(one, kind) == rulebook.fitted(other, kind)
  }

  prove every member in other.members {
    member.kind == :hinge or strokes(one, member.kind).has(member.joints)
  }
}
