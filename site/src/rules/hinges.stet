// The proofs that hinges have no say in whether a bike rides, and that a spare one does no harm.
import ./assembly { are_joints_on, assemble, is_joined_at, joining_points, joints_along }
import ./bike { Bike, Joint, Member }
import ./drawing { Drawing }
import ./facing { Facing, facing_of, passes_facing, rides_facing }
import ./numbering { comes_first }
import ./part { Kind, Part, Point }
import ./rulebook {
  among, folds, folds_at, frame_hinges, has_nothing_loose, hinged_spans_of, is_attached,
  less_latched, meets_every_rule, meets_rules_with, rig_of, strokes,
}
import ./verdict { inspect }

// Hinges have no say in whether a bike rides.

// If two drawings differ only in their hinges, and those are attached, both ride or neither does.
pub proof fn hinges_have_no_say(one: Drawing, other: Drawing) {
  require one.challenge == other.challenge
  require one.parts.filter(part => part.kind != :hinge)
    == other.parts.filter(part => part.kind != :hinge)
  claim if assemble(one) returns first
      and assemble(other) returns second
      and has_hinges_attached(first.bike)
      and has_hinges_attached(second.bike)
      and inspect(first.bike) returns verdict
      and inspect(second.bike) returns other_verdict {
    verdict.rides() == other_verdict.rides()
  }

  hinges_leave_the_rig_alone(one, other)
  if assemble(one) returns first and assemble(other) returns second {
    same_rig(first.bike, second.bike)
    same_rig(second.bike, first.bike)
  }
}

// The same goes for the way round that each of them faces.
pub proof fn hinges_have_no_say_either_way(one: Drawing, other: Drawing) {
  require one.challenge == other.challenge
  require one.parts.filter(part => part.kind != :hinge)
    == other.parts.filter(part => part.kind != :hinge)
  claim if facing_of(one) returns first
      and facing_of(other) returns second
      and has_hinges_attached_both_ways(one)
      and has_hinges_attached_both_ways(other) {
    rides_facing(one, first) == rides_facing(other, second)
  }

  mirror_keeps_hinges_apart(one.parts)
  mirror_keeps_hinges_apart(other.parts)
  hinges_leave_the_rig_alone(one, other)
  hinges_leave_the_rig_alone(one.mirrored(), other.mirrored())
  if assemble(one) returns first and assemble(other) returns second {
    same_rig(first.bike, second.bike)
    same_rig(second.bike, first.bike)
  }

  if assemble(one.mirrored()) returns first and assemble(other.mirrored()) returns second {
    same_rig(first.bike, second.bike)
    same_rig(second.bike, first.bike)
  }
}

proof fn mirror_keeps_hinges_apart(parts: [Part]) {
  claim parts.map(part => part.mirrored()).filter(part => part.kind != :hinge)
    == parts.filter(part => part.kind != :hinge).map(part => part.mirrored())

  if parts.size > 0 { mirror_keeps_hinges_apart(parts[..parts.size - 1]) }
}

spec fn has_hinges_attached_both_ways(drawing: Drawing) -> Bool {
  has_hinges_attached(assemble(drawing).bike)
    and has_hinges_attached(assemble(drawing.mirrored()).bike)
}

spec fn has_hinges_attached(bike: Bike) -> Bool {
  every member in bike.members { member.kind != :hinge or is_attached(bike, member) }
}

proof fn hinges_leave_the_rig_alone(one: Drawing, other: Drawing) {
  require one.challenge == other.challenge
  require one.parts.filter(part => part.kind != :hinge)
    == other.parts.filter(part => part.kind != :hinge)
  claim if assemble(one) returns first and assemble(other) returns second {
    every kind: Kind {
      kind == :hinge or strokes(first.bike, kind) == strokes(second.bike, kind)
    }
  }

  if assemble(one) returns first
      and assemble(other) returns second
      and joining_points(one) returns points {
    prove every kind: Kind {
      if kind != :hinge { strokes(first.bike, kind) == strokes(second.bike, kind) }
    } by {
      one_kind_is_joined(first.bike.members, one.parts, points, kind)
      one_kind_is_joined(second.bike.members, other.parts, points, kind)
      prove one.parts.filter(part => part.kind == kind)
        == other.parts.filter(part => part.kind == kind)
    }
  }
}

proof fn one_kind_is_joined(members: [Member], parts: [Part], points: [Point], kind: Kind) {
  require is_joined_at(members, parts, points) and kind != :hinge
  claim is_joined_at(
    members.filter(member => member.kind == kind),
    parts.filter(part => part.kind == kind),
    points,
  )
  claim parts.filter(part => part.kind != :hinge).filter(part => part.kind == kind)
    == parts.filter(part => part.kind == kind)

  if parts.size > 0 {
    one_kind_is_joined(members[..parts.size - 1], parts[..parts.size - 1], points, kind)
  }
}

proof fn same_rig(one: Bike, other: Bike) {
  require one.challenge == other.challenge
  require every kind: Kind { kind == :hinge or strokes(one, kind) == strokes(other, kind) }
  claim identical(rig_of(one), rig_of(other))
  claim if has_nothing_loose(one) and has_hinges_attached(other) { has_nothing_loose(other) }

  prove every kind: Kind {
    kind == :hinge or rulebook.fitted(one, kind) == rulebook.fitted(other, kind)
  }

  prove every member in other.members {
    member.kind == :hinge or strokes(one, member.kind).has(member.joints)
  }
}

// A spare hinge does no harm.

// A bike that passes still does with one more hinge, so long as that's attached.
pub proof fn spare_hinge_does_no_harm(one: Drawing, other: Drawing, hinge: Part) {
  require one.challenge == other.challenge
  require other.parts == one.parts + [hinge] and hinge.kind == :hinge
  require every part in one.parts { part.kind != :hinge or part.from != hinge.from }
  claim if assemble(one) returns first
      and assemble(other) returns second
      and is_attached(second.bike, second.bike.members[one.parts.size])
      and inspect(first.bike) returns verdict
      and inspect(second.bike) returns other_verdict {
    if verdict.is_sound() { other_verdict.is_sound() }
  }

  hinges_leave_the_rig_alone(one, other)
  a_hinge_moves_no_joint(one, other, hinge)
  if assemble(one) returns first and assemble(other) returns second {
    same_rig(first.bike, second.bike)
    spare_stays_latched(first.bike, second.bike, first.points.size)
  }
}

// The same goes for a bike that faces left. Its spare is attached once it's turned to face right.
pub proof fn spare_hinge_does_no_harm_facing_left(one: Drawing, other: Drawing, hinge: Part) {
  require one.challenge == other.challenge
  require other.parts == one.parts + [hinge] and hinge.kind == :hinge
  require every part in one.parts { part.kind != :hinge or part.from != hinge.from }
  claim if assemble(one.mirrored()) returns first
      and assemble(other.mirrored()) returns second
      and is_attached(second.bike, second.bike.members[one.parts.size])
      and inspect(first.bike) returns verdict
      and inspect(second.bike) returns other_verdict {
    if verdict.is_sound() { other_verdict.is_sound() }
  }

  spare_hinge_does_no_harm(one.mirrored(), other.mirrored(), hinge.mirrored())
}

spec fn is_on_a_fresh_joint(hinge: Member, bike: Bike) -> Bool {
  every member in bike.members { member.kind != :hinge or member.joints[0] != hinge.joints[0] }
}

proof fn spare_stays_latched(bike: Bike, more: Bike, joint_count: Int) {
  require has_one_more_hinge(more, bike, joint_count)
  require is_on_a_fresh_joint(more.members[bike.members.size], bike)
  require bike.challenge == more.challenge and identical(rig_of(bike), rig_of(more))
  claim if meets_every_rule(bike) and is_attached(more, more.members[bike.members.size]) {
    meets_every_rule(more)
  }

  prove if has_nothing_loose(bike) and is_attached(more, more.members[bike.members.size]) {
    has_nothing_loose(more)
  }

  prove every head: List<Joint> {
    if folds(bike, head) { folds(more, head) }
  } by {
    prove every chosen: List<Joint> {
      if folds_at(bike, head, among(frame_hinges(bike), chosen)) { folds(more, head) }
    } by {
      folds_as_before(bike, more, joint_count, head, chosen)
    }
  }
}

// With the same hinges open as before, the spare is latched and the tubes are cut up as they were.
proof fn folds_as_before(bike: Bike, more: Bike, joint_count: Int, head: [Joint], chosen: [Joint]) {
  require has_one_more_hinge(more, bike, joint_count) and identical(rig_of(bike), rig_of(more))
  require is_on_a_fresh_joint(more.members[bike.members.size], bike)
  require folds_at(bike, head, among(frame_hinges(bike), chosen))
  claim folds(more, head)

  open = among(frame_hinges(bike), chosen)
  spare = more.members[bike.members.size].joints[0]
  older = more.members[..bike.members.size]
  prove every joint in open { joint < joint_count }
  keeps_its_parts(bike.members, older, joint_count, open)
  prove more.members == older + [more.members[bike.members.size]]
  prove rulebook.fitted(more, :hinge) == rulebook.fitted(bike, :hinge) + [spare]
  prove not open.has(spare)
  filter_same(frame_hinges(bike), joint => chosen.has(joint), joint => open.has(joint))
  prove among(frame_hinges(more), open) == open
  prove hinged_spans_of(more, open) == hinged_spans_of(bike, open)
  prove every joint: Joint {
    rulebook.is_in_rear_half(more, open, joint) == rulebook.is_in_rear_half(bike, open, joint)
  }

  prove rulebook.first_hinges(more, open) == rulebook.first_hinges(bike, open)
  prove every joint: Joint {
    rulebook.is_in_front_half(more, open, joint) == rulebook.is_in_front_half(bike, open, joint)
  }

  prove folds_at(more, head, open)
}

proof fn keeps_its_parts(before: [Member], after: [Member], joint_count: Int, open: [Joint]) {
  require before.size == after.size
  require every index, member in before { is_same_below(after[index], member, joint_count) }
  require every joint in open { joint < joint_count }
  claim after.filter(member => member.kind == :hinge).map(member => member.joints[0])
    == before.filter(member => member.kind == :hinge).map(member => member.joints[0])
  claim after.filter(member => member.kind == :tube).map(tube => less_latched(tube, open))
    == before.filter(member => member.kind == :tube).map(tube => less_latched(tube, open))

  if before.size > 0 {
    last = before.size - 1
    keeps_its_parts(before[..last], after[..last], joint_count, open)
    keeps_its_path(before[last], after[last], joint_count, open)
    prove before == before[..last] + [before[last]] and after == after[..last] + [after[last]]
  }
}

proof fn keeps_its_path(before: Member, after: Member, joint_count: Int, open: [Joint]) {
  require is_same_below(after, before, joint_count) and every joint in open { joint < joint_count }
  claim less_latched(after, open) == less_latched(before, open)

  filters_once(after.path, before.joints, open, joint_count)
}

proof fn filters_once(path: [Joint], joints: [Joint], open: [Joint], joint_count: Int) {
  require (every joint in joints { joint < joint_count })
    and every joint in open { joint < joint_count }
  claim path
      .filter(joint => joint < joint_count)
      .filter(joint => joints.has(joint) or open.has(joint))
    == path.filter(joint => joints.has(joint) or open.has(joint))

  if path.size > 0 {
    filters_once(path[..path.size - 1], joints, open, joint_count)
  }
}

// One more hinge renumbers no joint, and reorders none on a tube.

// Whether `more` is this bike with one more hinge, which if it's on a new joint has the next
// number.
spec fn has_one_more_hinge(more: Bike, bike: Bike, joint_count: Int) -> Bool {
  more.members.size == bike.members.size + 1
    and more.members[bike.members.size].kind == :hinge
    and every index, member in bike.members {
      is_same_below(more.members[index], member, joint_count)
    }
}

spec fn is_same_below(after: Member, before: Member, joint_count: Int) -> Bool {
  after.kind == before.kind
    and after.joints == before.joints
    and after.path.filter(joint => joint < joint_count) == before.path
    and every joint in before.joints { joint < joint_count }
}

proof fn a_hinge_moves_no_joint(one: Drawing, other: Drawing, hinge: Part) {
  require one.challenge == other.challenge
  require other.parts == one.parts + [hinge] and hinge.kind == :hinge
  claim if assemble(one) returns first and assemble(other) returns second {
    has_one_more_hinge(second.bike, first.bike, first.points.size)
  }

  if assemble(one) returns first
      and assemble(other) returns second
      and joining_points(one) returns joining {
    prove joining_points(other) == joining
    prove second.points.starts_with(first.points)
    prove every index, member in first.bike.members {
      is_same_below(second.bike.members[index], member, first.points.size)
    } by {
      more_points_keep_the_path(
        one.parts[index],
        first.points,
        second.points,
        member.path,
        second.bike.members[index].path,
      )
    }
  }
}

proof fn more_points_keep_the_order(tube: Part, points: [Point], more: [Point]) {
  require more.starts_with(points)
  claim if joints_along(tube, points) returns few and joints_along(tube, more) returns many {
    many.filter(joint => joint < points.size) == few
  }

  if joints_along(tube, points) returns few and joints_along(tube, more) returns many {
    same_members_sorted(
      many.filter(joint => joint < points.size),
      few,
      (one, other) => comes_first(tube, points, one, other),
    )
  }
}

proof fn more_points_keep_the_path(
  part: Part,
  points: [Point],
  more: [Point],
  path: [Joint],
  longer: [Joint],
) {
  require more.starts_with(points)
    and are_joints_on(path, part, points)
    and are_joints_on(longer, part, more)
  claim longer.filter(joint => joint < points.size) == path
  claim part.kind == :tube or longer == path

  more_points_keep_the_order(part, points, more)
}
