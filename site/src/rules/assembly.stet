// Works out which parts of a drawing are joined. There's a joint at each hub and wherever a part
// ends, and a tube holds every joint that lies on it. Tubes that only cross aren't joined, even
// under a hinge.
import ./bike { Bike, Joint, Joints, Member, front_hub, rear_hub }
import ./drawing { Drawing }
import ./geometry { is_partway_along, offsets }
import ./part { Kind, Part, Point }
import ./rulebook { strokes }

// `points` says where each of the bike's joints is.
pub data Assembly { bike: Bike, points: List<Point> }

// There's one member for each part, of the same kind and with the same ends.
pub spec fn is_faithful(assembly: Assembly, drawing: Drawing) -> Bool {
  (members, parts) = (assembly.bike.members, drawing.parts)
  assembly.bike.challenge == drawing.challenge
    and members.size == parts.size
    and every index in 0..parts.size { stands_for(members[index], parts[index], assembly.points) }
}

spec fn stands_for(member: Member, part: Part, points: [Point]) -> Bool {
  member.kind == part.kind
    and points.get(member.start()) == part.from
    and points.get(member.end()) == part.to
}

// No point has two joints. Each part holds the joints at its ends, and a tube also holds those that
// lie along it, unless only a hinge is there. Its path has those too.
spec fn is_joined_as_drawn(assembly: Assembly, drawing: Drawing) -> Bool {
  (members, points) = (assembly.bike.members, assembly.points)
  are_distinct(points)
    and points.get(rear_hub) == drawing.challenge.rear_hub()
    and points.get(front_hub) == drawing.challenge.front_hub()
    and members.size == drawing.parts.size
    and every index, part in drawing.parts {
      every joint, point in points {
        members[index].path.has(joint) == lies_on(part, point)
          and members[index].joints.has(joint)
            == (lies_on(part, point) and (part.kind == :hinge or is_joining(drawing, point)))
      }
    }
}

spec fn lies_on(part: Part, point: Point) -> Bool {
  is_end_of(part, point) or (part.kind == :tube and is_partway_along(part, point))
}

spec fn is_end_of(part: Part, point: Point) -> Bool { point == part.from or point == part.to }

spec fn is_joining(drawing: Drawing, point: Point) -> Bool {
  opaque
  point == drawing.challenge.rear_hub()
    or point == drawing.challenge.front_hub()
    or any part in drawing.parts { part.kind != :hinge and is_end_of(part, point) }
}

spec fn are_distinct(points: [Point]) -> Bool {
  every one, point in points {
    every other, same in points { point != same or one == other }
  }
}

spec fn are_all_on(joints: [Joint], part: Part, points: [Point]) -> Bool {
  every joint: Joint {
    joints.has(joint) == (0 <= joint < points.size and lies_on(part, points[joint]))
  }
}

pub fn assemble(drawing: Drawing) -> Assembly {
  claim is_faithful(result, drawing)
  claim is_joined_as_drawn(result, drawing)
  claim if joining_points(drawing) returns found {
    is_joined_at(result.bike.members, drawing.parts, found)
  }

  claim joining_points(drawing) returns _
  claim result.points == points_in_order(drawing)
  claim every index, part in drawing.parts {
    follows_its_path(result.bike.members[index], part, result.points)
  }

  (points, joining) = (joint_points(drawing), joining_points(drawing))
  prove every joint, point in points { is_joining(drawing, point) == (joint < joining.size) }
  members = drawing.parts.map(part => member_for(part, joining, points))
  Assembly { bike: Bike { challenge: drawing.challenge, members }, points }
}

// The hinges come last, so that they don't change any other joint's number.
pub fn joint_points(drawing: Drawing) -> List<Point> {
  claim are_distinct(result)
  claim result.starts_with(joining_points(drawing))
  claim result == points_in_order(drawing)

  with_ends(joining_points(drawing), drawing.parts.filter(part => part.kind == :hinge))
}

// The points at which parts are joined to each other.
pub fn joining_points(drawing: Drawing) -> List<Point> {
  claim are_distinct(result)
  claim result.get(rear_hub) == drawing.challenge.rear_hub()
  claim result.get(front_hub) == drawing.challenge.front_hub()
  claim every point: Point { result.has(point) == is_joining(drawing, point) }
  claim result == joining_in_order(drawing)

  hubs: List<Point> = [drawing.challenge.rear_hub(), drawing.challenge.front_hub()]
  with_ends(hubs, drawing.parts.filter(part => part.kind != :hinge))
}

fn with_ends(take first: List<Point>, parts: [Part]) -> List<Point> {
  claim if are_distinct(first) { are_distinct(result) }
  claim every point: Point {
    result.has(point) == (first.has(point) or any part in parts { is_end_of(part, point) })
  }

  claim result.starts_with(first)
  claim result == ends_in_order(first, parts)

  var points = first
  for part in parts {
    if not points.has(part.from) { points.push(part.from) }
    if not points.has(part.to) { points.push(part.to) }
  }

  points
}

fn member_for(part: Part, joining: [Point], points: [Point]) -> Member {
  claim if are_distinct(points) and are_distinct(joining) {
    are_all_on(result.path, part, points)
      and are_all_on(result.joints, part, if part.kind == :hinge { points } else { joining })
  }

  claim result.kind == part.kind
    and (part.kind == :hinge or are_joints_on(result.joints, part, joining))
  claim are_joints_on(result.path, part, points)
    and (part.kind != :hinge or result.joints == result.path)
  claim if points.starts_with(joining) { stands_for(result, part, points) }

  path = joints_on(part, points)
  Member {
    kind: part.kind,
    joints: if part.kind == :hinge { path } else { joints_on(part, joining) },
    path,
  }
}

fn joints_on(part: Part, points: [Point]) -> Joints {
  claim if are_distinct(points) { are_all_on(result, part, points) }
  claim points.get(result[0]) == part.from and points.get(result[result.size - 1]) == part.to

  var joints: List<Joint> = [joint_at(part.from, points)]
  if part.kind == :tube { joints.extend(joints_along(part, points)) }
  if part.to != part.from { joints.push(joint_at(part.to, points)) }
  joints
}

fn joint_at(point: Point, points: [Point]) -> Joint {
  points.find(point) else panic("every end of a part has a joint")
}

fn joints_along(tube: Part, points: [Point]) -> List<Joint> {
  claim every joint: Joint {
    result.has(joint) == (0 <= joint < points.size and is_partway_along(tube, points[joint]))
  }

  claim result.strictly_sorted((one, other) => comes_first(tube, points, one, other))

  List
    .filled_by(points.size, joint => joint)
    .filter(joint => is_partway_along(tube, points[joint]))
    .sorted_by(joint => offsets(tube, points[joint]))
}

spec fn are_joints_on(joints: [Joint], part: Part, points: [Point]) -> Bool {
  opaque
  joints_on(part, points) returns _ and joints_on(part, points) == joints
}

// Every part but the hinges has the joints that it would if there were only these points.
spec fn is_joined_at(members: [Member], parts: [Part], points: [Point]) -> Bool {
  members.size == parts.size and every index, part in parts {
    members[index].kind == part.kind
      and (part.kind == :hinge or are_joints_on(members[index].joints, part, points))
  }
}

pub proof fn hinges_leave_the_rig_alone(one: Drawing, other: Drawing) {
  require one.challenge == other.challenge
  require one.parts.filter(part => part.kind != :hinge)
    == other.parts.filter(part => part.kind != :hinge)
  claim if assemble(one) returns first and assemble(other) returns second {
    every kind: Kind {
      kind == :hinge or strokes(first.bike, kind) == strokes(second.bike, kind)
    }
  }

  if assemble(one) returns first
      and assemble(other) returns second
      and joining_points(one) returns points {
    prove every kind: Kind {
      if kind != :hinge { strokes(first.bike, kind) == strokes(second.bike, kind) }
    } by {
      one_kind_is_joined(first.bike.members, one.parts, points, kind)
      one_kind_is_joined(second.bike.members, other.parts, points, kind)
      prove one.parts.filter(part => part.kind == kind)
        == other.parts.filter(part => part.kind == kind)
    }
  }
}

proof fn one_kind_is_joined(members: [Member], parts: [Part], points: [Point], kind: Kind) {
  require is_joined_at(members, parts, points) and kind != :hinge
  claim is_joined_at(
    members.filter(member => member.kind == kind),
    parts.filter(part => part.kind == kind),
    points,
  )
  claim parts.filter(part => part.kind != :hinge).filter(part => part.kind == kind)
    == parts.filter(part => part.kind == kind)

  if parts.size > 0 {
    one_kind_is_joined(members[..parts.size - 1], parts[..parts.size - 1], points, kind)
  }
}

// The rest of this file shows that one more hinge renumbers no joint, and reorders none on a tube.

spec fn follows_its_path(member: Member, part: Part, points: [Point]) -> Bool {
  are_joints_on(member.path, part, points)
    and (part.kind != :hinge or member.joints == member.path)
    and every joint in member.joints { joint < points.size }
}

spec fn joining_in_order(drawing: Drawing) -> List<Point> {
  hubs = [drawing.challenge.rear_hub(), drawing.challenge.front_hub()]
  ends_in_order(hubs, drawing.parts.filter(part => part.kind != :hinge))
}

spec fn points_in_order(drawing: Drawing) -> List<Point> {
  opaque
  ends_in_order(joining_in_order(drawing), drawing.parts.filter(part => part.kind == :hinge))
}

// Each point is listed where it first comes up.
spec fn ends_in_order(first: [Point], parts: [Part]) -> List<Point> {
  part = parts.last() else return first
  with_point(with_point(ends_in_order(first, parts[..parts.size - 1]), part.from), part.to)
}

spec fn with_point(points: [Point], point: Point) -> List<Point> {
  if points.has(point) { points } else { points + [point] }
}

// The order of the joints along a tube.
spec fn comes_first(tube: Part, points: [Point], one: Joint, other: Joint) -> Bool {
  points.get(one) is some(near)
    and points.get(other) is some(far)
    and (offsets(tube, near), one) < (offsets(tube, far), other)
}

proof fn more_points_keep_the_order(tube: Part, points: [Point], more: [Point]) {
  require more.starts_with(points)
  claim if joints_along(tube, points) returns few and joints_along(tube, more) returns many {
    many.filter(joint => joint < points.size) == few
  }

  if joints_along(tube, points) returns few and joints_along(tube, more) returns many {
    same_members_sorted(
      many.filter(joint => joint < points.size),
      few,
      (one, other) => comes_first(tube, points, one, other),
    )
  }
}

proof fn more_points_keep_the_path(
  part: Part,
  points: [Point],
  more: [Point],
  path: [Joint],
  longer: [Joint],
) {
  require more.starts_with(points)
    and are_joints_on(path, part, points)
    and are_joints_on(longer, part, more)
  claim longer.filter(joint => joint < points.size) == path
  claim part.kind == :tube or longer == path

  more_points_keep_the_order(part, points, more)
}

// Whether `more` is this bike with one more hinge, which if it's on a new joint has the next
// number.
pub spec fn has_one_more_hinge(more: Bike, bike: Bike, joint_count: Int) -> Bool {
  more.members.size == bike.members.size + 1
    and more.members[bike.members.size].kind == :hinge
    and every index, member in bike.members {
      is_same_below(more.members[index], member, joint_count)
    }
}

pub spec fn is_same_below(after: Member, before: Member, joint_count: Int) -> Bool {
  after.kind == before.kind
    and after.joints == before.joints
    and after.path.filter(joint => joint < joint_count) == before.path
    and every joint in before.joints { joint < joint_count }
}

pub proof fn a_hinge_moves_no_joint(one: Drawing, other: Drawing, hinge: Part) {
  require one.challenge == other.challenge
  require other.parts == one.parts + [hinge] and hinge.kind == :hinge
  claim if assemble(one) returns first and assemble(other) returns second {
    has_one_more_hinge(second.bike, first.bike, first.points.size)
  }

  if assemble(one) returns first
      and assemble(other) returns second
      and joining_points(one) returns joining {
    prove joining_points(other) == joining
    prove second.points.starts_with(first.points)
    prove every index, member in first.bike.members {
      is_same_below(second.bike.members[index], member, first.points.size)
    } by {
      more_points_keep_the_path(
        one.parts[index],
        first.points,
        second.points,
        member.path,
        second.bike.members[index].path,
      )
    }
  }
}
