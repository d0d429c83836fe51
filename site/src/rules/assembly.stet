// Works out which parts of a drawing are joined. There's a joint at each hub and wherever a part
// ends, and a tube holds every joint that lies on it. Tubes that only cross aren't joined, even
// under a hinge. geometry.stet says how near a joint has to be to lie on a tube.
import ./bike { Bike, Joint, Joints, Member, front_hub, rear_hub }
import ./drawing { Drawing }
import ./geometry { is_partway_along, offsets }
import ./numbering { comes_first, ends_in_order, joining_in_order, points_in_order }
import ./part { Part, Point }

// `points` says where each of the bike's joints is.
pub data Assembly { bike: Bike, points: List<Point> }

// There's one member for each part, of the same kind and with the same ends.
pub spec fn is_faithful(assembly: Assembly, drawing: Drawing) -> Bool {
  (members, parts) = (assembly.bike.members, drawing.parts)
  assembly.bike.challenge == drawing.challenge
    and members.size == parts.size
    and every index in 0..parts.size { stands_for(members[index], parts[index], assembly.points) }
}

spec fn stands_for(member: Member, part: Part, points: [Point]) -> Bool {
  member.kind == part.kind
    and points.get(member.start()) == part.from
    and points.get(member.end()) == part.to
}

// No point has two joints. Each part holds the joints at its ends, and a tube also holds those that
// lie along it, unless only a hinge is there. Its path has those too.
spec fn is_joined_as_drawn(assembly: Assembly, drawing: Drawing) -> Bool {
  (members, points) = (assembly.bike.members, assembly.points)
  are_distinct(points)
    and points.get(rear_hub) == drawing.challenge.rear_hub()
    and points.get(front_hub) == drawing.challenge.front_hub()
    and members.size == drawing.parts.size
    and every index, part in drawing.parts {
      every joint, point in points {
        members[index].path.has(joint) == lies_on(part, point)
          and members[index].joints.has(joint)
            == (lies_on(part, point) and (part.kind == :hinge or is_joining(drawing, point)))
      }
    }
}

spec fn lies_on(part: Part, point: Point) -> Bool {
  is_end_of(part, point) or (part.kind == :tube and is_partway_along(part, point))
}

spec fn is_end_of(part: Part, point: Point) -> Bool { point == part.from or point == part.to }

spec fn is_joining(drawing: Drawing, point: Point) -> Bool {
  opaque
  point == drawing.challenge.rear_hub()
    or point == drawing.challenge.front_hub()
    or any part in drawing.parts { part.kind != :hinge and is_end_of(part, point) }
}

spec fn are_distinct(points: [Point]) -> Bool {
  every one, point in points {
    every other, same in points { point != same or one == other }
  }
}

spec fn are_all_on(joints: [Joint], part: Part, points: [Point]) -> Bool {
  every joint: Joint {
    joints.has(joint) == (0 <= joint < points.size and lies_on(part, points[joint]))
  }
}

pub fn assemble(drawing: Drawing) -> Assembly {
  claim is_faithful(result, drawing)
  claim is_joined_as_drawn(result, drawing)
  claim if joining_points(drawing) returns found {
    is_joined_at(result.bike.members, drawing.parts, found)
  }

  claim joining_points(drawing) returns _
  claim result.points == points_in_order(drawing)
  claim every index, part in drawing.parts {
    follows_its_path(result.bike.members[index], part, result.points)
  }

  (points, joining) = (joint_points(drawing), joining_points(drawing))
  prove every joint, point in points { is_joining(drawing, point) == (joint < joining.size) }
  members = drawing.parts.map(part => member_for(part, joining, points))
  Assembly { bike: Bike { challenge: drawing.challenge, members }, points }
}

// The hinges come last, so that they don't change any other joint's number.
pub fn joint_points(drawing: Drawing) -> List<Point> {
  claim are_distinct(result)
  claim result.starts_with(joining_points(drawing))
  claim result == points_in_order(drawing)

  with_ends(joining_points(drawing), drawing.parts.filter(part => part.kind == :hinge))
}

// The points at which parts are joined to each other.
pub fn joining_points(drawing: Drawing) -> List<Point> {
  claim are_distinct(result)
  claim result.get(rear_hub) == drawing.challenge.rear_hub()
  claim result.get(front_hub) == drawing.challenge.front_hub()
  claim every point: Point { result.has(point) == is_joining(drawing, point) }
  claim result == joining_in_order(drawing)

  hubs: List<Point> = [drawing.challenge.rear_hub(), drawing.challenge.front_hub()]
  with_ends(hubs, drawing.parts.filter(part => part.kind != :hinge))
}

fn with_ends(take first: List<Point>, parts: [Part]) -> List<Point> {
  claim if are_distinct(first) { are_distinct(result) }
  claim every point: Point {
    result.has(point) == (first.has(point) or any part in parts { is_end_of(part, point) })
  }

  claim result.starts_with(first)
  claim result == ends_in_order(first, parts)

  var points = first
  for part in parts {
    if not points.has(part.from) { points.push(part.from) }
    if not points.has(part.to) { points.push(part.to) }
  }

  points
}

fn member_for(part: Part, joining: [Point], points: [Point]) -> Member {
  claim if are_distinct(points) and are_distinct(joining) {
    are_all_on(result.path, part, points)
      and are_all_on(result.joints, part, if part.kind == :hinge { points } else { joining })
  }

  claim result.kind == part.kind
    and (part.kind == :hinge or are_joints_on(result.joints, part, joining))
  claim are_joints_on(result.path, part, points)
    and (part.kind != :hinge or result.joints == result.path)
  claim if points.starts_with(joining) { stands_for(result, part, points) }

  path = joints_on(part, points)
  Member {
    kind: part.kind,
    joints: if part.kind == :hinge { path } else { joints_on(part, joining) },
    path,
  }
}

fn joints_on(part: Part, points: [Point]) -> Joints {
  claim if are_distinct(points) { are_all_on(result, part, points) }
  claim points.get(result[0]) == part.from and points.get(result[result.size - 1]) == part.to

  var joints: List<Joint> = [joint_at(part.from, points)]
  if part.kind == :tube { joints.extend(joints_along(part, points)) }
  if part.to != part.from { joints.push(joint_at(part.to, points)) }
  joints
}

fn joint_at(point: Point, points: [Point]) -> Joint {
  points.find(point) else panic("every end of a part has a joint")
}

pub fn joints_along(tube: Part, points: [Point]) -> List<Joint> {
  claim every joint: Joint {
    result.has(joint) == (0 <= joint < points.size and is_partway_along(tube, points[joint]))
  }

  claim result.strictly_sorted((one, other) => comes_first(tube, points, one, other))

  List
    .filled_by(points.size, joint => joint)
    .filter(joint => is_partway_along(tube, points[joint]))
    .sorted_by(joint => offsets(tube, points[joint]))
}

// The claims above use these to say how each member was worked out, which hinges.stet relies on.

pub spec fn are_joints_on(joints: [Joint], part: Part, points: [Point]) -> Bool {
  opaque
  joints_on(part, points) returns _ and joints_on(part, points) == joints
}

// Every part but the hinges has the joints that it would if there were only these points.
pub spec fn is_joined_at(members: [Member], parts: [Part], points: [Point]) -> Bool {
  members.size == parts.size and every index, part in parts {
    members[index].kind == part.kind
      and (part.kind == :hinge or are_joints_on(members[index].joints, part, points))
  }
}

pub spec fn follows_its_path(member: Member, part: Part, points: [Point]) -> Bool {
  are_joints_on(member.path, part, points)
    and (part.kind != :hinge or member.joints == member.path)
    and every joint in member.joints { joint < points.size }
}
