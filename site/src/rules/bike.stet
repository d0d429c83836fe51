// A drawing with its geometry taken away, which leaves only what's joined to what. The checks are
// given nothing else, so the shape of a design can't sway them.
import ./challenge { Challenge }
import ./fairness { attached_chains }
import ./part { Kind }
import ./rulebook {
  fitted, has_nothing_loose, hinged_spans_of, is_attached, rig_of, spans_along, spans_of, strokes,
}
import ./walk { reach }

// Joints are numbered, and the wheels' hubs are the first two.
pub type Joint = Int
pub const rear_hub = 0
pub const front_hub = 1

// The joints that one part holds, in order from one of its ends to the other.
pub type Joints = List<Joint> where it.size >= 1

// A tube's `path` has its joints and the hinges between them. A hinge is latched for riding and
// joins nothing, so it's left out of the tube's `joints`.
pub data Member { kind: Kind, joints: Joints, path: Joints }

pub fn Member.start(self) -> Joint { @joints[0] }
pub fn Member.end(self) -> Joint { @joints[@joints.size - 1] }
pub fn Member.ends_at(self, joint: Joint) -> Bool { joint == @start() or joint == @end() }

// There's a member for each part of the drawing, at the same index.
pub data Bike { challenge: Challenge, members: List<Member> }

pub spec fn Bike.is_a(self, kind: Kind, index: Int) -> Bool {
  0 <= index < @members.size and @members[index].kind == kind
}

// The indexes of the members of one kind.
pub fn Bike.all(self, kind: Kind) -> List<Int> {
  claim result.size == @members.count(member => member.kind == kind)
  claim every index: Int { result.has(index) == @is_a(kind, index) }

  claim lists_each(self, kind, result)

  var indexes = List<Int>()
  for index, member in @members {
    if member.kind == kind { indexes.push(index) }
  }

  indexes
}

spec fn lists_each(bike: Bike, kind: Kind, indexes: [Int]) -> Bool {
  alike = bike.members.filter(member => member.kind == kind)
  indexes.size == alike.size
    and every place, index in indexes { bike.members.get(index) == alike[place] }
}

// The joint that a fitting is on.
pub fn Bike.joint_of(self, index: Int) -> Joint { @members[index].start() }

// The joints that have a fitting of this kind.
pub fn Bike.joints_with(self, kind: Kind) -> List<Joint> {
  claim result == fitted(self, kind)

  @members.filter(member => member.kind == kind).map(member => member.start())
}

// The joints of each tube, or of each chain.
pub fn Bike.links(self, kind: Kind) -> List<List<Joint>> {
  claim result == strokes(self, kind)

  @members.filter(member => member.kind == kind).map(member => member.joints.list())
}

// The tubes, cut up at every joint.
pub fn Bike.spans(self) -> List<List<Joint>> {
  claim result == spans_of(rig_of(self).tubes)

  cut_up(@links(:tube))
}

// The tubes, cut up at every joint and at the hinges that are open.
pub fn Bike.hinged_spans(self, open: [Joint]) -> List<List<Joint>> {
  claim result == hinged_spans_of(self, open)

  cut_up(@members.filter(member => member.kind == :tube).map(tube => tube.less_latched(open)))
}

fn Member.less_latched(self, open: [Joint]) -> List<Joint> {
  claim result == rulebook.less_latched(self, open)

  @path.filter(joint => @joints.has(joint) or open.has(joint))
}

pub fn cut_up(tubes: [List<Joint>]) -> List<List<Joint>> {
  claim result == spans_of(tubes)

  tubes.flat_map(tube => pairs_along(tube))
}

pub fn pairs_along(tube: [Joint]) -> List<List<Joint>> {
  claim result == spans_along(tube)

  List.filled_by(tube.size - 1, i => tube[i..i + 2].list())
}

pub fn Bike.tubes_at(self, joint: Joint) -> List<Int> {
  claim every index: Int {
    result.has(index) == (@is_a(:tube, index) and @members[index].joints.has(joint))
  }

  @all(:tube).filter(index => @members[index].joints.has(joint))
}

// The tubes at a joint, or under a hinge.
pub fn Bike.tubes_through(self, joint: Joint) -> List<Int> {
  claim every index: Int {
    result.has(index) == (@is_a(:tube, index) and @members[index].path.has(joint))
  }

  @all(:tube).filter(index => @members[index].path.has(joint))
}

// The joints that go wherever a member goes. A hinge on two tubes that cross stays with the first.
pub fn Bike.moving_with(self, index: Int) -> Joints {
  claim result[0] == @members[index].start() and result[result.size - 1] == @members[index].end()

  member = @members[index]
  if member.path.size <= 2 { return member.joints }
  between = member.path[1..member.path.size - 1].filter(
    joint => member.joints.has(joint) or @tubes_through(joint).first() == index
  )
  [member.start()] + between + [member.end()]
}

pub fn Bike.has_wheels_joined(self) -> Bool {
  claim result == rig_of(self).has_wheels_joined()

  reach(@links(:tube), [rear_hub]).has(front_hub)
}

// The members that have an end in mid-air, from which no run of tubes leads to a wheel.
pub fn Bike.loose(self) -> List<Int> {
  claim result.is_empty() == has_nothing_loose(self)
  claim every index: Int {
    result.has(index) == (0 <= index < @members.size and not is_attached(self, @members[index]))
  }

  carried = @carried_joints()
  List
    .filled_by(@members.size, index => index)
    .filter(index => not @is_carried(@members[index], carried))
}

pub fn Bike.carried_joints(self) -> List<Joint> {
  claim every joint: Joint { result.has(joint) == rig_of(self).carries(joint) }

  reach(@links(:tube), [rear_hub, front_hub])
}

fn Bike.is_carried(self, member: Member, carried: [Joint]) -> Bool {
  spec is_exact = every joint: Joint { carried.has(joint) == rig_of(self).carries(joint) }
  claim if is_exact { result == is_attached(self, member) }

  member.joints.all(
    joint => carried.has(joint)
      or (member.kind == :hinge and @tubes_through(joint).any(tube => carried.has(@joint_of(tube))))
  )
}

// The members of one kind that aren't loose.
pub fn Bike.attached(self, kind: Kind) -> List<Int> {
  claim every index: Int {
    result.has(index) == (@is_a(kind, index) and is_attached(self, @members[index]))
  }

  claim if has_nothing_loose(self) { lists_each(self, kind, result) }

  loose = @loose()
  @all(kind).filter(index => not loose.has(index))
}

// The ends of each chain that isn't loose.
pub fn Bike.working_chains(self) -> List<List<Joint>> {
  claim result == attached_chains(self)

  carried = @carried_joints()
  chains = @members.filter(member => member.kind == :chain)
  working = chains.filter(chain => @is_carried(chain, carried))
  working.map(chain => chain.joints.list())
}
