// What's joined to what, with each set of joints held in one word. It's the mechanic's stand-in for
// a `Bike`, which is too slow to assemble for each of the many thousands of steps that it tries.
import ./assembly { is_partway_along, offsets }
import ./part { Kind, Part, Point }
import ./step { Workpiece }

// A bit for each joint. The box has too few parts to make 64 joints.
pub type Mask = u64
pub const rear: Mask = 1
pub const front: Mask = 2
pub const hubs: Mask = 3

pub fn meet(one: Mask, other: Mask) -> Bool { one & other != 0 }

// Each joint of a mask by itself.
pub fn singles(mask: Mask) -> List<Mask> {
  var joints = List<Mask>(), rest = mask
  while rest != 0 {
    joints.push(first_of(rest))
    rest &= rest - 1
  }

  joints
}

pub fn first_of(mask: Mask) -> Mask { mask & (0 -% mask) }

// As with `walk.reach`, a walk may arrive at one of `stops`, but doesn't go on from there.
pub fn spread(links: [Mask], starts: Mask, stops: Mask = 0) -> Mask {
  var found = starts
  loop {
    before = found
    for link in links {
      if meet(link, found & ~stops) { found |= link }
    }

    if found == before { return found }
  }
}

// `tubes` has the joints that each tube holds, and `tube_ends` those at its ends. `paths` has each
// tube's joints and hinges in order, with a 0 after its last. No joint has two fittings of a kind.
pub data Mesh {
  tubes: List<Mask> = [],
  tube_ends: List<Mask> = [],
  paths: List<Mask> = [],
  chains: List<Mask> = [],
  saddles: Mask = 0,
  pedals: Mask = 0,
  handlebars: Mask = 0,
  hinges: Mask = 0,
  joining: Mask = hubs,
}

pub fn Mesh.of(piece: Workpiece) -> Mesh {
  var mesh = Mesh {}, strokes = List<Part>()
  var points: List<Point> = [piece.challenge.rear_hub(), piece.challenge.front_hub()]
  for slot in piece.slots {
    part = slot else continue
    ends = joint_at(part.from, edit points) | joint_at(part.to, edit points)
    mesh.add(part.kind, ends)
    if part.kind == :tube { strokes.push(part) }
  }

  var along = List<Int>()
  for index, tube in strokes {
    along.clear()
    for joint, point in points {
      if is_partway_along(tube, point) { along.push(joint) }
    }

    if along.size > 1 { along.sort_by(joint => offsets(tube, points[joint])) }
    mesh.lay_tube(mesh.tube_ends[index], joint_at(tube.from, edit points), along)
  }

  mesh
}

fn joint_at(point: Point, edit points: List<Point>) -> Mask {
  if points.find(point) is some(joint) { return bit(joint) }
  points.push(point)
  bit(points.size - 1)
}

fn bit(joint: Int) -> Mask { u64(1) << joint }

fn Mesh.add(edit self, kind: Kind, ends: Mask) {
  if kind != :hinge { @joining |= ends }
  match kind {
    :tube => @tube_ends.push(ends)
    :chain => @chains.push(ends)
    :saddle => @saddles |= ends
    :pedals => @pedals |= ends
    :handlebars => @handlebars |= ends
    :hinge => @hinges |= ends
  }
}

fn Mesh.lay_tube(edit self, ends: Mask, start: Mask, along: [Int]) {
  var held = ends
  @paths.push(start)
  for joint in along {
    @paths.push(bit(joint))
    held |= bit(joint) & @joining
  }

  @paths.push(if ends == start { start } else { ends & ~start })
  @paths.push(0)
  @tubes.push(held)
}

// The tubes, cut up at every joint and at the hinges that are open.
pub fn Mesh.spans(self, open: Mask = 0) -> List<Mask> {
  var spans = List<Mask>(), last: Mask = 0
  for joint in @paths {
    if joint != 0 and not meet(joint, @joining | open) { continue }
    if joint != 0 and last != 0 { spans.push(last | joint) }
    last = joint
  }

  spans
}

// The joints that tubes attach to a wheel, and the hinges along those tubes.
pub fn Mesh.attached(self) -> Mask {
  carried = spread(@tubes, hubs)
  var attached = carried, last: Mask = 0
  for joint in @paths {
    if meet(last, carried) { attached |= joint }
    if joint == 0 or last == 0 { last = joint }
  }

  attached
}
