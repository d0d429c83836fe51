// What's joined to what, with each set of joints held in one word. It's the mechanic's stand-in for
// a `Bike`, which is too slow to assemble for each of the many thousands of steps that it tries.
import ./geometry { offsets, touching }
import ./part { Part, Point }
import ./step { Workpiece }

// A bit for each joint. The box has too few parts to make 64 joints.
pub type Mask = u64
pub const rear: Mask = 1
pub const front: Mask = 2
pub const hubs: Mask = 3

pub fn meet(one: Mask, other: Mask) -> Bool { one & other != 0 }

// Each joint of a mask by itself.
pub fn singles(mask: Mask) -> List<Mask> {
  var joints = List<Mask>(), rest = mask
  while rest != 0 {
    joints.push(first_of(rest))
    rest &= rest - 1
  }

  joints
}

pub fn first_of(mask: Mask) -> Mask { mask & (0 -% mask) }

// As with `walk.reach`, a walk may arrive at one of `stops`, but doesn't go on from there.
pub fn spread(links: [Mask], starts: Mask, stops: Mask = 0) -> Mask {
  var found = starts
  loop {
    before = found
    for link in links {
      found |= if meet(link, found & ~stops) { link } else { 0 }
    }

    if found == before { return found }
  }
}

// `joints` has those that a tube holds, and `path` has the hinges along it too.
pub data Tube { part: Part, ends: Mask, joints: Mask = 0, path: Mask = 0 }

// No joint has two fittings of one kind, so a mask is enough for each.
pub data Mesh {
  points: List<Point>,
  tubes: List<Tube> = [],
  chains: List<Mask> = [],
  saddles: Mask = 0,
  pedals: Mask = 0,
  handlebars: Mask = 0,
  hinges: Mask = 0,
}

pub fn Mesh.of(piece: Workpiece) -> Mesh {
  var mesh = Mesh { points: [piece.challenge.rear_hub(), piece.challenge.front_hub()] }
  var joining = hubs
  for slot in piece.slots {
    part = slot else continue
    from = joint_at(part.from, edit mesh.points)
    ends = if part.kind.is_stroke { from | joint_at(part.to, edit mesh.points) } else { from }
    if part.kind != :hinge { joining |= ends }
    match part.kind {
      :tube => mesh.tubes.push(Tube { part, ends })
      :chain => mesh.chains.push(ends)
      :saddle => mesh.saddles |= ends
      :pedals => mesh.pedals |= ends
      :handlebars => mesh.handlebars |= ends
      :hinge => mesh.hinges |= ends
    }
  }

  for edit tube in mesh.tubes {
    tube.path = tube.ends | joints_along(tube.part, mesh.points)
    tube.joints = tube.path & joining
  }

  mesh
}

fn joint_at(point: Point, edit points: List<Point>) -> Mask {
  for joint, other in points {
    if (other.x == point.x) & (other.y == point.y) { return bit(joint) }
  }

  points.push(point)
  bit(points.size - 1)
}

fn bit(joint: Int) -> Mask { u64(1) << joint }

// This is `is_partway_along` for every point. Most of the mechanic's time is spent here.
fn joints_along(tube: Part, points: [Point]) -> Mask {
  (run, rise) = (tube.to.x - tube.from.x, tube.to.y - tube.from.y)
  squared_length = run * run + rise * rise
  widest = touching * touching * squared_length
  var found: Mask = 0
  for point in reverse points {
    (x, y) = (point.x - tube.from.x, point.y - tube.from.y)
    (along, aside) = (x * run + y * rise, x * rise - y * run)
    found = (found <<% 1) | u64((0 < along) & (along < squared_length) & (aside * aside <= widest))
  }

  found
}

// The tubes, cut up at every joint and at the hinges that are open. Putting their joints in order
// is slow, so it's left until it's needed.
pub fn Mesh.spans(self, open: Mask = 0) -> List<Mask> { @cut_up(@tubes, open) }

// The same, for just the tubes that hold these joints.
pub fn Mesh.spans_of(self, chosen: [Mask]) -> List<Mask> {
  @cut_up(@tubes.filter(tube => chosen.has(tube.joints)), 0)
}

fn Mesh.cut_up(self, tubes: [Tube], open: Mask) -> List<Mask> {
  var spans = List<Mask>()
  for tube in tubes {
    cuts = tube.joints | (tube.path & open)
    if cuts == tube.ends {
      spans.push(cuts)
      continue
    }

    path = singles(cuts).sorted_by(joint => offsets(tube.part, @points[joint.trailing_zeros()]))
    for index in 1..path.size { spans.push(path[index - 1] | path[index]) }
  }

  spans
}
