// Lets a bad frame fall. Its joints are weights, and its tubes keep pulling them back into shape.
// Only the tubes that the verdict blames can pivot, so what gives way is what the report names.
import ../rules/assembly { Assembly }
import ../rules/bike { Bike, Joint, front_hub, rear_hub }
import ../rules/part { ground }
import ../rules/walk { reach }
import ./timing { eased }
import ./vector { Vector }

const steps_a_second = 60.0
const step_count = 170
const passes_a_step = 14

// These are in units of the sheet and steps of the simulation.
const gravity = 0.42
const splay = 0.16

// Joints that keep their places relative to each other. A weak body buckles too.
data Body { joints: List<Joint>, is_weak: Bool = false }

// Where every joint is at each step, which is worked out in advance so that it can be replayed.
pub type Collapse { steps: List<List<Vector>> }

pub fn Collapse.new(assembly: Assembly, weak_tubes: [Int]) -> Collapse {
  drawn = assembly.points.map(point => Vector.at(point))
  bodies = bodies_of(assembly.bike, weak_tubes)
  floors = List.filled_by(drawn.size, joint => max(drawn[joint].y, floor_of(assembly.bike, joint)))

  // Whatever is stiff and rests on both wheels stays just where it is.
  standing = bodies
    .filter(body => not body.is_weak and body.joints.has(rear_hub) and body.joints.has(front_hub))
    .flat_map(body => body.joints)

  var steps: List<List<Vector>> = [drawn, drawn]
  for step in 2..step_count {
    var next = coast(steps[step - 2], steps[step - 1], floors)
    for _ in 0..passes_a_step {
      for body in bodies { body.restore(edit next, drawn, F64(step) / steps_a_second) }
      for joint, floor in floors { next[joint].y = min(next[joint].y, floor) }
      for joint in standing { next[joint] = drawn[joint] }
    }

    steps.push(next)
  }

  Collapse { steps }
}

pub fn Collapse.positions(self, seconds: F64) -> [Vector] {
  @steps[(seconds * steps_a_second).to_int_clamped(0, @steps.size - 1)]
}

// How far a weak tube has bowed.
pub fn bow(seconds: F64) -> F64 { 0.36 * eased(seconds, 0.1, 0.9) }

fn bodies_of(bike: Bike, weak_tubes: [Int]) -> List<Body> {
  stiff = bike.all(:tube).filter(tube => not weak_tubes.has(tube))
  links = stiff.map(tube => bike.moving_with(tube))
  var bodies = List<Body>()
  for link in links {
    if not bodies.any(body => body.joints.has(link[0])) {
      bodies.push(Body { joints: reach(links, link) })
    }
  }

  dangling = bike.loose().filter(index => bike.members[index].kind == :chain)
  bodies
    + dangling.map(chain => Body { joints: bike.members[chain].joints })
    + weak_tubes.map(tube => Body { joints: bike.moving_with(tube), is_weak: true })
}

fn floor_of(bike: Bike, joint: Joint) -> F64 {
  is_hub = joint == rear_hub or joint == front_hub
  F64(ground - if is_hub { bike.challenge.wheel_radius } else { 8 })
}

fn coast(before: [Vector], now: [Vector], floors: [F64]) -> List<Vector> {
  List.filled_by(now.size, joint => {
    kept_speed = if now[joint].y >= floors[joint] { 0.8 } else { 0.99 }
    now[joint] + (now[joint] - before[joint]) * kept_speed + Vector(push_on(joint), gravity)
  })
}

// The rider's weight spreads the wheels, and a breeze tips over anything that's exactly balanced.
fn push_on(joint: Joint) -> F64 {
  if joint == rear_hub { -splay } else if joint == front_hub { splay } else { -0.01 }
}

// Moves the joints to the nearest placing of the shape that they were drawn in.
fn Body.restore(self, edit positions: List<Vector>, drawn: [Vector], seconds: F64) {
  (center, drawn_center) = (@center(positions), @center(drawn))
  var heading = Vector(0.0, 0.0)
  for joint in @joints {
    (was, now) = (drawn[joint] - drawn_center, positions[joint] - center)
    heading += Vector(was.dot(now), was.cross(now))
  }

  // A tube keeps its length as it bows, so its ends draw together.
  scale = if @is_weak { 1.0 / (1.0 + bow(seconds).powi(2) / 1.5) } else { 1.0 }
  for joint in @joints {
    positions[joint] = center + (drawn[joint] - drawn_center).rotated(heading.angle()) * scale
  }
}

fn Body.center(self, positions: [Vector]) -> Vector {
  var total = Vector(0.0, 0.0)
  for joint in @joints { total += positions[joint] }
  total / F64(@joints.size)
}
