// A bike as it looks at one instant, whether on the sheet, on the road or partway through a morph.
import math { pi }
import ../rules/assembly { Assembly }
import ../rules/bike { Bike, front_hub, rear_hub }
import ../rules/facing { Facing }
import ../rules/part { Kind }
import ./vector { Vector }

// Where one pedal is from its axle, after this much turning. The other is opposite.
pub fn crank_arm(turn: F64) -> Vector { Vector(26.0, 26.0).rotated(turn) }

pub data Shape {
  kind: Kind,
  path: List<Vector>,
  // In radians: how far pedals or a chain have gone round, or a saddle or handlebars have swiveled.
  turn: F64 = 0.0,
  // In radians: how far a fitting has keeled over with the tube that it's on.
  tilt: F64 = 0.0,
  // How far a tube has buckled, as a share of its length.
  bow: F64 = 0.0,
  opacity: F64 = 1.0,
}

pub fn Shape.start(self) -> Vector { @path[0] }
pub fn Shape.end(self) -> Vector { @path[@path.size - 1] }
pub fn Shape.middle(self) -> Vector { @start().toward(@end(), 0.5) }

// Saddles and handlebars point right, unless they're swiveled half a turn.
pub fn Shape.pointing(self, facing: Facing) -> Shape {
  if facing == :left and @kind is :saddle | :handlebars { Shape { ..self, turn: pi } } else { self }
}

pub data Figure {
  rear_hub: Vector,
  front_hub: Vector,
  wheel_radius: F64,
  shapes: List<Shape>,
  // How far the wheels have rolled, and the angle through which the front one has been folded.
  rolled: F64 = 0.0,
  fold: F64 = 0.0,
}

pub fn Figure.of(assembly: Assembly) -> Figure {
  Figure.posed(assembly.bike, assembly.points.map(point => Vector.at(point)))
}

// The bike with each of its joints at the given position.
pub fn Figure.posed(bike: Bike, positions: [Vector]) -> Figure {
  Figure {
    rear_hub: positions[rear_hub],
    front_hub: positions[front_hub],
    wheel_radius: F64(bike.challenge.wheel_radius),
    shapes: List.filled_by(bike.members.size, index => Shape {
      kind: bike.members[index].kind,
      path: bike.moving_with(index).map(joint => positions[joint]),
    }),
  }
}

pub fn Figure.pointing(self, facing: Facing) -> Figure {
  Figure { ..self, shapes: @shapes.map(shape => shape.pointing(facing)) }
}

// The points that the bike may be highest at, allowing for a fitting on any joint.
pub fn Figure.tops(self) -> List<Vector> {
  (fitting, wheel) = (Vector(0.0, -35.0), Vector(0.0, -@wheel_radius))
  joints = @shapes.flat_map(shape => shape.path)
  joints.map(joint => joint + fitting) + [@rear_hub + wheel, @front_hub + wheel]
}

// The places where one tube is joined to another.
pub fn Figure.rivets(self) -> List<Vector> {
  joints = @shapes
    .filter(shape => shape.kind == :tube and shape.opacity == 1.0)
    .flat_map(shape => shape.path)
  var rivets = List<Vector>()
  for index, joint in joints {
    if joints[..index].has(joint) and not rivets.has(joint) { rivets.push(joint) }
  }

  rivets
}

// A chain goes round a large ring at the pedals, and a small cog anywhere else.
pub fn Figure.cog_radius(self, at: Vector) -> F64 {
  gaps = @shapes.filter(shape => shape.kind == :pedals).map(shape => shape.start().distance(at))
  max(12.0, 24.0 - (gaps.min() else return 12.0) / 3.0)
}
