import ../rules/facing { Facing }
import ../rules/part { Point, ground, sheet_width }

// A position or a direction on the sheet, with y pointing down.
pub data Vector { x: F64, y: F64 }
pub Vector is vector

pub fn Vector.new(x: F64, y: F64) -> Vector { Vector { x, y } }
pub fn Vector.at(point: Point) -> Vector { Vector(F64(point.x), F64(point.y)) }

pub fn Vector.nearest_point(self) -> Point {
  Point(@x.round().to_int_clamped(0, sheet_width), @y.round().to_int_clamped(0, ground))
}

// Where a point of a bike's right-facing picture is shown.
pub fn Vector.facing(self, facing: Facing) -> Vector {
  if facing == :left { Vector(F64(sheet_width) - @x, @y) } else { self }
}

pub fn Vector.length(self) -> F64 { @x.hypot(@y) }
pub fn Vector.distance(self, other: Vector) -> F64 { (self - other).length() }
pub fn Vector.angle(self) -> F64 { @y.atan2(@x) }
pub fn Vector.dot(self, other: Vector) -> F64 { @x * other.x + @y * other.y }
pub fn Vector.cross(self, other: Vector) -> F64 { @x * other.y - @y * other.x }
pub fn Vector.toward(self, other: Vector, share: F64) -> Vector { self + (other - self) * share }

// A quarter turn counterclockwise, as seen on the screen.
pub fn Vector.sideways(self) -> Vector { Vector(@y, -@x) }

pub fn Vector.rotated(self, radians: F64) -> Vector {
  (sin, cos) = (radians.sin(), radians.cos())
  Vector(@x * cos - @y * sin, @x * sin + @y * cos)
}

pub fn Vector.nearest_on_line(self, from: Vector, to: Vector) -> Vector {
  line = to - from
  if line.dot(line) == 0.0 { return from }
  from.toward(to, ((self - from).dot(line) / line.dot(line)).clamp(0.0, 1.0))
}

// The two coordinates as an SVG path or transform takes them.
pub fn Vector.svg(self) -> Text { "{@x.round_to(1)} {@y.round_to(1)}" }
