// The positions that a rider can be in. Poses blend into each other as vectors do.
import ../rules/part { ground }
import ./vector { Vector }

const torso = 135.0

pub data Pose { hip: Vector, neck: Vector, hand: Vector, near_foot: Vector, far_foot: Vector }
Pose is vector

// The rider leans as far as it takes to reach.
pub fn seated(hip: Vector, hand: Vector, feet: (Vector, Vector)) -> Pose {
  lean = ((hand.x - hip.x - 90.0) / 220.0).clamp(-0.3, 0.8)
  Pose {
    hip,
    neck: hip + Vector(0.0, -torso).rotated(lean),
    hand,
    near_foot: feet.0,
    far_foot: feet.1,
  }
}

pub fn standing(x: F64, is_cheering: Bool = false) -> Pose {
  foot = Vector(x, F64(ground))
  hip = foot - Vector(0.0, 281.0)
  hand = hip + if is_cheering { Vector(100.0, -235.0) } else { Vector(80.0, -10.0) }
  seated(hip, hand, (foot + Vector(22.0, 0.0), foot - Vector(22.0, 0.0)))
}

pub fn sprawled(x: F64) -> Pose {
  hip = Vector(x, F64(ground) + 55.0)
  seated(hip, hip + Vector(-85.0, 10.0), (hip + Vector(235.0, 20.0), hip + Vector(200.0, 10.0)))
}

pub fn Pose.head(self) -> Vector { @hip.toward(@neck, 1.28) }

pub fn Pose.rotated(self, radians: F64) -> Pose {
  Pose {
    hip: @hip,
    neck: @hip + (@neck - @hip).rotated(radians),
    hand: @hip + (@hand - @hip).rotated(radians),
    near_foot: @hip + (@near_foot - @hip).rotated(radians),
    far_foot: @hip + (@far_foot - @hip).rotated(radians),
  }
}

// Partway through a leap from one pose to another.
pub fn Pose.leap_to(self, other: Pose, share: F64, height: F64) -> Pose {
  lift = Vector(0.0, -4.0 * height * share * (1.0 - share))
  self
    + (other - self) * share
    + Pose { hip: lift, neck: lift, hand: lift, near_foot: lift, far_foot: lift }
}

// Where a limb bends. It stretches if it has to, so the rider fits whatever was drawn.
pub fn bend(from: Vector, to: Vector, bone: F64) -> Vector {
  half = from.distance(to) / 2.0
  out = max(bone * bone - half * half, 100.0).sqrt()
  from.toward(to, 0.5) + Vector(0.0, -out).rotated((to - from).angle())
}
