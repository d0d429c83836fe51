import random
import ../rules/challenge { Challenge }
import ../rules/sketch { diamond, fittings, point, sketch }
import ../rules/variations { variation }

test "a tube's end goes to a joint first, then to a tube, and otherwise nowhere" {
  drawing = sketch("SH")
  expect snap(drawing, :tube, Vector(335.0, 180.0), 20.0) == point('S')
  expect snap(drawing, :tube, Vector(421.0, 180.0), 20.0) == point('T')
  expect snap(drawing, :tube, Vector(420.0, 200.0), 20.0) is none
}

test "a chain prefers an axle to a nearer joint" {
  expect snap(sketch("RB CS pedals:B"), :chain, Vector(339.0, 365.0), 45.0) == point('B')
}

test "a fitting snaps only to a hub, a tube or a chain's end, and always does from close by" {
  var rng = random.new(1)
  for round in 0..600 {
    drawing = variation(edit rng, Challenge.all[round % 3])
    for joint in joint_points(drawing) {
      at = Vector.at(joint) + Vector(30.0 * rng.float(), 0.0).rotated(7.0 * rng.float())
      for kind in Kind.all.filter(it => not it.is_stroke) {
        match snap(drawing, kind, at, 20.0) {
          some(spot) => { expect distance_to_a_hold(drawing, Vector.at(spot)) <= 13.0 }
          none => { expect distance_to_a_hold(drawing, at) > 20.0 }
        }
      }
    }
  }
}

fn distance_to_a_hold(drawing: Drawing, at: Vector) -> F64 {
  var least = min(
    at.distance(Vector.at(drawing.challenge.rear_hub())),
    at.distance(Vector.at(drawing.challenge.front_hub())),
  )
  for part in drawing.parts {
    (from, to) = (Vector.at(part.from), Vector.at(part.to))
    if part.kind == :tube {
      least = min(least, at.distance(at.nearest_on_line(from, to)))
    }

    if part.kind == :chain { least = min(least, min(at.distance(from), at.distance(to))) }
  }

  least
}

test "the eraser tells a chain from the tube between its strands, and pedals from both" {
  drawing = sketch("{diamond} {fittings}")
  expect part_at(drawing, Vector(300.0, 360.0), 20.0) == 0
  expect part_at(drawing, Vector(300.0, 379.0), 20.0) == 9
  expect part_at(drawing, Vector(380.0, 370.0), 20.0) == 7
  expect part_at(drawing, Vector(50.0, 50.0), 20.0) is none
}

test "the eraser takes a hinge off the pedals, and leaves them" {
  drawing = sketch("RB pedals:B hinge:B", :folding)
  expect part_at(drawing, Vector.at(point('B')), 20.0) == 2
  expect part_at(drawing, Vector.at(point('B')) + Vector(26.0, 26.0), 20.0) == 1
}

test "each fitting on a crowded joint can be erased, even by the keyboard's steps of 10" (
  order: List<Kind>,
  x: u8,
  y: u8,
) {
  kinds = Set.of(order + Kind.all).keys().filter(kind => not kind.is_stroke)
  crowd = kinds.map(kind => "{kind.name}:B").join(" ")
  drawing = sketch("{crowd} {diamond} chain:BR", :folding)
  corner = Vector.at(point('B')) - Vector(F64(30 + x % 10), F64(30 + y % 10))
  reached = List.filled_by(64, step => {
    part_at(drawing, corner + Vector(F64(step % 8), F64(step / 8)) * 10.0, 20.0)
  })

  for index in 0..kinds.size { expect reached.has(index) }
}
