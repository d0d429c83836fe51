import ../rules/bikes { linked, tandem }
import ../rules/designs { sound_design }
import ../rules/drawing { Drawing }
import ../rules/part { Point, fitting }
import ../rules/sketch { diamond, fittings, point, sketch }
import ./animation { figure_at }

fn poses_at(ride: Ride, seconds: F64) -> List<Pose> {
  poses(ride, figure_at(ride, seconds), seconds)
}

test "the rider reaches the saddle, pedals and handlebars wherever they were drawn" {
  pose = poses_at(Ride(sketch("RS SF saddle:Y pedals:F handlebars:S")), 3.0)[0]
  expect pose.hip.distance(Vector.at(point('Y'))) < 40.0
  expect pose.near_foot.distance(Vector.at(point('F'))) < 40.0
  expect pose.hand.distance(Vector.at(point('S'))) < 40.0
}

test "on a tandem with one saddle, only the other rider ends up on the ground" {
  riders = poses_at(Ride(sketch("{diamond} {fittings}", :tandem)), 4.0)
  expect riders.map(pose => pose.hip.y > F64(ground)) == [false, true]
}

test "a stray tube falls off without unseating the rider" {
  expect poses_at(Ride(sketch("{diamond} {fittings} PZ")), 4.0)[0].hip.y < 180.0
}

test "a tandem's only saddle goes to the rider whose own it's nearer, or on a tie to the front" {
  unsaddled = tandem.replace("_saddle-406-135", "").replace("_saddle-196-135", "")
  (at, fallen) = each(
    ("196-135", [true, false]),
    ("300-185", [true, false]),
    ("301-185", [false, true]),
    ("406-135", [false, true]),
  )
  drawing = linked("{unsaddled}_saddle-{at}")
  riders = poses_at(Ride(each(drawing, drawing.mirrored())), 4.0)
  expect riders.map(pose => pose.hip.y > F64(ground)) == fallen.list()
}

test "with no front handlebars, the rear rider holds theirs and the front one holds nothing" {
  riders = poses_at(Ride(linked(tandem.replace("_handlebars-609-135", ""))), 3.0)
  expect riders.map(pose => pose.hand.distance(Vector(325.0, 148.0)) < 40.0) == [false, true]
  expect riders[0].hand.y < riders[0].hip.y - 140.0
}

fn is_using(pose: Pose, kind: Kind, at: Vector) -> Bool {
  match kind {
    :saddle => pose.hip.distance(at) < 40.0
    :pedals => pose.near_foot.toward(pose.far_foot, 0.5).distance(at) < 1.0
    else => pose.hand.distance(at) < 40.0
  }
}

test "wherever a tandem's only fitting is, the nearer rider uses it and the other asks" {
  (kind, rear, front) =
    each((Kind.saddle, 196, 406), (Kind.pedals, 268, 478), (Kind.handlebars, 325, 609))
  rest = sound_design(:tandem).parts.filter(part => part.kind != kind)

  // This stops short of the head, where a saddle or pedals would bring the frame down.
  for x in 211..624 {
    drawing = Drawing.of(:tandem, rest + [fitting(kind, Point(x, 185))]) else panic("it's drawable")
    ride = Ride(if x % 2 == 0 { drawing } else { drawing.mirrored() })
    owner = if (x - front).abs() <= (x - rear).abs() { 0 } else { 1 }
    using = poses_at(ride, 2.0).map(pose => is_using(pose, kind, Vector(F64(x), 185.0)))
    expect (x, wanted(ride.flaw()), speaker(ride)) == (x, some(kind), 1 - owner)
    expect (x, using[owner], using[1 - owner]) == (x, true, false)
  }
}
