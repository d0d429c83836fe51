import ../rules/sketch { diamond, fittings, point, sketch }

fn poses_at(ride: Ride, seconds: F64) -> List<Pose> { poses(ride, ride.figure(seconds), seconds) }

test "the rider reaches the saddle, pedals and handlebars wherever they were drawn" {
  pose = poses_at(Ride(sketch("RS SF saddle:Y pedals:F handlebars:S")), 3.0)[0]
  expect pose.hip.distance(Vector.at(point('Y'))) < 40.0
  expect pose.near_foot.distance(Vector.at(point('F'))) < 40.0
  expect pose.hand.distance(Vector.at(point('S'))) < 40.0
}

test "on a tandem with one saddle, only the other rider ends up on the ground" {
  riders = poses_at(Ride(sketch("{diamond} {fittings}", :tandem)), 4.0)
  expect riders.map(pose => pose.hip.y > F64(ground)) == [false, true]
}

test "a stray tube falls off without unseating the rider" {
  expect poses_at(Ride(sketch("{diamond} {fittings} PZ")), 4.0)[0].hip.y < 180.0
}
