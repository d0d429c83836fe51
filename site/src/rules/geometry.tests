import ../motion/vector { Vector }
import ./part { tube }

test "a point lies along a tube at any slant just if it's within 13 of it, between its ends" (
  from: Point,
  to: Point,
  share: u8,
  x: u8,
  y: u8,
) {
  if from == to { return }
  (start, end) = (Vector.at(from), Vector.at(to))
  point = (
    start.toward(end, F64(share) / 255.0) + Vector(F64(x % 41) - 20.0, F64(y % 41) - 20.0)
  ).nearest_point()
  nearest = Vector.at(point).nearest_on_line(start, end)
  is_between = nearest.distance(start) > 1e-6 and nearest.distance(end) > 1e-6
  expect is_partway_along(tube(from, to), point)
    == (is_between and nearest.distance(Vector.at(point)) < 13.0 + 1e-9)
}

test "the nearest point of a tube is rounded to the nearest whole one" (line: Part, at: Point) {
  near = nearest_on(line, at)
  expect is_on(line, near) and near == nearest_on(tube(line.to, line.from), at)
  for share in 0..=20 {
    x = F64(line.from.x) + F64((line.to.x - line.from.x) * share) / 20.0
    y = F64(line.from.y) + F64((line.to.y - line.from.y) * share) / 20.0
    expect F64(near.squared_distance(at)).sqrt() <= (x - F64(at.x)).hypot(y - F64(at.y)) + 0.71
  }
}
