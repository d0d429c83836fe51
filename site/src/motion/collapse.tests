import ../rules/assembly { assemble }
import ../rules/part { Point, fitting }
import ../rules/sketch { diamond, fittings, point, sketch }

// How far the point with this letter has fallen by the end.
fn drop_of(letter: u8, words: Str, weak_tubes: [Int] = []) -> F64 {
  assembly = assemble(sketch(words))
  joint = assembly.points.find(point(letter)) else panic("the sketch has no such point")
  Collapse(assembly, weak_tubes).positions(9.0)[joint].y - F64(point(letter).y)
}

test "a frame with no down tube sags until its pedals are on the ground" {
  expect drop_of('B', "RB RS BS SH HF {fittings}", weak_tubes: [3]).is_near(82.0, 1.0)
}

test "a loose saddle falls to the ground, and the frame under it stays put" {
  expect drop_of('P', "{diamond} saddle:P") == 332.0
  expect drop_of('S', "{diamond} saddle:P") == 0.0
}

test "a fork that's joined to nothing topples, and its wheel stays on the ground" {
  expect drop_of('H', "HF") > 280.0
  expect drop_of('F', "HF").abs() < 1.0
}

test "two tubes that cross under a hinge fall apart, and the hinge goes with the first" {
  var drawing = sketch("RH SF", :folding)
  drawing.add(fitting(:hinge, Point(405, 249)))
  end = Collapse(assemble(drawing), []).positions(9.0).list()
  (rear, head, seat, hinge) = (end[rear_hub], end[2], end[3], end[4])
  expect head.y > 440.0 and seat.y > 440.0
  expect hinge.distance(hinge.nearest_on_line(rear, head)) < 2.0
}
