import ./part { Point, fitting, tube }

test "a tube can't be drawn twice, from either end, or with no length" {
  var drawing = Drawing(:bicycle)
  drawing.place(tube(Point(10, 10), Point(90, 10)))
  expect drawing.place(tube(Point(90, 10), Point(10, 10))) fails :already_drawn
  expect drawing.place(tube(Point(50, 50), Point(50, 50))) fails :malformed
  expect drawing.parts.size == 1
}

test "the box runs out after 24 tubes" {
  var drawing = Drawing(:bicycle)
  for x in 0..24 { drawing.place(tube(Point(x, 0), Point(x, 99))) }
  expect drawing.place(tube(Point(99, 0), Point(99, 99))) fails :none_left
}

test "a third saddle on a tandem moves the nearer of the two" {
  var drawing = Drawing(:tandem)
  for x in [100, 500, 450] { drawing.place(fitting(:saddle, Point(x, 100))) }
  expect drawing.parts.map(part => part.from.x) == [100, 450]
}

test "only a folding bike has hinges" {
  hinge = fitting(:hinge, Point(400, 200))
  expect Drawing.of(:bicycle, [hinge]) is none
  expect Drawing.of(:folding, [hinge]) is not none
}
