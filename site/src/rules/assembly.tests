import ./part { chain, fitting, tube }

fn joints_of(parts: [Part]) -> List<List<Joint>> {
  drawing = Drawing.of(:bicycle, parts) else panic("the parts can't be drawn")
  assemble(drawing).bike.members.map(member => member.joints.list())
}

test "a tube holds the joints along it in order, whichever was drawn first" {
  parts = [
    fitting(:pedals, Point(500, 350)),
    tube(Point(220, 350), Point(580, 350)),
    tube(Point(300, 350), Point(300, 100)),
  ]
  expect joints_of(parts) == [[2], [0, 3, 2, 1], [3, 4]]
}

test "tubes that cross aren't joined" {
  parts = [tube(Point(0, 0), Point(100, 100)), tube(Point(0, 100), Point(100, 0))]
  expect joints_of(parts) == [[2, 3], [4, 5]]
}

test "a fitting or a stroke's end joins the tubes that cross under it" {
  (middle, away) = (Point(50, 50), Point(300, 50))
  crossed = [tube(Point(0, 0), Point(100, 100)), tube(Point(0, 100), Point(100, 0))]
  on_top = each(fitting(:saddle, middle), chain(middle, away), tube(middle, away))
  expect joints_of(crossed + [on_top])[..2] == [[2, 6, 3], [4, 6, 5]]
}

test "a part that touches a tube is joined to it, and one beside it or past its end isn't" {
  bar = tube(Point(100, 100), Point(300, 100))
  expect joints_of([bar, fitting(:saddle, Point(200, 113))])[0] == [2, 4, 3]
  expect joints_of([bar, fitting(:saddle, Point(200, 114))])[0] == [2, 3]
  expect joints_of([bar, fitting(:saddle, Point(330, 100))])[0] == [2, 3]
}

test "a chain holds only its ends" {
  parts = [chain(Point(220, 350), Point(580, 350)), fitting(:pedals, Point(400, 350))]
  expect joints_of(parts) == [[0, 1], [2]]
}

test "joints that are side by side come in one order, whichever end the tube was drawn from" {
  (left, right) = (Point(220, 350), Point(580, 350))
  beside = [fitting(:saddle, Point(each(300, 301), 362)), fitting(:pedals, Point(301, 350))]
  expect joints_of(beside + [tube(left, right)])[2]
    == joints_of(beside + [tube(right, left)])[2].reversed()
}
