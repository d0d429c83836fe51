fn groups_of(tubes: [List<Joint>]) -> List<List<Int>> {
  pieces = List.filled_by(tubes.size, index => Truss { tubes: [index], joints: tubes[index] })
  lock_together(pieces).map(truss => truss.tubes.sorted())
}

test "a square is four loose tubes until it has a diagonal" {
  expect groups_of([[0, 1], [1, 2], [2, 3], [3, 0]]) == [[0], [1], [2], [3]]
  expect groups_of([[0, 1], [1, 2], [2, 3], [3, 0], [0, 2]]) == [[0, 1, 2, 3, 4]]
}

test "three tubes that meet at one joint are no triangle" {
  expect groups_of([[0, 1], [0, 2], [0, 3]]).size == 3
}

test "two triangles that share a corner can pivot there" {
  expect groups_of([[0, 1], [1, 2], [2, 0], [2, 3], [3, 4], [4, 2]]) == [[0, 1, 2], [3, 4, 5]]
}

test "a triangle's corner may be partway along a tube" {
  expect groups_of([[0, 1, 2], [0, 3, 4], [1, 3]]) == [[0, 1, 2]]
}
