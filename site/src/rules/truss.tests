fn groups_of(tubes: [List<Joint>]) -> List<List<Int>> {
  pieces = List.filled_by(tubes.size, index => Truss { tubes: [index], joints: tubes[index] })
  lock_together(pieces).map(truss => truss.tubes.sorted())
}

test "a square is four loose tubes until it has a diagonal" {
  expect groups_of([[0, 1], [1, 2], [2, 3], [3, 0]]) == [[0], [1], [2], [3]]
  expect groups_of([[0, 1], [1, 2], [2, 3], [3, 0], [0, 2]]) == [[0, 1, 2, 3, 4]]
}

test "three tubes that meet at one joint are no triangle" {
  expect groups_of([[0, 1], [0, 2], [0, 3]]).size == 3
}

test "two triangles that share a corner can pivot there" {
  expect groups_of([[0, 1], [1, 2], [2, 0], [2, 3], [3, 4], [4, 2]]) == [[0, 1, 2], [3, 4, 5]]
}

test "a triangle's corner may be partway along a tube" {
  expect groups_of([[0, 1, 2], [0, 3, 4], [1, 3]]) == [[0, 1, 2]]
}

test "a tube that passes the same corner twice can still pivot there" {
  expect groups_of([[0, 1, 0], [0, 2]]) == [[0], [1]]
}

// By Laman's theorem, bars hold n joints rigid just if 2n - 3 of them can be picked so that no k
// joints have more than 2k - 3 among them. Here a set of joints is a number, with a bit for each.
fn is_rigid_by_laman(bars: [List<Joint>]) -> Bool {
  var picked = List<u8>()
  for bar in bars {
    picked.push((u8(1) << bar[0]) | (u8(1) << bar[1]))
    is_crowded = List.filled_by(32, set => u8(set)).any(set => {
      picked.count(ends => (ends & set) == ends) > max(0, 2 * Int(set.count_ones()) - 3)
    })

    if is_crowded { picked.pop() }
  }

  picked.size == 2 * Set.of(bars.flatten()).size - 3
}

test "on every frame of up to five joints, the triangles agree with Laman's theorem" {
  pairs: List<List<Joint>> = [
    [0, 1],
    [0, 2],
    [0, 3],
    [0, 4],
    [1, 2],
    [1, 3],
    [1, 4],
    [2, 3],
    [2, 4],
    [3, 4],
  ]
  for chosen in 1..1024 {
    var bars = List<List<Joint>>()
    for bit, pair in pairs {
      if ((chosen >> bit) & 1) == 1 { bars.push(pair) }
    }

    expect (groups_of(bars).size == 1) == is_rigid_by_laman(bars)
  }
}
