// Which tubes lock each other in place, if every tube is stiff and every joint is a pivot.
import ./bike { Joint }

// Tubes that can only move as one, by their indexes in the drawing, and the joints that they hold.
pub data Truss { tubes: List<Int>, joints: List<Joint> }

// Whether a frame could be built of these stiff bodies, each of them free to pivot on the others.
// Then every piece is inside one body, no two bodies meet twice, and no three make a triangle.
pub spec fn could_split(pieces: [List<Joint>], bodies: [List<Joint>]) -> Bool {
  (every piece in pieces { is_inside_one(piece, bodies) }) and are_all_free(bodies)
}

spec fn is_inside_one(piece: [Joint], bodies: [List<Joint>]) -> Bool {
  any body in bodies { is_inside(piece, body) }
}

spec fn is_inside(piece: [Joint], body: [Joint]) -> Bool {
  every joint in piece { body.has(joint) }
}

spec fn are_all_free(bodies: [List<Joint>]) -> Bool {
  every a in bodies {
    every b in bodies { a == b or not cannot_pivot(a, b, bodies) }
  }
}

spec fn meet_twice(a: [Joint], b: [Joint]) -> Bool {
  any one in a {
    any other in a { one != other and b.has(one) and b.has(other) }
  }
}

spec fn make_triangle(a: [Joint], b: [Joint], c: [Joint]) -> Bool {
  any ab in a {
    any bc in b {
      any ca in c {
        b.has(ab) and c.has(bc) and a.has(ca) and ab != bc and bc != ca and ca != ab
      }
    }
  }
}

pub spec fn joints_of(trusses: [Truss]) -> [List<Joint>] { trusses.map(truss => truss.joints) }

// Merges trusses for as long as two of them meet twice, or three of them make a triangle.
pub fn lock_together(take pieces: List<Truss>) -> List<Truss> {
  // What it leaves apart could pivot, and what it merges couldn't, however the frame was split.
  claim could_split(joints_of(pieces), joints_of(result))
  claim every bodies: List<List<Joint>> {
    if could_split(joints_of(pieces), bodies) { could_split(joints_of(result), bodies) }
  }

  var trusses = pieces
  while find_locked_pair(trusses) is some((first, second)) {
    invariant every piece in joints_of(old pieces) { is_inside_one(piece, joints_of(trusses)) }

    // A merge never rules out a way to split the frame, so no way is finer than the last.
    invariant every bodies: List<List<Joint>> {
      if could_split(joints_of(old pieces), bodies) { could_split(joints_of(trusses), bodies) }
    }

    merge(edit trusses, first, second)
  }

  trusses
}

fn merge(edit trusses: List<Truss>, first: Int, second: Int) {
  proved require 0 <= first < second < trusses.size
  proved require cannot_pivot(trusses[first].joints, trusses[second].joints, joints_of(trusses))
  claim every piece in joints_of(old trusses) { is_inside_one(piece, joints_of(trusses)) }
  claim every bodies: List<List<Joint>> {
    if could_split(joints_of(old trusses), bodies) { could_split(joints_of(trusses), bodies) }
  }

  other = trusses.remove(second)
  edit truss = trusses[first]
  truss.tubes.extend(other.tubes)
  truss.joints.append(other.joints.filter(joint => not truss.joints.has(joint)))
}

spec fn cannot_pivot(a: [Joint], b: [Joint], bodies: [List<Joint>]) -> Bool {
  meet_twice(a, b) or any c in bodies { make_triangle(a, b, c) }
}

// Merging two sides of a triangle is enough, since the third side then meets them twice.
fn find_locked_pair(trusses: [Truss]) -> (Int, Int)? {
  claim if result is some((first, second)) {
    0 <= first < second < trusses.size
      and cannot_pivot(trusses[first].joints, trusses[second].joints, joints_of(trusses))
  } else {
    are_all_free(joints_of(trusses))
  }

  spec bodies = joints_of(trusses)
  for second in 0..trusses.size {
    invariant are_free_of_earlier(bodies, second)

    for first in 0..second {
      invariant every earlier in 0..first {
        not cannot_pivot(bodies[earlier], bodies[second], bodies)
      }

      if are_locked(trusses[first], trusses[second], trusses) { return (first, second) }
    }
  }

  none
}

spec fn are_free_of_earlier(bodies: [List<Joint>], count: Int) -> Bool {
  every second in 0..min(count, bodies.size) {
    every first in 0..second { not cannot_pivot(bodies[first], bodies[second], bodies) }
  }
}

fn are_locked(a: Truss, b: Truss, trusses: [Truss]) -> Bool {
  claim result == cannot_pivot(a.joints, b.joints, joints_of(trusses))

  pivot = a.joints.first_where(joint => b.joints.has(joint)) else return false
  meet_away_from(pivot, a, b)
    or trusses.any(brace => meet_away_from(pivot, brace, a) and meet_away_from(pivot, brace, b))
}

fn meet_away_from(pivot: Joint, a: Truss, b: Truss) -> Bool {
  a.joints.any(joint => joint != pivot and b.joints.has(joint))
}
