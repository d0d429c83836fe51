// Which tubes lock each other in place, if every tube is stiff and every joint is a pivot.
import ./bike { Joint }

// Tubes that can only move as one, by their indexes in the drawing, and the joints that they hold.
pub data Truss { tubes: List<Int>, joints: List<Joint> }

// Merges trusses for as long as two of them meet twice, or three of them make a triangle.
pub fn lock_together(take pieces: List<Truss>) -> List<Truss> {
  var trusses = pieces
  while find_locked_pair(trusses) is some((first, second)) {
    other = trusses.remove(second)
    edit truss = trusses[first]
    truss.tubes.extend(other.tubes)
    truss.joints.append(other.joints.filter(joint => not truss.joints.has(joint)))
  }

  trusses
}

// Merging two sides of a triangle is enough, since the third side then meets them twice.
fn find_locked_pair(trusses: [Truss]) -> (Int, Int)? {
  for second in 0..trusses.size {
    for first in 0..second {
      if are_locked(trusses[first], trusses[second], trusses) { return (first, second) }
    }
  }

  none
}

fn are_locked(a: Truss, b: Truss, trusses: [Truss]) -> Bool {
  match a.joints.filter(joint => b.joints.has(joint)) {
    [] => false
    [pivot] =>
      trusses.any(brace => meet_away_from(pivot, brace, a) and meet_away_from(pivot, brace, b))
    else => true
  }
}

fn meet_away_from(pivot: Joint, a: Truss, b: Truss) -> Bool {
  a.joints.any(joint => joint != pivot and b.joints.has(joint))
}
