// Where a bike's joints are as it folds. Each keeps its height, and no two on a tube get further
// apart along the road, so no tube grows and no wheel sinks.
import ../rules/assembly { Assembly }
import ../rules/bike { pairs_along }
import ../rules/fold { Fold }
import ../rules/part { Point }
import ./vector { Vector }

// What's ahead of the hinges swings round the foremost, and what's behind them swings round the
// hindmost. The stretch between them turns half as far, which brings them nearly into line.
pub fn swung(assembly: Assembly, cut: Fold, angle: F64) -> List<Vector> {
  (points, moving) = (assembly.points, cut.moving())
  (hindmost, foremost) = crease_of(assembly, cut)

  // That stretch starts ahead of the rear half's own joints and latched hinges, so that they stay
  // where they are.
  joined = assembly.bike.links(:tube).flatten()
  var start = hindmost
  for joint, point in points {
    is_still = not moving.has(joint) and (joined.has(joint) or not cut.crease.has(joint))
    if is_still { start = min(max(start, point.x), foremost) }
  }

  List.filled_by(points.size, joint => {
    Point { x, y } = points[joint]
    pivot = if moving.has(joint) { x.clamp(hindmost, foremost) } else { x }
    closed = F64(x.clamp(start, foremost) - start) * (1.0 - (angle / 2.0).cos())
    Vector(F64(pivot) - closed + F64(x - pivot) * angle.cos(), F64(y))
  })
}

// How far along the road the crease starts and ends. A tube that shares its hinge with another
// isn't bent there, so the crease has to reach that tube as well as the hinge.
fn crease_of(assembly: Assembly, cut: Fold) -> (Int, Int) {
  (bike, moving) = (assembly.bike, cut.moving())
  crossings = bike.all(:tube)
    .flat_map(tube => pairs_along(bike.moving_with(tube)))
    .filter(ends => moving.has(ends[0]) != moving.has(ends[1]))
  reaches = (cut.crease.map(hinge => [hinge, hinge].list()) + crossings).map(
    ends => ends.map(joint => Int(assembly.points[joint].x)).sorted()
  )
  hindmost = reaches.map(reach => reach[1]).min() else panic("a bike only folds at a hinge")
  (hindmost, reaches.map(reach => reach[0]).max() else hindmost)
}
