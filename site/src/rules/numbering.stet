// The order in which assembly.stet numbers a drawing's joints, and lists them along a tube. It's
// for that file's claims, from which hinges.stet shows that a hinge changes neither. None of it is
// run.
import ./bike { Joint }
import ./drawing { Drawing }
import ./geometry { offsets }
import ./part { Part, Point }

pub spec fn joining_in_order(drawing: Drawing) -> List<Point> {
  hubs = [drawing.challenge.rear_hub(), drawing.challenge.front_hub()]
  ends_in_order(hubs, drawing.parts.filter(part => part.kind != :hinge))
}

pub spec fn points_in_order(drawing: Drawing) -> List<Point> {
  opaque
  ends_in_order(joining_in_order(drawing), drawing.parts.filter(part => part.kind == :hinge))
}

// Each point is listed where it first comes up.
pub spec fn ends_in_order(first: [Point], parts: [Part]) -> List<Point> {
  part = parts.last() else return first
  with_point(with_point(ends_in_order(first, parts[..parts.size - 1]), part.from), part.to)
}

spec fn with_point(points: [Point], point: Point) -> List<Point> {
  if points.has(point) { points } else { points + [point] }
}

// The order of the joints along a tube.
pub spec fn comes_first(tube: Part, points: [Point], one: Joint, other: Joint) -> Bool {
  points.get(one) is some(near)
    and points.get(other) is some(far)
    and (offsets(tube, near), one) < (offsets(tube, far), other)
}
