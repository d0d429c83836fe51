// What the player means by pointing at a place on the sheet. `slack` is how far off they may be.
import ../rules/assembly { joint_points }
import ../rules/drawing { Drawing }
import ../rules/geometry { is_partway_along }
import ../rules/part { Kind, Part, Point }
import ./vector { Vector }

// Where a part of this kind would join the drawing, if anything is near enough.
pub fn snap(drawing: Drawing, kind: Kind, at: Vector, slack: F64) -> Point? {
  if kind == :chain and nearest(axles(drawing), at, slack * 2.2) is some(axle) { return axle }

  // A fitting is larger than the end of a tube, so it's aimed less exactly.
  range = if kind.is_stroke { slack } else { slack * 1.6 }
  joints = joint_points(drawing).filter(joint => kind.is_stroke or can_hold_fitting(drawing, joint))
  if nearest(joints, at, range) is some(joint) { return joint }

  tubes = drawing.parts.filter(part => part.kind == :tube)
  nearest(tubes.map(tube => nearest_on(tube, at).nearest_point()), at, range * 0.8)
}

// The index of the part that the eraser would take.
pub fn part_at(drawing: Drawing, at: Vector, slack: F64) -> Int? {
  index = try drawing.parts.find_min_by(part => gap(part, at))
  if gap(drawing.parts[index], at) <= slack { index } else { none }
}

// A stroke may be drawn to a fitting in mid-air, but another fitting would gain nothing there.
fn can_hold_fitting(drawing: Drawing, joint: Point) -> Bool {
  joint == drawing.challenge.rear_hub()
    or joint == drawing.challenge.front_hub()
    or drawing.parts.any(part => part.kind.is_stroke and (joint == part.from or joint == part.to))
    or drawing.parts.any(part => part.kind == :tube and is_partway_along(part, joint))
}

fn axles(drawing: Drawing) -> List<Point> {
  pedals = drawing.parts.filter(part => part.kind == :pedals).map(part => part.from)
  pedals + [drawing.challenge.rear_hub(), drawing.challenge.front_hub()]
}

fn nearest(points: [Point], at: Vector, range: F64) -> Point? {
  best = try points.min_by(point => Vector.at(point).distance(at))
  if Vector.at(best).distance(at) <= range { best } else { none }
}

fn nearest_on(part: Part, at: Vector) -> Vector {
  at.nearest_on_line(Vector.at(part.from), Vector.at(part.to))
}

// About how far it is to a part's ink. A chain's two strands often have a tube between them.
fn gap(part: Part, at: Vector) -> F64 {
  center = nearest_on(part, at)
  match part.kind {
    :tube => center.distance(at)
    :chain => (center.distance(at) - 18.0).abs()
    :saddle => (center - Vector(0.0, 12.0)).distance(at) - 22.0
    :handlebars => (center - Vector(0.0, 21.0)).distance(at) - 22.0
    :pedals => center.distance(at) - 22.0
    // A hinge is small and drawn on top, so it beats any other fitting, but only close up.
    :hinge => 2.0 * (center.distance(at) - 17.0)
  }
}
