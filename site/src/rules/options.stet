// Lists the steps that the mechanic could take next. A few of them would draw a part twice or leave
// a stroke with no length, which is cheaper to ask of just those that turn out to help.
import ./geometry { is_on, nearest_on }
import ./part { Kind, Part, Point, fitting }
import ./step { End, Step, Workpiece, point_at, widest_gap }

pub fn options(piece: Workpiece) -> List<Step> {
  var steps = gaps(piece)
  for kind in Kind.all { steps.append(additions(piece, kind)) }
  for index in 0..piece.drawn { steps.append(changes_to(piece, index)) }
  steps
}

// Either of two joints could move to the other, and the first that's listed wins such a tie. So the
// one with fewer tubes comes first.
pub fn gaps(piece: Workpiece) -> List<Step> {
  (joints, tubes) = (piece.joints(), piece.tubes())
  joints
    .filter(from => not piece.is_hub(from))
    .sorted_by(from => tubes.count(tube => is_on(tube, from)))
    .flat_map(from => gap_ends(from, joints, tubes).map(to => Step.close(from, to)))
}

fn gap_ends(from: Point, joints: [Point], tubes: [Part]) -> List<Point> {
  own = tubes.filter(tube => is_on(tube, from))
  var ends = joints.filter(to => is_near(from, to) and not own.any(tube => is_on(tube, to)))
  for tube in tubes {
    to = nearest_on(tube, from)
    if is_near(from, to) and not is_on(tube, from) and not ends.has(to) { ends.push(to) }
  }

  ends
}

fn is_near(from: Point, to: Point) -> Bool {
  0 < from.squared_distance(to) <= widest_gap * widest_gap
}

// Each stroke is listed just one way round.
pub fn additions(piece: Workpiece, kind: Kind) -> List<Step> {
  if piece.parts().count(part => part.kind == kind) >= piece.challenge.allowance(kind) { return [] }

  places = piece.places_for(kind)
  if not kind.is_stroke { return places.map(at => Step.add(fitting(kind, at))) }
  places.flat_map(
    from => places
      .filter(to => (from.x, from.y) < (to.x, to.y))
      .map(to => Step.add(Part { kind, from, to }))
  )
}

fn changes_to(piece: Workpiece, index: Int) -> List<Step> {
  part = piece.drawn_part(index) else return []
  places = piece.places_for(part.kind).filter(to => to != part.from and to != part.to)
  ends: List<End> = if part.kind.is_stroke { [:from, :to] } else { [:from] }
  [Step.erase(index)] + ends.flat_map(end => places.map(to => Step.move(index, end, to)))
}
