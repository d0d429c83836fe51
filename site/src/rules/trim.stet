// Takes the needless steps out of a repair. The search can leave some in, since it may have passed
// over the shorter repair.
import ./gauge { seems_sound }
import ./geometry { distance }
import ./lists { sublists }
import ./options { options }
import ./step { Step, Workpiece }

// The fewest of these steps that mend the bike.
pub fn trimmed(piece: Workpiece, take steps: List<Step>) -> List<Step> {
  shorter = sublists(steps).filter(kept => kept.size < steps.size)
  working = shorter.filter_map(kept => retaken(piece, kept))
  trimmed(piece, working.min_by(kept => kept.size) else return steps)
}

// These steps, if they mend the bike. One that was left out may have moved a joint or a tube that
// they go to, so each goes to the nearest place that it now can.
fn retaken(start: Workpiece, steps: [Step]) -> List<Step>? {
  var piece = start, taken = List<Step>()
  for wanted in steps {
    alike = options(piece).filter_map(step => (step, try shift(wanted, step)))
    (step, _) = try alike.min_by(it => it.1)
    if not piece.allows(step) { return none }
    piece = piece.after(step)
    taken.push(step)
  }

  if seems_sound(piece) { taken } else { none }
}

// How far apart two steps are, if they differ only in where they go.
fn shift(one: Step, other: Step) -> F64? {
  match (one, other) {
    (:close(from, to), :close(other_from, other_to)) =>
      distance(from, other_from) + distance(to, other_to)
    (:erase(_), _) if one == other => 0.0
    (:add(a), :add(b)) if a.kind == b.kind => min(
      distance(a.from, b.from) + distance(a.to, b.to),
      distance(a.from, b.to) + distance(a.to, b.from),
    )
    (:move(index, end, to), :move(other_index, other_end, other_to))
      if index == other_index and end == other_end => distance(to, other_to)
    else => none
  }
}
