// What README.md says a step of a repair is, in a form that claims can use. Nothing here is ever
// run.
import ./challenge { Challenge }
import ./geometry { is_on, nearest_on }
import ./part { Kind, Part, Point }
import ./step { End, Step }

// Whether the step is allowed on the parts `before`, and is all that differs in those `after`.
pub spec fn is_step(challenge: Challenge, before: [Part?], step: Step, after: [Part?]) -> Bool {
  match step {
    :close(from, to) => is_gap(challenge, before, from, to)
      and after.size == before.size
      and every index, slot in before { after[index] == slot.map(part => follows(part, from, to)) }
    :erase(index) =>
      before.get(index) is some(some(_)) and after == before.with_item_at(index, none)
    :add(part) => is_place(challenge, before, part.kind, part.from)
      and is_place(challenge, before, part.kind, part.to)
      and after == before + [some(part)]
    :move(index, end, to) => before.get(index) is some(some(part))
      and is_place(challenge, before, part.kind, to)
      and after == before.with_item_at(
        index,
        follows(part, if end == :from { part.from } else { part.to }, to),
      )
  }
}

// Whichever of a part's ends are at `from` go to `to`.
spec fn follows(part: Part, from: Point, to: Point) -> Part {
  ends = [part.from, part.to].map(end => if end == from { to } else { end })
  Part { kind: part.kind, from: ends[0], to: ends[1] }
}

spec fn is_gap(challenge: Challenge, slots: [Part?], from: Point, to: Point) -> Bool {
  tubes = slots.filter_map(slot => slot).filter(part => part.kind == :tube)
  is_joint(challenge, slots, from)
    and not is_hub(challenge, from)
    and from.squared_distance(to) <= 40 * 40
    and ((is_joint(challenge, slots, to)
        and every tube in tubes { not (is_on(tube, from) and is_on(tube, to)) })
      or any tube in tubes { not is_on(tube, from) and to == nearest_on(tube, from) })
}

// Where else a hinge may go is only tested.
spec fn is_place(challenge: Challenge, slots: [Part?], kind: Kind, at: Point) -> Bool {
  kind == :hinge or is_joint(challenge, slots, at)
}

pub spec fn is_joint(challenge: Challenge, slots: [Part?], at: Point) -> Bool {
  is_hub(challenge, at)
    or any slot in slots { slot is some(part) and (part.from == at or part.to == at) }
}

spec fn is_hub(challenge: Challenge, at: Point) -> Bool {
  at == challenge.rear_hub() or at == challenge.front_hub()
}

// Whether a step erases or moves the part that was drawn at this index, or closes a gap at its end.
pub spec fn is_about(step: Step, index: Int, part: Part) -> Bool {
  match step {
    :close(from, _) => from == part.from or from == part.to
    :erase(other) | :move(other, _, _) => other == index
    :add(_) => false
  }
}
