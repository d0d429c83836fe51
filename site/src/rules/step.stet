// The steps that the mechanic may take, and what each does to a bike.
import ./challenge { Challenge }
import ./drawing { Drawing }
import ./geometry { is_on, nearest_on, offsets }
import ./manual { is_joint, is_step }
import ./part { Kind, Part, Point }

pub const widest_gap = 40

pub type End = from | to

// A part is given by its index in the drawing. A fitting moves whole, by either of its ends.
pub type Step =
  | close(from: Point, to: Point)
  | erase(index: Int)
  | add(Part)
  | move(index: Int, end: End, to: Point)

// A bike partway through its repair. The first `drawn` slots are for the drawing's parts, and any
// that were added come after them. An erased part leaves its slot empty, so no index ever changes.
pub data Workpiece { challenge: Challenge, drawn: Int, slots: List<Part?> }

pub fn Workpiece.of(drawing: Drawing) -> Workpiece {
  Workpiece {
    challenge: drawing.challenge,
    drawn: drawing.parts.size,
    slots: drawing.parts.map(part => some(part)),
  }
}

pub fn Workpiece.parts(self) -> List<Part> { @slots.filter_map(slot => slot) }

// Returns none if a player couldn't have drawn it.
pub fn Workpiece.drawing(self) -> Drawing? { Drawing.of(@challenge, @parts()) }

// Only what the player drew is ever erased or moved.
pub fn Workpiece.drawn_part(self, index: Int) -> Part? {
  if 0 <= index < min(@drawn, @slots.size) { @slots[index] } else { none }
}

pub fn Workpiece.after(self, step: Step) -> Workpiece {
  var slots = copy @slots
  match step {
    :close(from, to) => for edit slot in slots { slot = slot.map(part => carried(part, from, to)) }
    :erase(index) => slots[index] = none
    :add(part) => slots.push(part)
    :move(index, end, to) => slots[index] = @slots[index].map(part => moved(part, end, to))
  }

  Workpiece { challenge: @challenge, drawn: @drawn, slots }
}

fn carried(part: Part, from: Point, to: Point) -> Part {
  Part {
    kind: part.kind,
    from: if part.from == from { to } else { part.from },
    to: if part.to == from { to } else { part.to },
  }
}

pub fn moved(part: Part, end: End, to: Point) -> Part { carried(part, point_at(part, end), to) }

pub fn point_at(part: Part, end: End) -> Point {
  if end == :from { part.from } else { part.to }
}

// Whether this is one of the four kinds of step, and leaves a bike that a player could draw.
pub fn Workpiece.allows(self, step: Step) -> Bool {
  claim if result { is_step(@challenge, @slots, step, @after(step).slots) }

  is_in_reach = match step {
    :close(from, to) => @is_gap(from, to)
    :erase(index) => @drawn_part(index) is not none
    :add(part) => @is_place_for(part.kind, part.from) and @is_place_for(part.kind, part.to)
    :move(index, end, to) => @drawn_part(index) is some(part)
      and to != point_at(part, end)
      and @is_place_for(part.kind, to)
  }

  is_in_reach and @after(step).drawing() is not none
}

fn Workpiece.is_gap(self, from: Point, to: Point) -> Bool {
  (joints, tubes) = (@joints(), @tubes())
  joints.has(from)
    and not @is_hub(from)
    and 0 < from.squared_distance(to) <= widest_gap * widest_gap
    and ((joints.has(to) and not tubes.any(tube => is_on(tube, from) and is_on(tube, to)))
      or tubes.any(tube => not is_on(tube, from) and nearest_on(tube, from) == to))
}

fn Workpiece.is_place_for(self, kind: Kind, at: Point) -> Bool { @places_for(kind).has(at) }

pub fn Workpiece.places_for(self, kind: Kind) -> List<Point> {
  joints = @joints()
  if kind != :hinge { return joints }
  joints + @tubes().flat_map(tube => midpoints(tube, joints))
}

pub fn Workpiece.is_hub(self, point: Point) -> Bool {
  point == @challenge.rear_hub() or point == @challenge.front_hub()
}

// There's a joint at each hub and wherever a part ends.
pub fn Workpiece.joints(self) -> List<Point> {
  claim every point: Point { result.has(point) == is_joint(@challenge, @slots, point) }

  var joints: List<Point> = [@challenge.rear_hub(), @challenge.front_hub()]
  for slot in @slots {
    part = slot else continue
    if not joints.has(part.from) { joints.push(part.from) }
    if not joints.has(part.to) { joints.push(part.to) }
  }

  joints
}

pub fn Workpiece.tubes(self) -> List<Part> { @parts().filter(part => part.kind == :tube) }

fn midpoints(tube: Part, joints: [Point]) -> List<Point> {
  path = joints.filter(joint => is_on(tube, joint)).sorted_by(joint => offsets(tube, joint))
  List.filled_by(
    path.size - 1,
    i => Point((path[i].x + path[i + 1].x) / 2, (path[i].y + path[i + 1].y) / 2),
  )
}
