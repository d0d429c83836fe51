// The tool in the player's hand, and the stroke that they're partway through. A stroke is made by
// dragging, or by clicking each of its ends.
import ../motion/aim
import ../motion/vector { Vector }
import ../rules/assembly { joining_points }
import ../rules/geometry { is_partway_along }
import ../rules/part { Kind, Part, Point, sheet_width }
import ./workshop

pub type Tool = draw(Kind) | eraser

// Anything shorter than this is a click with an unsteady hand.
const shortest_stroke = 20.0
const least_slack = 20.0

pub var tool = Tool.draw(:tube)
pub var cursor: Vector? = none
pub var anchor: Point? = none
pub var refusal: Text? = none

// The pointer that's down. Any other finger is ignored until it lifts.
var held_by: Int? = none
var slack = least_slack

// Where the cursor was at the latest press, if that set the anchor.
var stroke_began_at: Vector? = none

pub live snapped: Point? = if @tool is :draw(kind) and @cursor is some(at) {
  aim.snap(workshop.drawing, kind, at, @slack)
} else {
  none
}

pub live doomed: Int? = if @tool == :eraser and @cursor is some(at) {
  aim.part_at(workshop.drawing, at, @slack)
} else {
  none
}

// The part that would be added if the player let go now.
pub live draft = draft_part()

// The joints that a tube would pick up on its way.
pub live passed = joining_points(workshop.drawing)
  .filter(point => @draft is some(part) and part.kind == :tube and is_partway_along(part, point))

fn draft_part() -> Part? {
  :draw(kind) = @tool else return none
  to = @snapped else (try @cursor).nearest_point()
  Part { kind, from: @anchor else to, to }
}

pub fn pick(choice: Tool) {
  cancel()
  @tool = choice
}

pub fn cancel() {
  @anchor = none
  @held_by = none
  @refusal = none
}

pub fn put_down() {
  cancel()
  @cursor = none
}

pub fn leave() {
  if @anchor is none { @cursor = none }
}

pub fn follow(event: PointerEvent) {
  if @held_by is some(id) and id != event.id { return }

  // On a small screen, the slack grows so that it stays large enough for a finger.
  scale = F64(sheet_width) / event.width
  @slack = max(least_slack, 13.0 * scale)
  @cursor = Vector(event.x, event.y) * scale
}

pub fn press(event: PointerEvent) {
  if event.button != 0 or (@held_by is some(id) and id != event.id) { return }
  @held_by = event.id
  follow(event)
  begin()
}

pub fn release(event: PointerEvent) {
  if @held_by != event.id { return }
  follow(event)
  @held_by = none
  is_on_sheet = 0.0 <= event.x <= event.width and 0.0 <= event.y <= event.height
  if is_on_sheet { finish() } else { cancel() }
}

// The arrow keys move the cursor, which starts at the left hub.
pub fn nudge(step: Vector) {
  from = @cursor else Vector.at(workshop.challenge.rear_hub())
  @cursor = Vector.at((from + step).nearest_point())
}

// A click, made from the keyboard.
pub fn tap() {
  nudge(Vector(0.0, 0.0))
  begin()
  finish()
}

fn begin() {
  @refusal = none
  @stroke_began_at = if @anchor is none { @cursor } else { none }
  if @draft is some(part) and part.kind.is_stroke { @anchor = part.from }
}

fn finish() {
  if @doomed is some(index) { return workshop.erase(index) }

  part = @draft else return
  if part.kind.is_stroke and is_only_a_click(part) {
    // A first click leaves the stroke waiting for its other end, and a second there drops it.
    if @stroke_began_at is none { @anchor = none }
    return
  }

  @anchor = none
  workshop.place(part) catch reason {
    @refusal = match reason {
      :none_left => "There are no {part.kind.name}s left in the box. Erase one to use it again."
      :already_drawn => "That's there already."
      :malformed => panic("a stroke with no length is never finished")
    }
  }
}

// Snapping can pull a stroke's ends far apart, though the hand has hardly moved.
fn is_only_a_click(stroke: Part) -> Bool {
  is_short(Vector.at(stroke.from), Vector.at(stroke.to))
    or (@stroke_began_at is some(from) and @cursor is some(to) and is_short(from, to))
}

fn is_short(from: Vector, to: Vector) -> Bool { from.distance(to) < shortest_stroke }
