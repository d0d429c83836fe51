// Puts a repair's steps into words. Each part keeps the name that the report gave it.
import ./assembly { assemble }
import ./bike { Bike }
import ./geometry { is_on, nearest_on }
import ./part { Part, Point }
import ./repair { Repair }
import ./step { Step, Workpiece, point_at }
import ./wording { name_of }

pub fn instructions(repair: Repair) -> List<Text> {
  names = names_for(repair)
  List.filled_by(repair.steps.size, index => {
    scene = Scene { piece: repair.stages[index], names }
    scene.sentence(repair.steps[index])
  })
}

// A name for each slot of the workpiece.
fn names_for(repair: Repair) -> List<Text> {
  bike = assemble(repair.facing.turn(repair.drawn)).bike
  var names = List.filled_by(bike.members.size, index => drawn_name(bike, index))
  for index, step in repair.steps {
    :add(part) = step else continue
    is_only_one = repair.steps.count(other => other is :add(it) and it.kind == part.kind) == 1
    kind = part.kind.name
    names.push(if is_only_one { "the new {kind}" } else { "the {kind} from step {index + 1}" })
  }

  names
}

fn drawn_name(bike: Bike, index: Int) -> Text {
  name = name_of(bike, :part(index))
  if name == bike.members[index].kind.name { "the {name}" } else { name }
}

// The bike just before a step is taken.
data Scene { piece: Workpiece, names: [Text] }

fn Scene.sentence(self, step: Step) -> Text {
  match step {
    :close(from, to) => "Close the gap from {@joint(from)} to {@far_side(from, to)}."
    :erase(index) => "Erase {@names[index]}."
    :add(part) if part.kind.is_stroke =>
      "Add a {part.kind.name} from {@joint(part.from)} to {@joint(part.to)}."
    :add(part) => {
      article = if part.kind is :pedals | :handlebars { "" } else { "a " }
      "Add {article}{part.kind.name} at {@place(part.from)}."
    }
    :move(index, end, to) => {
      part = @piece.drawn_part(index) else panic("only a part that's there can be moved")
      "Move {@end_of(index, part, point_at(part, end))} to {@place(to)}."
    }
  }
}

fn Scene.far_side(self, from: Point, to: Point) -> Text {
  if @piece.joints().has(to) { return @joint(to) }
  @first_tube(tube => not is_on(tube, from) and nearest_on(tube, from) == to)
}

fn Scene.place(self, at: Point) -> Text {
  if @piece.joints().has(at) { return @joint(at) }
  "a point partway along {@first_tube(tube => is_on(tube, at))}"
}

fn Scene.first_tube(self, is_wanted: fn(Part) -> Bool) -> Text {
  index =
    @piece.slots.find_where(slot => slot is some(part) and part.kind == :tube and is_wanted(part))
  @names[index else panic("a step only goes to a joint or a tube")]
}

// A joint goes by its hub or its fitting, or else by the strokes that end there.
fn Scene.joint(self, at: Point) -> Text {
  if at == @piece.challenge.rear_hub() { return "the rear hub" }
  if at == @piece.challenge.front_hub() { return "the front hub" }

  var ending = List<(Int, Part)>()
  for index, slot in @piece.slots {
    if slot is some(part) and (part.from == at or part.to == at) { ending.push((index, part)) }
  }

  if ending.first_where(it => not it.1.kind.is_stroke) is some((index, _)) { return @names[index] }
  match ending.sorted_by(it => it.1.kind != :tube) {
    [(index, part)] => @end_of(index, part, at)
    [(one, _), (other, _), ..] => "the joint of {@names[one]} and {@names[other]}"
    [] => panic("some part ends at each joint")
  }
}

fn Scene.end_of(self, index: Int, part: Part, at: Point) -> Text {
  if not part.kind.is_stroke { return @names[index] }
  other = if at == part.from { part.to } else { part.from }
  (ahead, above) = (at.x - other.x, other.y - at.y)
  side = if ahead.abs() >= above.abs() {
    if ahead > 0 { "front" } else { "rear" }
  } else {
    if above > 0 { "top" } else { "bottom" }
  }

  "the {side} end of {@names[index]}"
}
