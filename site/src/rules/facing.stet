// Which way a drawing faces. The checks, the ride and the mechanic only know bikes that face right,
// so they're given the mirror image of one that faces left, and the views mirror what comes back.
import ./assembly { assemble }
import ./bike { Bike, front_hub, rear_hub }
import ./drawing { Drawing }
import ./rulebook { has_nothing_loose, meets_every_rule, rig_of }
import ./verdict { Grade, grade }

pub type Facing = right | left

// Takes a drawing from the sheet to the way round that the checks see it, or back again.
pub fn Facing.turn(self, drawing: Drawing) -> Drawing {
  claim result.challenge == drawing.challenge

  if self == :left { drawing.mirrored() } else { drawing }
}

pub spec fn passes_facing(drawing: Drawing, facing: Facing) -> Bool {
  meets_every_rule(assemble(facing.turn(drawing)).bike)
}

// Whether it meets every rule but the fold's.
pub spec fn rides_facing(drawing: Drawing, facing: Facing) -> Bool {
  bike = assemble(facing.turn(drawing)).bike
  has_nothing_loose(bike) and rig_of(bike).rides()
}

pub fn facing_of(drawing: Drawing) -> Facing {
  claim passes_facing(drawing, result)
    == (passes_facing(drawing, :right) or passes_facing(drawing, :left))
  claim rides_facing(drawing, result)
    == (rides_facing(drawing, :right) or rides_facing(drawing, :left))

  (as_drawn, mirrored) = (assemble(drawing).bike, assemble(drawing.mirrored()).bike)
  if credit(mirrored) > credit(as_drawn) { :left } else { :right }
}

// How well a bike suits facing right. The first thing that differs decides.
fn credit(bike: Bike) -> (Int, Int, Int) {
  on_rear_hub = bike.members.count(member => member.kind.is_stroke and member.joints.has(rear_hub))
  (Int(grade(bike)), on_rear_hub, -tubes_to_handlebars(bike))
}

// The tubes on the shortest run from the front hub. With no run, it's more than the box holds.
fn tubes_to_handlebars(bike: Bike) -> Int {
  (tubes, handlebars) = (bike.links(:tube), bike.joints_with(:handlebars))
  most = bike.challenge.allowance(:tube)
  var reached = Set.of([front_hub])
  for count in 0..=most {
    if handlebars.any(joint => reached.has(joint)) { return count }
    next = tubes.filter(tube => tube.any(joint => reached.has(joint)))
    for joint in next.flatten() { reached.add(joint) }
  }

  most + 1
}

// If a drawing faces left, its mirror image faces right. They only both face right on a tie.
pub proof fn mirror_image_faces_right(drawing: Drawing) {
  claim if facing_of(drawing) returns facing and facing_of(drawing.mirrored()) returns other {
    facing == :right or other == :right
  }

  drawing.mirrors_back()
}
