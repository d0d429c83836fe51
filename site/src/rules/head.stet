// Finds the head, which is where the fork swivels in the frame. The player never labels it, so a
// bike may have several places that could serve, or none.
import ./bike { Bike, Joint, front_hub, rear_hub }
import ./walk { reach }

// `joints` is one joint, or those at which the frame meets a head tube. `turning` has the joints
// that turn with the front wheel: the fork's, and those of any stem that holds handlebars.
pub data Head { joints: List<Joint>, turning: List<Joint> }

pub fn Head.steers(self, joint: Joint) -> Bool { @joints.has(joint) or @turning.has(joint) }

pub spec fn Head.parts_the_wheels(self, bike: Bike) -> Bool {
  @turning.has(front_hub)
    and not @turning.has(rear_hub)
    and not bike.members.any(
      member => member.kind == :tube
        and member.joints.has(rear_hub)
        and member.joints.has(front_hub)
    )
}

// Every head on which the front wheel could turn freely.
pub fn free_heads(bike: Bike) -> List<Head> {
  claim every head in result { head.parts_the_wheels(bike) }

  var places = List<List<Joint>>()
  for crown in crowns(bike) {
    places.push([crown])
    tubes = head_tubes(bike).filter(tube => tube.has(crown) and meets_frame_twice(bike, tube))
    places.extend(tubes.map(tube => where_frame_meets(bike, tube)))
  }

  places.filter_map(joints => swivel_on(bike, joints))
}

// The tubes that could be a head tube, since they carry no saddle, pedals or rear wheel.
pub fn head_tubes(bike: Bike) -> List<List<Joint>> {
  saddles = bike.attached(:saddle).map(saddle => bike.joint_of(saddle))
  loads = saddles + bike.joints_with(:pedals) + [rear_hub]
  tubes = bike.links(:tube).map(tube => tube.filter(joint => joint != front_hub))
  tubes.filter(tube => {
    behind = reach(bike.spans(), [rear_hub], stops: tube)
    not loads.any(joint => tube.has(joint)) and saddles.all(joint => behind.has(joint))
  })
}

// A crown is a joint on the fork that every run of tubes between the wheels has to pass through.
fn crowns(bike: Bike) -> List<Joint> {
  tubes = bike.links(:tube)
  junctions = tubes.flatten().filter(joint => joint != front_hub and not is_bend(bike, joint))
  fork = reach(tubes, [front_hub], stops: junctions)
    .filter(joint => joint != front_hub and joint != rear_hub)
  fork.filter(joint => not reach(bike.spans(), [front_hub], stops: [joint]).has(rear_hub))
}

// A fork may be drawn in several pieces. It carries on wherever just two tubes end, as far as the
// handlebars. If it went past those, a top tube with no down tube would pass for a piece of it.
fn is_bend(bike: Bike, joint: Joint) -> Bool {
  tubes = bike.members.filter(member => member.kind == :tube and member.joints.has(joint))
  joint != rear_hub
    and not bike.joints_with(:handlebars).has(joint)
    and tubes.size == 2
    and tubes.all(tube => tube.ends_at(joint))
}

fn meets_frame_twice(bike: Bike, head_tube: [Joint]) -> Bool {
  frame = frame_behind(bike, head_tube).filter(joint => not head_tube.has(joint))
  frame_tubes = bike.members.filter(
    member => member.kind == :tube and member.joints.any(joint => frame.has(joint))
  )
  head_tube.count(joint => frame_tubes.any(tube => tube.ends_at(joint))) >= 2
}

// The rest of a head tube may be the fork itself, and so has to be free to turn.
fn where_frame_meets(bike: Bike, head_tube: [Joint]) -> List<Joint> {
  frame = frame_behind(bike, head_tube)
  head_tube.filter(joint => frame.has(joint))
}

fn swivel_on(bike: Bike, joints: [Joint]) -> Head? {
  claim if result is some(head) { head.parts_the_wheels(bike) }

  // A hub can't be the head.
  if joints.has(rear_hub) or joints.has(front_hub) { return none }

  frame = frame_behind(bike, joints)
  if frame.has(front_hub) { return none }

  tubes = bike.links(:tube)
  attached = reach(tubes, [front_hub])
  stems =
    bike.joints_with(:handlebars).filter(joint => attached.has(joint) and not frame.has(joint))
  turning = reach(tubes, stems + [front_hub], stops: joints)
    .filter(joint => not joints.has(joint) and not frame.has(joint))
  Head { joints, turning }
}

fn frame_behind(bike: Bike, head: [Joint]) -> List<Joint> {
  reach(bike.links(:tube), [rear_hub], stops: head)
}
