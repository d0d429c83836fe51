// Baskets are hung on bikes of every kind here, and judged by how the bike does without one.
import random { Rng }
import ./assembly { Assembly, assemble }
import ./bike { Bike, Joint, front_hub, rear_hub }
import ./challenge { Challenge }
import ./drawing { Drawing }
import ./fault { Check }
import ./head { Head }
import ./link { encode }
import ./part { fitting, tube }
import ./sketch { halfway }
import ./variations { anywhere, variation }
import ./verdict { inspect }
import ./walk { reach }

// A variation, whose handlebars may have been raised on one more tube.
pub fn stemmed_variation(edit rng: Rng, challenge: Challenge) -> Drawing {
  var drawing = variation(edit rng, challenge)
  index = drawing.parts.find_last_where(part => part.kind == :handlebars) else return drawing
  if rng.chance(0.3) { return drawing }

  top = anywhere(edit rng)
  drawing.add(tube(drawing.parts[index].from, top)) catch _ { return drawing }
  drawing.erase(index)
  drawing.add(fitting(:handlebars, top)) catch _ {}
  drawing
}

// The drawing with two more tubes, from the handlebars on its stem to its front hub or a point on
// its fork. It's none if there's no such stem, or if they'd touch anything else.
pub fn with_basket(drawing: Drawing, edit rng: Rng) -> Drawing? {
  Assembly { bike, points } = assemble(drawing)
  head = try inspect(bike).head
  top = try top_of_stem(bike, head)
  if not bike.has_wheels_joined() or bike.tubes_at(front_hub).size != 1 { return none }

  next = points[try bike.spans().first_where(span => span.has(front_hub))?.max()]
  hub = points[front_hub]
  foot = if rng.chance(0.5) { hub } else { halfway(hub, next) }
  corner = anywhere(edit rng)
  laden = try Drawing.of(
    drawing.challenge,
    drawing.parts + [tube(points[top], corner), tube(corner, foot)],
  )

  // Only a foot that's off the hub puts a joint on a tube, and that's on the fork.
  built = assemble(laden).bike
  new_joints = built.members.sum(it => it.path.size) - bike.members.sum(it => it.path.size)
  if new_joints == if foot == hub { 4 } else { 5 } { laden } else { none }
}

fn top_of_stem(bike: Bike, head: Head) -> Joint? {
  below = reach(bike.spans(), [front_hub], stops: head.joints)
  bike.joints_with(:handlebars)
    .first_where(joint => head.turning.has(joint) and not below.has(joint))
}

// Its stem is on a single joint that holds no load, or else meets a head tube in just one place.
fn may_have_basket(bare: Drawing) -> Bool {
  bike = assemble(bare).bike
  head = inspect(bike).head else panic("a bike with a stem has a head")
  top = top_of_stem(bike, head) else panic("it was chosen for its stem")
  if head.joints.size > 1 {
    head_tube = bike.links(:tube).filter(tube => head.joints.all(joint => tube.has(joint)))
    return head_tube.flatten().any(foot => hangs_from(bike, top, foot))
  }

  joint = head.joints[0]
  saddles = bike.attached(:saddle).map(saddle => bike.joint_of(saddle))
  not bike.joints_with(:pedals).has(joint)
    and not saddles.any(saddle => saddle == joint or hangs_from(bike, saddle, joint))
}

fn hangs_from(bike: Bike, joint: Joint, foot: Joint) -> Bool {
  not reach(bike.spans(), [rear_hub, front_hub], stops: [foot]).has(joint)
}

fn failed_checks(drawing: Drawing) -> List<Check> {
  verdict = inspect(assemble(drawing).bike)
  Check.all.filter(check => verdict.has_failed(check))
}

// Some bikes that have a stem, each without a basket and with one.
fn cases(challenge: Challenge) -> List<(Drawing, Drawing)> {
  var rng = random.new(1), found = List<(Drawing, Drawing)>()
  for _ in 0..1200 {
    bare = stemmed_variation(edit rng, challenge)
    if with_basket(bare, edit rng) is some(laden) { found.push((bare, laden)) }
  }

  expect found.size >= 100
  found
}

test "on a stem that may have one, a basket changes none of the checks that a bike fails" {
  allowed = cases(each(Challenge.all)).filter(((bare, _)) => may_have_basket(bare))
  changed = allowed.filter(((bare, laden)) => failed_checks(laden) != failed_checks(bare))
  expect allowed.size >= 100 and changed.map(((_, laden)) => encode(laden)) == []
}

test "on any other stem, a basket keeps the bike from steering" {
  barred = cases(each(Challenge.all)).filter(((bare, _)) => not may_have_basket(bare))
  steering = barred.filter(((_, laden)) => not failed_checks(laden).has(:steering))
  expect barred.size >= 5 and steering.map(((_, laden)) => encode(laden)) == []
}

// Partway up the fork's own tube, it would only make a longer head tube, as in README.md's girder.
test "a bike doesn't steer if a basket on its front hub is tied to its rear one" {
  steering = cases(each(Challenge.all))
    .filter(((_, laden)) => laden.parts.last()?.to == laden.challenge.front_hub())
    .map(((_, laden)) => tied_to_rear_hub(laden))
    .filter(tied => not failed_checks(tied).has(:steering))
  expect steering.map(tied => encode(tied)) == []
}

fn tied_to_rear_hub(laden: Drawing) -> Drawing {
  corner = laden.parts[laden.parts.size - 1].from
  Drawing.of(laden.challenge, laden.parts + [tube(corner, laden.challenge.rear_hub())])
    else panic("the box has tubes to spare")
}
