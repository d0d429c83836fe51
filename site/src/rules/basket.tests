// Baskets are hung on bikes of every kind here, and judged by how the bike does without one.
import random { Rng }
import ./assembly { Assembly, assemble }
import ./bike { Joint, front_hub, rear_hub }
import ./challenge { Challenge }
import ./drawing { Drawing }
import ./fault { Check }
import ./link { encode }
import ./part { Point, fitting, tube }
import ./variations { variation }
import ./verdict { inspect }
import ./walk { reach }

fn anywhere(edit rng: Rng) -> Point { Point(rng.below(800), rng.below(460)) }

// A variation, whose handlebars may have been raised on one more tube.
pub fn stemmed_variation(edit rng: Rng, challenge: Challenge) -> Drawing {
  var drawing = variation(edit rng, challenge)
  index = drawing.parts.find_last_where(part => part.kind == :handlebars) else return drawing
  if rng.chance(0.3) { return drawing }

  top = anywhere(edit rng)
  drawing.add(tube(drawing.parts[index].from, top)) catch _ { return drawing }
  drawing.erase(index)
  drawing.add(fitting(:handlebars, top)) catch _ {}
  drawing
}

// The drawing with two more tubes, from the handlebars on its stem to its front hub or a point on
// its fork. It's none if there's no such stem, or if they'd touch anything else.
pub fn with_basket(drawing: Drawing, edit rng: Rng) -> Drawing? {
  Assembly { bike, points } = assemble(drawing)
  head = try inspect(bike).head
  below = reach(bike.spans(), [front_hub], stops: head.joints)
  top = try bike.joints_with(:handlebars)
    .first_where(joint => head.turning.has(joint) and not below.has(joint))
  if not bike.has_wheels_joined() or bike.tubes_at(front_hub).size != 1 { return none }

  next = points[try bike.spans().first_where(span => span.has(front_hub))?.max()]
  hub = points[front_hub]
  foot = if rng.chance(0.5) { hub } else { Point((hub.x + next.x) / 2, (hub.y + next.y) / 2) }
  corner = anywhere(edit rng)
  laden = try Drawing.of(
    drawing.challenge,
    drawing.parts + [tube(points[top], corner), tube(corner, foot)],
  )

  // Only a foot that's off the hub puts a joint on a tube, and that's on the fork.
  built = assemble(laden).bike
  new_joints = built.members.sum(it => it.path.size) - bike.members.sum(it => it.path.size)
  if new_joints == if foot == hub { 4 } else { 5 } { laden } else { none }
}

fn failed_checks(drawing: Drawing) -> List<Check> {
  verdict = inspect(assemble(drawing).bike)
  Check.all.filter(check => verdict.has_failed(check))
}

// Some bikes that have a stem, each without a basket and with one.
fn cases(challenge: Challenge) -> List<(Drawing, Drawing)> {
  var rng = random.new(1), found = List<(Drawing, Drawing)>()
  for _ in 0..1200 {
    bare = stemmed_variation(edit rng, challenge)
    if with_basket(bare, edit rng) is some(laden) { found.push((bare, laden)) }
  }

  expect found.size >= 100
  found
}

test "a basket changes none of the checks that a bike fails" {
  changed = cases(each(Challenge.all))
    .filter(((bare, laden)) => failed_checks(laden) != failed_checks(bare))
  expect changed.map(((_, laden)) => encode(laden)) == []
}

// Partway up the fork's own tube, it would only make a longer head tube, as in README.md's girder.
test "a bike doesn't steer if a basket on its front hub is tied to its rear one" {
  steering = cases(each(Challenge.all))
    .filter(((_, laden)) => laden.parts.last()?.to == laden.challenge.front_hub())
    .map(((_, laden)) => tied_to_rear_hub(laden))
    .filter(tied => not failed_checks(tied).has(:steering))
  expect steering.map(tied => encode(tied)) == []
}

fn tied_to_rear_hub(laden: Drawing) -> Drawing {
  corner = laden.parts[laden.parts.size - 1].from
  Drawing.of(laden.challenge, laden.parts + [tube(corner, laden.challenge.rear_hub())])
    else panic("the box has tubes to spare")
}
