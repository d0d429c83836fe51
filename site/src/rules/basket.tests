// Particular bikes with baskets come first, and then generated ones. stems.tests has more.
import random { Rng }
import ./assembly { Assembly, assemble }
import ./bike { Bike, Joint, front_hub, rear_hub }
import ./bikes { basket, bicycle, frontless, linked, longer_frame, tandem, unchained }
import ./challenge { Challenge }
import ./drawing { Drawing }
import ./facing { facing_of }
import ./fault { Check }
import ./judging { goes_straight, report_on, rides }
import ./link { encode }
import ./part { fitting, tube }
import ./sketch { halfway }
import ./swivel { Head }
import ./variations { anywhere, variation }
import ./verdict { inspect }
import ./walk { reach }

// The bicycle with its fork, head tube and stem drawn as three tubes.
const drawn_apart = bicycle.replace(
  "_tube-580-350-514-130",
  "_tube-580-350-538-210_tube-538-210-526-170_tube-526-170-514-130",
)

// Baskets that turn with the fork.

test "a bike with a basket rides, either way round" {
  code = each(
    "{bicycle}{basket}",
    "{drawn_apart}{basket}",
    "{tandem}_tube-609-135-735-205_tube-735-205-675-355",
  )
  mirrored = linked(code).mirrored()
  expect report_on(code) == rides and report_on(encode(mirrored)) == rides
  expect facing_of(linked(code)) == :right and facing_of(mirrored) == :left
}

test "a basket rides on a head tube, and on a single joint that holds no load" {
  own_tube = "{frontless}_tube-311-182-526-170_tube-368-372-538-210_tube-580-350-514-130"
  separate = "{frontless}_tube-311-182-526-170_tube-368-372-538-210_tube-580-350-538-210"
    + "_tube-538-210-526-170_tube-526-170-514-130"
  single_joint = "{frontless}_tube-311-182-526-170_tube-368-372-526-170_tube-580-350-526-170"
    + "_tube-526-170-514-130"
  expect report_on("{each(own_tube, separate, single_joint)}{basket}") == rides
  expect report_on("{separate}_tube-514-130-640-200_tube-640-200-559-280") == rides
}

test "a bike with a basket and no chain fails only its drive" {
  expect report_on("{unchained}{basket}")
    == ["undriven: pedals, missing chain", "passed: frame, steering"]
}

test "the fork's own tube is a stem for a basket, wherever the handlebars are" {
  bare = bicycle.replace("_handlebars-514-130", "") + basket
  expect report_on("{bare}_handlebars-{each("520-150", "526-170", "565-300")}") == rides
  expect report_on(bare) == ["no_handlebars: missing handlebars", "passed: frame, drive"]
}

test "the fork's own tube is a stem above the head, so a brace from there isn't a second place" {
  braced = bicycle.replace("handlebars-514-130", "handlebars-570-110")
    + "_tube-514-130-570-110_tube-570-110-640-200_tube-640-200-580-350"
  expect report_on("{braced}_tube-526-170-570-110") == rides
  expect report_on("{braced}_tube-532-190-570-110").has(goes_straight("tube 6, tube 9")[0])
}

// Tubes that lock it.

test "a basket that's tied to the top tube locks the fork" {
  expect report_on("{bicycle}{basket}_tube-640-200-420-176")
    == ["fork_locked: tube 6, tube 8, front wheel", "passed: frame, drive"]
}

test "struts lock the fork if they start on the head tube, or hold the handlebars themselves" {
  from_head_tube = bicycle + basket.replace("514-130", each("526-170", "532-190"))
  expect report_on(from_head_tube).any(line => line.starts_with("fork_locked"))
  on_strut = drawn_apart.replace("handlebars-514-130", "handlebars-610-275") + basket
  expect report_on(on_strut).any(line => line.starts_with("fork_locked"))
}

test "a fork isn't taken for a basket on a down tube that carries no pedals" {
  girder = "bicycle_tube-220-350-368-372_tube-220-350-311-182_tube-368-372-296-132_saddle-296-132"
    + "_pedals-220-350_handlebars-514-130_tube-311-182-526-170_tube-368-372-526-170"
    + "_tube-580-350-514-130_tube-368-372-580-350"
  expect report_on(girder) == ["fork_locked: tube 6, tube 7, front wheel", "passed: frame, drive"]
}

test "a saddle on the head tube of a bike with a basket is named for locking its fork" {
  expect report_on(bicycle.replace("saddle-296-132", "saddle-526-170") + basket)
    .has("fork_locked: tube 6, tube 8, saddle, front wheel")
}

test "a real basket locks the fork of a bike that steers at its pedals" {
  steers_at_pedals = "{frontless}_tube-368-372-580-350_tube-368-372-514-130"
  expect report_on(steers_at_pedals) == rides
  expect report_on("{steers_at_pedals}{basket}") == goes_straight("tube 4, tube 7, pedals")
}

test "a real basket locks the fork of a stem that meets its head tube twice" {
  steers_midway = "{longer_frame}_tube-450-300-580-350"
  expect report_on(steers_midway) == rides
  expect report_on("{steers_midway}{basket}") == goes_straight("tube 10, tube 12")

  // With one more brace, the stem's lower tube will do as the head tube.
  expect report_on("{steers_midway}{basket}_tube-311-182-450-300") == rides
}

// From here on, baskets are hung on bikes of every kind, and judged by how the bike does without
// one.

// A variation, whose handlebars may have been raised on one more tube.
pub fn stemmed_variation(edit rng: Rng, challenge: Challenge) -> Drawing {
  var drawing = variation(edit rng, challenge)
  index = drawing.parts.find_last_where(part => part.kind == :handlebars) else return drawing
  if rng.chance(0.3) { return drawing }

  top = anywhere(edit rng)
  drawing.add(tube(drawing.parts[index].from, top)) catch _ { return drawing }
  drawing.erase(index)
  drawing.add(fitting(:handlebars, top)) catch _ {}
  drawing
}

// The drawing with two more tubes, from the handlebars on its stem to its front hub or a point on
// its fork. It's none if there's no such stem, or if they'd touch anything else.
pub fn with_basket(drawing: Drawing, edit rng: Rng) -> Drawing? {
  Assembly { bike, points } = assemble(drawing)
  head = try inspect(bike).head
  top = try top_of_stem(bike, head)
  if not bike.has_wheels_joined() or bike.tubes_at(front_hub).size != 1 { return none }

  next = points[try bike.spans().first_where(span => span.has(front_hub))?.max()]
  hub = points[front_hub]
  foot = if rng.chance(0.5) { hub } else { halfway(hub, next) }
  corner = anywhere(edit rng)
  laden = try Drawing.of(
    drawing.challenge,
    drawing.parts + [tube(points[top], corner), tube(corner, foot)],
  )

  // Only a foot that's off the hub puts a joint on a tube, and that's on the fork.
  built = assemble(laden).bike
  new_joints = built.members.sum(it => it.path.size) - bike.members.sum(it => it.path.size)
  if new_joints == if foot == hub { 4 } else { 5 } { laden } else { none }
}

fn top_of_stem(bike: Bike, head: Head) -> Joint? {
  below = reach(bike.spans(), [front_hub], stops: head.joints)
  bike.joints_with(:handlebars)
    .first_where(joint => head.turning.has(joint) and not below.has(joint))
}

// Its stem is on a single joint that holds no load, or else meets a head tube in just one place.
fn may_have_basket(bare: Drawing) -> Bool {
  bike = assemble(bare).bike
  head = inspect(bike).head else panic("a bike with a stem has a head")
  top = top_of_stem(bike, head) else panic("it was chosen for its stem")
  if head.joints.size > 1 {
    head_tube = bike.links(:tube).filter(tube => head.joints.all(joint => tube.has(joint)))
    return head_tube.flatten().any(foot => hangs_from(bike, top, foot))
  }

  joint = head.joints[0]
  saddles = bike.attached(:saddle).map(saddle => bike.joint_of(saddle))
  not bike.joints_with(:pedals).has(joint)
    and not saddles.any(saddle => saddle == joint or hangs_from(bike, saddle, joint))
}

fn hangs_from(bike: Bike, joint: Joint, foot: Joint) -> Bool {
  not reach(bike.spans(), [rear_hub, front_hub], stops: [foot]).has(joint)
}

fn failed_checks(drawing: Drawing) -> List<Check> {
  verdict = inspect(assemble(drawing).bike)
  Check.all.filter(check => verdict.has_failed(check))
}

// Some bikes that have a stem, each without a basket and with one.
fn cases(challenge: Challenge) -> List<(Drawing, Drawing)> {
  var rng = random.new(1), found = List<(Drawing, Drawing)>()
  for _ in 0..1200 {
    bare = stemmed_variation(edit rng, challenge)
    if with_basket(bare, edit rng) is some(laden) { found.push((bare, laden)) }
  }

  expect found.size >= 100
  found
}

test "on a stem that may have one, a basket changes none of the checks that a bike fails" {
  allowed = cases(each(Challenge.all)).filter(((bare, _)) => may_have_basket(bare))
  changed = allowed.filter(((bare, laden)) => failed_checks(laden) != failed_checks(bare))
  expect allowed.size >= 100 and changed.map(((_, laden)) => encode(laden)) == []
}

test "on any other stem, a basket keeps the bike from steering" {
  barred = cases(each(Challenge.all)).filter(((bare, _)) => not may_have_basket(bare))
  steering = barred.filter(((_, laden)) => not failed_checks(laden).has(:steering))
  expect barred.size >= 5 and steering.map(((_, laden)) => encode(laden)) == []
}

// Partway up the fork's own tube, it would only make a longer head tube, as in README.md's girder.
test "a bike doesn't steer if a basket on its front hub is tied to its rear one" {
  steering = cases(each(Challenge.all))
    .filter(((_, laden)) => laden.parts.last()?.to == laden.challenge.front_hub())
    .map(((_, laden)) => tied_to_rear_hub(laden))
    .filter(tied => not failed_checks(tied).has(:steering))
  expect steering.map(tied => encode(tied)) == []
}

fn tied_to_rear_hub(laden: Drawing) -> Drawing {
  corner = laden.parts[laden.parts.size - 1].from
  Drawing.of(laden.challenge, laden.parts + [tube(corner, laden.challenge.rear_hub())])
    else panic("the box has tubes to spare")
}
