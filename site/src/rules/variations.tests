// Bikes that are a few changes away from a sound one, so that many land just either side of a rule.
import random { Rng }
import ./assembly { assemble, joint_points }
import ./challenge { Challenge }
import ./designs { sound_design }
import ./drawing { Drawing }
import ./fault { Flaw }
import ./judging { works_either_way, works_facing_right }
import ./part { Kind, Part, Point, fitting }
import ./sketch { diamond, fittings, sketch }
import ./verdict { inspect }

const sound_sketches: List<Text> = [
  "{diamond} {fittings}",
  "RB RS BS SH BK HK KF {fittings}",
  "RB RS BS SH BH HX XF {fittings}",
  "RB RS BS SP SH BK HK KF HG GX saddle:P pedals:B handlebars:X chain:BR",
  "{diamond} saddle:S pedals:K handlebars:H chain:KF",
  "RB RH BS SH BH HF {fittings}",
]

table extras(challenge: Challenge) -> Str {
  :bicycle => ""
  :folding => "hinge:T hinge:D"
  :tandem  => "saddle:T pedals:M handlebars:T chain:MB"
}

pub fn variation(edit rng: Rng, challenge: Challenge) -> Drawing {
  var drawing = match sound_sketches.get(rng.below(sound_sketches.size + 2)) {
    some(words) => sketch("{words} {extras(challenge)}", challenge)
    none => sound_design(challenge).drawing()
  }

  for _ in 0..=rng.below(5) {
    if rng.chance(0.25) {
      drawing.erase(rng.below(drawing.parts.size))
    } else {
      kind = if rng.chance(0.4) { Kind.tube } else { Kind.all[rng.below(Kind.all.size)] }
      place_somewhere(edit drawing, kind, edit rng)
    }
  }

  var parts = copy drawing.parts
  if rng.chance(0.05) and rng.choice(Kind.all) is some(forgotten) {
    parts.retain(part => part.kind != forgotten)
  }

  rng.shuffle(edit parts)
  Drawing.of(challenge, parts) else panic("parts can be drawn in any order")
}

pub fn place_somewhere(edit drawing: Drawing, kind: Kind, edit rng: Rng) {
  from = somewhere(drawing, edit rng)
  to = if kind.is_stroke { somewhere(drawing, edit rng) } else { from }
  drawing.place(Part { kind, from, to }) catch _ {}
}

pub fn anywhere(edit rng: Rng) -> Point { Point(rng.below(800), rng.below(460)) }

// A joint, a point along a tube, or now and then anywhere at all.
fn somewhere(drawing: Drawing, edit rng: Rng) -> Point {
  if rng.chance(0.1) { return anywhere(edit rng) }
  if rng.chance(0.45) and on_some_tube(drawing, edit rng) is some(point) { return point }
  rng.choice(joint_points(drawing)) else panic("there are always two hubs")
}

fn on_some_tube(drawing: Drawing, edit rng: Rng) -> Point? {
  tube = try rng.choice(drawing.parts.filter(part => part.kind == :tube))
  (near, far, share) = (tube.from, tube.to, rng.below(100))
  Point(near.x + (far.x - near.x) * share / 100, near.y + (far.y - near.y) * share / 100)
}

// A chain ends on one of this bike's two hinges, so a spare in front of that is often in its way.
pub const jackshaft = "{diamond} saddle:S pedals:D handlebars:H chain:DB chain:BR hinge:S hinge:B"

// A folding bike that passes, with the rest of the box's hinges then put anywhere on its tubes.
pub fn with_spare_hinges(edit rng: Rng) -> Drawing {
  var drawing = sketch(jackshaft, :folding)
  while rng.chance(0.9) {
    other = variation(edit rng, :folding)
    if works_facing_right(other) {
      drawing = other
      break
    }
  }

  while drawing.has_spare(:hinge) {
    at = on_some_tube(drawing, edit rng) else panic("a bike that passes has tubes")
    drawing.add(fitting(:hinge, at)) catch :already_drawn {}
  }

  drawing
}

// The same drawing by an unsteady hand, in which a part or two has an end that's a little off.
pub fn shaken(drawing: Drawing, edit rng: Rng) -> Drawing {
  var parts = copy drawing.parts
  for _ in 0..=rng.below(2) {
    edit part = parts[rng.below(parts.size)]
    at = if rng.chance(0.5) { part.from } else { part.to }
    off = Point(
      (at.x + rng.below(61) - 30).clamp(0, 800),
      (at.y + rng.below(61) - 30).clamp(0, 460),
    )
    if part.from == at { part.from = off }
    if part.to == at { part.to = off }
  }

  Drawing.of(drawing.challenge, parts) else drawing
}

pub fn failing_bike(edit rng: Rng) -> Drawing {
  loop {
    var drawing = variation(edit rng, Challenge.all[rng.below(3)])
    if works_either_way(drawing) or rng.chance(0.2) { drawing = shaken(drawing, edit rng) }
    if not works_either_way(drawing) {
      return if rng.chance(0.3) { drawing.mirrored() } else { drawing }
    }
  }
}

test "the variations have every flaw, and plenty have none" {
  var rng = random.new(1), flaws = Set<Flaw>(), sound = 0
  for round in 0..3000 {
    verdict = inspect(assemble(variation(edit rng, Challenge.all[round % 3])).bike)
    for fault in verdict.faults { flaws.add(fault.flaw) }
    if verdict.is_sound() { sound += 1 }
  }

  expect Flaw.all.filter(flaw => not flaws.has(flaw)) == []
  expect sound >= 300
}
