import random { Rng }
import ./assembly { assemble }
import ./basket { stemmed_variation, with_basket }
import ./challenge { Challenge }
import ./designs { sound_design }
import ./drawing { Drawing }
import ./link { encode }
import ./part { Part, Point }
import ./sketch { Slip, misremembered, sketch }
import ./stems { other_stands, pair_on, stands_with_no_basket }
import ./variations { place_somewhere, variation, with_spare_hinges }
import ./verdict { inspect }

// Returns whether the drawing passes.
fn expect_agreement(drawing: Drawing) -> Bool {
  (code, piece) = (encode(drawing), Workpiece.of(drawing))
  passes = inspect(assemble(drawing).bike).is_sound()
  expect (code, seems_sound(piece), trouble(piece) == 0) == (code, passes, passes)
  passes
}

test "the gauge agrees with the checks on variations of sound bikes" (seed: u32) {
  var rng = random.new(seed)
  for challenge in Challenge.all {
    for _ in 0..10 { _ = expect_agreement(variation(edit rng, challenge)) }
  }
}

test "the gauge agrees with the checks on slips of memory" (
  challenge: Challenge,
  slips: List<Slip>,
) {
  _ = expect_agreement(misremembered(challenge, slips))
}

// Each change is kept only if the bike still passes, so it wanders far along the edge of the rules.
test "the gauge agrees with the checks on ever stranger bikes that pass" (seed: u32) {
  var rng = random.new(seed)
  var drawing = sound_design(Challenge.all[rng.below(3)]).drawing()
  for _ in 0..60 {
    var next = copy drawing
    for _ in 0..rng.below(3) { next.erase(rng.below(next.parts.size)) }
    for _ in 0..rng.below(3) {
      kind = if rng.chance(0.4) { Kind.tube } else { Kind.all[rng.below(Kind.all.size)] }
      place_somewhere(edit next, kind, edit rng)
    }

    if expect_agreement(next) { drawing = next }
  }
}

test "the gauge agrees with the checks on spare hinges, and on a chain near them" (seed: u32) {
  var rng = random.new(seed)
  var drawing = with_spare_hinges(edit rng)
  expect expect_agreement(drawing)
  place_somewhere(edit drawing, :chain, edit rng)
  _ = expect_agreement(drawing)
}

test "the gauge agrees with the checks on baskets, and on more parts near them" (seed: u32) {
  var rng = random.new(seed)
  for round in 0..60 {
    bare = stemmed_variation(edit rng, Challenge.all[round % 3])
    var drawing = with_basket(bare, edit rng) else continue
    for kind in [Kind.tube, :handlebars, :tube, :pedals] {
      if not expect_agreement(drawing) { break }
      place_somewhere(edit drawing, kind, edit rng)
    }
  }
}

test "the gauge agrees with the checks on which stems have a basket" (seed: u32) {
  var rng = random.new(seed)
  for stand in stands_with_no_basket() + other_stands() {
    if pair_on(stand, rng.chance(0.5), edit rng) is some(pair) { _ = expect_agreement(pair.laden) }
  }
}

test "pedals on the front hub don't weigh on the fork's own tube" {
  expect expect_agreement(sketch("RB RS BS SH BK HF saddle:S pedals:F handlebars:H"))
}

test "a mask has room for every joint that the box can make" {
  challenge = each(Challenge.all)
  ends = Kind.all.sum(kind => challenge.allowance(kind) * if kind.is_stroke { 2 } else { 1 })
  expect 2 + ends <= 64
}
