import random { Rng }
import ./bikes { front_heavy, left, linked }
import ./challenge { Challenge }
import ./designs { sound_design }
import ./geometry { is_on }
import ./link { encode }
import ./oddities { oddities }
import ./part { Kind, Part, Point }
import ./sketch { diamond, fittings, sketch }
import ./variations { place_somewhere, variation }
import ./verdict { inspect }

// A slow, plain version of the rule, written from README.md's words.
pub fn slow_facing(drawing: Drawing) -> Facing {
  (left_hub, right_hub) = (drawing.challenge.rear_hub(), drawing.challenge.front_hub())
  as_drawn = inspect(assemble(drawing).bike).faults.map(fault => fault.flaw.check)
  mirrored = inspect(assemble(drawing.mirrored()).bike).faults.map(fault => fault.flaw.check)
  for (is_right, is_left) in [
    (as_drawn.is_empty(), mirrored.is_empty()),
    (as_drawn.all(check => check == :fold), mirrored.all(check => check == :fold)),
  ] {
    if is_right != is_left {
      return if is_left { :left } else { :right }
    }
  }

  (on_left, on_right) = (strokes_on(drawing, left_hub), strokes_on(drawing, right_hub))
  if on_left != on_right {
    return if on_right > on_left { :left } else { :right }
  }

  match (shortest_run(drawing, left_hub), shortest_run(drawing, right_hub)) {
    (some(_), none) => :left
    (some(from_left), some(from_right)) if from_left < from_right => :left
    else => :right
  }
}

fn strokes_on(drawing: Drawing, hub: Point) -> Int {
  drawing.parts.count(part => match part.kind {
    :tube => is_on(part, hub)
    :chain => part.from == hub or part.to == hub
    else => false
  })
}

fn shortest_run(drawing: Drawing, hub: Point) -> Int? {
  ends = drawing.parts.filter(part => part.kind != :hinge).flat_map(part => [part.from, part.to])
  joints = ends + [drawing.challenge.rear_hub(), drawing.challenge.front_hub()]
  var runs = Map.of([hub], at => (at, 0))
  for _ in drawing.parts {
    for tube in drawing.parts.filter(part => part.kind == :tube) {
      along = joints.filter(joint => is_on(tube, joint))
      nearest = along.filter_map(joint => runs.get(joint)).min() else continue
      for joint in along {
        runs[joint] = min(runs.get(joint) else nearest + 1, nearest + 1)
      }
    }
  }

  drawing.parts.filter(part => part.kind == :handlebars).filter_map(it => runs.get(it.from)).min()
}

// The way that a drawing faces, and then the way that its mirror image does.
fn facings(drawing: Drawing) -> (Facing, Facing) {
  (facing_of(drawing), facing_of(drawing.mirrored()))
}

const rightward = (Facing.right, Facing.left)
const leftward = (Facing.left, Facing.right)
const level = (Facing.right, Facing.right)

test "each sound design faces right, and its mirror image faces left" {
  expect facings(sound_design(each(Challenge.all)).drawing()) == rightward
  expect sound_design(:bicycle).drawing().mirrored() == linked(left)
}

test "a bike faces the way that passes, though it has more on its front hub" {
  expect facings(linked(front_heavy)) == rightward
}

test "a folding bike faces the way that fails only the fold, though it has more on its front hub" {
  unhinged = "folding_tube-225-388-520-160_tube-575-388-505-112_saddle-420-237_pedals-575-388"
    + "_handlebars-505-112_tube-575-388-660-260"
  expect facings(linked(unhinged)) == rightward
}

test "a bike that rides both ways faces the way that folds" {
  either_way = "RS SF FX saddle:S pedals:F handlebars:S"
  expect facings(sketch(either_way, :folding)) == leftward
  expect facings(sketch("{either_way} hinge:Y", :folding)) == rightward
}

test "a bike that fails has its rear wheel where there are more tubes and chains" {
  expect facings(sketch(each("FH", "chain:FZ", "RH FH chain:FB handlebars:H"))) == leftward
  expect facings(sketch("RS RB FH handlebars:S")) == rightward
  expect facings(sketch("RS FH saddle:F pedals:F hinge:F", :folding)) == level
}

test "a tube that runs on past a hub is on it" {
  expect facings(linked("bicycle_tube-580-200-580-400")) == leftward
}

test "with as much on each hub, the front wheel has the shorter run to any handlebars" {
  expect facings(sketch("RS SH HF handlebars:S")) == leftward
  expect facings(sketch("RS ST TH HF handlebars:T handlebars:H", :tandem)) == rightward
  expect facings(sketch("handlebars:R")) == leftward
  expect facings(sketch("RS SH HF handlebars:T")) == level
}

test "no run counts as longer than any run" {
  expect facings(sketch("RB BS SP PZ FH handlebars:Z")) == leftward
  expect facings(sketch("RS FH handlebars:Z")) == level
}

test "bare wheels, a tube between them and the gallery's bikes face right" {
  expect facings(linked(each("bicycle", "bicycle_tube-220-350-580-350"))) == level
  expect oddities().all(oddity => facing_of(oddity.drawing) == :right)
}

test "a stray tube turns README.md's odd bike round" {
  expect facings(linked("{front_heavy}_tube-100-100-200-60")) == leftward
}

test "a variation of a sound bike faces as the plain rule says" (challenge: Challenge, seed: u32) {
  var rng = random.new(seed)
  for _ in 0..10 { expect_the_plain_rule(variation(edit rng, challenge)) }
}

// These are often level on the hubs, which a sound bike's variations seldom are.
test "a scribble faces as the plain rule says" (challenge: Challenge, seed: u32) {
  var rng = random.new(seed), drawing = sketch("RS HF", challenge)
  for _ in 0..12 {
    kind = if rng.chance(0.4) { Kind.tube } else { Kind.all[rng.below(Kind.all.size)] }
    place_somewhere(edit drawing, kind, edit rng)
    expect_the_plain_rule(drawing)
  }
}

fn expect_the_plain_rule(drawing: Drawing) {
  expect (encode(drawing), facings(drawing))
    == (encode(drawing), (slow_facing(drawing), slow_facing(drawing.mirrored())))
}
