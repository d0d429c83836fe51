import random
import ./bikes {
  basket, bicycle, linked, near_miss, no_down_tube, step_through, two_misses, two_slips, unchained,
}
import ./challenge { Challenge }
import ./drawing { Drawing }
import ./facing { facing_of }
import ./instructions { instructions }
import ./judging { works_either_way }
import ./link { encode }
import ./oddities { oddities }
import ./part { Point, chain, fitting, tube }
import ./repair { Repair }
import ./slow_mechanic { Way, best_short_repairs, is_same_bike }
import ./variations { failing_bike, shaken }

fn turned_right(drawing: Drawing) -> Workpiece { Workpiece.of(facing_of(drawing).turn(drawing)) }

pub fn repair_of(drawing: Drawing) -> Repair? {
  steps = try propose(turned_right(drawing))
  Repair.of(drawing, steps) else panic("the real checks refused the mechanic's repair")
}

// With the least effort, it follows up just one step at a time.
pub fn hasty_repair(drawing: Drawing, effort: Int = 1) -> Repair? {
  steps = try propose_with(effort, turned_right(drawing))
  Repair.of(drawing, steps) else panic("the real checks refused the mechanic's repair")
}

fn steps_for(code: Str) -> List<Step> { repair_of(linked(code))?.steps else [] }

fn design_without(challenge: Challenge, erased: [Part]) -> Text {
  parts = sound_design(challenge).parts.filter(part => not erased.has(part))
  encode(Drawing.of(challenge, parts) else panic("fewer parts can be drawn too"))
}

test "a near miss is one gap, and two are two" {
  expect steps_for(near_miss) == [:close(Point(323, 179), Point(310, 184))]
  steps = steps_for(two_misses)
  expect steps.size == 2
    and steps.has(:close(Point(505, 170), Point(524, 164)))
    and steps.has(:close(Point(520, 220), Point(539, 214)))
}

test "a saddle that just missed its post moves, and the post stays put" {
  expect steps_for(bicycle.replace("saddle-296-132", "saddle-290-110"))
    == [:close(Point(290, 110), Point(296, 132))]
}

test "each bike in the gallery that fails is one step from passing" {
  failing = oddities().filter(oddity => not works_either_way(oddity.drawing))
  expect failing.map(oddity => (oddity.name, steps_for(encode(oddity.drawing)))) == [
    ("The long loop", [:move(9, :to, Point(385, 360))]),
    ("The girder", [:erase(9)]),
    ("The minimalist", [:add(tube(Point(385, 360), Point(520, 150)))]),
    ("The tractor", [:erase(10)]),
  ]
}

test "the part that's added is the nearest to the sound design's, and not the shortest" {
  expect works_either_way(linked("{no_down_tube}_tube-296-132-514-130"))
  expect steps_for(no_down_tube) == [:add(tube(Point(368, 372), Point(526, 170)))]
}

test "the mechanic adds the chain to a bike with a basket, and leaves the basket alone" {
  expect steps_for("{unchained}{basket}") == [:add(chain(Point(368, 372), Point(220, 350)))]
}

test "the mechanic takes a tube off the front hub of a step-through bike whose fork is locked" {
  // Without its last tube it would fold up, so it's left to steer at its pedals.
  expect not works_either_way(linked(step_through.replace("_tube-368-372-580-350", "")))
  expect steps_for(step_through) == [:erase(9)]
}

test "a chain is added before the pedals are moved" {
  expect works_either_way(linked(unchained.replace("pedals-368-372", "pedals-220-350")))
  expect steps_for(unchained) == [:add(chain(Point(368, 372), Point(220, 350)))]
}

test "a stray tube is erased" {
  expect steps_for("{bicycle}_tube-100-100-200-60") == [:erase(10)]
}

test "a folding bike gets a hinge midway along its down tube" {
  expect steps_for(design_without(:folding, [fitting(:hinge, Point(415, 358))]))
    == [:add(fitting(:hinge, Point(457, 334)))]
}

const timing_chain = chain(Point(478, 375), Point(268, 375))

test "a tandem gets back the chain between its pedals" {
  expect steps_for(design_without(:tandem, [timing_chain])) == [:add(timing_chain)]
}

test "without its rear saddle too, a tandem gets both back where they were" {
  saddle = fitting(:saddle, Point(196, 135))
  steps = steps_for(design_without(:tandem, [timing_chain, saddle]))
  expect steps.size == 2 and steps.has(:add(timing_chain)) and steps.has(:add(saddle))
}

test "a girder with a long loop takes two moves" {
  steps = steps_for(two_slips)
  expect steps.size == 2
    and steps.has(:move(8, :to, Point(520, 150)))
    and steps.has(:move(9, :to, Point(385, 360)))
}

test "a bicycle that lacks four parts gets four" {
  bare = no_down_tube
    .replace("_saddle-296-132", "")
    .replace("_handlebars-514-130", "")
    .replace("_chain-368-372-220-350", "")
  repair = repair_of(linked(bare)) else panic("the mechanic gave up")
  expect repair.steps.size == 4
  expect is_same_bike(repair.mended, linked(bicycle.replace("538-210", "526-170")))
}

test "a gap is still favored in a longer repair" {
  steps = steps_for(near_miss.replace("_chain-370-357-220-350", ""))
  expect steps.size == 2
    and steps.has(:close(Point(323, 179), Point(310, 184)))
    and steps.has(:add(chain(Point(370, 357), Point(220, 350))))
}

test "the mechanic never gives up on the sound bicycle or tandem with two parts erased" {
  set_time_limit(120s)
  challenge = each(Challenge.bicycle, Challenge.tandem)
  parts = sound_design(challenge).parts
  for index, second in parts {
    for first in parts[..index] {
      code = design_without(challenge, [first, second])
      expect (code, 1 <= steps_for(code).size <= 2) == (code, true)
    }
  }
}

test "with the box empty, a tube is moved and not added" {
  var drawing = linked(no_down_tube)
  for spur in 0..19 {
    drawing.add(tube(Point(220, 350), Point(10 + 5 * spur, 440 - 20 * spur)))
  }

  expect not drawing.has_spare(:tube)
  expect steps_for(encode(drawing)) is [:move(_, _, _)]
}

test "two bare wheels have no small repair" {
  expect repair_of(Drawing(each(Challenge.all))) is none
}

test "a bike that faces left gets its mirror image's repair, mirrored" (seed: u32) {
  set_time_limit(120s)
  var rng = random.new(seed)
  drawing = failing_bike(edit rng)
  if facing_of(drawing) == facing_of(drawing.mirrored()) { return }
  (repair, other) = (hasty_repair(drawing), hasty_repair(drawing.mirrored()))
  expect other?.mended == repair.map(it => it.mended.mirrored())
  expect other.map(it => instructions(it)) == repair.map(it => instructions(it))
}

fn way_of(steps: [Step]) -> Way? {
  match steps {
    [:close(_, _)] => :one_gap
    [:close(_, _), :close(_, _)] => :two_gaps
    [:erase(_)] => :erasure
    [:add(_)] => :addition
    [:move(_, _, _)] => :move
    else => none
  }
}

// Returns the way that it was mended, if that was a short one.
fn expect_best_short_repair(drawing: Drawing) -> Way? {
  (code, repair, expected) = (encode(drawing), hasty_repair(drawing), best_short_repairs(drawing))
  way = way_of(repair?.steps else [])
  expect (code, way) == (code, expected.map(it => it.0))
  if expected is some((_, best)) and repair is some(found) {
    expect (code, best.any(other => is_same_bike(other, found.mended))) == (code, true)
  }

  way
}

test "the mechanic makes the short repair that a slow one would" (seed: u32) {
  set_time_limit(120s)
  var rng = random.new(seed)
  _ = expect_best_short_repair(failing_bike(edit rng))
}

// Gaps at one joint get in each other's way, so the order in which they're closed can matter.
test "the mechanic closes the gaps that a slow one would, at a joint that's come apart" (
  seed: u32,
) {
  set_time_limit(120s)
  var rng = random.new(seed), parts = sound_design(:bicycle).parts
  at = rng.choice([Point(368, 372), Point(220, 350), Point(514, 130)]) else panic("there are three")
  for edit part in parts {
    if not rng.chance(0.5) { continue }
    off = Point(at.x + rng.below(81) - 40, at.y + rng.below(81) - 40)
    if part.from == at { part.from = off }
    if part.to == at { part.to = off }
  }

  drawing = Drawing.of(:bicycle, parts) else panic("no two parts have the same other end")
  if not works_either_way(drawing) { _ = expect_best_short_repair(drawing) }
}

test "the failing bikes call for every kind of short repair" {
  set_time_limit(120s)
  var rng = random.new(1), unseen = Way.all.list()
  for _ in 0..60 {
    way = expect_best_short_repair(failing_bike(edit rng))
    unseen.retain(other => other != way)
    if unseen.is_empty() { break }
  }

  expect unseen == []
}

test "a longer repair passes the real checks, and needs every step" (seed: u32) {
  set_time_limit(120s)
  var rng = random.new(seed)
  drawing = shaken(failing_bike(edit rng), edit rng)
  if works_either_way(drawing) { return }
  steps = hasty_repair(drawing, effort: 30_000)?.steps else return
  for left_out in 1..1 << steps.size {
    kept = List.filled_by(steps.size, index => index).filter(index => (left_out >> index) & 1 == 0)
    expect Repair.of(drawing, kept.map(index => steps[index])) is none
  }
}
