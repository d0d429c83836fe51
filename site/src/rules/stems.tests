// Bikes whose stem stands in a known way, with their tubes bent and divided at random. Each is
// judged by how it was built, so these tests don't share the rulebook's idea of a stem.
import random { Rng }
import ./assembly { assemble }
import ./bike { front_hub }
import ./drawing { Drawing }
import ./judging { works_facing_right }
import ./link { encode }
import ./part { Part, Point, fitting, tube }
import ./sketch { halfway, point, sketch }
import ./variations { anywhere }
import ./verdict { inspect }
import ./wording { names_in }

// The stem has a run of tubes down to each of its `feet`, and the fork runs up to `crown`. `loads`
// names what a single joint holds.
pub data Stand { frame: List<Part>, feet: List<Point>, crown: Point, loads: List<Text> = [] }

fn on_joint(frame: Str, letter: u8, take loads: List<Text> = []) -> Stand {
  parts = sketch("RB RS BS pedals:B chain:BR {frame}").parts
  Stand { frame: parts, feet: [point(letter)], crown: point(letter), loads }
}

// These are in line with the front hub, from the top down. The frame's tubes end at 1 and 4.
fn level(step: Int) -> Point { Point(510 + 10 * step, 70 + 40 * step) }

// The head tube runs from the level `top` to `bottom`, where the fork starts.
fn on_head_tube(top: Int, bottom: Int, feet: [Int]) -> Stand {
  frame = sketch("RB RS BS pedals:B chain:BR saddle:S").parts
    + [tube(point('S'), level(1)), tube(point('B'), level(4)), tube(level(top), level(bottom))]
  Stand { frame, feet: feet.map(level), crown: level(bottom) }
}

pub fn stands_with_no_basket() -> List<Stand> {
  [
    on_joint("saddle:S", 'B', loads: ["pedals"]),
    on_joint("saddle:S", 'S', loads: ["saddle"]),
    on_joint("SP saddle:P", 'S', loads: ["saddle"]),
    on_joint("saddle:Y", 'B', loads: ["pedals"]),
    on_head_tube(1, 4, [1, 4]),
    on_head_tube(1, 4, [1, 2]),
    on_head_tube(1, 4, [2, 3]),
    on_head_tube(0, 4, [0, 4]),
    on_head_tube(0, 4, [0, 1]),
    on_head_tube(1, 5, [1, 5]),
  ]
}

pub fn other_stands() -> List<Stand> {
  [
    on_joint("SH BH saddle:S", 'H'),
    on_head_tube(1, 4, [1]),
    on_head_tube(1, 4, [2]),
    on_head_tube(1, 4, [4]),
    on_head_tube(0, 4, [0]),
    on_head_tube(1, 5, [1]),
  ]
}

// One to three tubes, end to end. Each carries straight on, or goes off anywhere.
fn run(from: Point, to: Point, edit rng: Rng) -> List<Part> {
  var tubes = List<Part>(), at = from
  for _ in 0..rng.below(3) {
    next = if rng.chance(0.3) { halfway(at, to) } else { anywhere(edit rng) }
    tubes.push(tube(at, next))
    at = next
  }

  tubes + [tube(at, to)]
}

// `bare` has a stem and a fork, and `laden` has one more run of tubes from the one to the other.
pub data Pair { bare: Drawing, laden: Drawing }

// That run ends at the front hub, or else partway up the fork. It's none if any tubes touch by
// chance.
pub fn pair_on(stand: Stand, ends_at_hub: Bool, edit rng: Rng) -> Pair? {
  (hub, neck) = (point('F'), anywhere(edit rng))
  top = if rng.chance(0.5) { neck } else { anywhere(edit rng) }
  fork = run(hub, stand.crown, edit rng)
  var parts = stand.frame + fork + [fitting(:handlebars, top)]
  for foot in stand.feet { parts.extend(run(foot, neck, edit rng)) }
  if top != neck { parts.extend(run(neck, top, edit rng)) }

  end = if ends_at_hub { hub } else { halfway(hub, fork[0].to) }
  struts = run(if rng.chance(0.5) { neck } else { top }, end, edit rng)
  laden = try Drawing.of(:bicycle, parts + struts)
  stubs = stand.feet.map(foot => tube(foot, Point(foot.x + 30, foot.y + 30)))
  frame = try Drawing.of(:bicycle, stand.frame + stubs)
  if joints_partway(laden) != joints_partway(frame) + Int(not ends_at_hub) { return none }
  Pair { bare: try Drawing.of(:bicycle, parts), laden }
}

fn joints_partway(drawing: Drawing) -> Int {
  assemble(drawing).bike.links(:tube).sum(joints => joints.size - 2)
}

fn pairs_on(stand: Stand, ends_at_hub: Bool) -> List<Pair> {
  var rng = random.new(1), pairs = List<Pair>()
  while pairs.size < 50 {
    if pair_on(stand, ends_at_hub, edit rng) is some(pair) { pairs.push(pair) }
  }

  expect pairs.filter(pair => not works_facing_right(pair.bare)).map(pair => encode(pair.bare))
    == []
  pairs
}

test "a stem on a loaded joint, or that meets a head tube twice, has no basket on its front hub" {
  stand = each(stands_with_no_basket())
  for pair in pairs_on(stand, true) {
    bike = assemble(pair.laden).bike
    tubes = bike.all(:tube)
    legs = bike.tubes_at(front_hub).map(leg => "tube {tubes.count(other => other <= leg)}")
    blamed = legs + stand.loads + ["front wheel"]
    faults = inspect(bike).faults.map(fault => (fault.flaw, names_in(bike, fault)))
    expect (encode(pair.laden), faults) == (encode(pair.laden), [(:fork_locked, blamed)])
  }
}

test "nor does such a stem have one that ends partway up its fork" {
  steering = pairs_on(each(stands_with_no_basket()), false)
    .filter(pair => not inspect(assemble(pair.laden).bike).has_failed(:steering))
  expect steering.map(pair => encode(pair.laden)) == []
}

test "any other stem rides with a basket, however many tubes and bends it has" {
  failing = pairs_on(each(other_stands()), each(true, false))
    .filter(pair => not works_facing_right(pair.laden))
  expect failing.map(pair => encode(pair.laden)) == []
}
