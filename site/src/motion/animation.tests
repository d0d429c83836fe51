import random { Rng }
import ../rules/bikes { folder, folding_bike, front_hinges, linked, stay_hinges, unhinged }
import ../rules/drawing { Drawing }
import ../rules/link { encode }
import ../rules/part { Kind, Point, fitting, ground }
import ../rules/sketch { Slip, diamond, fittings, misremembered, sketch }
import ../rules/variations { place_somewhere, variation, with_spare_hinges }
import ./timeline { arrived }

test "with a chain between the wheels, the pedals spin and nothing else moves" {
  figure = figure_at(Ride(sketch("pedals:B chain:RF {diamond} saddle:S handlebars:H")), 3.0)
  expect figure.shapes[0].turn > 10.0 and figure.shapes[1].turn == 0.0 and figure.rolled == 0.0
}

test "a fold brings the wheels together, unless it's blocked" {
  good = figure_at(Ride(sketch("{diamond} {fittings} hinge:T hinge:D", :folding)), 10.0)
  blocked = figure_at(Ride(sketch("{diamond} {fittings} hinge:T", :folding)), 10.0)
  expect good.front_hub.x < 310.0 and blocked.front_hub.x == 575.0
}

test "a spare hinge on the seat post doesn't swing the saddle away" {
  words = "saddle:P RB RS BS SP SH BH HF pedals:B handlebars:H chain:BR hinge:T hinge:D"
  var drawing = sketch(words, :folding)
  drawing.add(fitting(:hinge, Point(305, 150)))
  folded_up = figure_at(Ride(drawing), 10.0)
  expect folded_up.front_hub.x < 310.0 and folded_up.shapes[0].start() == Vector(290.0, 120.0)
}

test "a bike folds at its front hinges, and the spares on its stays don't bend" {
  ride = Ride(linked("{folder}{front_hinges}{stay_hinges}"))
  (drawn, folded_up) = (figure_at(ride, 0.0), figure_at(ride, 10.0))
  expect folded_up.front_hub.x.is_near(305.8, 0.1)

  // Just the top tube, the down tube, the fork, the handlebars and the foremost hinge move.
  moved = List
    .filled_by(14, index => index)
    .filter(index => folded_up.shapes[index].path != drawn.shapes[index].path)
  expect moved == [3, 4, 5, 8, 11]
}

test "a folded bike stretches no chain, and bends only at the hinges of its cut" (seed: u32) {
  var rng = random.new(seed)
  for _ in 0..10 {
    ride = Ride(with_spare_hinges(edit rng))
    (drawn, folded_up) = (positions_at(ride, 0.0), positions_at(ride, ride.duration()))
    bike = ride.assembly.bike
    expect figure_at(ride, ride.duration()).fold > 2.8
    for index, member in bike.members {
      own = bike.moving_with(index)
      joints = member.path.filter(joint => own.has(joint) or ride.cut.crease.has(joint))
      for at in 1..joints.size {
        ends = joints[at - 1..=at].filter(joint => not ride.cut.crease.has(joint))

        // A joint that's level with the crease may stay where it is, though it swings.
        if ends.any(joint => folded_up[joint] != drawn[joint]) {
          expect ends.all(joint => folded_up[joint] != drawn[joint] or ride.cut.moving().has(joint))
        }
      }
    }
  }
}

fn length_of(path: [Vector]) -> F64 {
  List.filled_by(path.size - 1, at => path[at].distance(path[at + 1])).sum()
}

// The tubes that are longer at some moment of the fold than they were drawn.
fn stretched_tubes(ride: Ride) -> List<Int> {
  drawn = figure_at(ride, 0.0).shapes
  moments = List.filled_by(31, step => figure_at(ride, dismounted + 0.05 * F64(step)).shapes)
  ride.assembly.bike.all(:tube).filter(
    tube => moments.any(shapes => length_of(shapes[tube].path) > length_of(drawn[tube].path) + 1e-9)
  )
}

test "with one hinge ahead of the other, a bike folds up and no tube grows" {
  ride =
    Ride(linked(unhinged + each("_hinge-505-244_hinge-400-366", "_hinge-371-260_hinge-512-304")))
  expect ride.verdict.is_sound() and stretched_tubes(ride) == []

  // The wheels overlap, and are on the road.
  figure = figure_at(ride, ride.duration())
  expect figure.front_hub.distance(figure.rear_hub) < 2.0 * figure.wheel_radius
  expect figure.front_hub.y == 388.0 and figure.rear_hub == Vector(225.0, 388.0)
}

test "with one hinge above the other, the front half swings round them and nothing else moves" {
  ride = Ride(linked(folding_bike))
  seconds = each(7.0, 7.5, 10.0)
  turned = figure_at(ride, seconds).fold.cos()
  expect positions_at(ride, seconds) == positions_at(ride, 0.0)
    .map(at => if at.x > 415.0 { Vector(415.0 + (at.x - 415.0) * turned, at.y) } else { at })
}

// A folding bike with up to four hinges, each on or just beside one of its tubes. Some are where
// two tubes cross.
fn hinged_anywhere(edit rng: Rng) -> Drawing {
  parts = variation(edit rng, :folding).parts.filter(part => part.kind != :hinge)
  var drawing = Drawing.of(:folding, parts) else panic("fewer parts can be drawn too")
  for _ in 0..4 {
    tube = rng.choice(parts.filter(part => part.kind == :tube)) else break
    on_tube = Vector.at(tube.from).toward(Vector.at(tube.to), rng.float())
    at = on_tube + Vector(12.0 * rng.float(), 0.0).rotated(2.0 * pi * rng.float())
    drawing.add(fitting(:hinge, at.nearest_point())) catch :already_drawn {}
  }

  drawing
}

test "wherever its hinges are, no tube grows and no joint drops as a bike folds or tries to" {
  set_time_limit(120s)
  var rng = random.new(1), folds = 0, tries = 0
  for round in 0..4000 {
    ride =
      Ride(if round % 20 == 0 { with_spare_hinges(edit rng) } else { hinged_anywhere(edit rng) })
    if not ride.reaches_station() { continue }

    expect (encode(ride.drawing), stretched_tubes(ride)) == (encode(ride.drawing), [])
    (drawn, midway) = (positions_at(ride, 0.0), positions_at(ride, 7.45))
    expect midway.map(at => at.y) == drawn.map(at => at.y)
    rear_half =
      ride.assembly.bike.links(:tube).flatten().filter(it => not ride.cut.moving().has(it))
    expect rear_half.all(joint => midway[joint] == drawn[joint])
    if ride.verdict.is_sound() { folds += 1 }
    if ride.flaw() == :chain_across_fold { tries += 1 }
  }

  expect folds >= 300 and tries >= 100
}

test "a latched hinge goes along with the tube that it's on" {
  var drawing = sketch(
    "BH RB RS BS SH HF saddle:S pedals:D handlebars:H chain:DB chain:BR hinge:S hinge:B",
    :folding,
  )
  drawing.add(fitting(:hinge, Point(386, 361)))
  folded_up = figure_at(Ride(drawing), 10.0)
  expect folded_up.shapes[13].start().x.is_near(374.3, 0.1)
  expect folded_up.shapes[3].path == [Vector(380.0, 370.0), Vector(320.0, 180.0)]
}

test "every ride starts as it was drawn, and keeps its tubes whole and above ground" (
  challenge: Challenge,
  slips: List<Slip>,
) {
  ride = Ride(misremembered(challenge, slips))

  // Any fold comes after this, and swings tubes toward the viewer so that they look shorter.
  (first, last) = (figure_at(ride, 0.0), figure_at(ride, arrived))
  for index, part in ride.drawing.parts {
    (before, after) = (first.shapes[index], last.shapes[index])
    expect before.start().facing(ride.facing) == Vector.at(part.from)
    expect before.end().facing(ride.facing) == Vector.at(part.to)
    expect after.path.all(at => at.y <= F64(ground) and at.x.abs() < 2000.0)
    if part.kind == :tube {
      length = before.start().distance(before.end())
      expect after.start().distance(after.end()).is_near(length, length * 0.1 + 3.0)
    }
  }
}

test "an unbraced frame can be seen to give way" (challenge: Challenge, slips: List<Slip>) {
  ride = Ride(misremembered(challenge, slips))
  if ride.flaw() != :unbraced { return }

  expect figure_at(ride, ride.duration()).shapes
    .any(shape => shape.kind == :tube and shape.bow == 0.36)
  if not is_weak_only_on_head_tube(ride) {
    (first, last) = (positions_at(ride, 0.0), positions_at(ride, ride.duration()))
    expect List
      .filled_by(first.size, joint => first[joint].distance(last[joint]))
      .any(moved => moved > 10.0)
  }
}

// The verdict counts a head tube as one corner, but the ride draws it at full length. So weak tubes
// that hang from two places on it, and hold up no wheel, can buckle but can't swing down.
fn is_weak_only_on_head_tube(ride: Ride) -> Bool {
  head = ride.verdict.head else return false
  fault = ride.verdict.worst() else return false
  bike = ride.assembly.bike
  not fault.culprits.any(culprit => culprit is :rear_wheel | :front_wheel)
    and head.joints.count(joint => bike.tubes_at(joint).any(tube => fault.blames(tube))) >= 2
}

test "a weak tube that's held at two places on a head tube buckles there" {
  ride = Ride(sketch("DG RB RS SH BH HF YD saddle:S pedals:G"))
  expect is_weak_only_on_head_tube(ride)
  shapes = figure_at(ride, ride.duration()).shapes
  expect shapes[0].bow == 0.36 and shapes[1..].all(shape => shape.kind != :tube or shape.bow == 0.0)
  expect shapes[0].end().svg() == "535.6 108.9"
}

test "a stalled tandem spins just the pedals that have no chain" {
  figure =
    figure_at(Ride(sketch("pedals:D {fittings} {diamond} saddle:T handlebars:T", :tandem)), 3.0)
  expect figure.shapes[0].turn > 10.0 and figure.shapes[1..].all(shape => shape.turn == 0.0)
}

test "a ride of any design keeps every part on the page and above ground" (
  challenge: Challenge,
  seed: u32,
) {
  var rng = random.new(seed)
  ride = Ride(variation(edit rng, challenge))
  for seconds in [0.0, 2.0, ride.duration()] {
    for shape in figure_at(ride, seconds).shapes {
      expect shape.path.all(at => at.y <= F64(ground) and at.x.abs() < 2000.0)
    }
  }
}

test "a scribble that empties the box can still be judged and ridden" {
  var rng = random.new(1)
  for round in 0..60 {
    var drawing = variation(edit rng, Challenge.all[round % 3])
    for kind in Kind.all {
      while drawing.has_spare(kind) { place_somewhere(edit drawing, kind, edit rng) }
    }

    ride = Ride(drawing)
    for shape in figure_at(ride, ride.duration()).shapes {
      expect shape.path.all(at => at.y <= F64(ground) and at.x.abs() < 2000.0)
    }
  }
}
