import random
import ../rules/challenge { Challenge }
import ../rules/link { encode }
import ../rules/sketch { diamond, fittings, sketch }
import ../rules/variations { variation }
import ./animation { figure_at }
import ./rider { poses }

test "the ride shows the worst fault" {
  locked = "BF saddle:S pedals:B handlebars:H"
  expect Ride(sketch("RS BS SH BH HF {locked}")).stunt() == :collapse
  expect Ride(sketch("{diamond} {locked}")).stunt() == :stall
  expect Ride(sketch("{diamond} {locked} chain:BR")).stunt() == :crash
  expect Ride(sketch("{diamond} {fittings}")).stunt() == :finish
}

test "a drawing and its mirror image pass or fail together" (challenge: Challenge, seed: u32) {
  var rng = random.new(seed)
  for _ in 0..10 {
    drawing = variation(edit rng, challenge)
    (ride, other) = (Ride(drawing), Ride(drawing.mirrored()))
    expect (encode(drawing), other.verdict.is_sound()) == (encode(drawing), ride.verdict.is_sound())
  }
}

test "a bike that faces left gets its mirror image's verdict and ride" (
  challenge: Challenge,
  seed: u32,
) {
  var rng = random.new(seed)
  drawing = variation(edit rng, challenge)
  (ride, other) = (Ride(drawing), Ride(drawing.mirrored()))
  expect ride.drawing == drawing and other.drawing == drawing.mirrored()
  if ride.facing == other.facing { return }
  expect ride.verdict == other.verdict
  for seconds in [0.0, 2.0, ride.duration()] {
    figure = figure_at(ride, seconds)
    expect figure_at(other, seconds) == figure
    expect poses(other, figure, seconds) == poses(ride, figure, seconds)
  }
}
