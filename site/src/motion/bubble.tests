import random
import ../rules/challenge { Challenge }
import ../rules/drawing { Drawing }
import ../rules/part { Point, fitting, ground, tube }
import ../rules/sketch { diamond, fittings, point, sketch }
import ../rules/variations { variation }
import ../rules/wording { outcry }
import ./animation { figure_at }
import ./rider { is_alarmed, poses, speaker }

fn is_in_picture(at: Vector) -> Bool { 2.0 <= at.x <= 798.0 and 2.0 <= at.y <= 498.0 }

fn expect_speaker_to_be_plain(drawing: Drawing) {
  ride = Ride(drawing)
  flaw = ride.flaw() else return
  head_width = 60.0 * zoom_for(ride)
  for step in 0..=50 {
    seconds = ride.duration() * F64(step) / 50.0
    if not is_alarmed(ride, seconds) { continue }
    figure = figure_at(ride, seconds)
    riders = poses(ride, figure, seconds)
    head = in_picture(ride, figure, seconds, riders[speaker(ride)].head())
    Bubble { balloon, tip, .. } = bubble_for(outcry(flaw), ride, figure, riders, seconds)
    corner = Vector(balloon.half_width, half_height)
    expect [balloon.center - corner, balloon.center + corner, tip].all(is_in_picture)

    // The tail shows, and stops short of the face by no more than its width.
    expect balloon.distance(tip) >= 8.0
    expect 0.0 < tip.distance(head) - head_width / 2.0 <= head_width
    expect balloon.distance(head) > head_width * 0.75
  }
}

test "in any ride, the bubble is in the picture, off the speaker's face, and points at it" (
  challenge: Challenge,
  seed: u32,
) {
  var rng = random.new(seed)
  expect_speaker_to_be_plain(variation(edit rng, challenge))
}

test "the bubble keeps to a rider who sits at the very edge of the sheet" {
  set_time_limit(120s)
  challenge = each(Challenge.bicycle, :folding, :tandem)
  at = Point(each(0, 400, sheet_width), each(0, ground))
  var drawing = sketch("{each(diamond, "RS SH HF")} pedals:B {each("", "chain:BR")}", challenge)
  drawing.add(tube(point('S'), at))
  drawing.add(fitting(:saddle, at))
  drawing.add(fitting(:handlebars, each(at, point('H'))))
  expect_speaker_to_be_plain(drawing)
}

test "the bubble leaves a tandem's other face clear" {
  ride = Ride(sketch("{diamond} {fittings} saddle:T pedals:D handlebars:T", :tandem))
  figure = figure_at(ride, 6.0)
  riders = poses(ride, figure, 6.0)
  balloon = bubble_for("Am I winning?", ride, figure, riders, 6.0).balloon
  expect riders.all(pose => balloon.distance(in_picture(ride, figure, 6.0, pose.head())) > 40.0)
}
