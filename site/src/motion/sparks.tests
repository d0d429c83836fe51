import random
import ../rules/bikes { linked, low_but_sound, low_locked, low_tandem }
import ../rules/challenge { Challenge }
import ../rules/drawing { Drawing }
import ../rules/part { Down, Part, Point }
import ../rules/variations { variation }
import ./animation { figure_at }
import ./course { travel }
import ./timeline { impact }

test "sparks start as the bike sets off, and stop at the haystack or the finish" {
  (code, stopped) = each((low_locked, impact), (low_but_sound, arrived))
  ride = Ride(linked(code))
  for seconds in [0.0, mounted, stopped, stopped + 0.4, ride.duration()] {
    expect scrapes(ride, seconds).is_empty()
  }

  for seconds in [mounted + 0.01, 3.0, stopped - 0.01] {
    expect scrapes(ride, seconds) == [Scrape { pedals: 5, x: 368 }]
  }
}

test "just a tandem's low pair makes sparks, either way round" {
  drawing = each(linked(low_tandem), linked(low_tandem).mirrored())
  expect scrapes(Ride(drawing), 3.0) == [Scrape { pedals: 14, x: 478 }]
}

// Moves the joint that holds the first pedals up or down, with everything that ends there.
fn with_pedals_at(drawing: Drawing, y: Down) -> Drawing? {
  axle = (try drawing.parts.first_where(part => part.kind == :pedals)).from
  moved = Point(axle.x, y)
  Drawing.of(drawing.challenge, drawing.parts.map(part => Part {
    kind: part.kind,
    from: if part.from == axle { moved } else { part.from },
    to: if part.to == axle { moved } else { part.to },
  }))
}

test "there are sparks under the picture's low pedals just while the road goes by" (
  challenge: Challenge,
  seed: u32,
) {
  var rng = random.new(seed)
  drawing = with_pedals_at(variation(edit rng, challenge), 410 + rng.below(51)) else return
  ride = Ride(if rng.chance(0.5) { drawing.mirrored() } else { drawing })
  for step in 0..50 {
    seconds = 0.05 + 0.2 * F64(step)
    is_rolling = travel(ride, seconds + 0.01) > travel(ride, seconds)
    axles =
      figure_at(ride, seconds).shapes.filter(shape => shape.kind == :pedals).map(it => it.start())
    expect scrapes(ride, seconds).map(scrape => F64(scrape.x))
      == axles.filter(axle => is_rolling and axle.y >= 420.0).map(axle => axle.x)
  }
}

test "each spark flies back, above the road, and some are always far out" (hundredths: u16) {
  seconds = F64(hundredths % 1000) / 100.0
  (now, later) = (shower(seconds), shower(seconds + 0.01))
  expect now.all(spark => spark.head.x <= spark.tail.x <= 0.0 and spark.head.y <= 0.0)
  expect now.any(spark => spark.head.x < -150.0)

  // One spark at most has ended its flight and begun again.
  expect List.filled_by(now.size, at => later[at].head.x >= now[at].head.x).count(it => it) <= 1
}
