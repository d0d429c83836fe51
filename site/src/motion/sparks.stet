// The sparks that low pedals strike from the road. As in the rest of the ride, the bike goes to the
// right, and they depend only on the time.
import ../rules/clearance { is_too_low, low_pedals }
import ../rules/part { Across }
import ./course { is_moving }
import ./ride { Ride }
import ./timeline { arrived, mounted }
import ./vector { Vector }

const sparks_in_shower = 14
const flights_a_second = 2.5

// The place on the road under a pair of pedals, which is given by its index in the drawing.
pub data Scrape { key pedals: Int, x: Across }

pub fn scrapes(ride: Ride, seconds: F64) -> List<Scrape> {
  claim every index: Int {
    (any scrape in result { scrape.pedals == index })
      == (is_moving(ride, seconds) and is_too_low(ride.drawing, index))
  }

  claim every scrape in result {
    scrape.x == ride.facing.turn(ride.drawing).parts[scrape.pedals].from.x
  }

  // A bike that can't go makes no sparks, and nor does one that's being mounted or folded.
  claim if ride.verdict.has_failed(:frame) or ride.verdict.has_failed(:drive) { result.is_empty() }
  claim if seconds <= mounted or seconds >= arrived { result.is_empty() }

  if not is_moving(ride, seconds) { return [] }
  parts = ride.facing.turn(ride.drawing).parts
  low_pedals(ride.drawing).map(pedals => Scrape { pedals, x: parts[pedals].from.x })
}

// A streak, measured from its scrape.
pub data Spark { tail: Vector, head: Vector }

// The flights are staggered, so there's a full shower at every moment.
pub fn shower(seconds: F64) -> List<Spark> {
  List.filled_by(sparks_in_shower, spark => {
    flown = (flights_a_second * seconds + F64(spark) / F64(sparks_in_shower)).floor_mod(1.0)
    Spark { tail: along_flight(spark, max(0.0, flown - 0.14)), head: along_flight(spark, flown) }
  })
}

// Each spark has its own slope and range, and droops as it goes.
fn along_flight(spark: Int, share: F64) -> Vector {
  slope = 0.2 + 0.85 * F64(spark * 5 % sparks_in_shower) / F64(sparks_in_shower)
  range = 230.0 + 30.0 * F64(spark % 4)
  Vector(-range * share, 0.0).rotated(slope) + Vector(0.0, 40.0 * share * share)
}
