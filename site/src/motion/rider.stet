// What the riders do during a test ride. They use only the fittings that the bike has.
import math { pi }
import ../rules/assembly { Assembly }
import ../rules/designs { sound_design }
import ../rules/fault { Flaw }
import ../rules/part { Kind, ground }
import ./figure { Figure, crank_arm }
import ./pose { Pose, seated, sprawled, standing }
import ./ride { Ride }
import ./timeline {
  arrived, dismounted, drop_starts, dropped, flung_clear, fold_sticks, folded, frame_gives, impact,
  leaps_on, mounted, steering_tried, thrown,
}
import ./timing { eased, progress }
import ./vector { Vector }

const sound_tandem = sound_design(:tandem).parts

// The riders from front to back. `figure` is the bike at the same moment.
pub fn poses(ride: Ride, figure: Figure, seconds: F64) -> List<Pose> {
  List.filled_by(ride.drawing.challenge.riders, seat => pose_of(ride, figure, seat, seconds))
}

// Whether the riders have noticed that something is wrong.
pub fn is_alarmed(ride: Ride, seconds: F64) -> Bool {
  noticed = match ride.stunt() {
    :collapse => frame_gives
    :stall | :crash => steering_tried
    :finish => fold_sticks
  }

  not ride.verdict.is_sound() and seconds >= noticed
}

// The seat of the rider who does the talking. That's the front one, unless only the other lacks the
// part that the ride is about.
pub fn speaker(ride: Ride) -> Int {
  claim 0 <= result < ride.drawing.challenge.riders

  // Nobody asks for a part that they're using.
  claim if wanted(ride.flaw()) is some(kind)
      and ride.assembly.bike.all(kind).size < ride.drawing.challenge.riders {
    own(ride, kind, result) is none
  }

  claim if wanted(ride.flaw()) is none { result == 0 }

  kind = wanted(ride.flaw()) else return 0
  if own(ride, kind, 0) is none { 0 } else { ride.drawing.challenge.riders - 1 }
}

// The part of their own that a rider asks for.
table wanted(flaw: Flaw?) -> Kind? {
  some(:no_saddle)     => some(:saddle)
  some(:no_pedals)     => some(:pedals)
  some(:no_handlebars) => some(:handlebars)
  else                 => none
}

fn pose_of(ride: Ride, figure: Figure, seat: Int, seconds: F64) -> Pose {
  riding = on_board(ride, figure, seat, seconds)
  roadside = if ride.drawing.challenge == :tandem and seat == 0 { 830.0 } else { -50.0 }
  if seconds < mounted {
    return standing(roadside).leap_to(riding, progress(seconds, leaps_on, mounted), 70.0)
  }

  match ride.stunt() {
    :collapse if is_unseated(ride, seat) =>
      riding.leap_to(sprawled(min(roadside, 680.0)), progress(seconds, dropped, flung_clear), 130.0)
    :crash => in_haystack(riding, figure, seat, seconds)
    :finish if ride.reaches_station() => {
      is_cheering = ride.verdict.is_sound() and seconds > folded
      riding.leap_to(
        standing(roadside + 70.0, is_cheering),
        progress(seconds, arrived, dismounted),
        60.0,
      )
    }
    else => riding
  }
}

// The index of this rider's own fitting. The front rider has the front one of two.
fn own(ride: Ride, kind: Kind, seat: Int) -> Int? {
  Assembly { bike, points } = ride.assembly
  fittings = bike.all(kind).sorted_by(index => -points[bike.joint_of(index)].x)
  if bike.challenge == :tandem and fittings is [only] {
    return if nearer_seat(kind, points[bike.joint_of(only)].x) == seat { only } else { none }
  }

  fittings.get(seat)
}

// The rider whose own is nearer along the road in the sound tandem, or on a tie the front one.
fn nearer_seat(kind: Kind, x: Int) -> Int {
  places = sound_tandem.filter(part => part.kind == kind).map(part => part.from.x).sorted()
  if (x - places[1]).abs() <= (x - places[0]).abs() { 0 } else { 1 }
}

fn is_unseated(ride: Ride, seat: Int) -> Bool {
  saddle = own(ride, :saddle, seat) else return true
  ride.flaw() is some(:wheels_apart | :unbraced) or ride.assembly.bike.loose().has(saddle)
}

fn on_board(ride: Ride, figure: Figure, seat: Int, seconds: F64) -> Pose {
  loose = ride.assembly.bike.loose()
  flail = Vector(22.0, 0.0).rotated(11.0 * seconds)
  hip = hip_of(ride, figure, seat, seconds)

  var hand = hip + Vector(110.0, -170.0) + flail
  if own(ride, :handlebars, seat) is some(index) and not loose.has(index) {
    hand = figure.shapes[index].start() + Vector(-16.0 * figure.shapes[index].turn.cos(), -25.0)
  }

  var axle = Vector(hip.x + 50.0, min(hip.y + 225.0, F64(ground) - 25.0)), crank = flail
  if own(ride, :pedals, seat) is some(index) and not loose.has(index) {
    axle = figure.shapes[index].start()
    crank = crank_arm(figure.shapes[index].turn)
  }

  seated(hip, hand, (axle + crank, axle - crank))
}

// A rider who has no saddle sits where one should be, and drops.
fn hip_of(ride: Ride, figure: Figure, seat: Int, seconds: F64) -> Vector {
  if own(ride, :saddle, seat) is some(index) {
    return figure.shapes[index].start() - Vector(8.0, 34.0)
  }

  x = F64(ride.drawing.challenge.front_x - 250 - 190 * seat)
  Vector(x, 120.0 + 315.0 * progress(seconds, drop_starts, dropped).powi(2))
}

// Over the handlebars, and head first into the haystack.
fn in_haystack(riding: Pose, figure: Figure, seat: Int, seconds: F64) -> Pose {
  hip = Vector(figure.front_hub.x + figure.wheel_radius + 165.0 - 80.0 * F64(seat), 200.0)
  kick = Vector(55.0 + 25.0 * (9.0 * seconds).sin(), 0.0)
  feet = hip + Vector(0.0, 225.0)
  stuck = seated(hip, hip + Vector(60.0, -90.0), (feet + kick, feet - kick))
  riding.leap_to(stuck, progress(seconds, impact, thrown), 130.0)
    .rotated(pi * eased(seconds, impact, thrown))
}
