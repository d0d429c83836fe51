// Where the bike as a whole is on the road, at each moment of its ride.
import math { pi }
import ./ride { Ride }
import ./timeline { arrived, dismounted, folded, impact, mounted, thrown }
import ./timing { eased, progress }

// How far the bike has to go to touch the haystack, and to finish.
pub const to_haystack = 1400.0
pub const to_finish = 3300.0

// How far the bike is past the haystack as it starts and stops pulling out, and then back in.
const pulling_out = (-600.0, -50.0)
const pulling_in = (1150.0, 1700.0)

// How far along the road the bike has gone.
pub fn travel(ride: Ride, seconds: F64) -> F64 {
  claim if ride.verdict.has_failed(:frame) or ride.verdict.has_failed(:drive) { result == 0.0 }

  match ride.stunt() {
    :collapse | :stall => 0.0
    :crash => to_haystack * progress(seconds, mounted, impact).pow(1.4)
    :finish => to_finish * eased(seconds, mounted, arrived)
  }
}

// Whether `travel` is growing.
pub fn is_moving(ride: Ride, seconds: F64) -> Bool {
  match ride.stunt() {
    :collapse | :stall => false
    :crash => mounted < seconds < impact
    :finish => mounted < seconds < arrived
  }
}

// How far the bike has pulled out to pass the haystack, from 0 to 1.
pub fn swerve(ride: Ride, seconds: F64) -> F64 {
  claim if ride.verdict.has_failed(:steering) { result == 0.0 }

  if ride.stunt() != :finish { return 0.0 }
  past = travel(ride, seconds) - to_haystack
  eased(past, pulling_out.0, pulling_out.1) - eased(past, pulling_in.0, pulling_in.1)
}

// How far the bike has tipped over its front wheel, in radians.
pub fn pitch(ride: Ride, seconds: F64) -> F64 {
  if ride.stunt() == :crash { return 0.42 * (pi * progress(seconds, impact, thrown)).sin() }

  if ride.flaw() is some(:no_hinge | :fold_blocked) { 0.06 * heave(seconds) } else { 0.0 }
}

// Three tries at folding a bike that won't.
pub fn heave(seconds: F64) -> F64 {
  (3.0 * pi * progress(seconds, dismounted, folded)).sin().abs()
}
