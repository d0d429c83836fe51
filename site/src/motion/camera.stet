// The camera that follows a ride. Its picture is the same size as the sheet.
import ../rules/part { ground }
import ./course { pitch, swerve }
import ./figure { Figure }
import ./ride { Ride }
import ./timeline { impact, mounted }
import ./timing { eased }
import ./vector { Vector }

// How far down the picture the wheels touch the road.
pub const road_level = 405

// How far a bike pulls out to pass the haystack.
pub const lane_width = 85.0

// The camera stands back far enough to fit a rider on top of the highest part.
pub fn zoom_for(ride: Ride) -> F64 {
  top = ride.assembly.points.map(point => point.y).min() else ground
  min(0.68, 365.0 / F64(ground - top + 240))
}

pub fn look_ahead(ride: Ride, seconds: F64) -> F64 {
  if ride.stunt() == :crash { 170.0 * eased(seconds, mounted, impact) } else { 0.0 }
}

// Where views/road.stet draws a point of the bike or its riders.
pub fn in_picture(ride: Ride, figure: Figure, seconds: F64, at: Vector) -> Vector {
  pitched = figure.front_hub + (at - figure.front_hub).rotated(pitch(ride, seconds))
  on_road = pitched + Vector(0.0, lane_width * swerve(ride, seconds))
  center = Vector(400.0 + look_ahead(ride, seconds), F64(ground))
  Vector(400.0, F64(road_level)) + (on_road - center) * zoom_for(ride)
}
