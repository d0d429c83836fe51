// How each part of the bike looks, at each moment of its ride.
import math { pi }
import ../rules/challenge { Challenge }
import ../rules/drive { chained_to }
import ./collapse { bow }
import ./course { heave, travel }
import ./figure { Figure }
import ./ride { Ride, buckles }
import ./swing { swung }
import ./timeline { dismounted, folded, impact, mounted, steering_tried }
import ./timing { eased, progress }
import ./vector { Vector }

// The pedals turn once for each turn of a bicycle's wheel. They keep that pace on smaller wheels.
const road_per_radian = F64(Challenge.bicycle.wheel_radius)

pub fn figure_at(ride: Ride, seconds: F64) -> Figure {
  // No part is ever added, left out or swapped for another kind.
  claim result.shapes.size == ride.drawing.parts.size
  claim every index, part in ride.drawing.parts { result.shapes[index].kind == part.kind }

  // Unless the bike falls or folds, each part's ends stay just where they were drawn.
  claim if ride.stunt() != :collapse and not ride.reaches_station() {
    every index, part in ride.facing.turn(ride.drawing).parts {
      identical(result.shapes[index].start(), Vector.at(part.from))
        and identical(result.shapes[index].end(), Vector.at(part.to))
    }
  }

  positions = positions_at(ride, seconds)
  var figure = Figure.posed(ride.assembly.bike, positions)
  figure.rolled = travel(ride, seconds)
  figure.fold = fold_angle(ride, seconds)
  for index, edit shape in figure.shapes {
    shape.turn = turn_of(ride, index, seconds)
    if ride.stunt() == :collapse { shape.tilt = tilt_of(ride, index, positions) }
    if buckles(ride.verdict, index) { shape.bow = bow(seconds - mounted) }
  }

  figure
}

fn positions_at(ride: Ride, seconds: F64) -> List<Vector> {
  if ride.stunt() == :collapse { return ride.collapse.positions(seconds - mounted) }

  drawn = ride.assembly.points.map(point => Vector.at(point))
  if fold_angle(ride, seconds) == 0.0 {
    drawn
  } else {
    swung(ride.assembly, ride.cut, fold_angle(ride, seconds))
  }
}

// How far the front half has swung round its hinges, in radians.
fn fold_angle(ride: Ride, seconds: F64) -> F64 {
  if not ride.reaches_station() { return 0.0 }
  match ride.flaw() {
    none => 0.9 * pi * eased(seconds, dismounted, folded)
    some(:chain_across_fold) => heave(seconds)
    else => 0.0
  }
}

fn tilt_of(ride: Ride, index: Int, positions: [Vector]) -> F64 {
  (bike, points) = (ride.assembly.bike, ride.assembly.points)
  tube = bike.members[bike.tubes_through(bike.joint_of(index)).first() else return 0.0]
  drawn = Vector.at(points[tube.end()]) - Vector.at(points[tube.start()])
  (positions[tube.end()] - positions[tube.start()]).angle() - drawn.angle()
}

fn turn_of(ride: Ride, index: Int, seconds: F64) -> F64 {
  match ride.assembly.bike.members[index].kind {
    :pedals | :chain => cranking(ride, index, seconds)
    :saddle | :handlebars => swiveling(ride, index, seconds)
    :tube | :hinge => 0.0
  }
}

// A chain only moves if it leads to pedals that are being pushed. In a stall, those are just the
// pedals at fault, so that a tandem's good pair can't hide its bad one.
fn cranking(ride: Ride, index: Int, seconds: F64) -> F64 {
  bike = ride.assembly.bike
  pushed = bike.all(:pedals).filter(pedals => ride.stunt() != :stall or ride.blames(pedals))
  train = chained_to(bike, bike.joint_of(index))
  if not pushed.any(pedals => train.has(bike.joint_of(pedals))) { return 0.0 }
  if ride.stunt() == :stall {
    20.0 * pi * eased(seconds, mounted, ride.duration())
  } else {
    travel(ride, seconds) / road_per_radian
  }
}

fn swiveling(ride: Ride, index: Int, seconds: F64) -> F64 {
  if ride.reaches_station() {
    swings = ride.cut.swinging.has(ride.assembly.bike.joint_of(index))
    return if swings { fold_angle(ride, seconds) } else { 0.0 }
  }

  effort = if ride.stunt() == :crash { progress(seconds, steering_tried, impact) } else { 0.0 }
  if ride.flaw() is some(:saddle_on_fork | :handlebars_astray) and ride.blames(index) {
    return 6.0 * pi * effort
  }

  if ride.assembly.bike.members[index].kind == :handlebars {
    0.7 * (12.0 * pi * effort).sin()
  } else {
    0.0
  }
}
