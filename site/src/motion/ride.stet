// The test ride, in which the bike that was drawn acts out its worst fault. Everything here is a
// function of the time since the ride began, so it can be played, skipped or wound back.
// It always goes to the right, so it's acted out by the mirror image of a bike that faces left.
import math { pi }
import ../rules/assembly { Assembly, assemble, is_faithful }
import ../rules/challenge { Challenge }
import ../rules/drawing { Drawing }
import ../rules/drive { chained_to }
import ../rules/facing { Facing, facing_of, passes_facing }
import ../rules/fault { Check, Flaw }
import ../rules/fold { Fold, fold_of }
import ../rules/repair { Repair }
import ../rules/verdict { Verdict, inspect }
import ./collapse { Collapse, bow }
import ./figure { Figure }
import ./swing { swung }
import ./timeline {
  arrived, collapse_over, dismounted, finish_over, folded, impact, mishap_over, mounted,
  station_over, steering_tried, thrown,
}
import ./timing { eased, progress }
import ./vector { Vector }

// How far the bike has to go to touch the haystack, and to finish.
pub const to_haystack = 1400.0
pub const to_finish = 3300.0

// How far the bike is past the haystack as it starts and stops pulling out, and then back in.
const pulling_out = (-600.0, -50.0)
const pulling_in = (1150.0, 1700.0)

// The pedals turn once for each turn of a bicycle's wheel. They keep that pace on smaller wheels.
const road_per_radian = F64(Challenge.bicycle.wheel_radius)

pub type Stunt = collapse | stall | crash | finish

table stunt_for(failed: Check) -> Stunt {
  :frame    => :collapse
  :drive    => :stall
  :steering => :crash
  :fold     => :finish
}

// `drawing` is as it is on the sheet, and `assembly` is that turned to face right.
pub type Ride {
  pub readonly drawing: Drawing,
  pub readonly facing: Facing,
  pub readonly assembly: Assembly,
  pub readonly verdict: Verdict,
  collapse: Collapse,
  cut: Fold,
}
  claim is_faithful(@assembly, @facing.turn(@drawing))
  // No chain crosses the cut at which a bike is folded.
  claim if @assembly.bike.challenge == :folding and @verdict.is_sound() {
    @cut.spares_chains_of(@assembly.bike)
  }

pub fn Ride.new(drawing: Drawing) -> Ride {
  claim result.drawing == drawing and result.facing == facing_of(drawing)
  claim identical(result.verdict, inspect(assemble(result.facing.turn(drawing)).bike))
  claim result.verdict.is_sound()
    == (passes_facing(drawing, :right) or passes_facing(drawing, :left))

  Ride.toward(facing_of(drawing), drawing)
}

// A repair may pass both ways round, and it's ridden the way that its drawing faces.
pub fn Ride.of_repair(repair: Repair) -> Ride {
  claim result.drawing == repair.mended and result.facing == facing_of(repair.drawn)
  claim result.verdict.is_sound()

  Ride.toward(repair.facing, repair.mended)
}

fn Ride.toward(facing: Facing, drawing: Drawing) -> Ride {
  assembly = assemble(facing.turn(drawing))
  verdict = inspect(assembly.bike)
  weak_tubes = assembly.bike.all(:tube).filter(tube => buckles(verdict, tube))
  cut = fold_of(assembly.bike, verdict.head)
  Ride { drawing, facing, collapse: Collapse(assembly, weak_tubes), assembly, verdict, cut }
}

// Nobody fails for the way round that they drew their bike.
pub proof fn mirror_images_pass_together(drawing: Drawing) {
  claim if Ride(drawing) returns ride and Ride(drawing.mirrored()) returns other {
    ride.verdict.is_sound() == other.verdict.is_sound()
  }

  drawing.mirrors_back()
}

fn buckles(verdict: Verdict, index: Int) -> Bool {
  verdict.worst() is some(fault) and fault.flaw == :unbraced and fault.blames(index)
}

pub fn Ride.flaw(self) -> Flaw? { @verdict.worst()?.flaw }

pub fn Ride.stunt(self) -> Stunt {
  claim (result == :collapse) == @verdict.has_failed(:frame)
  claim (result == :finish) == @verdict.faults.all(fault => fault.flaw.check == :fold)

  if @flaw() is some(flaw) { stunt_for(flaw.check) } else { :finish }
}

pub fn Ride.reaches_station(self) -> Bool { @stunt() == :finish and @drawing.challenge == :folding }

pub fn Ride.duration(self) -> F64 {
  match @stunt() {
    :collapse => collapse_over
    :stall | :crash => mishap_over
    :finish => if @reaches_station() { station_over } else { finish_over }
  }
}

// How far along the road the bike has gone.
pub fn Ride.travel(self, seconds: F64) -> F64 {
  claim if @verdict.has_failed(:frame) or @verdict.has_failed(:drive) { result == 0.0 }

  match @stunt() {
    :collapse | :stall => 0.0
    :crash => to_haystack * progress(seconds, mounted, impact).pow(1.4)
    :finish => to_finish * eased(seconds, mounted, arrived)
  }
}

// Whether `travel` is growing.
pub fn Ride.is_moving(self, seconds: F64) -> Bool {
  match @stunt() {
    :collapse | :stall => false
    :crash => mounted < seconds < impact
    :finish => mounted < seconds < arrived
  }
}

// How far the bike has pulled out to pass the haystack, from 0 to 1.
pub fn Ride.swerve(self, seconds: F64) -> F64 {
  claim if @verdict.has_failed(:steering) { result == 0.0 }

  if @stunt() != :finish { return 0.0 }
  past = @travel(seconds) - to_haystack
  eased(past, pulling_out.0, pulling_out.1) - eased(past, pulling_in.0, pulling_in.1)
}

// How far the bike has tipped over its front wheel, in radians.
pub fn Ride.pitch(self, seconds: F64) -> F64 {
  if @stunt() == :crash { return 0.42 * (pi * progress(seconds, impact, thrown)).sin() }

  if @flaw() is some(:no_hinge | :fold_blocked) { 0.06 * heave(seconds) } else { 0.0 }
}

pub fn Ride.figure(self, seconds: F64) -> Figure {
  // No part is ever added, left out or swapped for another kind.
  claim result.shapes.size == @drawing.parts.size
  claim every index, part in @drawing.parts { result.shapes[index].kind == part.kind }

  // Unless the bike falls or folds, each part's ends stay just where they were drawn.
  claim if @stunt() != :collapse and not @reaches_station() {
    every index, part in @facing.turn(@drawing).parts {
      identical(result.shapes[index].start(), Vector.at(part.from))
        and identical(result.shapes[index].end(), Vector.at(part.to))
    }
  }

  positions = @positions(seconds)
  var figure = Figure.posed(@assembly.bike, positions)
  figure.rolled = @travel(seconds)
  figure.fold = @fold(seconds)
  for index, edit shape in figure.shapes {
    shape.turn = @turn_of(index, seconds)
    if @stunt() == :collapse { shape.tilt = @tilt_of(index, positions) }
    if buckles(@verdict, index) { shape.bow = bow(seconds - mounted) }
  }

  figure
}

fn Ride.positions(self, seconds: F64) -> List<Vector> {
  if @stunt() == :collapse { return @collapse.positions(seconds - mounted) }

  drawn = @assembly.points.map(point => Vector.at(point))
  if @fold(seconds) == 0.0 { drawn } else { swung(@assembly, @cut, @fold(seconds)) }
}

// How far the front half has swung round its hinges, in radians.
fn Ride.fold(self, seconds: F64) -> F64 {
  if not @reaches_station() { return 0.0 }
  match @flaw() {
    none => 0.9 * pi * eased(seconds, dismounted, folded)
    some(:chain_across_fold) => heave(seconds)
    else => 0.0
  }
}

// Three tries at folding a bike that won't.
fn heave(seconds: F64) -> F64 {
  (3.0 * pi * progress(seconds, dismounted, folded)).sin().abs()
}

fn Ride.tilt_of(self, index: Int, positions: [Vector]) -> F64 {
  (bike, points) = (@assembly.bike, @assembly.points)
  tube = bike.members[bike.tubes_through(bike.joint_of(index)).first() else return 0.0]
  drawn = Vector.at(points[tube.end()]) - Vector.at(points[tube.start()])
  (positions[tube.end()] - positions[tube.start()]).angle() - drawn.angle()
}

fn Ride.turn_of(self, index: Int, seconds: F64) -> F64 {
  match @assembly.bike.members[index].kind {
    :pedals | :chain => @cranking(index, seconds)
    :saddle | :handlebars => @swiveling(index, seconds)
    :tube | :hinge => 0.0
  }
}

// A chain only moves if it leads to pedals that are being pushed. In a stall, those are just the
// pedals at fault, so that a tandem's good pair can't hide its bad one.
fn Ride.cranking(self, index: Int, seconds: F64) -> F64 {
  bike = @assembly.bike
  pushed = bike.all(:pedals).filter(pedals => @stunt() != :stall or @blames(pedals))
  train = chained_to(bike, bike.joint_of(index))
  if not pushed.any(pedals => train.has(bike.joint_of(pedals))) { return 0.0 }
  if @stunt() == :stall {
    20.0 * pi * eased(seconds, mounted, @duration())
  } else {
    @travel(seconds) / road_per_radian
  }
}

fn Ride.swiveling(self, index: Int, seconds: F64) -> F64 {
  if @reaches_station() {
    swings = @cut.swinging.has(@assembly.bike.joint_of(index))
    return if swings { @fold(seconds) } else { 0.0 }
  }

  effort = if @stunt() == :crash { progress(seconds, steering_tried, impact) } else { 0.0 }
  if @flaw() is some(:saddle_on_fork | :handlebars_astray) and @blames(index) {
    return 6.0 * pi * effort
  }

  if @assembly.bike.members[index].kind == :handlebars {
    0.7 * (12.0 * pi * effort).sin()
  } else {
    0.0
  }
}

fn Ride.blames(self, index: Int) -> Bool { @verdict.worst() is some(fault) and fault.blames(index) }
