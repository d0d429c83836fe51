// The test ride, in which the bike that was drawn acts out its worst fault. This file chooses the
// stunt. course.stet moves the bike, animation.stet its parts and rider.stet its riders, each by
// the time alone, so that a ride can be played, skipped or wound back.
// It always goes to the right, so it's acted out by the mirror image of a bike that faces left.
import ../rules/assembly { Assembly, assemble, is_faithful }
import ../rules/drawing { Drawing }
import ../rules/facing { Facing, facing_of, passes_facing }
import ../rules/fault { Check, Flaw }
import ../rules/fold { Fold, fold_of }
import ../rules/repair { Repair }
import ../rules/verdict { Verdict, inspect }
import ./collapse { Collapse }
import ./timeline { collapse_over, finish_over, mishap_over, station_over }

pub type Stunt = collapse | stall | crash | finish

table stunt_for(failed: Check) -> Stunt {
  :frame    => :collapse
  :drive    => :stall
  :steering => :crash
  :fold     => :finish
}

// `drawing` is as it is on the sheet, and `assembly` is that turned to face right.
pub type Ride {
  pub readonly drawing: Drawing,
  pub readonly facing: Facing,
  pub readonly assembly: Assembly,
  pub readonly verdict: Verdict,
  pub readonly collapse: Collapse,
  pub readonly cut: Fold,
}
  claim is_faithful(@assembly, @facing.turn(@drawing))
  // No chain crosses the cut at which a bike is folded.
  claim if @assembly.bike.challenge == :folding and @verdict.is_sound() {
    @cut.spares_chains_of(@assembly.bike)
  }

pub fn Ride.new(drawing: Drawing) -> Ride {
  claim result.drawing == drawing and result.facing == facing_of(drawing)
  claim identical(result.verdict, inspect(assemble(result.facing.turn(drawing)).bike))
  claim result.verdict.is_sound()
    == (passes_facing(drawing, :right) or passes_facing(drawing, :left))

  Ride.toward(facing_of(drawing), drawing)
}

// A repair may pass both ways round, and it's ridden the way that its drawing faces.
pub fn Ride.of_repair(repair: Repair) -> Ride {
  claim result.drawing == repair.mended and result.facing == facing_of(repair.drawn)
  claim result.verdict.is_sound()

  Ride.toward(repair.facing, repair.mended)
}

fn Ride.toward(facing: Facing, drawing: Drawing) -> Ride {
  assembly = assemble(facing.turn(drawing))
  verdict = inspect(assembly.bike)
  weak_tubes = assembly.bike.all(:tube).filter(tube => buckles(verdict, tube))
  cut = fold_of(assembly.bike, verdict.head)
  Ride { drawing, facing, collapse: Collapse(assembly, weak_tubes), assembly, verdict, cut }
}

pub fn buckles(verdict: Verdict, index: Int) -> Bool {
  verdict.worst() is some(fault) and fault.flaw == :unbraced and fault.blames(index)
}

// Nobody fails for the way round that they drew their bike.
pub proof fn mirror_images_pass_together(drawing: Drawing) {
  claim if Ride(drawing) returns ride and Ride(drawing.mirrored()) returns other {
    ride.verdict.is_sound() == other.verdict.is_sound()
  }

  drawing.mirrors_back()
}

pub fn Ride.flaw(self) -> Flaw? { @verdict.worst()?.flaw }

pub fn Ride.stunt(self) -> Stunt {
  claim (result == :collapse) == @verdict.has_failed(:frame)
  claim (result == :finish) == @verdict.faults.all(fault => fault.flaw.check == :fold)

  if @flaw() is some(flaw) { stunt_for(flaw.check) } else { :finish }
}

pub fn Ride.reaches_station(self) -> Bool { @stunt() == :finish and @drawing.challenge == :folding }

pub fn Ride.duration(self) -> F64 {
  match @stunt() {
    :collapse => collapse_over
    :stall | :crash => mishap_over
    :finish => if @reaches_station() { station_over } else { finish_over }
  }
}

// Whether the worst fault, which is the one that the ride shows, blames this part.
pub fn Ride.blames(self, index: Int) -> Bool {
  @verdict.worst() is some(fault) and fault.blames(index)
}
