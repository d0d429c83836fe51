// The test ride that's being watched, if there is one, and what the mechanic makes of its bike.
import worker
import ../motion/morph { morph_seconds }
import ../motion/ride { Ride }
import ../rules/drawing { Drawing }
import ../rules/facing { Facing }
import ../rules/mechanic { propose }
import ../rules/repair { Repair }
import ../rules/step { Workpiece }

// A fault is given by its place in the verdict. Low pedals aren't in that.
pub type Screen = ride | fault(Int) | low_pedals | repair | morph

pub type Answer = found(Repair) | gave_up

// The ride of the bike as it was drawn.
pub var original: Ride? = none

// The mechanic's version has a ride of its own while it's on show, so the original is never mended.
var mended: Ride? = none
pub live is_mended = @mended is not none
pub live watched: Ride? = if @is_mended { @mended } else { @original }

pub var screen = Screen.ride
pub var seconds = 0.0
var is_playing = false

// The report would spoil the ride, so it's held back until that has ended once.
pub var is_revealed = false

pub var answer: Answer? = none
pub live repair: Repair? = if @answer is some(:found(found)) { found } else { none }
pub live is_looking = look_for_repair.running

pub live duration = if @screen is :repair | :morph {
  morph_seconds
} else {
  @watched?.duration() else 0.0
}

pub fn start(drawing: Drawing) {
  dismiss_mechanic()
  @original = Ride(drawing)
  @is_revealed = false
  show(:ride)
}

pub fn ride_repair(chosen: Repair) {
  claim never uses Storage

  @mended = Ride.of_repair(chosen)
  @is_revealed = false
  show(:ride)
}

// The report on the player's own ride has been seen, even if this one was cut short.
pub fn return_to_repair() {
  @mended = none
  @is_revealed = true
  show(:repair)
}

pub fn show(choice: Screen) {
  claim never uses Storage

  @screen = choice
  if choice == :repair and @answer is none and @original is some(failed) {
    look_for_repair(failed.drawing, failed.facing)
  }

  is_still = choice is :fault(_) | :low_pedals or (choice == :repair and @repair is none)
  if is_still { @is_playing = false } else { play_unasked() }

  // On a phone, the buttons are a long way below the picture.
  Window.scroll_into_view("easel")
}

// If the worker can't be loaded, this ends with no answer, which isn't the same as giving up.
action look_for_repair(drawing: Drawing, facing: Facing) {
  skip if running

  @answer = await worker.run(() => answer_for(drawing, facing))
  if @screen == :repair and @repair is not none { play_unasked() }
}

fn answer_for(drawing: Drawing, facing: Facing) -> Answer {
  steps = propose(Workpiece.of(facing.turn(drawing))) else return :gave_up
  :found(Repair.of(drawing, steps) else panic("the gauge passed a bike that the checks fail"))
}

fn dismiss_mechanic() {
  look_for_repair.stop()
  @answer = none
  @mended = none
}

pub fn close() {
  dismiss_mechanic()
  @original = none
  @is_playing = false
  Window.scroll_into_view("easel")
}

pub fn replay() {
  @seconds = 0.0
  @is_playing = true
}

// Someone who has asked for less motion sees how it ends, and can press Replay for the rest.
fn play_unasked() {
  if Window.matches_media("(prefers-reduced-motion: reduce)") { seek(1.0) } else { replay() }
}

// Stops at a time, which is given as a share of the whole.
pub fn seek(share: F64) {
  @seconds = share * @duration
  @is_playing = false
  if share >= 1.0 { @is_revealed = true }
}

task play {
  run while @is_playing

  var last_frame = await Window.next_frame()
  while @seconds < @duration {
    now = await Window.next_frame()

    // A hidden tab gets no frames, so a long gap counts as a short one.
    @seconds += min(now - last_frame, 250.0) / 1000.0
    last_frame = now
  }

  seek(1.0)
}
