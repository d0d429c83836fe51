// What's on show after the drawing board: whose bike it is, and which screen.
import ../motion/morph { morph_seconds }
import ../motion/ride { Ride }
import ../rules/drawing { Drawing }
import ../rules/repair { Repair }
import ./clock
import ./search

// A fault is given by its place in the verdict. Low pedals aren't in that.
pub type Screen = ride | fault(Int) | low_pedals | repair | morph

// The ride of the bike as it was drawn. It's none on the drawing board.
pub var original: Ride? = none

// The mechanic's version has a ride of its own while it's on show, so the original is never mended.
var mended: Ride? = none
pub live is_mended = @mended is not none
pub live watched: Ride? = if @is_mended { @mended } else { @original }

pub var screen = Screen.ride

// The report would spoil a new ride, so it's held back until that has ended once, or been left.
var is_new_ride = false
pub live is_revealed = not @is_new_ride or clock.has_ended

pub fn start(drawing: Drawing) {
  dismiss_mechanic()
  @original = Ride(drawing)
  show_new_ride()
}

pub fn ride_repair(chosen: Repair) {
  claim never uses Storage

  @mended = Ride.of_repair(chosen)
  show_new_ride()
}

fn show_new_ride() {
  show(:ride)
  @is_new_ride = true
}

pub fn return_to_repair() {
  @mended = none
  show(:repair)
}

pub fn show(choice: Screen) {
  claim never uses Storage

  @screen = choice
  @is_new_ride = false
  match choice {
    :ride => clock.play(@watched?.duration() else 0.0)
    :morph => clock.play(morph_seconds)
    :repair => show_repair()
    :fault(_) | :low_pedals => clock.stop()
  }

  // On a phone, the buttons are a long way below the picture.
  Window.scroll_into_view("easel")
}

fn show_repair() {
  if search.answer is none and @original is some(failed) {
    search.look_for_repair(failed.drawing, failed.facing)
  }

  if search.repair is none { clock.stop() } else { clock.play(morph_seconds) }
}

// A repair plays as soon as it's found, unless the player has gone on to another screen.
task play_new_repair {
  run while search.repair is not none

  if @screen == :repair { clock.play(morph_seconds) }
}

fn dismiss_mechanic() {
  search.forget()
  @mended = none
}

pub fn close() {
  dismiss_mechanic()
  @original = none
  clock.stop()
  Window.scroll_into_view("easel")
}
