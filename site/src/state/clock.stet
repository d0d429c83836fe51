// The clock that plays a ride or a morph, and can be wound to any moment of it.
pub var seconds = 0.0
pub var duration = 0.0
var is_playing = false

// Whether what's being played has got to its end, even if it's been wound back since.
pub var has_ended = false

// Someone who has asked for less motion sees how it ends, and can press Replay for the rest.
pub fn play(length: F64) {
  @duration = length
  @has_ended = false
  if Window.matches_media("(prefers-reduced-motion: reduce)") { seek(1.0) } else { replay() }
}

pub fn replay() {
  @seconds = 0.0
  @is_playing = true
}

pub fn stop() { @is_playing = false }

// Stops at a time, which is given as a share of the whole.
pub fn seek(share: F64) {
  @seconds = share * @duration
  stop()
  if share >= 1.0 { @has_ended = true }
}

task tick {
  run while @is_playing

  var last_frame = await Window.next_frame()
  while @seconds < @duration {
    now = await Window.next_frame()

    // A hidden tab gets no frames, so a long gap counts as a short one.
    @seconds += min(now - last_frame, 250.0) / 1000.0
    last_frame = now
  }

  seek(1.0)
}
