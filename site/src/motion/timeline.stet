// The moments of a test ride, in seconds from its start.

// Every ride begins with the riders leaping on from the roadside.
pub const leaps_on = 0.35
pub const mounted = 1.0

// A collapse. A rider who has no saddle drops, and anyone who's unseated is then flung clear.
pub const frame_gives = mounted + 0.2
pub const drop_starts = mounted + 0.4
pub const dropped = mounted + 0.9
pub const flung_clear = mounted + 1.6
pub const collapse_over = 4.0

// A stall, or a crash into the haystack. The riders find out as they try to steer round it.
pub const steering_tried = 2.6
pub const impact = 4.4
pub const thrown = impact + 0.8
pub const mishap_over = 6.0

// A finish.
pub const arrived = 6.0
pub const finish_over = 7.0

// A folding bike's finish is at the station, where the train leaves without one that won't fold.
pub const dismounted = 6.7
pub const fold_sticks = dismounted + 0.5
pub const train_leaves = arrived + 1.5
pub const folded = 8.2
pub const station_over = 10.0

// The confetti falls for this long, at the end of any ride that passes.
pub const confetti_seconds = 2.0
