// How far `now` is through the stretch from `start` to `end`, from 0 to 1.
pub fn progress(now: F64, start: F64, end: F64) -> F64 {
  ((now - start) / (end - start)).clamp(0.0, 1.0)
}

// The same, but starting and stopping gently.
pub fn eased(now: F64, start: F64, end: F64) -> F64 {
  share = progress(now, start, end)
  share * share * (3.0 - 2.0 * share)
}
