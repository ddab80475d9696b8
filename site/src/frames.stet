// The time between the screen's frames.

// Waits for the next frame, and returns its time and the seconds since `last_time`. A hidden tab
// gets no frames, so a long gap counts as a short one.
pub fn next(last_time: F64) -> (F64, F64) {
  now = await Window.next_frame()
  (now, min(now - last_time, 100.0) / 1000.0)
}
