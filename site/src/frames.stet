// The time between the screen's frames.

// Calls `on_frame` with the seconds since the frame before, until the caller's task is stopped. A
// hidden tab gets no frames, so a long gap counts as a short one.
pub fn for_each(on_frame: fn(F64)) {
  var last_time = await Window.next_frame()
  loop {
    now = await Window.next_frame()
    on_frame(min(now - last_time, 100.0) / 1000.0)
    last_time = now
  }
}
