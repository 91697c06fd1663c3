// The loop that runs a clock, in play and in a playback.

// Calls `step` at every frame, with the seconds that have passed. It never returns.
pub fn each_frame(step: fn(F64)) {
  var last_frame = await Window.next_frame()
  loop {
    now = await Window.next_frame()

    // A hidden tab gets no frames, so a long gap counts as a short one.
    step(min(now - last_frame, 250.0) / 1000.0)
    last_frame = now
  }
}
