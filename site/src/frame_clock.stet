// Everything that moves keeps time by the screen's frames.

// A hidden tab gets no frames, and a busy one gets few. A long gap counts as only this many
// milliseconds, so that she slows down, and none of her drop goes by unseen.
const longest_gap = 250.0

pub type FrameClock { last_frame: F64 }

// Waits for a frame to count from.
pub fn FrameClock.start() -> FrameClock { FrameClock { last_frame: await Window.next_frame() } }

// Waits for the next frame, and returns the seconds since the last.
pub fn FrameClock.next_frame(edit self) -> F64 {
  now = await Window.next_frame()
  gap = min(now - @last_frame, longest_gap)
  @last_frame = now
  gap / 1000.0
}
