// What the page's animations have in common.

pub fn is_unwanted() -> Bool { Window.matches_media("(prefers-reduced-motion: reduce)") }

// Goes from 0 to 1 as `amount` does, but starts and stops gently.
pub fn ease(amount: F64) -> F64 { amount * amount * (3.0 - 2.0 * amount) }

// A hidden tab gets no frames, so a long gap counts as a short one.
pub fn seconds_between(last_frame: F64, frame: F64) -> F64 {
  min(frame - last_frame, 250.0) / 1000.0
}
