// The browser's frames, and how many of the world's steps each one is worth.
import ../rules/world { step_seconds }

// A hidden tab gets no frames, and the world doesn't make up for the time that it missed.
const longest_gap_seconds = 0.1

// At 60 or 120 frames a second, each is worth almost exactly a step, or half of one. If the count
// began at 0 or a half, frames would fall just where steps come due, and the least jitter would
// give one no step and the next two.
const head_start_seconds = step_seconds / 4.0

// When the tab is hidden or the page is left, there's one more frame, which takes no time.
pub data Frame { time_ms: F64, seconds: F64 = 0.0, may_be_last: Bool = false }

pub fn first() -> Frame { Frame { time_ms: await Window.next_frame() } }

pub fn after(last: Frame) -> Frame {
  await race(
    () => {
      time_ms = await Window.next_frame()
      Frame { time_ms, seconds: min((time_ms - last.time_ms) / 1000.0, longest_gap_seconds) }
    },
    () => {
      await Window.wait_for(["visibilitychange", "pagehide"])
      Frame { time_ms: last.time_ms, may_be_last: true }
    },
  )
}

// Steps are all one length, so any time that's too short for one is kept for a later frame.
pub type Stepper { unspent_seconds: F64 = head_start_seconds }

pub fn Stepper.new() -> Stepper { Stepper {} }

pub fn Stepper.steps_in(edit self, seconds: F64) -> Int {
  var steps = 0
  @unspent_seconds += seconds
  while @unspent_seconds >= step_seconds {
    @unspent_seconds -= step_seconds
    steps += 1
  }

  steps
}
