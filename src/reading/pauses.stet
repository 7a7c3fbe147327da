// Finds where the speaker paused, from a trace's timestamps.
import ../trace { ClockRate, FrameLength }
import ./rows { by_sequence, Row }
import ./timestamps { microseconds_per_second, rise }

// `call` stops at the first copy of the highest number. A packet that comes after that may come
// after the call has ended, and so mustn't move a pause.
pub fn find_pauses(
  call: [Row],
  lowest: Int,
  clock_rate: ClockRate,
  frame_ms: FrameLength,
) -> Map<Int, Int> {
  claim every position, frames in result {
    frames > 0 and any row in call { row.sequence > lowest + position }
  }

  sent = by_sequence(call)
  var pauses = Map<Int, Int>()
  for at in 1..sent.size {
    (lower, higher) = (sent[at - 1], sent[at])
    numbers = higher.sequence - lower.sequence
    frames = nearest_frames(rise(lower, higher), clock_rate, frame_ms)
    if 0 < numbers < frames { pauses[lower.sequence - lowest] = frames - numbers }
  }

  pauses
}

// A half goes up.
fn nearest_frames(ticks: u32, clock_rate: ClockRate, frame_ms: FrameLength) -> Int {
  divisor = frame_ms.units * clock_rate
  (2 * Int(ticks) * microseconds_per_second + divisor) / (2 * divisor)
}
