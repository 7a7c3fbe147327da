// Checks that a trace's timestamps rise with its sequence numbers.
import ../trace { ClockRate, FrameLength, max_size }
import ./rows { by_sequence, invalid, Row }

// In ticks. RTP's timestamps wrap, so a fall looks like a rise of 2³¹ or more.
pub fn rise(lower: Row, higher: Row) -> u32 { higher.timestamp -% lower.timestamp }

pub const microseconds_per_second = 1_000_000

pub fn check_timestamps(rows: [Row], clock_rate: ClockRate, frame_ms: FrameLength) {
  sent = by_sequence(rows)
  var ticks = 0
  for at in 1..sent.size {
    (lower, higher) = (sent[at - 1], sent[at])
    if lower.sequence == higher.sequence and lower.timestamp != higher.timestamp {
      fail invalid("line {higher.line}: timestamp differs from its copy's on line {lower.line}")
    }

    if rise(lower, higher) >= 1 << 31 {
      fail invalid(
        "line {higher.line}: timestamp falls, or rises by 2^31 or more, from line {lower.line}"
      )
    }

    ticks += rise(lower, higher)
  }

  if ticks > max_size * frame_ms.units * clock_rate / microseconds_per_second {
    fail invalid("the timestamps span more than {max_size} frames")
  }
}
