// What an upload says about its file, which the file doesn't say about itself.
import server/http
import ../trace { ClockRate, Format, FrameLength }

// With `wraps`, the sequence numbers have 16 bits, as RTP's do. If it's left out, they're read as
// they are, unless they seem to wrap. With a `clock_rate`, the file has timestamps, which show
// where the speaker paused.
pub data Options { frame_ms: FrameLength = 20, wraps: Bool? = none, clock_rate: ClockRate? = none }

// An empty clock rate is refused, since ignoring it would quietly turn the pauses into underruns.
pub Options is http.Query { null_is_none = false }

// How a file that these options accepted was read.
pub fn Options.format(self) -> Format {
  Format { frame_ms: @frame_ms, wraps: @wraps == true, clock_rate: @clock_rate }
}
