// What reading a file gives, in forms that a test can compare.
import ../samples { file_of, voice }
import ../trace { parse }
import ./options { Options }

// Returns each packet as its position and its time.
pub fn arrivals(file: Str, options: Options = Options {}) -> Text {
  parse(file, options).packets.map(packet => "{packet.position}@{packet.arrival_ms}").join(" ")
}

// Returns why the file is refused, or else "accepted".
pub fn refusal(file: [u8], options: Options = Options {}) -> Text {
  _ = parse(file, options) catch e {
    expect e.status == 400
    return e.public_message()
  }

  "accepted"
}

// Returns each pause as the number that it follows, and its length.
pub fn pauses_in(rows: Str, options: Options = voice) -> List<(Int, Int)> {
  trace = parse(file_of(rows), options)
  trace.pauses.map((position, frames) => (trace.first_sequence + position, frames))
}
