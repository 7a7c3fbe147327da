// A packet arrival trace. Only `parse` makes one, from an uploaded file, by the steps in reading/.
import server/store
import ./promises
import ./reading/options { Options }
import ./reading/pauses { find_pauses }
import ./reading/rows { invalid, read_rows }
import ./reading/timestamps { check_timestamps }
import ./reading/wraps { follow_wraps }

pub type Milliseconds = Decimal(3)

// How long one packet plays for at normal speed.
pub type FrameLength = Milliseconds where 1 <= it <= 1000

// How many times a second a trace's timestamps tick.
pub type ClockRate = Int where 1 <= it <= 1_000_000

// The most rows that a trace may have, and the most frames that its sequence numbers, its arrival
// times or its timestamps may span. Together they bound the time and memory that a replay takes.
pub const max_size = 500_000

// How a trace's file was read. It's kept with the trace, and tells one upload from another.
pub data Format { frame_ms: FrameLength = 20, wraps: Bool = false, clock_rate: ClockRate? = none }

// `position` counts from the trace's lowest sequence number, and `arrival_ms` from its first
// arrival.
pub data Packet { position: Size, arrival_ms: Milliseconds }

// `span` is how many frames were sent, including any that were lost on the way. `pauses` gives
// the length of each pause in frames, by the position of the spurt's last packet, which it follows.
pub type Trace {
  pub readonly frame_ms: FrameLength,
  pub readonly packets: List<Packet>,
  pub readonly first_sequence: Int,
  pub readonly span: Size,
  pub readonly pauses: Map<Int, Int> = Map(),
}
  // The packets are in the order that they arrived.
  claim every at in 1..@packets.size { @packets[at - 1].arrival_ms <= @packets[at].arrival_ms }
  claim @packets.first() is some(first) and first.arrival_ms == 0

  // A replay waits for the call's last packet, so that has to come.
  claim every packet in @packets { packet.position < @span }
  claim any packet in @packets { packet.position == @span - 1 }

  // A call doesn't end with a pause.
  claim every position, frames in @pauses { position < @span - 1 and frames > 0 }

pub Trace is store.Row

// How many of the frames that were sent have no packet in the trace.
pub fn Trace.count_lost(self) -> Int {
  var has_arrived = List.filled(@span, false)
  for packet in @packets { has_arrived[packet.position] = true }
  has_arrived.count(it => not it)
}

// How many frames of silence follow a position. It's 0 unless that's a spurt's last packet.
pub fn Trace.pause_after(self, position: Int) -> Int { @pauses.get(position) else 0 }

// When the first copy of each position arrived. It's 0 for one that was lost.
pub fn Trace.first_arrivals(self) -> List<Milliseconds> {
  claim result.size == @span
  claim every at, packet in @packets {
    if not any earlier in 0..at { @packets[earlier].position == packet.position } {
      result[packet.position] == packet.arrival_ms
    }
  }

  var times = List.filled(@span, Milliseconds.units(0))
  for _, packet in reverse @packets { times[packet.position] = packet.arrival_ms }
  times
}

// Which positions had arrived by the first copy of the highest. These are the ones that the pauses
// were found from.
pub fn Trace.heard_in_call(self) -> List<Bool> {
  claim result.size == @span
  claim every position in 0..@span { result[position] == promises.is_in_call(position, self) }

  end = @packets.find_where(packet => packet.position == @span - 1) else panic("the last one comes")
  var heard = List.filled(@span, false)
  for packet in @packets[..end + 1] { heard[packet.position] = true }
  heard
}

// Fails with 400 if the file isn't a trace.
pub fn parse(file: [u8], options: Options) -> Trace {
  var rows = read_rows(file, options)
  if rows.is_empty() { fail invalid("the file has no packets") }
  rows.sort_by_int(row => row.arrival_ms.units)
  follow_wraps(edit rows, options.wraps)

  start = rows[0].arrival_ms
  if rows[rows.size - 1].arrival_ms - start > options.frame_ms * max_size {
    fail invalid("the arrival times span more than {max_size} frames")
  }

  var lowest = rows[0].sequence, highest = rows[0].sequence
  for row in rows {
    lowest = min(lowest, row.sequence)
    highest = max(highest, row.sequence)
  }

  span = highest - lowest + 1
  if span > max_size {
    fail invalid("the sequence numbers span more than {max_size} frames")
  }

  end = rows.find_where(row => row.sequence == highest) else panic("a row has that number")
  var pauses = Map<Int, Int>()
  if options.clock_rate is some(clock_rate) {
    check_timestamps(rows, clock_rate, options.frame_ms)
    pauses = find_pauses(rows[..end + 1], lowest, clock_rate, options.frame_ms)
  }

  packets =
    rows.map(row => Packet { position: row.sequence - lowest, arrival_ms: row.arrival_ms - start })
  prove packets[end].position == span - 1
  Trace { frame_ms: options.frame_ms, packets, first_sequence: lowest, span, pauses }
}
