// A packet arrival trace, and how it's read from an uploaded CSV file.
import csv
import error
import server/store
import ./options { Options }
import ./promises

pub type Milliseconds = Decimal(3)

// How long one packet plays for at normal speed.
pub type FrameLength = Milliseconds where 1 <= it <= 1000

// How many times a second a trace's timestamps tick.
pub type ClockRate = Int where 1 <= it <= 1_000_000

// The most rows that a trace may have, and the most frames that its sequence numbers, its arrival
// times or its timestamps may span. Together they bound the time and memory that a replay takes.
pub const max_size = 500_000

// How a trace's file was read. It's kept with the trace, and tells one upload from another.
pub data Format { frame_ms: FrameLength = 20, wraps: Bool = false, clock_rate: ClockRate? = none }

// `position` counts from the trace's lowest sequence number, and `arrival_ms` from its first
// arrival.
pub data Packet { position: Size, arrival_ms: Milliseconds }

// `span` is how many frames were sent, including any that were lost on the way. `pauses` gives
// the length of each pause in frames, by the position of the spurt's last packet, which it follows.
pub type Trace {
  pub readonly frame_ms: FrameLength,
  pub readonly packets: List<Packet>,
  pub readonly first_sequence: Int,
  pub readonly span: Size,
  pub readonly pauses: Map<Int, Int> = Map(),
}
  // The packets are in the order that they arrived.
  claim every at in 1..@packets.size { @packets[at - 1].arrival_ms <= @packets[at].arrival_ms }
  claim @packets.first() is some(first) and first.arrival_ms == 0

  // A replay waits for the call's last packet, so that has to come.
  claim every packet in @packets { packet.position < @span }
  claim any packet in @packets { packet.position == @span - 1 }

  // A call doesn't end with a pause.
  claim every position, frames in @pauses { position < @span - 1 and frames > 0 }

pub Trace is store.Row

// How many of the frames that were sent have no packet in the trace.
pub fn Trace.count_lost(self) -> Int {
  var has_arrived = List.filled(@span, false)
  for packet in @packets { has_arrived[packet.position] = true }
  has_arrived.count(it => not it)
}

// How many frames of silence follow a position. It's 0 unless that's a spurt's last packet.
pub fn Trace.pause_after(self, position: Int) -> Int { @pauses.get(position) else 0 }

// When the first copy of each position arrived. It's 0 for one that was lost.
pub fn Trace.first_arrivals(self) -> List<Milliseconds> {
  claim result.size == @span
  claim every at, packet in @packets {
    if not any earlier in 0..at { @packets[earlier].position == packet.position } {
      result[packet.position] == packet.arrival_ms
    }
  }

  var times = List.filled(@span, Milliseconds.units(0))
  for _, packet in reverse @packets { times[packet.position] = packet.arrival_ms }
  times
}

// Which positions had arrived by the first copy of the highest. These are the ones that the pauses
// were found from.
pub fn Trace.heard_in_call(self) -> List<Bool> {
  claim result.size == @span
  claim every position in 0..@span { result[position] == promises.is_in_call(position, self) }

  end = @packets.find_where(packet => packet.position == @span - 1) else panic("the last one comes")
  var heard = List.filled(@span, false)
  for packet in @packets[..end + 1] { heard[packet.position] = true }
  heard
}

// Without a clock rate, `timestamp` is 0.
type Row { line: Int, sequence: Int, arrival_ms: Milliseconds, timestamp: u32 }

const max_columns = 100
const max_sequence = 999_999_999_999_999  // JavaScript can still read this exactly.
const wrap_period = 65_536

// Fails with 400 if the file isn't a trace.
pub fn parse(file: [u8], options: Options) -> Trace {
  text = file.utf8() else fail invalid("the file isn't UTF-8 text")
  var rows = read_rows(text, options) catch csv.ParseError(e) {
    fail invalid("line {e.line} isn't valid CSV: {e.kind}")
  }

  if rows.is_empty() { fail invalid("the file has no packets") }
  rows.sort_by_int(row => row.arrival_ms.units)
  match options.wraps {
    some(true) => unwrap(edit rows)
    some(false) => {}
    none => refuse_wrap(rows)
  }

  start = rows[0].arrival_ms
  if rows[rows.size - 1].arrival_ms - start > options.frame_ms * max_size {
    fail invalid("the arrival times span more than {max_size} frames")
  }

  var lowest = rows[0].sequence, highest = rows[0].sequence
  for row in rows {
    lowest = min(lowest, row.sequence)
    highest = max(highest, row.sequence)
  }

  span = highest - lowest + 1
  if span > max_size {
    fail invalid("the sequence numbers span more than {max_size} frames")
  }

  end = rows.find_where(row => row.sequence == highest) else panic("a row has that number")
  var pauses = Map<Int, Int>()
  if options.clock_rate is some(clock_rate) {
    check_timestamps(rows, clock_rate, options.frame_ms)
    pauses = find_pauses(rows[..end + 1], lowest, clock_rate, options.frame_ms)
  }

  packets =
    rows.map(row => Packet { position: row.sequence - lowest, arrival_ms: row.arrival_ms - start })
  prove packets[end].position == span - 1
  Trace { frame_ms: options.frame_ms, packets, first_sequence: lowest, span, pauses }
}

fn read_rows(text: Str, options: Options) -> List<Row> {
  var reader = csv.named_reader(text, ',', max_columns), rows = List<Row>()
  reader.rename_columns(name => name.trim().lower_ascii())
  sequence_column = reader.names.find("sequence") else fail invalid("no column is named sequence")
  arrival_column =
    reader.names.find("arrival_ms") else fail invalid("no column is named arrival_ms")
  timestamp_column: Int? = if options.clock_rate is none {
    none
  } else {
    reader.names.find("timestamp") else fail invalid("no column is named timestamp")
  }

  highest = if options.wraps == true { wrap_period - 1 } else { max_sequence }

  while reader.next() {
    if rows.size == max_size { fail invalid("the file has more than {max_size} packets") }
    line = reader.line
    sequence = read_sequence(reader.row[sequence_column], highest)
      else fail invalid("line {line}: sequence must be a whole number from 0 to {highest}")
    arrival_ms = read_arrival(reader.row[arrival_column])
      else fail invalid("line {line}: arrival_ms must be 0 or more, with at most 3 decimal places")
    timestamp = (if timestamp_column is some(at) { read_timestamp(reader.row[at]) } else { 0 })
      else fail invalid("line {line}: timestamp must be a whole number from 0 to 4294967295")
    rows.push(Row { line, sequence, arrival_ms, timestamp })
  }

  rows
}

fn read_sequence(cell: Str, highest: Int) -> Int? {
  sequence = try cell.trim().to_int()
  if 0 <= sequence <= highest { sequence } else { none }
}

fn read_arrival(cell: Str) -> Milliseconds? {
  arrival_ms = try Milliseconds.read(cell.trim())
  if arrival_ms >= 0 { arrival_ms } else { none }
}

fn read_timestamp(cell: Str) -> u32? { u32.of(try cell.trim().to_int()) }

// `rows` are in the order that they arrived. Only the user knows whether such a fall is a wrap.
fn refuse_wrap(rows: [Row]) {
  if rows.any(row => row.sequence >= wrap_period) { return }
  var highest = 0
  for row in rows {
    if highest - row.sequence > wrap_period / 2 {
      fail invalid(
        "line {row.line}: sequence falls from {highest} to {row.sequence}, so set wraps to true or false"
      )
    }

    highest = max(highest, row.sequence)
  }
}

// Takes each 16-bit number to mean the nearest one to the highest before it, and the lower on a
// tie.
fn unwrap(edit rows: [Row]) {
  require not rows.is_empty()
  claim every at, row in rows { (row.sequence - (old rows)[at].sequence) % 65_536 == 0 }

  // No packet is read as over 32,768 behind the highest before it, or as that many ahead.
  claim every at in 1..rows.size {
    (every earlier in 0..at { rows[at].sequence >= rows[earlier].sequence - 32_768 })
      and any earlier in 0..at { rows[at].sequence < rows[earlier].sequence + 32_768 }
  }

  half = wrap_period / 2
  var highest = rows[0].sequence
  for at in 1..rows.size {
    invariant every earlier in 0..at { rows[earlier].sequence <= highest }
    invariant any earlier in 0..at { rows[earlier].sequence == highest }

    rows[at].sequence = highest + (rows[at].sequence - highest + half).floor_mod(wrap_period) - half
    highest = max(highest, rows[at].sequence)
  }
}

fn by_sequence(rows: [Row]) -> List<Row> {
  var sorted = copy rows
  sorted.sort_by_int(row => row.sequence)
  sorted
}

// In ticks. RTP's timestamps wrap, so a fall looks like a rise of 2³¹ or more.
fn rise(lower: Row, higher: Row) -> u32 { higher.timestamp -% lower.timestamp }

const microseconds_per_second = 1_000_000

fn check_timestamps(rows: [Row], clock_rate: ClockRate, frame_ms: FrameLength) {
  sent = by_sequence(rows)
  var ticks = 0
  for at in 1..sent.size {
    (lower, higher) = (sent[at - 1], sent[at])
    if lower.sequence == higher.sequence and lower.timestamp != higher.timestamp {
      fail invalid("line {higher.line}: timestamp differs from its copy's on line {lower.line}")
    }

    if rise(lower, higher) >= 1 << 31 {
      fail invalid(
        "line {higher.line}: timestamp falls, or rises by 2^31 or more, from line {lower.line}"
      )
    }

    ticks += rise(lower, higher)
  }

  if ticks > max_size * frame_ms.units * clock_rate / microseconds_per_second {
    fail invalid("the timestamps span more than {max_size} frames")
  }
}

// `call` stops at the first copy of the highest number. A packet that comes after that may come
// after the call has ended, and so mustn't move a pause.
fn find_pauses(
  call: [Row],
  lowest: Int,
  clock_rate: ClockRate,
  frame_ms: FrameLength,
) -> Map<Int, Int> {
  claim every position, frames in result {
    frames > 0 and any row in call { row.sequence > lowest + position }
  }

  sent = by_sequence(call)
  var pauses = Map<Int, Int>()
  for at in 1..sent.size {
    (lower, higher) = (sent[at - 1], sent[at])
    numbers = higher.sequence - lower.sequence
    frames = nearest_frames(rise(lower, higher), clock_rate, frame_ms)
    if 0 < numbers < frames { pauses[lower.sequence - lowest] = frames - numbers }
  }

  pauses
}

// A half goes up.
fn nearest_frames(ticks: u32, clock_rate: ClockRate, frame_ms: FrameLength) -> Int {
  divisor = frame_ms.units * clock_rate
  (2 * Int(ticks) * microseconds_per_second + divisor) / (2 * divisor)
}

fn invalid(take reason: error.Sentence) -> error.Error {
  error.bad_request(reason, code: "invalid_trace")
}
