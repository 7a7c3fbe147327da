// A packet arrival trace, and how it's read from an uploaded CSV file.
import csv
import error
import server/store

pub type Milliseconds = Decimal(3)

// How long one packet plays for at normal speed.
pub type FrameLength = Milliseconds where 1 <= it <= 1000

// The most rows that a trace may have, and the most frames that its sequence numbers or its arrival
// times may span. Together they bound the time and the memory that a replay takes.
pub const max_size = 500_000

// What a trace's file doesn't say about itself. With `wraps`, its sequence numbers have 16 bits, as
// RTP's do.
pub data Format { frame_ms: FrameLength = 20, wraps: Bool = false }

// `position` counts from the trace's lowest sequence number, and `arrival_ms` from its first
// arrival.
pub data Packet { position: Size, arrival_ms: Milliseconds }

// `span` is how many frames were sent, including any that were lost on the way.
pub type Trace {
  pub readonly frame_ms: FrameLength,
  pub readonly packets: List<Packet>,
  pub readonly first_sequence: Int,
  pub readonly span: Size,
}
  // The packets are in the order that they arrived.
  claim every at in 1..@packets.size { @packets[at - 1].arrival_ms <= @packets[at].arrival_ms }
  claim @packets.first() is some(first) and first.arrival_ms == 0

  // A replay waits for the call's last packet, so that has to come.
  claim every packet in @packets { packet.position < @span }
  claim any packet in @packets { packet.position == @span - 1 }

pub Trace is store.Row

// How many of the frames that were sent have no packet in the trace.
pub fn Trace.count_lost(self) -> Int {
  var has_arrived = List.filled(@span, false)
  for packet in @packets { has_arrived[packet.position] = true }
  has_arrived.count(it => not it)
}

// When the first copy of each position arrived. It's 0 for one that was lost.
pub fn Trace.first_arrivals(self) -> List<Milliseconds> {
  var times = List.filled(@span, Milliseconds.units(0))
  for _, packet in reverse @packets { times[packet.position] = packet.arrival_ms }
  times
}

type Row { sequence: Int, arrival_ms: Milliseconds }

const max_columns = 100
const max_sequence = 999_999_999_999_999  // JavaScript can still read this exactly.
const wrap_period = 65_536

// Fails with 400 if the file isn't a trace.
pub fn parse(file: [u8], format: Format) -> Trace {
  text = file.utf8() else fail invalid("the file isn't UTF-8 text")
  var rows = read_rows(text, format) catch csv.ParseError(e) {
    fail invalid("line {e.line} isn't valid CSV: {e.kind}")
  }

  if rows.is_empty() { fail invalid("the file has no packets") }
  rows.sort_by_int(row => row.arrival_ms.units)
  if format.wraps { unwrap(edit rows) }

  start = rows[0].arrival_ms
  if rows[rows.size - 1].arrival_ms - start > format.frame_ms * max_size {
    fail invalid("the arrival times span more than {max_size} frames")
  }

  var lowest = rows[0].sequence, highest = rows[0].sequence
  for row in rows {
    lowest = min(lowest, row.sequence)
    highest = max(highest, row.sequence)
  }

  span = highest - lowest + 1
  if span > max_size {
    fail invalid("the sequence numbers span more than {max_size} frames")
  }

  packets =
    rows.map(row => Packet { position: row.sequence - lowest, arrival_ms: row.arrival_ms - start })
  Trace { frame_ms: format.frame_ms, packets, first_sequence: lowest, span }
}

fn read_rows(text: Str, format: Format) -> List<Row> {
  var reader = csv.named_reader(text, ',', max_columns), rows = List<Row>()
  reader.rename_columns(name => name.trim().lower_ascii())
  sequence_column = reader.names.find("sequence") else fail invalid("no column is named sequence")
  arrival_column =
    reader.names.find("arrival_ms") else fail invalid("no column is named arrival_ms")
  highest = if format.wraps { wrap_period - 1 } else { max_sequence }

  while reader.next() {
    if rows.size == max_size { fail invalid("the file has more than {max_size} packets") }
    line = reader.line
    sequence = read_sequence(reader.row[sequence_column], highest)
      else fail invalid("line {line}: sequence must be a whole number from 0 to {highest}")
    arrival_ms = read_arrival(reader.row[arrival_column])
      else fail invalid("line {line}: arrival_ms must be 0 or more, with at most 3 decimal places")
    rows.push(Row { sequence, arrival_ms })
  }

  rows
}

fn read_sequence(cell: Str, highest: Int) -> Int? {
  sequence = try cell.trim().to_int()
  if 0 <= sequence <= highest { sequence } else { none }
}

fn read_arrival(cell: Str) -> Milliseconds? {
  arrival_ms = try Milliseconds.read(cell.trim())
  if arrival_ms >= 0 { arrival_ms } else { none }
}

// Takes each 16-bit number to mean the nearest one to that of the packet before it.
fn unwrap(edit rows: [Row]) {
  half = wrap_period / 2
  for at in 1..rows.size {
    previous = rows[at - 1].sequence
    rows[at].sequence =
      previous + (rows[at].sequence - previous + half).floor_mod(wrap_period) - half
  }
}

fn invalid(take reason: error.Sentence) -> error.Error {
  error.bad_request(reason, code: "invalid_trace")
}
