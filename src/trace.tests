import ./samples { file_of, voice }

fn arrivals(file: Str, options: Options = Options {}) -> Text {
  parse(file, options).packets.map(packet => "{packet.position}@{packet.arrival_ms}").join(" ")
}

fn refusal(file: [u8], options: Options = Options {}) -> Text {
  _ = parse(file, options) catch e {
    expect e.status == 400
    return e.public_message()
  }

  "accepted"
}

test "positions and times count from the lowest and the earliest" {
  file = file_of("101,1800000000000.5 100,1800000000001 104,1800000000080.125")
  expect arrivals(file) == "1@0.000 0@0.500 4@79.625"
  trace = parse(file, Options {})
  expect trace.first_sequence == 100 and trace.span == 5
}

test "rows are sorted by arrival, and a tie keeps the file's order" {
  expect arrivals(file_of("0,50 2,10 1,10")) == "2@0.000 1@0.000 0@40.000"
}

test "a spreadsheet's export is read, whatever other columns it has" {
  file = "\u{feff}Arrival_ms,note, Sequence\r\n5,\"a, b\", 7\r\n\r\n25,,8"
  expect arrivals(file) == "0@0.000 1@20.000"
}

test "16-bit numbers are followed across a wrap, even out of order" {
  file = file_of("65534,0 0,1 65535,2 1,3")
  expect arrivals(file, Options { wraps: true }) == "0@0.000 2@1.000 1@2.000 3@3.000"
  expect parse(file, Options { wraps: false }).span == 65_536
  expect parse(file_of("0,0 65535,1"), Options { wraps: true }).first_sequence == -1
  expect refusal(file_of("65536,0"), Options { wraps: true })
    == "line 2: sequence must be a whole number from 0 to 65535"
}

test "a copy that's more than 32,768 numbers late is read as a later packet" {
  expect parse(file_of("0,0 20000,1 32768,2 0,3"), Options { wraps: true }).span == 32_769
  expect parse(file_of("0,0 20000,1 32769,2 0,3"), Options { wraps: true }).span == 65_537

  // Its timestamp then seems to fall.
  with_timestamps = file_of("0,0,0 20000,3200000,1 32769,5243040,2 0,0,3")
  expect refusal(with_timestamps, Options { ..voice, wraps: true }).contains("timestamp falls")
}

// Where a packet is from the highest number so far, within README.md's limits.
type Leap = Int where -32_768 <= it <= 32_767

test "with wraps, each packet within the limits is read as it was sent, whatever came before it" (
  first: u16,
  leaps: [Leap; 12],
) {
  var sent: List<Int> = [first], highest = Int(first)
  for leap in leaps {
    sent.push(highest + leap)
    highest += max(leap, 0)
  }

  rows = List.filled_by(sent.size, at => "{sent[at].floor_mod(65_536)},{at}")
  trace = parse(file_of(rows.join(" ")), Options { wraps: true })
  expect trace.packets.map(packet => trace.first_sequence + packet.position) == sent
}

test "a bad cell is refused with its line" {
  expect refusal(file_of("0,0 {each("", "x", "-1", "1.5", "1000000000000000")},20"))
    == "line 3: sequence must be a whole number from 0 to 999999999999999"
  expect refusal(file_of("0,0 1,{each("", "nan", "-1", "0.0001", "1e30")}"))
    == "line 3: arrival_ms must be 0 or more, with at most 3 decimal places"
}

expect refusal([0xff]) == "the file isn't UTF-8 text"
expect refusal("") == "no column is named sequence"
expect refusal("sequence,time\n0,0\n") == "no column is named arrival_ms"
expect refusal("sequence,arrival_ms\n") == "the file has no packets"
expect refusal(file_of("0,0 1")) == "line 3 isn't valid CSV: wrong_cell_count"

test "a trace may span 500,000 frames, and no more" {
  expect refusal(file_of("1,0 500000,10000000")) == "accepted"
  expect refusal(file_of("0,0 500000,0")) == "the sequence numbers span more than 500000 frames"
  expect refusal(file_of("0,0 1,10000000.001")) == "the arrival times span more than 500000 frames"
}

test "any numbers are refused, or else give a packet for each row" (
  rows: List<(Int, Milliseconds)>,
  options: Options,
) {
  file = file_of(rows.map(((sequence, arrival)) => "{sequence},{arrival}").join(" "))
  trace = parse(file, options) catch error.Error { status: 400, .. } { return }
  expect trace.packets.size == rows.size
  expect trace.packets.map(packet => packet.arrival_ms).is_sorted()
  expect trace.packets.all(packet => packet.position < trace.span)
}

// Returns each pause as the number that it follows, and its length.
fn pauses_in(rows: Str, options: Options = voice) -> List<(Int, Int)> {
  trace = parse(file_of(rows), options)
  trace.pauses.map((position, frames) => (trace.first_sequence + position, frames))
}

test "a pause is what a rise in the timestamps has beyond the rise in the numbers" {
  expect pauses_in("7,0,0 8,160,20 9,1120,140 10,1280,160 11,1600,200") == [(8, 5), (10, 1)]
  expect pauses_in("0,0,0 1,160,20 3,1280,160") == [(1, 5)]
  expect pauses_in("0,0,0 3,480,60").is_empty()
  expect pauses_in("0,0,0 1,0,20 2,1,40 9,160,60").is_empty()
  expect pauses_in("0,0,0 0,0,1 1,480,60 1,480,61") == [(0, 2)]
}

test "a rise is rounded to the nearest frame, with a half going up, even across a wrap" {
  expect pauses_in("0,4294967136,0 1,240,50") == [(0, 2)]
  expect pauses_in("0,4294967136,0 1,239,50") == [(0, 1)]
  expect pauses_in("0,0,0 1,239,50").is_empty()

  video = Options { frame_ms: 33.333, wraps: true, clock_rate: 90_000 }
  expect pauses_in("65534,0,0 65535,3000,33 0,12000,133", video) == [(65_535, 2)]
}

test "a packet that comes after the first copy of the highest number doesn't move a pause" {
  expect pauses_in("0,0,0 2,640,0 1,160,30 3,800,60") == [(1, 2)]
  expect pauses_in("0,0,0 2,640,0 3,800,60 1,160,70 3,800,80") == [(0, 2)]
  expect pauses_in("1,1600,0 2,1760,20 0,0,500").is_empty()

  // A tie goes by the file's order.
  expect pauses_in("0,0,0 1,160,60 2,640,60") == [(1, 2)]
  expect pauses_in("0,0,0 2,640,60 1,160,60") == [(0, 2)]

  // These two strays take the timestamps all the way around.
  slow = Options { frame_ms: 1000, clock_rate: 1_000_000 }
  expect pauses_in("0,0,0 3,5000000,1 1,2000000000,9000 2,4000000000,9000", slow) == [(0, 2)]
}

test "without a clock rate, timestamps aren't read" {
  expect pauses_in("0,0,0 1,1600,200 2,soon,220", Options {}).is_empty()
}

test "bad timestamps are refused with the reason, even in a stray packet" {
  expect refusal(file_of("0,0"), voice) == "no column is named timestamp"
  expect refusal(file_of("0,{each("", "x", "-1", "1.5", "4294967296")},0"), voice)
    == "line 2: timestamp must be a whole number from 0 to 4294967295"
  expect refusal(file_of("0,160,0 1,0,20"), voice)
    == "line 3: timestamp falls, or rises by 2^31 or more, from line 2"
  expect refusal(file_of("1,0,0 0,160,900"), voice)
    == "line 2: timestamp falls, or rises by 2^31 or more, from line 3"
  expect refusal(file_of("0,0,0 0,160,20"), voice)
    == "line 3: timestamp differs from its copy's on line 2"
  expect refusal(file_of("0,160,0 1,320,20 0,0,900"), voice)
    == "line 4: timestamp differs from its copy's on line 2"
}

test "timestamps may rise by under 2^31 at once, and by 500,000 frames in all" {
  too_long = "the timestamps span more than 500000 frames"
  expect pauses_in("0,0,0 1,80000000,20") == [(0, 499_999)]
  expect refusal(file_of("0,0,0 1,80000001,20"), voice) == too_long
  expect refusal(file_of("0,0,0 2,80000001,20 1,40000000,40"), voice) == too_long

  fast = Options { clock_rate: 1_000_000 }
  expect refusal(file_of("0,0,0 1,2147483647,0 2,4294967294,0 3,2147483645,0"), fast) == "accepted"
  expect refusal(file_of("0,0,0 1,2147483648,0"), fast).contains("2^31")
}

test "any timestamps are refused, or else give no more silence than the limit" (
  rows: List<(u8, u32, u16)>,
  frame_ms: FrameLength,
  clock_rate: ClockRate,
) {
  lines = rows.map(((sequence, timestamp, arrival)) => "{sequence},{timestamp},{arrival}")
  options = Options { frame_ms, clock_rate }
  trace = parse(file_of(lines.join(" ")), options) catch error.Error { status: 400, .. } { return }

  expect trace.pauses.values().sum() <= max_size
}
