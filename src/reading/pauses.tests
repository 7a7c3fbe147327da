import error
import ../samples { file_of }
import ../trace { max_size, parse }
import ./options { Options }
import ./results { pauses_in }

test "a pause is what a rise in the timestamps has beyond the rise in the numbers" {
  expect pauses_in("7,0,0 8,160,20 9,1120,140 10,1280,160 11,1600,200") == [(8, 5), (10, 1)]
  expect pauses_in("0,0,0 1,160,20 3,1280,160") == [(1, 5)]
  expect pauses_in("0,0,0 3,480,60").is_empty()
  expect pauses_in("0,0,0 1,0,20 2,1,40 9,160,60").is_empty()
  expect pauses_in("0,0,0 0,0,1 1,480,60 1,480,61") == [(0, 2)]
}

test "a rise is rounded to the nearest frame, with a half going up, even across a wrap" {
  expect pauses_in("0,4294967136,0 1,240,50") == [(0, 2)]
  expect pauses_in("0,4294967136,0 1,239,50") == [(0, 1)]
  expect pauses_in("0,0,0 1,239,50").is_empty()

  video = Options { frame_ms: 33.333, wraps: true, clock_rate: 90_000 }
  expect pauses_in("65534,0,0 65535,3000,33 0,12000,133", video) == [(65_535, 2)]
}

test "a packet that comes after the first copy of the highest number doesn't move a pause" {
  expect pauses_in("0,0,0 2,640,0 1,160,30 3,800,60") == [(1, 2)]
  expect pauses_in("0,0,0 2,640,0 3,800,60 1,160,70 3,800,80") == [(0, 2)]
  expect pauses_in("1,1600,0 2,1760,20 0,0,500").is_empty()

  // A tie goes by the file's order.
  expect pauses_in("0,0,0 1,160,60 2,640,60") == [(1, 2)]
  expect pauses_in("0,0,0 2,640,60 1,160,60") == [(0, 2)]

  // These two strays take the timestamps all the way around.
  slow = Options { frame_ms: 1000, clock_rate: 1_000_000 }
  expect pauses_in("0,0,0 3,5000000,1 1,2000000000,9000 2,4000000000,9000", slow) == [(0, 2)]
}

test "without a clock rate, timestamps aren't read" {
  expect pauses_in("0,0,0 1,1600,200 2,soon,220", Options {}).is_empty()
}

test "any timestamps are refused, or else give no more silence than the limit" (
  rows: List<(u8, u32, u16)>,
  frame_ms: FrameLength,
  clock_rate: ClockRate,
) {
  lines = rows.map(((sequence, timestamp, arrival)) => "{sequence},{timestamp},{arrival}")
  options = Options { frame_ms, clock_rate }
  trace = parse(file_of(lines.join(" ")), options) catch error.Error { status: 400, .. } { return }

  expect trace.pauses.values().sum() <= max_size
}
