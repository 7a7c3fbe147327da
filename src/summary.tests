import ./samples {
  Sequence, Time, Tuning, burst_with_pause, in_pauses, never_faster, replay_of, trace_of,
}

fn totals_of(rows: Str, settings: Settings) -> Summary { summarize(replay_of(rows, settings)) }

test "a call with a bit of everything is summed up" {
  // 1 is late, 2 comes three times, and after each of two silences the rest come all at once.
  rows = "0,0 2,0 2,5 2,6 1,30 3,100 4,100 5,100 6,100 7,100 8,100 9,170"
  settings = Settings { target_depth: 2, capacity: 3, max_rate: 2, rate_step: 0.25 }
  frames = replay_of(rows, settings)

  expect frames.map(frame => "{frame.output} {frame.depth}").join(", ")
    == "played 2, concealed 1, played 1, underrun 0, underrun 0, played 3, played 2, played 1, "
      + "underrun 0, played 1"
  expect summarize(frames) == Summary {
    played: 6,
    late: 1,
    duplicates: 2,
    overflow: 3,
    underruns: 2,
    underrun_frames: 3,
    concealed_frames: 1,
    sped_up_frames: 1,
    frames: 10,
    peak_rate: 1.25,
    peak_depth: 3,
    mean_depth: 1.1,
    mean_wait_ms: 16.333,
    p95_wait_ms: 40,
    peak_wait_ms: 40,
  }
}

test "a rate that's still easing back after the call isn't counted as speeding it up" {
  settings = Settings { target_depth: 1, capacity: 10, max_rate: 1.5 }
  frames = replay_of("0,0 1,0 2,0 3,0 4,0 4,1000", settings)
  expect frames[..8].map(frame => "{frame.output} {frame.depth} x{frame.rate}") == [
    "played 5 x1.0100",
    "played 4 x1.0200",
    "played 3 x1.0300",
    "played 2 x1.0400",
    "played 1 x1.0300",
    "ended 0 x1.0200",
    "ended 0 x1.0100",
    "ended 0 x1.0000",
  ]

  totals = summarize(frames)
  expect (totals.frames, totals.sped_up_frames, totals.mean_depth) == (52, 5, 3)
}

test "the mean depth counts a concealed frame, but not the wait for its packet after the call" {
  totals = totals_of("0,0 2,0 1,200", never_faster)
  expect (totals.played, totals.late, totals.concealed_frames) == (2, 1, 1)
  expect (totals.frames, totals.mean_depth) == (11, 1.33)
}

test "the mean depth counts the frames of an underrun" {
  totals = totals_of("0,0 1,100", never_faster)
  expect (totals.underrun_frames, totals.frames, totals.mean_depth) == (4, 6, 0.33)
}

test "a mean depth that's a tie goes to the even hundredth" {
  up = totals_of("0,0 1,20 2,140", never_faster)
  expect (up.frames, up.mean_depth) == (8, 0.38)
  down = totals_of("0,0 1,20 2,40 3,60 4,140", never_faster)
  expect (down.frames, down.mean_depth) == (8, 0.62)
}

test "a mean wait that's a tie goes to the even microsecond" {
  expect totals_of("0,0 1,19.999", never_faster).mean_wait_ms == 0
  expect totals_of("0,0 1,19.997", never_faster).mean_wait_ms == 0.002
}

test "the 95th percentile leaves out one wait in each full 20" {
  (packets, left_out) = each((1, 0), (19, 0), (20, 1), (21, 1), (39, 1), (40, 2))
  burst = List.filled_by(packets, n => "{n},0").join(" ")
  totals = totals_of(burst, Settings { ..never_faster, capacity: 40 })
  expect totals.peak_wait_ms == Milliseconds.units((packets - 1) * 20_000)
  expect totals.p95_wait_ms == Milliseconds.units((packets - 1 - left_out) * 20_000)
}

const two_deep = Settings { ..never_faster, target_depth: 2 }

test "the filling after a pause isn't an underrun, and counts toward the mean depth" {
  totals = totals_of("0,0,0 1,160,20 2,320,40 3,1280,220 4,1440,240 5,1600,260", two_deep)
  expect (totals.frames, totals.underruns, totals.silence_frames) == (15, 0, 5)
  expect totals.mean_depth == 1.2
}

test "a packet that's lost just before a pause is concealed, even if it comes after the call" {
  rows = "0,0,0 1,160,20 3,1280,160 4,1440,180 5,1600,200"
  totals = totals_of(rows, two_deep)
  expect (totals.frames, totals.played, totals.underruns, totals.concealed_frames) == (12, 5, 0, 1)
  expect totals.mean_depth == 1.43
  expect totals_of(rows + " 2,320,1000", two_deep) == Summary { ..totals, late: 1, frames: 51 }
}

// A perfect call of 3,000 packets, with a pause of ten frames after each 100, that has lost the
// numbers from `first` to `last`.
fn call_without(first: Int, last: Int) -> trace.Trace {
  var rows = List<Text>()
  for sequence in 0..3000 {
    frame = sequence + sequence / 100 * 10
    if not (first <= sequence <= last) { rows.push("{sequence},{160 * frame},{20 * frame}") }
  }

  trace_of(rows.join(" "))
}

const usual = Settings { target_depth: 3, capacity: 50, max_rate: 1.25 }

test "an outage that spans a pause is an underrun" {
  call = call_without(1050, 1549)
  expect (call.count_lost(), call.pauses.size) == (500, 25)
  totals = summarize(playout.replay(call, usual))
  expect (totals.played, totals.underruns, totals.underrun_frames) == (2500, 1, 500)
  expect (totals.silence_frames, totals.frames, totals.mean_wait_ms) == (290, 3292, 40)

  settings = Settings { ..usual, pauses_only: each(false, true) }
  shorter = summarize(playout.replay(call_without(1075, 1124), settings))
  expect (shorter.underruns, shorter.underrun_frames) == (1, 50)
}

test "a packet that's lost on either side of a pause is concealed" {
  lost = each(1099, 1100)
  totals = summarize(playout.replay(call_without(lost, lost), usual))
  expect (totals.concealed_frames, totals.underruns) == (1, 0)
}

test "the waits include the time that a packet is held by a pause or the filling after it" {
  three_deep = Settings { ..never_faster, target_depth: 3 }
  filled = totals_of("0,4294967136,0 1,240,50 2,400,70 3,560,90", three_deep)
  expect (filled.mean_wait_ms, filled.p95_wait_ms) == (37.5, 50)

  held = totals_of("0,0,0 2,640,0 1,160,30 3,800,60", never_faster)
  expect (held.late, held.peak_wait_ms, held.mean_wait_ms) == (1, 80, 40)
}

test "a silence counts toward neither the sped up frames nor the mean depth" {
  totals = totals_of(burst_with_pause, Settings { ..never_faster, max_rate: 1.5 })
  expect (totals.sped_up_frames, totals.mean_depth, totals.mean_wait_ms) == (5, 3, 62.187)

  skipped = totals_of(burst_with_pause, Settings { ..never_faster, capacity: 3 })
  expect (skipped.overflow, skipped.frames, skipped.silence_frames) == (2, 3, 0)
}

test "with pauses_only no frame counts as sped up, though the peak rate covers the silence" {
  totals = totals_of(burst_with_pause, in_pauses)
  expect (totals.sped_up_frames, totals.peak_rate, totals.mean_wait_ms) == (0, 1.25, 59.2)

  throughout = totals_of(burst_with_pause, Settings { ..in_pauses, pauses_only: false })
  expect (throughout.sped_up_frames, throughout.mean_wait_ms) == (4, 51.2)
}

test "with pauses_only, the waits are shortened by the silence alone" {
  bold = Settings { ..in_pauses, max_rate: 4, rate_step: 3 }
  expect totals_of(burst_with_pause, bold).mean_wait_ms == 46.958

  double = Settings { ..in_pauses, max_rate: 2, rate_step: 1 }
  rows = "0,0,0 1,160,20 2,1120,100 3,1280,100 4,1440,100"
  expect totals_of(rows, Settings { ..double, target_depth: 2 }).mean_wait_ms == 38
  expect totals_of("0,0,0 2,320,0 3,800,0 4,960,0", double).peak_wait_ms == 100
}

test "with pauses_only, a call whose pause is skipped is at normal speed throughout" {
  totals = totals_of(burst_with_pause, Settings { ..in_pauses, capacity: 3 })
  expect (totals.overflow, totals.frames, totals.peak_rate) == (2, 3, 1)
}

test "the longest pause is replayed in full" {
  expect totals_of("0,0,0 1,80000000,20", never_faster).silence_frames == 499_999
}

type Rise = Int where 0 <= it <= 500
type Microseconds = Int where 1 <= it <= 400_000

test "packets that come after a call has ended change only late, duplicates and frames" (
  first: (Sequence, Time),
  others: List<(Sequence, Time)>,
  strays: List<(Sequence, Microseconds)>,
  rises: [Rise; 16],
  tuning: Tuning,
) {
  has_pauses = each(false, true)
  timestamps =
    List.filled_by(16, n => if has_pauses { rises[..n].sum(rise => Int(rise)) } else { 0 })
  settings = tuning.settings()
  arrivals = ([first] + others).sorted_by(arrival => arrival.1)
  var rows =
    arrivals.map(((sequence, time)) => "{sequence},{timestamps[sequence]},{time - arrivals[0].1}")
  call = replay_of(rows.join(" "), settings)

  // A stray may be a copy, a missing packet or one from before the first. A number past the call's
  // last would be more of the call.
  end = call.last_where(frame => frame.output is :played) else panic("a call is played")
  last = end.sequence else panic("it was played")
  for (sequence, delay) in strays {
    stray = sequence % (last + 1)
    rows.push("{stray},{timestamps[stray]},{end.time_ms + Milliseconds.units(delay)}")
  }

  (without, totals) = (summarize(call), totals_of(rows.join(" "), settings))
  expect totals.late + totals.duplicates == without.late + without.duplicates + strays.size
  expect totals == Summary {
    ..without,
    late: totals.late,
    duplicates: totals.duplicates,
    frames: totals.frames,
  }
}
