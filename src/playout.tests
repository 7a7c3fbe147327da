// Each arrival is a sequence number and a time in milliseconds.
fn trace_of(arrivals: [(Int, Int)]) -> Trace {
  rows = arrivals.map(((sequence, time)) => "{sequence},{time}\n")
  trace.parse("sequence,arrival_ms\n" + rows.join(""), trace.Format {})
}

// Returns the number that each frame plays, or else what it does.
fn heard(arrivals: [(Int, Int)], target_depth: pace.Depth) -> Text {
  frames = replay(trace_of(arrivals), Settings { target_depth, capacity: 10, max_rate: 1 })
  frames.map(frame => if frame.sequence is some(n) { "{n}" } else { "{frame.output}" }).join(" ")
}

test "playback begins when the buffer reaches its target, or has the call's last packet" {
  expect heard([(7, 0), (8, 20), (9, 40), (10, 60)], 3) == "filling filling 7 8 9 10"
  expect heard([(7, 0), (8, 20)], 9) == "filling 7 8"
  expect heard([(7, 0)], 9) == "7"
}

test "a packet that comes just as its frame begins is played, and a later one is concealed" {
  expect heard([(0, 0), (2, 0), (1, 20)], 2) == "0 1 2"
  expect heard([(0, 0), (2, 0), (1, 21)], 2) == "0 concealed 2"
}

test "after an underrun the buffer fills again, and what was lost meanwhile is skipped" {
  expect heard([(0, 0), (1, 20), (4, 80), (5, 100), (6, 120)], 2)
    == "filling 0 1 underrun underrun 4 5 6"
}

test "a stray packet after the call doesn't count as an underrun" {
  expect heard([(0, 0), (1, 20), (0, 60)], 1) == "0 1 ended ended"
}

test "a steady call stays at its target depth and at normal speed" {
  settings = Settings { target_depth: 3, capacity: 10, max_rate: 2 }
  frames = replay(trace_of(List.filled_by(100, n => (n, n * 20))), settings)
  expect frames.all(frame => frame.rate == 1)
  expect frames[2..100].all(frame => frame.depth == 3 and frame.output is :played)
}

test "a faster frame is shorter" {
  settings = Settings { target_depth: 1, capacity: 10, max_rate: 1.5, rate_step: 0.25 }
  frames = replay(trace_of(List.filled_by(5, n => (n, 0))), settings)
  expect frames.map(frame => "{frame.time_ms} x{frame.rate}")
    == ["0.000 x1.2500", "16.000 x1.5000", "29.333 x1.5000", "42.666 x1.5000", "56.000 x1.2500"]
}

test "a burst is drained back to the target, without draining so far as to cause an underrun" {
  rate_step = each<pace.Step>(0.0001, 0.002, 0.01, 0.3, 3)
  max_rate = each<Rate>(1.05, 1.5, 4)
  target_depth = each(1, 2, 5)

  // The network stalls for a second, and then delivers all that it held.
  arrivals = List.filled_by(3000, n => (n, if 100 <= n < 150 { 3000 } else { n * 20 }))
  frames = replay(trace_of(arrivals), Settings { target_depth, capacity: 60, max_rate, rate_step })

  expect frames.count(frame => frame.output is :played) == 3000
  expect frames.all(frame => frame.time_ms < 3000 or frame.output is :played)
  expect frames.any(frame => frame.depth == 51)
  settled = frames[2900]
  expect settled.rate == 1 and target_depth - 1 <= settled.depth <= target_depth
}

test "the smallest speed-up drains no faster than it says, even with short frames" {
  rows = List.filled_by(10_001, n => "{n},0\n")
  burst = trace.parse("sequence,arrival_ms\n" + rows.join(""), trace.Format { frame_ms: 2.5 })
  frames = replay(burst, Settings { target_depth: 1, capacity: 20_000, max_rate: 1.0001 })
  expect frames[10_000].time_ms == 24_997.5  // 25 s ÷ 1.0001
}

test "a wait is counted from the packet's first copy, and only a played frame has one" {
  arrivals = [(0, 1000), (2, 1005), (2, 1030), (3, 1050)]
  frames = replay(trace_of(arrivals), Settings { target_depth: 2, capacity: 10, max_rate: 1 })
  expect frames.map(frame => frame.wait_ms) == [none, 20, none, 55, 30]
}
