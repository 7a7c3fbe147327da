import ./reading/options { Options }
import ./samples {
  Few, Tuning, burst_with_pause, file_of, in_pauses, never_faster, replay_of, steady_with_pause,
}

// Returns the number that each frame plays, or else what it does.
fn outputs(frames: [Frame]) -> Text {
  frames.map(frame => if frame.sequence is some(n) { "{n}" } else { "{frame.output}" }).join(" ")
}

fn heard(rows: Str, target_depth: pace.Depth, capacity: pace.Depth = 10) -> Text {
  outputs(replay_of(rows, Settings { target_depth, capacity, max_rate: 1 }))
}

test "playback begins when the buffer reaches its target, or has the call's last packet" {
  expect heard("7,0 8,20 9,40 10,60", 3) == "filling filling 7 8 9 10"
  expect heard("7,0 8,20", 9) == "filling 7 8"
  expect heard("7,0", 9) == "7"
}

test "a packet that comes just as its frame begins is played, and a later one is concealed" {
  expect heard("0,0 2,0 1,20", 2) == "0 1 2"
  expect heard("0,0 2,0 1,21", 2) == "0 concealed 2"
}

test "after an underrun the buffer fills again, and what was lost meanwhile is skipped" {
  expect heard("0,0 1,20 4,80 5,100 6,120", 2) == "filling 0 1 underrun underrun 4 5 6"
}

test "a stray packet after the call doesn't count as an underrun" {
  expect heard("0,0 1,20 0,60", 1) == "0 1 ended ended"
}

test "a steady call stays at its target depth and at normal speed" {
  settings = Settings { target_depth: 3, capacity: 10, max_rate: 2 }
  frames = replay_of(List.filled_by(100, n => "{n},{n * 20}").join(" "), settings)
  expect frames.all(frame => frame.rate == 1)
  expect frames[2..100].all(frame => frame.depth == 3 and frame.output is :played)
}

test "a faster frame is shorter" {
  settings = Settings { target_depth: 1, capacity: 10, max_rate: 1.5, rate_step: 0.25 }
  frames = replay_of("0,0 1,0 2,0 3,0 4,0", settings)
  expect frames.map(frame => "{frame.time_ms} x{frame.rate}")
    == ["0.000 x1.2500", "16.000 x1.5000", "29.333 x1.5000", "42.666 x1.5000", "56.000 x1.2500"]
}

test "a burst is drained back to the target, without draining so far as to cause an underrun" {
  rate_step = each<pace.Step>(0.0001, 0.002, 0.01, 0.3, 3)
  max_rate = each<Rate>(1.05, 1.5, 4)
  target_depth = each(1, 2, 5)

  // The network stalls for a second, and then delivers all that it held.
  rows = List.filled_by(3000, n => "{n},{if 100 <= n < 150 { 3000 } else { n * 20 }}")
  frames = replay_of(rows.join(" "), Settings { target_depth, capacity: 60, max_rate, rate_step })

  expect frames.count(frame => frame.output is :played) == 3000
  expect frames.all(frame => frame.time_ms < 3000 or frame.output is :played)
  expect frames.any(frame => frame.depth == 51)
  settled = frames[2900]
  expect settled.rate == 1 and target_depth - 1 <= settled.depth <= target_depth
}

test "the smallest speed-up drains no faster than it says, even with short frames" {
  rows = List.filled_by(10_001, n => "{n},0")
  burst = trace.parse(file_of(rows.join(" ")), Options { frame_ms: 2.5 })
  frames = replay(burst, Settings { target_depth: 1, capacity: 20_000, max_rate: 1.0001 })
  expect frames[10_000].time_ms == 24_997.5  // 25 s ÷ 1.0001
}

test "a wait is counted from the packet's first copy, and only a played frame has one" {
  frames = replay_of("0,1000 2,1005 2,1030 3,1050", Settings { ..never_faster, target_depth: 2 })
  expect frames.map(frame => frame.wait_ms) == [none, 20, none, 55, 30]
}

test "a pause is silence, and then playback waits as at the start, unless a packet is missing" {
  pause = "silence silence silence silence silence"
  expect heard(steady_with_pause, 2) == "filling 0 1 2 {pause} 3 4 5"
  expect heard("0,0,0 1,160,20 2,320,40 3,1280,220 4,1440,240 5,1600,260", 2)
    == "filling 0 1 2 {pause} filling filling filling 3 4 5"
  expect heard("0,0,0 1,160,20 3,1280,160 4,1440,180 5,1600,200", 2)
    == "filling 0 1 {pause} concealed 3 4 5"
}

test "after a pause whose neighbors are more than 1 apart, an empty buffer is an underrun" {
  (rows, call) =
    ("0,0,0 1,160,20 4,960,120 5,1120,140", "0 1 silence silence underrun underrun 4 5")
  expect heard(rows, 1) == call
  expect heard(rows + " 2,640,200", 1) == call + " ended ended ended"
  frames = replay_of(rows + " 2,640,200", Settings { ..never_faster, capacity: 50 })
  expect frames.sum(frame => frame.drops.late) == 1

  expect heard("0,0,0 1,160,20 2,640,120 3,800,140", 1) == "0 1 silence silence filling filling 2 3"
}

test "a spurt's last packet ends any filling or underrun" {
  expect heard("0,4294967136,0 1,240,50 2,400,70 3,560,90", 3)
    == "0 silence silence filling filling 1 2 3"
  expect heard("0,4294967136,0 1,239,50 2,399,70 3,559,90", 3)
    == "0 silence filling filling filling 1 2 3"
  expect heard("0,0,0 1,160,0 2,320,80 3,640,140", 2) == "0 1 underrun underrun 2 silence filling 3"
}

test "a pause follows a concealed packet too" {
  expect heard("0,0,0 2,640,0 1,160,30 3,800,60", 1) == "0 concealed silence silence 2 3"
}

test "the rate follows the depth in a silence, and sets the length of its frames" {
  settings = Settings { target_depth: 1, capacity: 10, max_rate: 1.5 }
  frames = replay_of(burst_with_pause, settings)
  expect outputs(frames) == "0 1 silence silence 2 3 4"
  expect frames.map(frame => frame.rate) == [1.01, 1.02, 1.03, 1.04, 1.05, 1.06, 1.05]
  expect frames.map(frame => frame.wait_ms) == [0, 19.801, none, none, 78.058, 97.105, 115.973]
}

test "a pause is skipped if its spurt's last packet overflows, or playback resumes beyond it" {
  expect heard(burst_with_pause, 1, capacity: 3) == "2 3 4"
  expect heard("0,0,0 2,640,40 1,160,50 3,800,60", 1) == "0 underrun 2 3"
}

test "an overflow during a silence doesn't shorten it, though it skips a later pause" {
  expect heard("0,0,0 1,640,20 2,1280,20 3,1440,20", 1, capacity: 2)
    == "0 silence silence silence 2 3"
}

test "an overflow during a silence doesn't change what follows the pause" {
  (rows, call) = each(
    ("0,0,0 1,640,20 3,960,20 4,1120,20", "0 silence silence silence 3 4"),
    ("0,0,0 2,800,20 4,1120,20 5,1280,20", "0 silence silence silence concealed 4 5"),
  )
  frames = replay_of(rows, Settings { ..never_faster, capacity: 2 })
  expect outputs(frames) == call
  expect frames.sum(frame => frame.drops.overflow) == 1
}

fn rates(frames: [Frame]) -> List<Rate> { frames.map(frame => frame.rate) }

test "with pauses_only, only the silence is sped up" {
  frames = replay_of(burst_with_pause, in_pauses)
  expect outputs(frames) == "0 1 silence silence 2 3 4"
  expect rates(frames) == [1, 1, 1.25, 1.25, 1, 1, 1]
  expect frames.map(frame => frame.time_ms) == [0, 20, 40, 56, 72, 92, 112]

  throughout = replay_of(burst_with_pause, Settings { ..in_pauses, pauses_only: false })
  expect rates(throughout) == [1.25, 1.25, 1.25, 1.25, 1.25, 1.25, 1]
}

test "with pauses_only, a silence gets its rate from the depth" {
  bold = replay_of(burst_with_pause, Settings { ..in_pauses, max_rate: 4, rate_step: 3 })
  expect rates(bold) == [1, 1, 3.4494, 3.4494, 1, 1, 1]
  expect (bold[4].sequence, bold[4].time_ms) == (2, 51.596)

  settings = Settings { ..in_pauses, target_depth: 2, max_rate: 2, rate_step: 1 }
  frames = replay_of("0,0,0 1,160,20 2,1120,100 3,1280,100 4,1440,100", settings)
  expect outputs(frames) == "filling 0 1 silence silence silence silence silence 2 3 4"
  expect rates(frames) == [1, 1, 1, 1, 1, 2, 2, 2, 1, 1, 1]
  expect frames[8..].map(frame => frame.time_ms) == [130, 150, 170]
}

test "with pauses_only, a concealed frame is at normal speed" {
  settings = Settings { ..in_pauses, max_rate: 2, rate_step: 1 }
  frames = replay_of("0,0,0 2,320,0 3,800,0 4,960,0", settings)
  expect outputs(frames) == "0 concealed 2 silence silence 3 4"
  expect rates(frames) == [1, 1, 1, 2, 2, 1, 1]
}

test "with pauses_only, a pause eases back before it ends, so that the rate never jumps" {
  settings = Settings { ..in_pauses, rate_step: 0.01 }
  frames = replay_of("0,0,0 1,1120,0 2,1280,0 3,1440,0 4,1600,0", settings)
  expect outputs(frames) == "0 silence silence silence silence silence silence 1 2 3 4"
  expect rates(frames) == [1, 1.01, 1.02, 1.03, 1.03, 1.02, 1.01, 1, 1, 1, 1]

  // A burst that comes for the pause's last frame can only raise that by a step.
  late_burst = replay_of("0,0,0 1,640,60 2,800,60 3,960,60", settings)
  expect rates(late_burst) == [1, 1, 1, 1.01, 1, 1, 1]
}

test "on a perfect network nothing is missed or dropped, however the speaker pauses" (
  spurts: List<(Few, Few)>,
  first_timestamp: u32,
  tuning: Tuning,
) {
  (frame_ms, clock_rate, ticks) = each<(trace.FrameLength, trace.ClockRate, F64)>(
    (20, 8000, 160),
    (2.5, 44_100, 110.25),
    (33.333, 90_000, 2999.97),
  )

  // The frames in which a packet is sent.
  var sent: List<Int> = [0]
  for (packets, pause) in spurts {
    first = sent[sent.size - 1] + pause
    for frame in first..first + packets { sent.push(frame) }
  }

  var rows = List<Text>()
  for sequence, frame in sent {
    elapsed = (F64(frame) * ticks).to_int() else panic("it's small")
    rows.push("{sequence},{first_timestamp +% u32(elapsed)},{frame_ms * frame + 35}")
  }

  call = trace.parse(file_of(rows.join(" ")), Options { frame_ms, clock_rate })
  frames = replay(call, tuning.settings())
  expect frames.all(frame => frame.output is :filling | :played | :silence)
  expect frames.count(frame => frame.output is :played) == sent.size
  expect frames.count(frame => frame.output is :silence) == spurts.sum(spurt => spurt.1 - 1)
}

test "an outage shows as an underrun or a concealed frame, wherever it falls among the pauses" (
  packets: [(Few, Bool); 13],
  outage: (Few, Few),
  tuning: Tuning,
) {
  (first_lost, lost_count) = outage
  var rows = List<Text>(), frame = 0
  for sequence, (pause, ends_spurt) in packets {
    is_lost = first_lost <= sequence < first_lost + lost_count
    if not is_lost { rows.push("{sequence},{160 * frame},{20 * frame}") }
    frame += if ends_spurt { 1 + pause } else { 1 }
  }

  // There's room for the whole call, since an overflow may pass over an outage too.
  frames = replay_of(rows.join(" "), Settings { ..tuning.settings(), capacity: 13 })
  expect frames.any(it => it.output is :underrun | :concealed)
}
