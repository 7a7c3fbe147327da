// Compares replays with a slow, plain model that follows each packet by itself. The model is
// written from the rules in README.md, and calls none of the code that it checks.
import ./reading/options { Options }
import ./pace { Settings }
import ./playout
import ./samples { Sequence, Tuning, file_of }
import ./trace { FrameLength }

// With few values, packets often tie with each other and land on a frame's boundary.
type Tick = Int where 0 <= it <= 60

type Sent { sequence: Sequence, tick: Tick }

// A packet as the model sees it, with the number that the timeline should give it.
type Heard { sequence: Int, micros: Int, timestamp: Int = 0 }

// `apart` is the difference of its two neighbors' numbers.
type Pause { frames: Int = 0, apart: Int = 0 }

// The pause that follows a number. If there's none, it has no frames.
fn model_pause(sent: [Heard], options: Options, sequence: Int) -> Pause {
  clock_rate = options.clock_rate else return Pause {}
  var kept = List<Heard>()
  for packet in sent.sorted_by(it => it.micros) {
    kept.push(packet)
    if sent.all(other => other.sequence <= packet.sequence) { break }
  }

  lower = kept.first_where(it => it.sequence == sequence) else return Pause {}
  higher = kept.sorted_by(it => it.sequence).first_where(it => it.sequence > sequence)
    else return Pause {}
  rise = (higher.timestamp - lower.timestamp).floor_mod(1 << 32)
  (elapsed, frame) = (rise * 1_000_000, options.frame_ms.units * clock_rate)
  frames = elapsed / frame + if elapsed % frame * 2 >= frame { 1 } else { 0 }
  apart = higher.sequence - sequence
  Pause { frames: max(frames - apart, 0), apart }
}

fn model(sent: [Heard], options: Options, settings: Settings) -> List<Text> {
  var coming = sent.sorted_by(packet => packet.micros), rows = List<Text>()
  var seen = Set<Int>(), held = List<Int>(), turn = Int.min_value(), wait: Text? = "filling"
  var picoseconds = 0, rate = 10_000, silences = 0, pause = Pause {}
  start = coming[0].micros
  while not coming.is_empty() or not held.is_empty() {
    now = picoseconds / 1_000_000
    var late = 0, duplicates = 0, overflow = 0
    while not coming.is_empty() and coming[0].micros - start <= now {
      sequence = coming.remove(0).sequence
      if seen.has(sequence) {
        duplicates += 1
      } else if sequence < turn {
        late += 1
      } else {
        held = (held + [sequence]).sorted()
      }

      seen.add(sequence)
      if held.size > settings.capacity {
        turn = held.remove(0) + 1
        overflow += 1
      }
    }

    depth = held.size
    rate = model_rate(settings, rate, depth)
    if settings.pauses_only { rate = model_quiet_rate(settings, rate, silences) }
    has_heard_end = sent.all(packet => seen.any(heard => heard >= packet.sequence))
    if depth == 0 {
      wait = if has_heard_end { "ended" } else { wait else "underrun" }
    }

    has_spurt_end = held.any(sequence => model_pause(sent, options, sequence).frames > 0)
    is_ready = depth >= settings.target_depth or has_heard_end or has_spurt_end
    if silences == 0 and depth > 0 and wait is not none and is_ready {
      wait = none
      turn = held[0]
    }

    var output: Text = wait else "concealed"
    if silences > 0 {
      output = "silence"
      silences -= 1
      wait = if pause.apart > 1 { none } else { "filling" }
    } else if wait is none {
      if held[0] == turn {
        copies = sent.filter(packet => packet.sequence == turn).map(packet => packet.micros - start)
        output = "played {held.remove(0)} after {now - copies.sorted()[0]}"
      }

      pause = model_pause(sent, options, turn)
      silences = pause.frames
      turn += 1
    }

    rows.push("{now} {rate} {depth} {output} {late} {duplicates} {overflow}")
    picoseconds += (options.frame_ms.units * 10_000_000_000 + rate - 1) / rate
  }

  rows
}

// Rates are in ten-thousandths.
fn model_rate(settings: Settings, previous: Int, depth: Int) -> Int {
  step = settings.rate_step.units
  excess = max(depth - settings.target_depth, 0)
  boost = F64(step * excess * 10_000).sqrt().floor().to_int() else panic("it's small")
  wanted = min(10_000 + boost, settings.max_rate.units)
  if wanted > previous { min(wanted, previous + step) } else { max(wanted, previous - step) }
}

// With `pauses_only`, a silence keeps its usual rate if a step down after each of its frames would
// get back to normal, and otherwise has the highest rate that would.
fn model_quiet_rate(settings: Settings, usual: Int, silences: Int) -> Int {
  if silences == 0 { return 10_000 }
  var after_pause = usual
  for _ in 0..silences { after_pause -= settings.rate_step.units }
  if after_pause <= 10_000 { usual } else { usual - (after_pause - 10_000) }
}

fn row_of(frame: playout.Frame) -> Text {
  var output = "{frame.output}"
  if frame.sequence is some(sequence) { output.add(" {sequence}") }
  if frame.wait_ms is some(wait) { output.add(" after {wait.units}") }
  drops = "{frame.drops.late} {frame.drops.duplicates} {frame.drops.overflow}"
  "{frame.time_ms.units} {frame.rate.units} {frame.depth} {output} {drops}"
}

// `write` gives the number that the file has for a packet.
fn expect_agreement(sent: [Heard], options: Options, settings: Settings, write: fn(Int) -> Int) {
  rows = sent.map(packet => {
    arrival_ms = "{packet.micros / 1000}.{(packet.micros % 1000).zero_pad(3)}"
    "{write(packet.sequence)},{packet.timestamp},{arrival_ms}"
  })

  frames = playout.replay(trace.parse(file_of(rows.join(" ")), options), settings)
  expect frames.map(row_of) == model(sent, options, settings)

  start = sent.map(packet => packet.micros).min() else panic("there's a packet")
  for frame in frames {
    sequence = frame.sequence else continue
    expect sent.any(packet => {
      packet.sequence == sequence and packet.micros - start <= frame.time_ms.units
    })
  }
}

test "a replay agrees with the model, and plays nothing before it has arrived" (
  first: Sent,
  others: List<Sent>,
  tuning: Tuning,
) {
  sent = ([first] + others).map(it => Heard { sequence: it.sequence, micros: it.tick * 5_000 })
  expect_agreement(sent, Options {}, tuning.settings(), sequence => sequence)
}

// How many microseconds a packet comes after its tick. It's often 0 or 1, which puts the packet on
// either side of a frame's boundary.
type Lag = Int where 0 <= it <= 4_999

// Here a tick is a quarter of a frame, and the clock began long before the call.
fn heard_at(packet: Sent, lag: Lag, frame_ms: FrameLength) -> Heard {
  micros = 1_800_000_000_000_123 + packet.tick * frame_ms.units / 4 + lag
  Heard { sequence: packet.sequence, micros }
}

test "a replay agrees with the model for any length of frame, and times to the microsecond" (
  first: Sent,
  others: List<(Sent, Lag)>,
  any_length: FrameLength,
  tuning: Tuning,
) {
  frame_ms = each<FrameLength>(16.667, 33.333, any_length)
  sent = ([(first, Lag(0))] + others).map(((packet, lag)) => heard_at(packet, lag, frame_ms))
  expect_agreement(sent, Options { frame_ms }, tuning.settings(), sequence => sequence)
}

test "a replay agrees with the model when the numbers wrap" (
  first: Sent,
  others: List<(Sent, Lag)>,
  wraps_at: Sequence,
  frame_ms: FrameLength,
  tuning: Tuning,
) {
  var sent = ([(first, Lag(0))] + others).map(((packet, lag)) => heard_at(packet, lag, frame_ms))

  // The first packet to arrive keeps the number that it has in the file, and the rest count from
  // it.
  earliest = sent.sorted_by(packet => packet.micros)[0].sequence
  shift = if earliest < wraps_at { 65_536 - wraps_at } else { -wraps_at }
  for edit packet in sent { packet.sequence += shift }

  options = Options { frame_ms, wraps: true }
  expect_agreement(sent, options, tuning.settings(), sequence => sequence.floor_mod(65_536))
}

// A rise in the timestamps, in quarters of a frame, so that many are a tie to round.
type Quarters = Int where 0 <= it <= 14

test "a replay agrees with the model when the speaker pauses" (
  first: Sent,
  others: List<(Sent, Lag)>,
  rises: [Quarters; 16],
  first_timestamp: u32,
  any_options: (FrameLength, trace.ClockRate),
  tuning: Tuning,
) {
  (frame_ms, clock_rate) = each((20, 8000), any_options)
  is_mostly_in_order = each(false, true)
  var sent = ([(first, Lag(0))] + others).map(((packet, lag)) => heard_at(packet, lag, frame_ms))
  for edit packet in sent {
    quarters = rises[..packet.sequence].sum(rise => Int(rise))
    ticks = quarters * frame_ms.units * clock_rate / 4_000_000
    packet.timestamp = (first_timestamp + ticks) % (1 << 32)

    // Otherwise the highest number often comes early, which leaves few packets to find pauses by.
    if is_mostly_in_order {
      packet.micros = packet.micros / 4 + quarters * frame_ms.units / 4
    }
  }

  // A small step is what makes a pause ease back.
  rate_step = each<pace.Step>(tuning.rate_step, 0.01)
  settings = Settings { ..tuning.settings(), rate_step, pauses_only: each(false, true) }
  expect_agreement(sent, Options { frame_ms, clock_rate }, settings, sequence => sequence)
}
