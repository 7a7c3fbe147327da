// Compares replays with a slow, plain model that follows each packet by itself. The model is
// written from the rules in README.md, and calls none of the code that it checks.
import ./pace { Settings }
import ./playout
import ./trace

// With few values, packets often collide, tie with each other and land on a frame's boundary.
type Sequence = Int where 0 <= it <= 15
type Tick = Int where 0 <= it <= 60
type Small = Int where 1 <= it <= 5

type Sent { sequence: Sequence, tick: Tick }

const tick_micros = 5_000

fn model(sent: [Sent], settings: Settings) -> List<Text> {
  var coming = sent.sorted_by(packet => packet.tick), rows = List<Text>()
  var seen = Set<Int>(), held = List<Int>(), turn = 0, wait: Text? = "filling"
  var now = 0, rate = 10_000
  first_tick = coming[0].tick
  while not coming.is_empty() or not held.is_empty() {
    var late = 0, duplicates = 0, overflow = 0
    while not coming.is_empty() and (coming[0].tick - first_tick) * tick_micros <= now {
      sequence = coming.remove(0).sequence
      if seen.has(sequence) {
        duplicates += 1
      } else if sequence < turn {
        late += 1
      } else {
        held = (held + [sequence]).sorted()
      }

      seen.add(sequence)
      if held.size > settings.capacity {
        turn = held.remove(0) + 1
        overflow += 1
      }
    }

    depth = held.size
    rate = model_rate(settings, rate, depth)
    has_heard_end = sent.all(packet => seen.any(heard => heard >= packet.sequence))
    if depth == 0 {
      wait = if has_heard_end { "ended" } else { wait else "underrun" }
    }

    if depth > 0 and wait is not none and (depth >= settings.target_depth or has_heard_end) {
      wait = none
      turn = held[0]
    }

    var output: Text = wait else "concealed"
    if wait is none {
      if held[0] == turn { output = "played {held.remove(0)}" }
      turn += 1
    }

    rows.push("{now} {rate} {depth} {output} {late} {duplicates} {overflow}")
    now += 20_000 * 10_000 / rate
  }

  rows
}

// Rates are in ten-thousandths.
fn model_rate(settings: Settings, previous: Int, depth: Int) -> Int {
  step = settings.rate_step.units
  excess = max(depth - settings.target_depth, 0)
  boost = F64(step * excess * 10_000).sqrt().floor().to_int() else panic("it's small")
  wanted = min(10_000 + boost, settings.max_rate.units)
  if wanted > previous { min(wanted, previous + step) } else { max(wanted, previous - step) }
}

fn row_of(frame: playout.Frame) -> Text {
  output = if frame.sequence is some(n) { "{frame.output} {n}" } else { "{frame.output}" }
  drops = "{frame.drops.late} {frame.drops.duplicates} {frame.drops.overflow}"
  "{frame.time_ms.units} {frame.rate.units} {frame.depth} {output} {drops}"
}

test "a replay agrees with the model, and plays nothing before it has arrived" (
  first: Sent,
  others: List<Sent>,
  target_depth: Small,
  room: Small,
  max_rate: pace.Rate,
  rate_step: pace.Step,
) {
  sent = [first] + others
  settings = Settings { target_depth, capacity: target_depth + room - 1, max_rate, rate_step }
  rows = sent.map(packet => "{packet.sequence},{packet.tick * 5}\n")
  file = "sequence,arrival_ms\n" + rows.join("")
  frames = playout.replay(trace.parse(file, trace.Format {}), settings)
  expect frames.map(row_of) == model(sent, settings)

  start = sent.map(packet => packet.tick).min() else panic("there's a packet")
  for frame in frames {
    sequence = frame.sequence else continue
    expect sent.any(packet => {
      packet.sequence == sequence and (packet.tick - start) * tick_micros <= frame.time_ms.units
    })
  }
}
