// A run's settings, and how they decide the rate at which each frame is played.
import json { Json }
import ./trace { FrameLength }

// A multiple of normal speed, so 1.25 is a quarter faster.
pub type Speed = Decimal(4)
pub type Rate = Speed where 1 <= it <= 4
pub type Step = Speed where 0 < it <= 3

// A number of packets. No trace could fill a larger buffer.
pub type Depth = Int where 1 <= it <= trace.max_size

// With `pauses_only`, playback only speeds up while the speaker is quiet.
pub data Settings {
  target_depth: Depth,
  capacity: Depth,
  max_rate: Rate,
  rate_step: Step = 0.01,
  pauses_only: Bool = false,
} where target_depth <= capacity, "target_depth can't be more than capacity"

pub Settings is Json

pub const normal_rate: Rate = 1

// Returns the rate for a frame that begins with `depth` packets in the buffer. `silence_left` is
// how many frames of a pause remain, counting this one, so it's 0 for a frame that isn't silence.
pub fn next_rate(settings: Settings, previous: Rate, depth: Size, silence_left: Int) -> Rate {
  proved require previous <= settings.max_rate and silence_left >= 0
  proved require can_ease_back(settings, previous, silence_left + 1)
  claim can_ease_back(settings, result, silence_left)
  claim previous - settings.rate_step <= result <= previous + settings.rate_step
  claim 1 <= result <= settings.max_rate

  // A buffer that isn't too deep is never drained faster, and one that is too deep is drained
  // whenever the settings allow.
  claim if depth <= settings.target_depth { result == max(previous - settings.rate_step, 1) }
  claim if depth > settings.target_depth and settings.max_rate > 1 {
    result > 1 or (settings.pauses_only and silence_left == 0)
  }

  wanted = min(wanted_rate(settings, depth), highest_rate(settings, silence_left))
  wanted.clamp(previous - settings.rate_step, previous + settings.rate_step)
}

// Whether a rate can get back to normal within that many frames, if `pauses_only` needs it to.
pub spec fn can_ease_back(settings: Settings, rate: Rate, frames: Int) -> Bool {
  not settings.pauses_only or rate.units <= 10_000 + settings.rate_step.units * frames
}

// Without `pauses_only`, a pause makes no difference to the rate. With it, a frame has that same
// rate, unless that's too high to ease back from, and then it has the highest that isn't.
pub proof fn only_holds_back_to_ease(
  settings: Settings,
  previous: Rate,
  depth: Size,
  silence_left: Size,
) {
  require previous <= settings.max_rate and can_ease_back(settings, previous, silence_left + 1)
  claim if next_rate(Settings { ..settings, pauses_only: false }, previous, depth, 0) returns usual
      and next_rate(settings, previous, depth, silence_left) returns rate {
    if can_ease_back(settings, usual, silence_left) {
      rate == usual
    } else {
      rate.units == 10_000 + settings.rate_step.units * silence_left
    }
  }
}

// With `pauses_only`, the frame after a pause is at normal speed, and the rate can only get there
// by a step at a time. So it has to ease back while the pause lasts.
fn highest_rate(settings: Settings, silence_left: Int) -> Speed {
  if not settings.pauses_only { return settings.max_rate }
  min(normal_rate + settings.rate_step * silence_left, settings.max_rate)
}

pub const picoseconds_per_microsecond = 1_000_000

// How many picoseconds a frame lasts. A microsecond is too coarse, since the smallest speed-up
// shortens a frame by less than that. Rounding up keeps playback from being faster than its rate.
pub fn time_to_play(frame_ms: FrameLength, rate: Rate) -> Int {
  // Even the shortest frame at the highest rate takes some time.
  claim 250_000_000 <= result <= frame_ms.units * 1_000_000

  (frame_ms.units * picoseconds_per_microsecond * normal_rate.units).ceil_div(rate.units)
}

// Slowing down takes time, and the buffer goes on draining meanwhile. From a rate of 1 + b, that
// drains about b² / (2 × step) packets. So b = √(step × excess) spends about half of the excess on
// slowing down, which keeps a small step from carrying the buffer past its target.
fn wanted_rate(settings: Settings, depth: Size) -> Speed {
  excess = depth - settings.target_depth
  if excess <= 0 { return normal_rate }
  normal_rate + Speed.units((settings.rate_step.units * excess * normal_rate.units).isqrt())
}
