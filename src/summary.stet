// The totals of a replay, by which runs are compared.
part proofs/summary

import json { Json }
import ./pace { Settings, Speed }
import ./playout { Frame }
import ./promises
import ./trace { Milliseconds }

pub type MeanDepth = Decimal(2)

// `underruns` is how many times the buffer ran empty, and `underrun_frames` how long for in all.
// `sped_up_frames` and `mean_depth` leave out the pauses, and the frames after the call has ended.
// The waits are those of the played packets, and are none if the run was done before they existed.
pub data Summary {
  played: Int,
  late: Int,
  duplicates: Int,
  overflow: Int,
  underruns: Int,
  underrun_frames: Int,
  concealed_frames: Int,
  sped_up_frames: Int,
  frames: Int,
  peak_rate: Speed,
  peak_depth: Int,
  mean_depth: MeanDepth,
  silence_frames: Int = 0,
  mean_wait_ms: Milliseconds? = none,
  p95_wait_ms: Milliseconds? = none,
  peak_wait_ms: Milliseconds? = none,
}

pub Summary is Json { writes_null = true }

// Whether this could be the summary of a trace of that many packets, replayed with those settings.
pub fn Summary.fits(self, packets: Size, settings: Settings) -> Bool {
  min(min(@played, @late), min(@duplicates, @overflow)) >= 0
    and i128(@played) + @late + @duplicates + @overflow == packets
    and 1 <= @peak_rate <= settings.max_rate
    and 0 <= @peak_depth <= settings.capacity
    and (not settings.pauses_only or @sped_up_frames == 0)
}

pub fn summarize(frames: [Frame]) -> Summary {
  require not frames.is_empty()
  proved require promises.ends_quietly(frames)
  claim result.played + result.late + result.duplicates + result.overflow
    == frames.sum(promises.packets_in)
  claim result.played == frames.count(frame => frame.output is :played)
  claim result.late == frames.sum(frame => frame.drops.late)
  claim result.duplicates == frames.sum(frame => frame.drops.duplicates)
  claim result.overflow == frames.sum(frame => frame.drops.overflow)
  claim result.silence_frames == frames.count(frame => frame.output is :silence)
  claim if frames.all(frame => frame.output is :silence or frame.rate == 1) {
    result.sped_up_frames == 0
  }

  claim result.late >= 0 and result.duplicates >= 0 and result.overflow >= 0
  claim result.underruns == range_list(0, frames.size).count(at => begins_underrun(frames, at))

  // A peak is reached, and never passed.
  claim any frame in frames { frame.rate == result.peak_rate }
  claim any frame in frames { frame.depth == result.peak_depth }
  claim every frame in frames {
    frame.rate <= result.peak_rate and frame.depth <= result.peak_depth
  }

  call = frames[..frames.find_where(frame => frame.output is :ended) else frames.size]
  prove every at in call.size..frames.size { frames[at].output is :ended }
  silence_frames = call.count(frame => frame.output is :silence)
  total_depth = call.sum(frame => if frame.output is :silence { 0 } else { frame.depth })
  waits = call.filter_map(frame => frame.wait_ms)
  Summary {
    played: frames.count(frame => frame.output is :played),
    late: frames.sum(frame => frame.drops.late),
    duplicates: frames.sum(frame => frame.drops.duplicates),
    overflow: frames.sum(frame => frame.drops.overflow),
    underruns: count_underruns(frames),
    underrun_frames: frames.count(frame => frame.output is :underrun),
    concealed_frames: frames.count(frame => frame.output is :concealed),
    sped_up_frames: call.count(
      frame => frame.output is not :silence and frame.rate > pace.normal_rate
    ),
    frames: frames.size,
    peak_rate: frames.max_by(frame => frame.rate)?.rate else panic("there's a frame"),
    peak_depth: frames.max_by(frame => frame.depth)?.depth else panic("there's a frame"),
    mean_depth: MeanDepth.from_ratio(total_depth, call.size - silence_frames, :half_even)
      else panic("a call has a played frame, and a mean is no more than the capacity"),
    silence_frames,
    mean_wait_ms: mean(waits),
    p95_wait_ms: percentile_95(waits),
    peak_wait_ms: waits.max(),
  }
}

fn mean(waits: [Milliseconds]) -> Milliseconds? {
  if waits.is_empty() { none } else { waits.sum().div(waits.size, :half_even) }
}

// The least wait that at least 95% of them don't exceed.
fn percentile_95(waits: [Milliseconds]) -> Milliseconds? {
  claim (result is none) == waits.is_empty()
  claim if result is some(p95) {
    waits.count(wait => wait <= p95) * 100 >= waits.size * 95
      and waits.count(wait => wait < p95) * 100 < waits.size * 95
  }

  if waits.is_empty() { return none }
  sorted = waits.sorted()
  rank = (waits.size * 95).ceil_div(100)
  sorted[rank - 1]
}

// Frames after the call's end change only three figures. This covers any that's added later too.
pub proof fn ignores_the_end(frames: [Frame], call_size: Size) {
  require 1 <= call_size <= frames.size and promises.ends_quietly(frames)
  require every at in call_size..frames.size { frames[at].output is :ended }
  claim if summarize(frames) returns whole and summarize(frames[..call_size]) returns call {
    whole
      == Summary { ..call, late: whole.late, duplicates: whole.duplicates, frames: whole.frames }
  }

  spec head = frames[..call_size]
  spec tail = frames[call_size..]
  prove frames == head + tail
  prove every frame in tail {
    frame.output is :ended and frame.drops.overflow == 0 and frame.depth == 0
  }

  // The rate never rises in the tail, so its peak is in the head.
  prove every frame in tail { frame.rate <= frames[call_size - 1].rate }
  proof tail_counts_nothing(frames, call_size)
  proof tail_begins_no_underrun(frames, call_size)

  // Both summaries take the call to end at the same frame.
  prove (frames.find_where(frame => frame.output is :ended) else frames.size)
    == (head.find_where(frame => frame.output is :ended) else head.size)
}

spec fn begins_underrun(frames: [Frame], at: Int) -> Bool {
  frames.get(at)?.output == :underrun and frames.get(at - 1)?.output != :underrun
}

fn count_underruns(frames: [Frame]) -> Int {
  claim result == range_list(0, frames.size).count(at => begins_underrun(frames, at))

  var underruns = 0, was_underrun = false
  for done, frame in frames {
    invariant was_underrun == (frames.get(done - 1)?.output == :underrun)

    is_underrun = frame.output is :underrun
    if is_underrun and not was_underrun { underruns += 1 }
    was_underrun = is_underrun
  }

  underruns
}
