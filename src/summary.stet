// The totals of a replay, by which runs are compared.
import json { Json }
import ./pace { Speed }
import ./playout { Frame }
import ./promises
import ./trace { Milliseconds }

pub type MeanDepth = Decimal(2)

// `underruns` is how many times the buffer ran empty, and `underrun_frames` how long for in all.
pub data Summary is Json {
  played: Int,
  late: Int,
  duplicates: Int,
  overflow: Int,
  underruns: Int,
  underrun_frames: Int,
  concealed_frames: Int,
  sped_up_frames: Int,
  frames: Int,
  peak_rate: Speed,
  peak_depth: Int,
  mean_depth: MeanDepth,
}

pub fn summarize(frames: [Frame]) -> Summary {
  require not frames.is_empty()
  claim result.played + result.late + result.duplicates + result.overflow
    == frames.sum(promises.packets_in)

  Summary {
    played: frames.count(frame => frame.output is :played),
    late: frames.sum(frame => frame.drops.late),
    duplicates: frames.sum(frame => frame.drops.duplicates),
    overflow: frames.sum(frame => frame.drops.overflow),
    underruns: count_underruns(frames),
    underrun_frames: frames.count(frame => frame.output is :underrun),
    concealed_frames: frames.count(frame => frame.output is :concealed),
    sped_up_frames: frames.count(frame => frame.rate > pace.normal_rate),
    frames: frames.size,
    peak_rate: frames.max_by(frame => frame.rate)?.rate else panic("there's a frame"),
    peak_depth: frames.max_by(frame => frame.depth)?.depth else panic("there's a frame"),
    mean_depth: MeanDepth.from_ratio(frames.sum(frame => frame.depth), frames.size, :half_even)
      else panic("a mean is no more than the capacity"),
  }
}

fn count_underruns(frames: [Frame]) -> Int {
  var underruns = 0, was_underrun = false
  for frame in frames {
    is_underrun = frame.output is :underrun
    if is_underrun and not was_underrun { underruns += 1 }
    was_underrun = is_underrun
  }

  underruns
}
