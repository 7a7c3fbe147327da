import ./pace { Settings }
import ./trace

test "a call with a bit of everything is summed up" {
  // 1 is late, 2 comes three times, and after each of two silences the rest come all at once.
  rows = "0,0 2,0 2,5 2,6 1,30 3,100 4,100 5,100 6,100 7,100 8,100 9,170"
  file = "sequence,arrival_ms\n" + rows.replace(" ", "\n")
  settings = Settings { target_depth: 2, capacity: 3, max_rate: 2, rate_step: 0.25 }
  frames = playout.replay(trace.parse(file, trace.Format {}), settings)

  expect frames.map(frame => "{frame.output} {frame.depth}").join(", ")
    == "played 2, concealed 1, played 1, underrun 0, underrun 0, played 3, played 2, played 1, "
      + "underrun 0, played 1"
  expect summarize(frames) == Summary {
    played: 6,
    late: 1,
    duplicates: 2,
    overflow: 3,
    underruns: 2,
    underrun_frames: 3,
    concealed_frames: 1,
    sped_up_frames: 1,
    frames: 10,
    peak_rate: 1.25,
    peak_depth: 3,
    mean_depth: 1.1,
  }
}
