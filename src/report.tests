import ./pace
import ./trace

data Row is csv.Csv {
  frame: Int,
  time_ms: trace.Milliseconds,
  rate: pace.Rate,
  depth: Int,
  output: Text,
  sequence: Int?,
  late: Int,
  duplicates: Int,
  overflow: Int,
  wait_ms: trace.Milliseconds?,
}

test "any frames read back as they were written" (frames: List<Frame>) {
  rows = csv.decode<Row>(timeline_csv(frames), ',')
  expect rows.size == frames.size
  for number, frame in frames {
    Frame { time_ms, rate, depth, output, sequence, wait_ms, drops } = frame
    playout.Drops { late, duplicates, overflow, .. } = drops
    expect rows[number] == Row {
      frame: number,
      time_ms,
      rate,
      depth,
      output: output.name,
      sequence,
      late,
      duplicates,
      overflow,
      wait_ms,
    }
  }
}
