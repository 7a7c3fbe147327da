fn decode(file: [u8]) -> List<Frame> {
  var all = List<Frame>()
  each_batch(file, frames => all.extend(frames))
  all
}

test "any frames read back as they were written" (frames: List<Frame>) {
  expect decode(encode(frames)) == frames
}

fn numbered(count: Size) -> List<Frame> {
  drops = playout.Drops {}
  List.filled_by(count, n => Frame {
    time_ms: 0,
    rate: 1,
    depth: 1,
    output: :played,
    sequence: n,
    drops,
  })
}

test "no frame is lost or repeated where batches meet" {
  frames = numbered(each(999, 1000, 1001, 2500))
  expect decode(encode(frames)) == frames
}

test "a batch that's cut short is an error" {
  file = encode(numbered(1001))
  expect decode(file[..file.size - 1]) fails error.Error { status: 500, .. }
}
