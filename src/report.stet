// The file that keeps a run's timeline. It's a series of batches, so that reading it never takes
// all of the frames at once.
import bytes { Bytes }
import error
import ./playout { Frame }

data Batch { frames: List<Frame> }
Batch is Bytes { is_saved = true }

const batch_size = 1000

pub fn encode(frames: [Frame]) -> List<u8> {
  var file = List<u8>()
  for chunk in frames.chunks(batch_size) { bytes.encode_to(Batch { frames: chunk }, edit file) }
  file
}

pub fn each_batch<E>(file: [u8], use_frames: fn([Frame]) fails E | error.Error)
    fails E | error.Error {
  var at = 0
  while at < file.size {
    batch = bytes.try_decode_at<Batch>(file, edit at) else fail error.other("a report is damaged")
    use_frames(batch.frames)
  }
}
