// Why the ended frames at the tail of a timeline add nothing to its counts.
part of summary

proof fn tail_counts_nothing(frames: [Frame], call_size: Size) {
  require call_size <= frames.size
  require every frame in frames[call_size..] {
    frame.output is :ended and frame.drops.overflow == 0
  }

  spec head = frames[..call_size]
  claim frames.count(frame => frame.output is :played)
    == head.count(frame => frame.output is :played)
  claim frames.count(frame => frame.output is :underrun)
    == head.count(frame => frame.output is :underrun)
  claim frames.count(frame => frame.output is :concealed)
    == head.count(frame => frame.output is :concealed)
  claim frames.sum(frame => frame.drops.overflow) == head.sum(frame => frame.drops.overflow)
}

proof fn tail_begins_no_underrun(frames: [Frame], call_size: Size) {
  require call_size <= frames.size
  require every at in call_size..frames.size { frames[at].output is :ended }

  spec head = frames[..call_size]
  claim range_list(0, frames.size).count(at => begins_underrun(frames, at))
    == range_list(0, head.size).count(at => begins_underrun(head, at))

  spec in_head = range_list(0, call_size)
  spec in_tail = range_list(call_size, frames.size)
  prove range_list(0, frames.size) == in_head + in_tail
}
