// How the state of a replay relates to its trace, for the proofs of its loops.
part of playout

// Whether the buffer has been given the trace's first `count` packets, and no others.
spec fn has_received(buffer: Buffer, trace: Trace, count: Int) -> Bool {
  0 <= count <= trace.packets.size
    and buffer.has_arrived.size == trace.span
    and every position in 0..trace.span {
      buffer.has_arrived[position] == any at in 0..count { trace.packets[at].position == position }
    }
}

// The playhead never gets ahead of the packets that have come.
spec fn follows_arrivals(playhead: Int, trace: Trace, count: Int) -> Bool {
  playhead == 0
    or any at in 0..min(count, trace.packets.size) { trace.packets[at].position >= playhead - 1 }
}

// 1 if a packet has arrived and isn't in the buffer, once `arrived` of them have come, or else 0.
spec fn times_gone(packet: Int, trace: Trace, arrived: Int, playhead: Int) -> Int {
  has_come = 0 <= packet < min(arrived, trace.packets.size)
  Int(has_come and (is_repeat(packet, trace) or trace.packets[packet].position < playhead))
}

// When the playhead moves just past the earliest packet in the buffer, no other packet leaves.
proof fn only_the_earliest_leaves(buffer: Buffer, trace: Trace, arrived: Int, from: Int) {
  require has_received(buffer, trace, arrived), 0 <= from < buffer.playhead
  require every passed in from..buffer.playhead - 1 { not buffer.has_arrived[passed] }

  spec last = buffer.playhead - 1
  claim every packet in 0..trace.packets.size {
    times_gone(packet, trace, arrived, buffer.playhead) - times_gone(packet, trace, arrived, from)
      == Int(buffer.has_arrived[last] and packet == first_copy(last, trace))
  }

  prove every at in 0..arrived { buffer.has_arrived[trace.packets[at].position] }
}

// How many microseconds remain until a packet comes, if there is such a packet.
spec fn wait_for(trace: Trace, at: Int, now: Milliseconds) -> Int {
  if trace.packets.get(at) is some(packet) {
    max(packet.arrival_ms.units - now.units, 0)
  } else {
    0
  }
}
