// How the state of a replay relates to its trace, for the proofs of its loops.
part of playout

// Whether the buffer has been given the trace's first `count` packets, and no others.
spec fn has_received(buffer: Buffer, trace: Trace, count: Int) -> Bool {
  0 <= count <= trace.packets.size
    and buffer.has_arrived.size == trace.span
    and every position in 0..trace.span {
      buffer.has_arrived[position] == any at in 0..count { trace.packets[at].position == position }
    }
}

// Whether the buffer knows the highest spurt's last packet among the first `count`.
spec fn knows_spurt_ends(buffer: Buffer, trace: Trace, count: Int) -> Bool {
  0 <= count <= trace.packets.size
    and every at in 0..count {
      if trace.pauses.has(trace.packets[at].position) {
        trace.packets[at].position <= buffer.last_spurt_end
      }
    }
    and (buffer.last_spurt_end == -1
      or (trace.pauses.has(buffer.last_spurt_end)
        and any at in 0..count { trace.packets[at].position == buffer.last_spurt_end }))
}

// The playhead never gets ahead of the packets that have come.
spec fn follows_arrivals(playhead: Int, trace: Trace, count: Int) -> Bool {
  playhead == 0
    or any at in 0..min(count, trace.packets.size) { trace.packets[at].position >= playhead - 1 }
}

// 1 if a packet has arrived and isn't in the buffer, once `arrived` of them have come, or else 0.
spec fn times_gone(packet: Int, trace: Trace, arrived: Int, playhead: Int) -> Int {
  has_come = 0 <= packet < min(arrived, trace.packets.size)
  Int(has_come and (is_repeat(packet, trace) or trace.packets[packet].position < playhead))
}

// When the playhead moves just past the earliest packet in the buffer, no other packet leaves.
proof fn only_the_earliest_leaves(buffer: Buffer, trace: Trace, arrived: Int, from: Int) {
  require has_received(buffer, trace, arrived), 0 <= from < buffer.playhead
  require every passed in from..buffer.playhead - 1 { not buffer.has_arrived[passed] }

  spec last = buffer.playhead - 1
  claim every packet in 0..trace.packets.size {
    times_gone(packet, trace, arrived, buffer.playhead) - times_gone(packet, trace, arrived, from)
      == Int(buffer.has_arrived[last] and packet == first_copy(last, trace))
  }

  prove every at in 0..arrived { buffer.has_arrived[trace.packets[at].position] }
}

// What `promises.plays_fairly` says, in terms of the buffer as the frame begins.
spec fn is_fair(
  previous: Output,
  output: Output,
  position: Size?,
  buffer: Buffer,
  is_at_gap: Bool,
  settings: Settings,
) -> Bool {
  fills = previous is :filling or (previous is :silence and not is_at_gap)
  was_waiting = fills or previous is :underrun
  has_heard_end = buffer.has_arrived.last() == true
  is_ready = buffer.depth >= settings.target_depth
    or has_heard_end
    or buffer.last_spurt_end >= buffer.playhead
  match output {
    :played => position is some(played)
      and played >= buffer.playhead
      and if was_waiting { is_ready } else { played == buffer.playhead }
      and every passed in buffer.playhead..played { not buffer.holds(passed) }
    :concealed => not was_waiting and buffer.depth > 0 and not buffer.holds(buffer.playhead)
    :filling => fills and not is_ready
    :underrun => not is_ready and (previous is :underrun or (not was_waiting and buffer.depth == 0))
    :silence => true
    :ended => has_heard_end and buffer.depth == 0
  }
}

proof fn buffer_is_fair_to_trace(
  frame: Frame,
  earlier: [Frame],
  buffer: Buffer,
  is_at_gap: Bool,
  position: Size?,
  trace: Trace,
  arrived: Int,
  settings: Settings,
) {
  require has_received(buffer, trace, arrived), knows_spurt_ends(buffer, trace, arrived)
  require every at, packet in trace.packets {
    (at < arrived) == (packet.arrival_ms <= frame.time_ms)
  }

  require buffer.playhead == turn_after_overflow(frame.drops, turn_after(earlier, trace), trace)
  require frame.depth == buffer.depth
  require if position is some(played) {
    frame.sequence is some(sequence) and sequence == trace.first_sequence + played
  }

  require if frame.output is :silence { promises.silence_owed(earlier, trace) > 0 }

  spec previous = earlier.last()?.output else :filling

  require if previous is :silence { is_at_gap == promises.left_off_at_gap(earlier, trace) }
  require is_fair(previous, frame.output, position, buffer, is_at_gap, settings)

  claim promises.plays_fairly(frame, earlier, trace, settings)
}

// How many microseconds remain until a packet comes, if there is such a packet.
spec fn wait_for(trace: Trace, at: Int, now: Milliseconds) -> Int {
  if trace.packets.get(at) is some(packet) {
    max(packet.arrival_ms.units - now.units, 0)
  } else {
    0
  }
}
