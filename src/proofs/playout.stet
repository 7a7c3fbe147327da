// How the state of a replay relates to its trace, for the proofs of its loops.
part of playout

// The buffer has had the packets that came by the last frame, and is past those that were played.
spec fn buffer_agrees(buffer: Buffer, arrived: Int, frames: [Frame], trace: Trace) -> Bool {
  has_received(buffer, trace, arrived)
    and knows_spurt_ends(buffer, trace, arrived)
    and follows_arrivals(buffer.playhead, trace, arrived)
    and arrived == (if frames.last() is some(last) { arrived_by(last.time_ms, trace) } else { 0 })
    and buffer.playhead == turn_after(frames, trace)
    and every frame in frames {
      if frame.sequence is some(played) { played < trace.first_sequence + buffer.playhead }
    }
}

// The frames have counted each packet that has arrived and isn't in the buffer, and no other.
spec fn counts_agree(buffer: Buffer, arrived: Int, frames: [Frame], trace: Trace) -> Bool {
  frames.sum(packets_in) + buffer.depth == arrived and every packet in 0..trace.packets.size {
    frames.sum(frame => times_counted(packet, frame, trace))
      == times_gone(packet, trace, arrived, buffer.playhead)
  }
}

spec fn rate_agrees(rate: Rate, playback: Playback, frames: [Frame], settings: Settings) -> Bool {
  rate == (frames.last()?.rate else 1)
    and rate <= settings.max_rate
    and pace.can_ease_back(settings, rate, playback.silence_left() + 1)
}

spec fn playback_agrees(playback: Playback, playhead: Int, frames: [Frame], trace: Trace) -> Bool {
  playback_follows(playback, frames, trace)
    and (if playback is :paused(_) { playhead < trace.span })
    and if playback is :ended { playhead == trace.span }
}

// Where playback stands can be told from the timeline.
spec fn playback_follows(playback: Playback, frames: [Frame], trace: Trace) -> Bool {
  previous = frames.last()?.output else :filling
  is_at_gap = promises.left_off_at_gap(frames, trace)
  playback.silence_left() == promises.silence_owed(frames, trace) and match playback {
    :filling => (previous is :filling | :silence) and not is_at_gap
    :playing => (previous is :played | :concealed) or (previous is :silence and is_at_gap)
    :underrun => previous is :underrun
    :paused(pause) => (previous is :played | :concealed | :silence) and pause.is_at_gap == is_at_gap
    :ended => previous is :ended
  }
}

// The frames have taken as long as their rates say, and so no less than at the largest rate.
spec fn time_agrees(picoseconds: Int, frames: [Frame], trace: Trace, settings: Settings) -> Bool {
  picoseconds == promises.length_of(frames, trace)
    and (frames.last()?.time_ms else 0).units <= picoseconds / 1_000_000
    and 0 <= picoseconds <= frames.size * trace.frame_ms.units * 1_000_000
    and picoseconds * settings.max_rate.units >= frames.size * trace.frame_ms.units * 10_000_000_000
}

// The claims of `replay` that the prover doesn't carry through its loop unasked.
spec fn is_right_so_far(frames: [Frame], trace: Trace, settings: Settings) -> Bool {
  promises.hides_no_outage(frames, trace)
    and promises.really_plays_within_limits(frames, trace, settings)
    and promises.is_in_order(frames)
    and every at, frame in frames {
      (frame.output is :silence) == (promises.silence_owed(frames[..at], trace) > 0)
    }
    and every at, frame in frames { promises.plays_fairly(frame, frames[..at], trace, settings) }
}

// Whether the buffer has been given the trace's first `count` packets, and no others.
spec fn has_received(buffer: Buffer, trace: Trace, count: Int) -> Bool {
  0 <= count <= trace.packets.size
    and buffer.has_arrived.size == trace.span
    and every position in 0..trace.span {
      buffer.has_arrived[position] == any at in 0..count { trace.packets[at].position == position }
    }
}

// Whether the buffer knows the highest spurt's last packet among the first `count`.
spec fn knows_spurt_ends(buffer: Buffer, trace: Trace, count: Int) -> Bool {
  0 <= count <= trace.packets.size
    and every at in 0..count {
      if trace.pauses.has(trace.packets[at].position) {
        trace.packets[at].position <= buffer.last_spurt_end
      }
    }
    and (buffer.last_spurt_end == -1
      or (trace.pauses.has(buffer.last_spurt_end)
        and any at in 0..count { trace.packets[at].position == buffer.last_spurt_end }))
}

// The playhead never gets ahead of the packets that have come.
spec fn follows_arrivals(playhead: Int, trace: Trace, count: Int) -> Bool {
  playhead == 0
    or any at in 0..min(count, trace.packets.size) { trace.packets[at].position >= playhead - 1 }
}

// 1 if a packet has arrived and isn't in the buffer, once `arrived` of them have come, or else 0.
spec fn times_gone(packet: Int, trace: Trace, arrived: Int, playhead: Int) -> Int {
  has_come = 0 <= packet < min(arrived, trace.packets.size)
  Int(has_come and (is_repeat(packet, trace) or trace.packets[packet].position < playhead))
}

// When the playhead moves just past the earliest packet in the buffer, no other packet leaves.
proof fn only_the_earliest_leaves(buffer: Buffer, trace: Trace, arrived: Int, from: Int) {
  require has_received(buffer, trace, arrived), 0 <= from < buffer.playhead
  require every passed in from..buffer.playhead - 1 { not buffer.has_arrived[passed] }

  spec last = buffer.playhead - 1
  claim every packet in 0..trace.packets.size {
    times_gone(packet, trace, arrived, buffer.playhead) - times_gone(packet, trace, arrived, from)
      == Int(buffer.has_arrived[last] and packet == first_copy(last, trace))
  }

  prove every at in 0..arrived { buffer.has_arrived[trace.packets[at].position] }
}

// Puts what `play_frame` claims in terms of the trace. `before` is what it was given, and `after`
// is the buffer that it left.
proof fn turn_is_fair(
  frame: Frame,
  earlier: [Frame],
  before: (Playback, Buffer),
  after: Buffer,
  position: Size?,
  trace: Trace,
  arrived: Int,
  settings: Settings,
) {
  spec playback = before.0
  spec buffer = before.1

  require has_received(buffer, trace, arrived), knows_spurt_ends(buffer, trace, arrived)
  require every at, packet in trace.packets {
    (at < arrived) == (packet.arrival_ms <= frame.time_ms)
  }

  require buffer.playhead == turn_after_overflow(frame.drops, turn_after(earlier, trace), trace)
  require frame.depth == buffer.depth
  require match position {
    some(played) => frame.sequence is some(sequence) and sequence == trace.first_sequence + played
    none => frame.sequence is none
  }

  require playback_follows(playback, earlier, trace)
  require (frame.output is :silence) == (playback is :paused(_))
  require is_fair(playback, frame.output, position, buffer, settings)
  require takes_turns(buffer, after, position), follows_arrivals(buffer.playhead, trace, arrived)

  claim has_received(after, trace, arrived) and knows_spurt_ends(after, trace, arrived)
  claim follows_arrivals(after.playhead, trace, arrived)
  claim promises.plays_fairly(frame, earlier, trace, settings)
  claim every packet in 0..trace.packets.size {
    times_gone(packet, trace, arrived, after.playhead)
        - times_gone(packet, trace, arrived, buffer.playhead)
      == times_counted(packet, frame, trace) - times_dropped(packet, frame.drops)
  }

  if after.playhead > buffer.playhead {
    only_the_earliest_leaves(after, trace, arrived, buffer.playhead)
  }
}

// A frame that begins at `picoseconds` keeps the time right, and the next one begins later.
proof fn time_moves_on(
  frame: Frame,
  earlier: [Frame],
  picoseconds: Int,
  trace: Trace,
  settings: Settings,
) {
  require time_agrees(picoseconds, earlier, trace, settings)
  require frame.time_ms.units == picoseconds / 1_000_000, frame.rate <= settings.max_rate

  spec end = picoseconds + pace.time_to_play(trace.frame_ms, frame.rate)
  claim time_agrees(end, earlier + [frame], trace, settings)
  claim end > picoseconds and picoseconds < (frame.time_ms.units + 1) * 1_000_000

  // Its time is rounded down by less than a microsecond.
  claim (frame.time_ms.units + 1) * settings.max_rate.units
    > earlier.size * trace.frame_ms.units * 10_000

  // The microsecond after its time is past `picoseconds`, which `time_agrees` bounds from below.
  prove (frame.time_ms.units + 1) * 1_000_000 * settings.max_rate.units
    > picoseconds * settings.max_rate.units
}

// Once every packet has come and the buffer is empty, the call is over.
proof fn nothing_is_left(buffer: Buffer, trace: Trace) {
  require has_received(buffer, trace, trace.packets.size), buffer.depth == 0
  claim buffer.playhead == trace.span
  claim every packet in 0..trace.packets.size {
    times_gone(packet, trace, trace.packets.size, buffer.playhead) == 1
  }
}

// How many picoseconds remain until a packet comes, if there is such a packet.
spec fn wait_for(trace: Trace, at: Int, picoseconds: Int) -> Int {
  if trace.packets.get(at) is some(packet) {
    max(packet.arrival_ms.units * 1_000_000 - picoseconds, 0)
  } else {
    0
  }
}
