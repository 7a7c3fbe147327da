// The terms in which `playout.replay` makes its claims. They judge a timeline by its trace and its
// settings, and call none of the code that makes one.
import ./pace { Settings }
import ./playout { Drops, Frame }
import ./trace { Milliseconds, Trace }

// How many of the trace's packets a frame accounts for.
pub spec fn packets_in(frame: Frame) -> Int {
  played = if frame.output is :played { 1 } else { 0 }
  played + drops_in(frame)
}

pub spec fn drops_in(frame: Frame) -> Int {
  frame.drops.late + frame.drops.duplicates + frame.drops.overflow
}

pub spec fn is_within_limits(frames: [Frame], settings: Settings) -> Bool {
  every frame in frames {
    1 <= frame.rate <= settings.max_rate and frame.depth <= settings.capacity
  }
}

// Whatever rates a timeline shows, the call really goes by at between normal speed and the largest,
// to within a microsecond in all.
pub spec fn really_plays_within_limits(frames: [Frame], trace: Trace, settings: Settings) -> Bool {
  every at, frame in frames {
    normal_time = at * trace.frame_ms.units
    frame.time_ms.units <= normal_time
      and (frame.time_ms.units + 1) * settings.max_rate.units > normal_time * 10_000
  }
}

pub spec fn is_smooth(frames: [Frame], settings: Settings) -> Bool {
  every at in 1..frames.size {
    -settings.rate_step <= frames[at].rate - frames[at - 1].rate <= settings.rate_step
  }
}

// A buffer that's over its target is played fast, and otherwise the rate eases back by a full step.
// With `pauses_only`, it's only played fast in a silence.
pub spec fn follows_depth(frames: [Frame], settings: Settings) -> Bool {
  every at, frame in frames {
    previous = frames.get(at - 1)?.rate else 1
    if frame.depth <= settings.target_depth {
      frame.rate == max(previous - settings.rate_step, 1)
    } else {
      frame.rate > 1
        or settings.max_rate == 1
        or (settings.pauses_only and frame.output is not :silence)
    }
  }
}

// With `pauses_only`, only a silence is sped up, so no packet is.
pub spec fn spares_speech(frames: [Frame], settings: Settings) -> Bool {
  every frame in frames {
    if settings.pauses_only and frame.output is not :silence { frame.rate == 1 }
  }
}

// A timeline begins with the call. Once that has ended, it stays ended, the buffer is empty and
// discards nothing, and the rate doesn't rise.
pub spec fn ends_quietly(frames: [Frame]) -> Bool {
  every at, frame in frames {
    if frame.output is :ended {
      at > 0
        and frame.depth == 0
        and frame.drops.overflow == 0
        and frame.rate <= frames[at - 1].rate
    } else {
      frames.get(at - 1)?.output != :ended
    }
  }
}

pub spec fn is_in_order(frames: [Frame]) -> Bool {
  every later in 0..frames.size {
    every earlier in 0..later {
      if frames[earlier].sequence is some(a) and frames[later].sequence is some(b) { a < b }
    }
  }
}

// Frames begin at the first arrival, and follow each other. A time is rounded down to a
// microsecond.
pub spec fn keeps_time(frames: [Frame], trace: Trace) -> Bool {
  every at, frame in frames {
    frame.time_ms.units == length_of(frames[..at], trace) / 1_000_000
  }
}

// In picoseconds. Each frame lasts `frame_ms` ÷ rate, rounded up.
pub spec fn length_of(frames: [Frame], trace: Trace) -> Int {
  frames.sum(frame => (trace.frame_ms.units * 10_000_000_000).ceil_div(frame.rate.units))
}

pub spec fn plays_only_what_arrived(frames: [Frame], trace: Trace) -> Bool {
  every frame in frames {
    if frame.sequence is some(played) {
      has_come(played - trace.first_sequence, frame.time_ms, trace)
    }
  }
}

// A frame's depth is the packets that have arrived by then, less those that were played before it
// and those that have been dropped.
pub spec fn shows_true_depths(frames: [Frame], trace: Trace) -> Bool {
  every at, frame in frames {
    frame.depth == arrived_by(frame.time_ms, trace) - frames[..at].sum(packets_in) - drops_in(frame)
  }
}

pub spec fn arrived_by(time: Milliseconds, trace: Trace) -> Int {
  trace.packets.count(packet => packet.arrival_ms <= time)
}

// Below, a packet is named by its index in the trace, since copies share a sequence number.

// Whether a packet with the same number arrived before this one.
pub spec fn is_repeat(packet: Int, trace: Trace) -> Bool {
  0 <= packet < trace.packets.size and any earlier in 0..packet {
    trace.packets[earlier].position == trace.packets[packet].position
  }
}

pub spec fn first_copy(position: Int, trace: Trace) -> Int {
  claim every at, packet in trace.packets {
    (at == result) == (packet.position == position and not is_repeat(at, trace))
  }

  claim every at, packet in trace.packets {
    if packet.position == position {
      0 <= result <= at and trace.packets[result].position == position
    }
  }

  trace.packets.find_where(packet => packet.position == position) else trace.packets.size
}

// A frame has a wait exactly if it plays a packet, and that's the time since its first copy came.
pub spec fn shows_true_wait(frame: Frame, trace: Trace) -> Bool {
  played = frame.sequence else return frame.wait_ms is none
  frame.wait_ms is some(wait)
    and trace.packets.get(first_copy(played - trace.first_sequence, trace)) is some(packet)
    and wait.units == frame.time_ms.units - packet.arrival_ms.units
}

pub spec fn times_dropped(packet: Int, drops: Drops) -> Int {
  drops.late_packets.count_of(packet)
    + drops.duplicate_packets.count_of(packet)
    + drops.overflow_packets.count_of(packet)
}

pub spec fn times_counted(packet: Int, frame: Frame, trace: Trace) -> Int {
  is_played =
    frame.sequence is some(played) and packet == first_copy(played - trace.first_sequence, trace)
  Int(is_played) + times_dropped(packet, frame.drops)
}

pub spec fn counts_each_packet_once(frames: [Frame], trace: Trace) -> Bool {
  every packet in 0..trace.packets.size {
    frames.sum(frame => times_counted(packet, frame, trace)) == 1
  }
}

pub spec fn counts_its_packets(drops: Drops) -> Bool {
  drops.late == drops.late_packets.size
    and drops.duplicates == drops.duplicate_packets.size
    and drops.overflow == drops.overflow_packets.size
}

// A packet is only dropped for a true reason. `earlier` is the frames before this one.
pub spec fn drops_fairly(frame: Frame, earlier: [Frame], trace: Trace, settings: Settings) -> Bool {
  from = if earlier.last() is some(last) { arrived_by(last.time_ms, trace) } else { 0 }
  to = arrived_by(frame.time_ms, trace)
  has_reasons(frame.drops, trace, from, to, turn_after(earlier, trace))
    and if frame.drops.overflow > 0 { frame.depth == settings.capacity }
}

// The packets in `from..to` have just arrived, and before that it was the turn of position `turn`.
pub spec fn has_reasons(drops: Drops, trace: Trace, from: Int, to: Int, turn: Int) -> Bool {
  new_turn = turn_after_overflow(drops, turn, trace)
  every packet in drops.duplicate_packets { from <= packet < to and is_repeat(packet, trace) }
    and every packet in drops.late_packets {
      from <= packet < to and not is_repeat(packet, trace) and position_of(packet, trace) < new_turn
    }
    and every packet in drops.overflow_packets {
      0 <= packet < to
        and not is_repeat(packet, trace)
        and turn <= position_of(packet, trace) < new_turn
    }
}

// Whatever the rules about turns say, a packet that no later one overtook is never called late.
pub spec fn were_overtaken(packets: [Int], trace: Trace) -> Bool {
  every packet in packets {
    any earlier in 0..packet { position_of(earlier, trace) > position_of(packet, trace) }
  }
}

// The position whose turn is next, going by the timeline.
pub spec fn turn_after(frames: [Frame], trace: Trace) -> Int {
  last = frames.last() else return 0
  if last.sequence is some(played) { return played - trace.first_sequence + 1 }
  turn = turn_after(frames[..frames.size - 1], trace)
  turn_after_overflow(last.drops, turn, trace) + Int(last.output is :concealed)
}

pub spec fn turn_after_overflow(drops: Drops, turn: Int, trace: Trace) -> Int {
  if drops.overflow_packets.last() is some(packet) { position_of(packet, trace) + 1 } else { turn }
}

spec fn position_of(packet: Int, trace: Trace) -> Int {
  trace.packets.get(packet)?.position else -1
}

// The listener gets the packet whose turn it is, and only goes without for a true reason. `earlier`
// is the frames before this one.
pub spec fn plays_fairly(frame: Frame, earlier: [Frame], trace: Trace, settings: Settings) -> Bool {
  previous = earlier.last()?.output else :filling
  fills = previous is :filling or (previous is :silence and not left_off_at_gap(earlier, trace))
  was_waiting = fills or previous is :underrun
  has_heard_end = has_come(trace.span - 1, frame.time_ms, trace)
  turn = turn_after_overflow(frame.drops, turn_after(earlier, trace), trace)
  is_ready = frame.depth >= settings.target_depth
    or has_heard_end
    or holds_spurt_end(turn, frame.time_ms, trace)
  match frame.output {
    :played => frame.sequence is some(played)
      and if was_waiting {
        is_ready
          and played >= trace.first_sequence + turn
          and every passed in turn..played - trace.first_sequence {
            not has_come(passed, frame.time_ms, trace)
          }
      } else {
        played == trace.first_sequence + turn
      }
    :concealed => not was_waiting and frame.depth > 0 and not has_come(turn, frame.time_ms, trace)
    :filling => fills and not is_ready
    :underrun => not is_ready and (previous is :underrun or (not was_waiting and frame.depth == 0))
    :silence => silence_owed(earlier, trace) > 0
    :ended => has_heard_end and frame.depth == 0
  }
}

// Whether a spurt's last packet has come by that time, and its turn hasn't passed.
pub spec fn holds_spurt_end(turn: Int, time: Milliseconds, trace: Trace) -> Bool {
  any packet in trace.packets {
    trace.pauses.has(packet.position) and packet.position >= turn and packet.arrival_ms <= time
  }
}

// A frame is silence exactly if a pause is owed, and the timeline doesn't stop partway through one.
pub spec fn keeps_pauses(frames: [Frame], trace: Trace) -> Bool {
  silence_owed(frames, trace) == 0 and every at, frame in frames {
    (frame.output is :silence) == (silence_owed(frames[..at], trace) > 0)
  }
}

// How many frames of a pause are still to come after these. A pause is only owed once its spurt's
// last packet has been played or concealed.
pub spec fn silence_owed(frames: [Frame], trace: Trace) -> Int {
  last = frames.last() else return 0
  match last.output {
    :played | :concealed => trace.pauses.get(turn_after(frames, trace) - 1) else 0
    :silence => silence_owed(frames[..frames.size - 1], trace) - 1
    :filling | :underrun | :ended => 0
  }
}

// No figure counts a filling frame, so once playback has begun, one never stands in for a packet
// that was lost: the number after the last that was played or concealed does arrive.
pub spec fn hides_no_outage(frames: [Frame], trace: Trace) -> Bool {
  every at, frame in frames {
    if frame.output is :filling and left_off_at(frames[..at], trace) is some(next) {
      any packet in trace.packets { packet.position == next }
    }
  }
}

// The position after the last one that was played or concealed, or none if there hasn't been one.
pub spec fn left_off_at(frames: [Frame], trace: Trace) -> Int? {
  last = try frames.last()
  if last.output is :played | :concealed { return turn_after(frames, trace) }
  left_off_at(frames[..frames.size - 1], trace)
}

// During a pause or just after it, this is whether its two neighbors are more than 1 apart.
pub spec fn left_off_at_gap(frames: [Frame], trace: Trace) -> Bool {
  left_off_at(frames, trace) is some(next) and not is_in_call(next, trace)
}

// Whether a position arrived no later than the first copy of the highest.
pub spec fn is_in_call(position: Int, trace: Trace) -> Bool {
  opaque

  any at, packet in trace.packets {
    packet.position == position and at <= first_copy(trace.span - 1, trace)
  }
}

pub spec fn has_come(position: Int, time: Milliseconds, trace: Trace) -> Bool {
  any packet in trace.packets { packet.position == position and packet.arrival_ms <= time }
}

// Each packet arrives once, and all of them as long after they were sent.
pub spec fn is_perfect_network(trace: Trace) -> Bool {
  trace.packets.size == trace.span and every at, packet in trace.packets {
    packet.position == at and packet.arrival_ms.units == sent_in(at, trace) * trace.frame_ms.units
  }
}

// The frame in which a position was sent, which is the one after the packet or pause before it.
pub spec fn sent_in(position: Int, trace: Trace) -> Int {
  if position <= 0 { return 0 }
  sent_in(position - 1, trace) + 1 + (trace.pauses.get(position - 1) else 0)
}

pub spec fn is_flawless(frame: Frame) -> Bool {
  frame.output is not :underrun and frame.output is not :concealed and drops_in(frame) == 0
}
