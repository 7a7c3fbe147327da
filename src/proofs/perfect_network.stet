// Why a perfect network causes no underrun, concealed frame or drop. Playback never falls as many
// frames behind the sender as the target depth, so the buffer is never over its target, and every
// frame has the normal length. This uses only the claims of `replay`, and none of its code.
part of playout

spec fn is_replay(frames: [Frame], trace: Trace, settings: Settings) -> Bool {
  promises.follows_depth(frames, settings)
    and promises.keeps_time(frames, trace)
    and promises.keeps_pauses(frames, trace)
    and promises.shows_true_depths(frames, trace)
    and promises.plays_only_what_arrived(frames, trace)
    and every at, frame in frames {
      (frame.output is :played) == (frame.sequence is not none)
        and counts_its_packets(frame.drops)
        and were_overtaken(frame.drops.late_packets, trace)
        and drops_fairly(frame, frames[..at], trace, settings)
        and promises.plays_fairly(frame, frames[..at], trace, settings)
    }
}

// What's true after any number of frames.
spec fn is_on_schedule(frames: [Frame], trace: Trace, settings: Settings) -> Bool {
  turn = turn_after(frames, trace)
  owed = promises.silence_owed(frames, trace)
  previous = frames.last()?.output else :filling
  0 <= turn <= trace.span
    and owed >= 0
    and frames.sum(packets_in) == turn
    and (frames.last()?.rate else 1) == 1
    and promises.length_of(frames, trace) == frames.size * trace.frame_ms.units * 1_000_000
    and previous is not :underrun
    and previous is not :concealed
    and (if previous is :ended { turn == trace.span })
    and (promises.left_off_at(frames, trace) else 0) == turn
    and (if turn > 0 { promises.sent_in(turn - 1, trace) < frames.size })
    and if turn < trace.span {
      frames.size + owed - promises.sent_in(turn, trace) < settings.target_depth
        and if previous is :played and owed == 0 { promises.sent_in(turn, trace) <= frames.size }
    }
}

proof fn stays_on_schedule(frames: [Frame], count: Int, trace: Trace, settings: Settings) {
  require promises.is_perfect_network(trace), is_replay(frames, trace, settings)
  require 0 <= count <= frames.size
  decreases count
  claim is_on_schedule(frames[..count], trace, settings)
  claim every at in 0..count { promises.is_flawless(frames[at]) }

  if count > 0 {
    stays_on_schedule(frames, count - 1, trace, settings)
    spec earlier = frames[..count - 1]
    spec frame = frames[count - 1]
    arrivals_follow_sending(frame.time_ms, earlier.size, trace)
    drops_nothing(frame, earlier, trace, settings)
    keeps_the_schedule(frame, earlier, trace, settings)
  }
}

// By frame `number`, which begins at `time`, just the packets that have been sent have arrived.
spec fn has_what_was_sent(time: Milliseconds, number: Int, trace: Trace) -> Bool {
  0 <= arrived_by(time, trace) <= trace.span
    and every at in 0..trace.span {
      (at < arrived_by(time, trace)) == (promises.sent_in(at, trace) <= number)
    }
    and every at, packet in trace.packets {
      (at < arrived_by(time, trace)) == (packet.arrival_ms <= time)
    }
}

proof fn arrivals_follow_sending(time: Milliseconds, number: Int, trace: Trace) {
  require promises.is_perfect_network(trace), time.units == number * trace.frame_ms.units
  claim has_what_was_sent(time, number, trace)

  arrivals_are_a_prefix(time, trace)
}

proof fn arrivals_are_a_prefix(time: Milliseconds, trace: Trace) {
  claim every at, packet in trace.packets {
    (at < arrived_by(time, trace)) == (packet.arrival_ms <= time)
  }

  spec first_late =
    trace.packets.find_where(packet => packet.arrival_ms > time) else trace.packets.size
  prove arrived_by(time, trace) == first_late
}

proof fn sends_one_at_a_time(from: Int, to: Int, trace: Trace) {
  require 0 <= from <= to
  claim promises.sent_in(to, trace) - promises.sent_in(from, trace) >= to - from
}

proof fn sends_without_a_break(from: Int, to: Int, number: Int, trace: Trace) {
  require 0 <= from <= to, promises.sent_in(from, trace) + to - from <= number
  require every at in from..to {
    if promises.sent_in(at, trace) <= number { not trace.pauses.has(at) }
  }

  decreases to - from
  claim promises.sent_in(to, trace) == promises.sent_in(from, trace) + to - from

  if from < to { sends_without_a_break(from, to - 1, number, trace) }
}

proof fn drops_nothing(frame: Frame, earlier: [Frame], trace: Trace, settings: Settings) {
  require promises.is_perfect_network(trace), is_on_schedule(earlier, trace, settings)
  require has_what_was_sent(frame.time_ms, earlier.size, trace)
  require counts_its_packets(frame.drops), were_overtaken(frame.drops.late_packets, trace)
  require drops_fairly(frame, earlier, trace, settings)
  require frame.depth
    == arrived_by(frame.time_ms, trace) - earlier.sum(packets_in) - promises.drops_in(frame)
  claim promises.drops_in(frame) == 0 and frame.depth <= settings.target_depth

  spec turn = turn_after(earlier, trace)
  sends_one_at_a_time(turn, turn + settings.target_depth, trace)
  prove frame.drops.duplicate_packets.first() is none
  prove frame.drops.late_packets.first() is none
}

proof fn keeps_the_schedule(frame: Frame, earlier: [Frame], trace: Trace, settings: Settings) {
  require promises.is_perfect_network(trace), is_on_schedule(earlier, trace, settings)
  require has_what_was_sent(frame.time_ms, earlier.size, trace)
  require promises.drops_in(frame) == 0, counts_its_packets(frame.drops), frame.rate == 1
  require frame.depth == arrived_by(frame.time_ms, trace) - turn_after(earlier, trace)
  require (frame.output is :played) == (frame.sequence is not none)
  require (frame.output is :silence) == (promises.silence_owed(earlier, trace) > 0)
  require if frame.sequence is some(played) {
    promises.has_come(played - trace.first_sequence, frame.time_ms, trace)
  }

  require promises.plays_fairly(frame, earlier, trace, settings)
  claim promises.is_flawless(frame)
  claim is_on_schedule(earlier + [frame], trace, settings)

  spec turn = turn_after(earlier, trace)
  spec arrived = arrived_by(frame.time_ms, trace)
  prove every at in 0..trace.span {
    promises.has_come(at, frame.time_ms, trace) == (at < arrived)
  }

  prove if frame.sequence is some(played) {
    played == trace.first_sequence + turn and turn < arrived
  }

  // While playback waits, fewer than the target have come, and none of them ends a spurt.
  if frame.output is :filling and promises.sent_in(turn, trace) + arrived - turn <= earlier.size {
    prove every at in turn..arrived { not trace.pauses.has(trace.packets[at].position) }
    sends_without_a_break(turn, arrived, earlier.size, trace)
  }
}
