// Replays a trace through the buffer, frame by frame.
part proofs/playout, proofs/perfect_network

import ./buffer { Buffer }
import ./pace { Rate, Settings }
import ./promises {
  arrived_by, counts_its_packets, drops_fairly, first_copy, has_reasons, is_repeat, packets_in,
  times_counted, times_dropped, turn_after, turn_after_overflow, were_overtaken,
}
import ./trace { Milliseconds, Trace }

// What the listener gets during a frame.
pub type Output =
  | filling  // Playback hasn't begun, or hasn't resumed after a pause.
  | played
  | concealed  // This frame's packet is missing, but later ones are in the buffer.
  | underrun   // The buffer ran empty, and isn't yet back at its target.
  | silence    // The speaker paused.
  | ended      // The call is over, but the trace still has stray packets.

// The packets that were dropped since the frame before. The lists say which packets each count
// stands for, by their indexes in the trace.
pub data Drops {
  late: Size = 0,
  duplicates: Size = 0,
  overflow: Size = 0,
  late_packets: ProofOnly<List<Int>> = proof_only([]),
  duplicate_packets: ProofOnly<List<Int>> = proof_only([]),
  overflow_packets: ProofOnly<List<Int>> = proof_only([]),
}

// `depth` is taken as the frame begins, so it includes the packet that's played, whose number is
// `sequence`. `wait_ms` is how long ago that packet's first copy arrived.
pub data Frame {
  time_ms: Milliseconds,
  rate: Rate,
  depth: Size,
  output: Output,
  sequence: Int?,
  wait_ms: Milliseconds?,
  drops: Drops,
}

pub fn replay(trace: Trace, settings: Settings) -> List<Frame> {
  claim terminates
  claim not result.is_empty()
  claim promises.is_within_limits(result, settings)
  claim promises.really_plays_within_limits(result, trace, settings)
  claim promises.is_smooth(result, settings)
  claim promises.follows_depth(result, settings)
  claim promises.spares_speech(result, settings)
  claim promises.ends_quietly(result)
  claim result.sum(packets_in) == trace.packets.size
  claim promises.is_in_order(result)
  claim every frame in result { (frame.output is :played) == (frame.sequence is not none) }
  claim promises.counts_each_packet_once(result, trace)
  claim every frame in result { counts_its_packets(frame.drops) }
  claim every at, frame in result { drops_fairly(frame, result[..at], trace, settings) }
  claim every frame in result { were_overtaken(frame.drops.late_packets, trace) }
  claim every at, frame in result { promises.plays_fairly(frame, result[..at], trace, settings) }
  claim promises.keeps_time(result, trace)
  claim promises.plays_only_what_arrived(result, trace)
  claim promises.shows_true_depths(result, trace)
  claim promises.keeps_pauses(result, trace)
  claim promises.hides_no_outage(result, trace)
  claim every frame in result { promises.shows_true_wait(frame, trace) }

  first_arrivals = trace.first_arrivals()
  heard_in_call = trace.heard_in_call()
  var buffer = Buffer(settings.capacity, trace.span), frames = List<Frame>()
  var arrived: Size = 0, now: Milliseconds = 0, rate = pace.normal_rate, output = Output.filling
  var picoseconds = 0    // `now`, before it's rounded
  var silence_left = 0   // in frames
  var is_at_gap = false  // whether packets are missing between the latest pause's neighbors
  while arrived < trace.packets.size or buffer.depth > 0 {
    // Time passes until the next packet comes, and after the last one each frame uses up a turn
    // or a frame of a pause.
    decreases (
      trace.packets.size - arrived,
      wait_for(trace, arrived, now),
      trace.span - buffer.playhead,
      silence_left,
    )
    invariant picoseconds == promises.length_of(frames, trace)
    invariant now.units == picoseconds / 1_000_000
    invariant picoseconds <= frames.size * trace.frame_ms.units * 1_000_000
    invariant picoseconds * settings.max_rate.units
      >= frames.size * trace.frame_ms.units * 10_000_000_000
    invariant has_received(buffer, trace, arrived)
    invariant knows_spurt_ends(buffer, trace, arrived)
    invariant follows_arrivals(buffer.playhead, trace, arrived)
    invariant silence_left >= 0 and silence_left == promises.silence_owed(frames, trace)
    invariant if silence_left > 0 or output is :silence { buffer.playhead < trace.span }
    invariant if silence_left > 0 or output is :silence {
      is_at_gap == promises.left_off_at_gap(frames, trace)
    }

    invariant if output is :filling { not promises.left_off_at_gap(frames, trace) }
    invariant promises.hides_no_outage(frames, trace)
    invariant if frames.last() is some(last) { last.rate == rate }
    invariant pace.can_ease_back(settings, rate, silence_left + 1)
    invariant output == (frames.last()?.output else :filling)
    invariant arrived
      == if frames.last() is some(last) { arrived_by(last.time_ms, trace) } else { 0 }
    invariant buffer.playhead == turn_after(frames, trace)
    invariant every at, frame in frames {
      (frame.output is :silence) == (promises.silence_owed(frames[..at], trace) > 0)
    }

    invariant every at, frame in frames {
      promises.plays_fairly(frame, frames[..at], trace, settings)
    }

    invariant promises.really_plays_within_limits(frames, trace, settings)
    invariant promises.is_in_order(frames)
    invariant every frame in frames {
      if frame.sequence is some(played) { played < trace.first_sequence + buffer.playhead }
    }

    invariant if output is :ended { buffer.playhead == trace.span }
    invariant arrived <= trace.packets.size and frames.sum(packets_in) + buffer.depth == arrived
    invariant every packet in 0..trace.packets.size {
      frames.sum(frame => times_counted(packet, frame, trace))
        == times_gone(packet, trace, arrived, buffer.playhead)
    }

    drops = receive_until(now, trace, edit arrived, edit buffer)

    prove arrived == trace.packets.size or wait_for(trace, arrived, now) > 0

    // Once every packet has come, there's nothing to wait for.
    prove if arrived == trace.packets.size { buffer.has_heard_end() }

    prove if buffer.depth == 0 and buffer.has_heard_end() { buffer.playhead == trace.span }

    depth = buffer.depth
    rate = pace.next_rate(settings, rate, depth, silence_left)
    spec turn = buffer.playhead
    spec before = buffer
    spec owed = silence_left
    position = play_frame(trace, settings, is_at_gap, edit buffer, edit output, edit silence_left)

    // From then on, a frame that begins with any packets uses up a turn, unless it's in a pause.
    prove if arrived == trace.packets.size and depth > 0 and output is not :silence {
      buffer.playhead > turn
    }

    // A silence uses up no turn, and a pause only begins before the call's last packet.
    prove if output is :silence { buffer.playhead == turn and silence_left == owed - 1 }
    prove if silence_left > 0 or output is :silence { buffer.playhead < trace.span }

    proof if buffer.playhead > turn { only_the_earliest_leaves(buffer, trace, arrived, turn) }
    sequence = position.map(it => trace.first_sequence + it)
    wait_ms = position.map(it => now - first_arrivals[it])
    next = Frame { time_ms: now, rate, depth, output, sequence, wait_ms, drops }
    prove promises.plays_fairly(next, frames, trace, settings) by {
      buffer_is_fair_to_trace(next, frames, before, is_at_gap, position, trace, arrived, settings)
    }

    begins_pause = silence_left > 0 and output is not :silence
    if begins_pause { is_at_gap = not heard_in_call[buffer.playhead] }

    // This frame's time is rounded down by less than a microsecond.
    prove (now.units + 1) * settings.max_rate.units > frames.size * trace.frame_ms.units * 10_000
    frames.push(next)

    length = pace.time_to_play(trace.frame_ms, rate)

    // Even the shortest frame at the highest rate takes some time.
    prove 250_000_000 <= length <= trace.frame_ms.units * 1_000_000

    picoseconds += length
    now = Milliseconds.units(picoseconds / pace.picoseconds_per_microsecond)
  }

  prove buffer.has_heard_end()
  prove buffer.playhead == trace.span
  prove every packet in 0..trace.packets.size {
    times_gone(packet, trace, arrived, buffer.playhead) == 1
  }

  frames
}

// However the speaker pauses and whatever the settings, a perfect network gets no blame.
pub proof fn misses_nothing_on_a_perfect_network(trace: Trace, settings: Settings) {
  require promises.is_perfect_network(trace)
  claim if replay(trace, settings) returns frames {
    every frame in frames { promises.is_flawless(frame) }
  }

  if replay(trace, settings) returns frames {
    stays_on_schedule(frames, frames.size, trace, settings)
  }
}

// Gives the buffer the packets that have come by `now`. `arrived` is how many it has been given.
fn receive_until(
  now: Milliseconds,
  trace: Trace,
  edit arrived: Size,
  edit buffer: Buffer,
) -> Drops {
  proved require has_received(buffer, trace, arrived)
  proved require every at in 0..arrived { trace.packets[at].arrival_ms <= now }
  proved require follows_arrivals(buffer.playhead, trace, arrived)
  proved require knows_spurt_ends(buffer, trace, arrived)
  claim knows_spurt_ends(buffer, trace, arrived)
  claim if old buffer.playhead < trace.span { buffer.playhead < trace.span }
  claim follows_arrivals(buffer.playhead, trace, arrived)
  claim were_overtaken(result.late_packets, trace)
  claim has_received(buffer, trace, arrived) and arrived >= old arrived
  claim every at, packet in trace.packets { (at < arrived) == (packet.arrival_ms <= now) }
  claim arrived == arrived_by(now, trace)
  claim buffer.capacity == old buffer.capacity and buffer.playhead >= old buffer.playhead
  claim arrived - old arrived
    == buffer.depth - old buffer.depth + result.late + result.duplicates + result.overflow
  claim counts_its_packets(result)
  claim has_reasons(result, trace, old arrived, arrived, old buffer.playhead)
  claim buffer.playhead == turn_after_overflow(result, old buffer.playhead, trace)
  claim if result.overflow > 0 { buffer.depth == buffer.capacity }
  claim every packet in 0..trace.packets.size {
    times_dropped(packet, result)
      == times_gone(packet, trace, arrived, buffer.playhead)
        - times_gone(packet, trace, old arrived, old buffer.playhead)
  }

  var drops = Drops {}
  while arrived < trace.packets.size and trace.packets[arrived].arrival_ms <= now {
    invariant buffer.playhead == turn_after_overflow(drops, old buffer.playhead, trace)

    // A packet behind the playhead was overtaken by the one that let the playhead get there.
    invariant has_received(buffer, trace, arrived)
      and follows_arrivals(buffer.playhead, trace, arrived)
      and were_overtaken(drops.late_packets, trace)

    spec turn = buffer.playhead
    position = trace.packets[arrived].position
    match buffer.receive(position, ends_spurt: trace.pause_after(position) > 0) {
      :kept => {}
      :late => {
        drops.late += 1
        drops.late_packets = proof_only(drops.late_packets + [arrived])
      }
      :duplicate => {
        drops.duplicates += 1
        drops.duplicate_packets = proof_only(drops.duplicate_packets + [arrived])
      }
      :overflow => {
        proof only_the_earliest_leaves(buffer, trace, arrived + 1, turn)
        drops.overflow += 1
        drops.overflow_packets =
          proof_only(drops.overflow_packets + [first_copy(buffer.playhead - 1, trace)])
      }
    }

    arrived += 1
  }

  drops
}

// Moves `output` on from the last frame's to this one's, and returns the position that's played.
// `silence_left` is how many frames of a pause are still to come, and `is_at_gap` whether packets
// are missing between its neighbors.
fn play_frame(
  trace: Trace,
  settings: Settings,
  is_at_gap: Bool,
  edit buffer: Buffer,
  edit output: Output,
  edit silence_left: Int,
) -> Size? {
  claim is_fair(old output, output, result, old buffer, is_at_gap, settings)
  claim (output is :silence) == (old silence_left > 0)
  claim buffer.has_arrived == old buffer.has_arrived and buffer.playhead >= old buffer.playhead
  claim buffer.last_spurt_end == old buffer.last_spurt_end
  claim every passed in old buffer.playhead..buffer.playhead - 1 { not buffer.has_arrived[passed] }
  claim (result is not none)
    == (buffer.playhead > old buffer.playhead and buffer.has_arrived[buffer.playhead - 1])
  claim if result is some(position) { position == buffer.playhead - 1 }
  claim buffer.playhead == old buffer.playhead
    or buffer.has_arrived[buffer.playhead - 1..].has(true)

  if silence_left > 0 {
    silence_left -= 1
    output = :silence
    return none
  }

  // Filling would pass over the missing packets, and no figure would show it.
  if output is :silence and not is_at_gap { output = :filling }
  is_waiting = output is :filling | :underrun
  if buffer.depth == 0 {
    if buffer.has_heard_end() { output = :ended } else if not is_waiting { output = :underrun }
    return none
  }

  if is_waiting {
    is_ready =
      buffer.depth >= settings.target_depth or buffer.has_heard_end() or buffer.holds_spurt_end()
    if not is_ready { return none }
    buffer.skip_missing()  // The listener has already sat through their silence.
  }

  silence_left = trace.pause_after(buffer.playhead)
  position = buffer.play()
  output = if position is none { :concealed } else { :played }
  position
}
