// Replays a trace through the buffer, frame by frame.
part proofs/playout, proofs/perfect_network

import ./buffer { Buffer }
import ./pace { Rate, Settings }
import ./playback { Output, Playback, is_fair, takes_turns }
import ./promises {
  arrived_by, counts_its_packets, drops_fairly, first_copy, has_reasons, is_repeat, packets_in,
  times_counted, times_dropped, turn_after, turn_after_overflow, were_overtaken,
}
import ./trace { Milliseconds, Trace }

// The packets that were dropped since the frame before. The lists say which packets each count
// stands for, by their indexes in the trace.
pub data Drops {
  late: Size = 0,
  duplicates: Size = 0,
  overflow: Size = 0,
  late_packets: ProofOnly<List<Int>> = proof_only([]),
  duplicate_packets: ProofOnly<List<Int>> = proof_only([]),
  overflow_packets: ProofOnly<List<Int>> = proof_only([]),
}

// `depth` is taken as the frame begins, so it includes the packet that's played, whose number is
// `sequence`. `wait_ms` is how long ago that packet's first copy arrived.
pub data Frame {
  time_ms: Milliseconds,
  rate: Rate,
  depth: Size,
  output: Output,
  sequence: Int?,
  wait_ms: Milliseconds?,
  drops: Drops,
}

pub fn replay(trace: Trace, settings: Settings) -> List<Frame> {
  claim terminates
  claim not result.is_empty()
  claim promises.is_within_limits(result, settings)
  claim promises.really_plays_within_limits(result, trace, settings)
  claim promises.is_smooth(result, settings)
  claim promises.follows_depth(result, settings)
  claim promises.spares_speech(result, settings)
  claim promises.ends_quietly(result)
  claim result.sum(packets_in) == trace.packets.size
  claim promises.is_in_order(result)
  claim every frame in result { (frame.output is :played) == (frame.sequence is not none) }
  claim promises.counts_each_packet_once(result, trace)
  claim every frame in result { counts_its_packets(frame.drops) }
  claim every at, frame in result { drops_fairly(frame, result[..at], trace, settings) }
  claim every frame in result { were_overtaken(frame.drops.late_packets, trace) }
  claim every at, frame in result { promises.plays_fairly(frame, result[..at], trace, settings) }
  claim promises.keeps_time(result, trace)
  claim promises.plays_only_what_arrived(result, trace)
  claim promises.shows_true_depths(result, trace)
  claim promises.keeps_pauses(result, trace)
  claim promises.hides_no_outage(result, trace)
  claim every frame in result { promises.shows_true_wait(frame, trace) }

  first_arrivals = trace.first_arrivals()
  heard_in_call = trace.heard_in_call()
  var buffer = Buffer(settings.capacity, trace.span), frames = List<Frame>()
  var arrived: Size = 0, rate = pace.normal_rate, playback = Playback.filling
  var picoseconds = 0  // when the next frame begins
  while arrived < trace.packets.size or buffer.depth > 0 {
    // Time passes until the next packet comes, and after the last one each frame uses up a turn
    // or a frame of a pause.
    decreases (
      trace.packets.size - arrived,
      wait_for(trace, arrived, picoseconds),
      trace.span - buffer.playhead,
      playback.silence_left(),
    )
    invariant buffer_agrees(buffer, arrived, frames, trace)
    invariant counts_agree(buffer, arrived, frames, trace)
    invariant rate_agrees(rate, playback, frames, settings)
    invariant playback_agrees(playback, buffer.playhead, frames, trace)
    invariant time_agrees(picoseconds, frames, trace, settings)
    invariant is_right_so_far(frames, trace, settings)

    // 1. The packets that have arrived by now are taken in.
    now = Milliseconds.units(picoseconds / pace.picoseconds_per_microsecond)
    drops = receive_until(now, trace, edit arrived, edit buffer)
    depth = buffer.depth

    // 2. The rate moves by up to a step.
    rate = pace.next_rate(settings, rate, depth, playback.silence_left())

    // 3. The packet whose turn it is gets played.
    spec before = (playback, buffer)
    (output, position) = playback.play_frame(edit buffer, trace, heard_in_call, settings)
    sequence = position.map(it => trace.first_sequence + it)
    wait_ms = position.map(it => now - first_arrivals[it])
    next = Frame { time_ms: now, rate, depth, output, sequence, wait_ms, drops }
    proof turn_is_fair(next, frames, before, buffer, position, trace, arrived, settings)
    proof time_moves_on(next, frames, picoseconds, trace, settings)
    frames.push(next)

    // 4. The frame lasts `frame_ms` ÷ rate.
    picoseconds += pace.time_to_play(trace.frame_ms, rate)
  }

  proof nothing_is_left(buffer, trace)
  frames
}

// However the speaker pauses and whatever the settings, a perfect network gets no blame.
pub proof fn misses_nothing_on_a_perfect_network(trace: Trace, settings: Settings) {
  require promises.is_perfect_network(trace)
  claim if replay(trace, settings) returns frames {
    every frame in frames { promises.is_flawless(frame) }
  }

  if replay(trace, settings) returns frames {
    stays_on_schedule(frames, frames.size, trace, settings)
  }
}

// Gives the buffer the packets that have come by `now`. `arrived` is how many it has been given.
fn receive_until(
  now: Milliseconds,
  trace: Trace,
  edit arrived: Size,
  edit buffer: Buffer,
) -> Drops {
  proved require has_received(buffer, trace, arrived)
  proved require every at in 0..arrived { trace.packets[at].arrival_ms <= now }
  proved require follows_arrivals(buffer.playhead, trace, arrived)
  proved require knows_spurt_ends(buffer, trace, arrived)
  claim knows_spurt_ends(buffer, trace, arrived)
  claim if old buffer.playhead < trace.span { buffer.playhead < trace.span }
  claim follows_arrivals(buffer.playhead, trace, arrived)
  claim were_overtaken(result.late_packets, trace)
  claim has_received(buffer, trace, arrived) and arrived >= old arrived
  claim every at, packet in trace.packets { (at < arrived) == (packet.arrival_ms <= now) }
  claim arrived == arrived_by(now, trace)
  claim if arrived == trace.packets.size {
    buffer.has_heard_end()
  } else {
    trace.packets[arrived].arrival_ms > now
  }

  claim buffer.capacity == old buffer.capacity and buffer.playhead >= old buffer.playhead
  claim arrived - old arrived
    == buffer.depth - old buffer.depth + result.late + result.duplicates + result.overflow
  claim counts_its_packets(result)
  claim has_reasons(result, trace, old arrived, arrived, old buffer.playhead)
  claim buffer.playhead == turn_after_overflow(result, old buffer.playhead, trace)
  claim if result.overflow > 0 { buffer.depth == buffer.capacity }
  claim every packet in 0..trace.packets.size {
    times_dropped(packet, result)
      == times_gone(packet, trace, arrived, buffer.playhead)
        - times_gone(packet, trace, old arrived, old buffer.playhead)
  }

  var drops = Drops {}
  while arrived < trace.packets.size and trace.packets[arrived].arrival_ms <= now {
    invariant buffer.playhead == turn_after_overflow(drops, old buffer.playhead, trace)

    // A packet behind the playhead was overtaken by the one that let the playhead get there.
    invariant has_received(buffer, trace, arrived)
      and follows_arrivals(buffer.playhead, trace, arrived)
      and were_overtaken(drops.late_packets, trace)

    spec turn = buffer.playhead
    position = trace.packets[arrived].position
    match buffer.receive(position, ends_spurt: trace.pause_after(position) > 0) {
      :kept => {}
      :late => {
        drops.late += 1
        drops.late_packets = proof_only(drops.late_packets + [arrived])
      }
      :duplicate => {
        drops.duplicates += 1
        drops.duplicate_packets = proof_only(drops.duplicate_packets + [arrived])
      }
      :overflow => {
        proof only_the_earliest_leaves(buffer, trace, arrived + 1, turn)
        drops.overflow += 1
        drops.overflow_packets =
          proof_only(drops.overflow_packets + [first_copy(buffer.playhead - 1, trace)])
      }
    }

    arrived += 1
  }

  drops
}
