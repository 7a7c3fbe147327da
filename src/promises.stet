// The terms in which `playout.replay` makes its claims. They judge a timeline by its trace and its
// settings, and call none of the code that makes one.
import ./pace { Settings }
import ./playout { Frame }
import ./trace { Milliseconds, Trace }

// How many of the trace's packets a frame accounts for.
pub spec fn packets_in(frame: Frame) -> Int {
  played = if frame.output is :played { 1 } else { 0 }
  played + drops_in(frame)
}

pub spec fn drops_in(frame: Frame) -> Int {
  frame.drops.late + frame.drops.duplicates + frame.drops.overflow
}

pub spec fn is_within_limits(frames: [Frame], settings: Settings) -> Bool {
  every frame in frames {
    1 <= frame.rate <= settings.max_rate and frame.depth <= settings.capacity
  }
}

pub spec fn is_smooth(frames: [Frame], settings: Settings) -> Bool {
  every at in 1..frames.size {
    -settings.rate_step <= frames[at].rate - frames[at - 1].rate <= settings.rate_step
  }
}

pub spec fn is_in_order(frames: [Frame]) -> Bool {
  every later in 0..frames.size {
    every earlier in 0..later {
      if frames[earlier].sequence is some(a) and frames[later].sequence is some(b) { a < b }
    }
  }
}

// Frames begin at the first arrival. Each lasts `frame_ms` ÷ rate, rounded down to a microsecond.
pub spec fn keeps_time(frames: [Frame], trace: Trace) -> Bool {
  every at, frame in frames {
    frame.time_ms.units == if at == 0 { 0 } else { end_of(frames[at - 1], trace) }
  }
}

// In microseconds.
pub spec fn end_of(frame: Frame, trace: Trace) -> Int {
  frame.time_ms.units + trace.frame_ms.units * 10_000 / frame.rate.units
}

pub spec fn plays_only_what_arrived(frames: [Frame], trace: Trace) -> Bool {
  every frame in frames {
    if frame.sequence is some(played) {
      any packet in trace.packets {
        trace.first_sequence + packet.position == played and packet.arrival_ms <= frame.time_ms
      }
    }
  }
}

// A frame's depth is the packets that have arrived by then, less those that were played before it
// and those that have been dropped.
pub spec fn shows_true_depths(frames: [Frame], trace: Trace) -> Bool {
  every at, frame in frames {
    frame.depth == arrived_by(frame.time_ms, trace) - frames[..at].sum(packets_in) - drops_in(frame)
  }
}

pub spec fn arrived_by(time: Milliseconds, trace: Trace) -> Int {
  trace.packets.count(packet => packet.arrival_ms <= time)
}
