// The playout buffer. It holds the packets that have arrived and whose turn hasn't yet come.
import ./pace { Depth }

// What an arrival led to. With `overflow`, one packet was discarded, which may be the new one.
pub type Arrival = kept | late | duplicate | overflow

// `has_arrived` has an item for each position in the trace, and `playhead` is the position whose
// turn is next. The playhead only moves forward, so a whole replay scans each position once.
// `last_spurt_end` is the highest position to have arrived that a pause follows, or else -1.
pub type Buffer {
  pub readonly capacity: Depth,
  pub readonly has_arrived: List<Bool>,
  pub readonly playhead: Size = 0,
  pub readonly depth: Size = 0,
  pub readonly last_spurt_end: Int = -1,
}
  claim @playhead <= @has_arrived.size
  claim @depth == @has_arrived[@playhead..].count(it => it)
  claim @depth <= @capacity
  claim @last_spurt_end == -1 or @has_arrived.get(@last_spurt_end) == true

pub spec fn Buffer.holds(self, position: Int) -> Bool {
  @playhead <= position < @has_arrived.size and @has_arrived[position]
}

pub fn Buffer.new(capacity: Depth, span: Size) -> Buffer {
  claim result.capacity == capacity and result.depth == 0 and result.playhead == 0
  claim result.has_arrived.size == span and not result.has_arrived.has(true)
  claim result.last_spurt_end == -1

  Buffer { capacity, has_arrived: List.filled(span, false) }
}

pub fn Buffer.receive(edit self, position: Size, ends_spurt: Bool = false) -> Arrival {
  require position < @has_arrived.size
  claim @capacity == old @capacity and @playhead >= old @playhead
  claim @has_arrived == (old @has_arrived).with_item_at(position, true)
  claim @last_spurt_end
    == if ends_spurt { max(old @last_spurt_end, position) } else { old @last_spurt_end }
  claim @depth == old @depth + if result is :kept { 1 } else { 0 }
  claim (result is :duplicate) == (old @has_arrived)[position]
  claim (result is :late) == (not (old @has_arrived)[position] and position < old @playhead)
  claim if result is :overflow { old @depth == @capacity } else { @playhead == old @playhead }

  // The playhead stops just past the packet that's discarded, which was the earliest.
  claim if result is :overflow {
    @playhead > old @playhead
      and @has_arrived[@playhead - 1]
      and every passed in old @playhead..@playhead - 1 { not @has_arrived[passed] }
  }

  if ends_spurt { @last_spurt_end = max(@last_spurt_end, position) }
  if @has_arrived[position] { return :duplicate }
  @has_arrived[position] = true
  if position < @playhead { return :late }
  if @depth < @capacity {
    @depth += 1
    return :kept
  }

  // Moving past the earliest packet discards it. Discarding the newest would leave a gap that has
  // to be sat through later, while the buffer overflows again.
  @playhead = first_held(@has_arrived, @playhead) + 1
  :overflow
}

// Gives the next position its turn. Returns that position, or none if its packet is missing.
pub fn Buffer.play(edit self) -> Size? {
  require @depth > 0
  claim @capacity == old @capacity and @playhead == old @playhead + 1
  claim @has_arrived == old @has_arrived and @last_spurt_end == old @last_spurt_end
  claim @depth == old @depth - if result is none { 0 } else { 1 }
  claim if result is some(position) { position == old @playhead and @has_arrived[position] }
  claim (result is none) == not @has_arrived[old @playhead]

  position = @playhead
  @playhead += 1
  if not @has_arrived[position] { return none }
  @depth -= 1
  position
}

// Gives up on the missing packets that come before the earliest one in the buffer.
pub fn Buffer.skip_missing(edit self) {
  require @depth > 0
  claim @capacity == old @capacity and @depth == old @depth and @playhead >= old @playhead
  claim @has_arrived == old @has_arrived and @holds(@playhead)
  claim @last_spurt_end == old @last_spurt_end
  claim every passed in old @playhead..@playhead { not @has_arrived[passed] }

  @playhead = first_held(@has_arrived, @playhead)
}

// Whether the call's last packet has arrived, after which there's nothing more to wait for.
pub fn Buffer.has_heard_end(self) -> Bool { @has_arrived.last() == true }

// Whether the buffer holds any spurt's last packet, after which nothing will come for a while.
pub fn Buffer.holds_spurt_end(self) -> Bool { @last_spurt_end >= @playhead }

fn first_held(has_arrived: [Bool], from: Size) -> Size {
  from + (has_arrived[from..].find(true) else panic("the buffer isn't empty"))
}
