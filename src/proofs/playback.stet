// The terms in which `Playback.play_frame` makes its claims.
part of playback

// What `promises.plays_fairly` says, in terms of playback and the buffer as the frame begins.
pub spec fn is_fair(
  playback: Playback,
  output: Output,
  position: Size?,
  buffer: Buffer,
  settings: Settings,
) -> Bool {
  fills = playback is :filling
  was_waiting = fills or playback is :underrun
  has_heard_end = buffer.has_arrived.last() == true
  may_resume = buffer.depth >= settings.target_depth
    or has_heard_end
    or buffer.last_spurt_end >= buffer.playhead
  match output {
    :played => position is some(played)
      and played >= buffer.playhead
      and if was_waiting { may_resume } else { played == buffer.playhead }
      and every passed in buffer.playhead..played { not buffer.holds(passed) }
    :concealed => not was_waiting and buffer.depth > 0 and not buffer.holds(buffer.playhead)
    :filling => fills and not may_resume
    :underrun =>
      not may_resume and (playback is :underrun or (not was_waiting and buffer.depth == 0))
    :silence => true
    :ended => has_heard_end and buffer.depth == 0
  }
}

// A frame only moves the playhead, and never past the last packet that has arrived. The only packet
// that it passes is the one that's played.
pub spec fn takes_turns(before: Buffer, after: Buffer, position: Size?) -> Bool {
  last = after.playhead - 1
  after.has_arrived == before.has_arrived
    and after.last_spurt_end == before.last_spurt_end
    and after.playhead >= before.playhead
    and (after.playhead == before.playhead or after.has_arrived[last..].has(true))
    and (position is not none) == (after.playhead > before.playhead and after.has_arrived[last])
    and (if position is some(played) { played == last })
    and every passed in before.playhead..last { not after.has_arrived[passed] }
}
