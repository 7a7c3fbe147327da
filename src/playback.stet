// What the listener gets in each frame. This is step 3 of a replay in README.md.
part proofs/playback

import ./buffer { Buffer }
import ./pace { Settings }
import ./trace { Trace }

pub type Output =
  | filling  // Playback hasn't begun, or hasn't resumed after a pause.
  | played
  | concealed  // This frame's packet is missing, but later ones are in the buffer.
  | underrun   // The buffer ran empty, and isn't yet back at its target.
  | silence    // The speaker paused.
  | ended      // The call is over, but the trace still has stray packets.

// Where playback stands between two frames.
pub type Playback = filling | playing | underrun | paused(Pause) | ended

// `is_at_gap` is whether packets are missing between the pause's two neighbors.
pub data Pause { frames_left: Int, is_at_gap: Bool } where frames_left > 0

// How many frames of silence come next.
pub fn Playback.silence_left(self) -> Int {
  if self is :paused(pause) { pause.frames_left } else { 0 }
}

// Returns the next frame's output, and the position that it plays. `heard_in_call` is the trace's.
pub fn Playback.play_frame(
  edit self,
  edit buffer: Buffer,
  trace: Trace,
  heard_in_call: [Bool],
  settings: Settings,
) -> (Output, Size?) {
  claim is_fair(old self, result.0, result.1, old buffer, settings)
  claim (result.0 is :silence) == (old self is :paused(_))
  claim (result.0 is :played) == (result.1 is not none)
  claim takes_turns(old buffer, buffer, result.1)

  // A silence uses up no turn. Once there's nothing more to wait for, any other frame does.
  claim if result.0 is :silence {
    buffer.playhead == old buffer.playhead and @silence_left() == (old self).silence_left() - 1
  } else if buffer.has_heard_end() {
    if old buffer.depth > 0 {
      buffer.playhead > old buffer.playhead
    } else {
      buffer.playhead == buffer.has_arrived.size
    }
  }

  if self is :paused(pause) {
    self = pause.after_a_frame()
    return (:silence, none)
  }

  if buffer.depth == 0 and buffer.has_heard_end() {
    self = :ended
    return (:ended, none)
  }

  if buffer.depth == 0 and self is not :filling { self = :underrun }
  if self is :filling | :underrun {
    if not is_ready(buffer, settings) {
      return (if self is :filling { :filling } else { :underrun }, none)
    }

    buffer.skip_missing()  // The listener has already sat through their silence.
  }

  frames_left = trace.pause_after(buffer.playhead)
  position = buffer.play()
  self = if frames_left > 0 {
    :paused(Pause { frames_left, is_at_gap: not heard_in_call[buffer.playhead] })
  } else {
    :playing
  }

  (if position is none { :concealed } else { :played }, position)
}

fn Pause.after_a_frame(self) -> Playback {
  if @frames_left > 1 {
    return :paused(Pause { ..self, frames_left: @frames_left - 1 })
  }

  // Filling would pass over the missing packets, and no figure would show it.
  if @is_at_gap { :playing } else { :filling }
}

// Whether playback may begin or resume.
fn is_ready(buffer: Buffer, settings: Settings) -> Bool {
  buffer.depth >= settings.target_depth or buffer.has_heard_end() or buffer.holds_spurt_end()
}
