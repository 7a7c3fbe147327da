// The calls and the settings that several files of tests share.
import ./reading/options { Options }
import ./pace { Rate, Settings, Step }
import ./playout { Frame }
import ./trace { Trace }

// Makes a CSV file from rows that have spaces between them. Each is a sequence number and a time in
// milliseconds, and they may all have a timestamp in between.
pub fn file_of(rows: Str) -> Text {
  header = if has_timestamps(rows) {
    "sequence,timestamp,arrival_ms"
  } else {
    "sequence,arrival_ms"
  }

  "{header}\n{rows.replace(" ", "\n")}\n"
}

fn has_timestamps(rows: Str) -> Bool { rows.cut(' ').0.count(",") == 2 }

// A frame is 160 ticks.
pub const voice = Options { clock_rate: 8000 }

// If the rows have timestamps, they're read as `voice`.
pub fn trace_of(rows: Str) -> Trace {
  trace.parse(file_of(rows), if has_timestamps(rows) { voice } else { Options {} })
}

pub fn replay_of(rows: Str, settings: Settings) -> List<Frame> {
  playout.replay(trace_of(rows), settings)
}

// The speaker pauses for five frames after packet 2.
pub const steady_with_pause = "0,0,0 1,160,20 2,320,40 3,1280,160 4,1440,180 5,1600,200"

// The packets all come at once, and the speaker pauses for two frames after packet 1.
pub const burst_with_pause = "0,0,0 1,160,0 2,640,0 3,800,0 4,960,0"

pub const never_faster = Settings { target_depth: 1, capacity: 10, max_rate: 1 }

pub const in_pauses = Settings {
  ..never_faster,
  max_rate: 1.25,
  rate_step: 0.25,
  pauses_only: true,
}

// These are for generated inputs. With so few values, packets often collide and buffers often fill.
pub type Few = Int where 1 <= it <= 6
pub type Sequence = Int where 0 <= it <= 15
pub type Time = Int where 0 <= it <= 300

pub data Tuning { target_depth: Few, room: Few, max_rate: Rate, rate_step: Step, pauses_only: Bool }

pub fn Tuning.settings(self) -> Settings {
  Tuning { target_depth, room, max_rate, rate_step, pauses_only } = self
  Settings { target_depth, capacity: target_depth + room - 1, max_rate, rate_step, pauses_only }
}
