// Stores an uploaded trace, in two changes:
//
// 1. `stage` reads the file, and saves its packets. That takes so much memory that it may be
//    stopped.
// 2. `add` saves the file and the trace. files.stet says why that has to be a small change.
//
// In between, the packets are an orphan, so they're freed even if the server crashes there.
import error
import tasks
import server/http { Request, SignedIn }
import server/rules
import ./access { Viewer }
import ./files
import ./memory
import ./reading/options { Options }
import ./state { database, Name, Staged, State, Upload }
import ./trace { Format, max_size, parse }

// If the upload is a repeat, this is the trace that the team already had.
pub data Stored { id: Text, row: Upload, is_repeat: Bool }

// The whole file is checked before it's stored, so that a mistake is reported at once, and no run
// can meet one.
pub fn store(
  caller: SignedIn<Text>,
  request: Request,
  team: Str,
  name: Name,
  options: Options,
  contents: [u8],
) -> Stored {
  staged = stage(caller, request, team, options, contents)
  add(caller, staged, name, options.format(), contents) catch e {
    unstage(staged)
    fail e
  }
}

fn stage(
  caller: SignedIn<Text>,
  request: Request,
  team: Str,
  options: Options,
  contents: [u8],
) -> Staged {
  // In a task of its own, running out of memory is only a reason to try again.
  tasks.isolated(() => memory.with_room(memory_to_read(contents), () => {
    parsed = request.compute(() => parse(contents, options))
    database.change(caller, (state, tx) => {
      _ = access.writer_for(state, tx, team)
      state.stage_trace(team, tx.new_id(), parsed, tx.now)
    })
  })) catch tasks.StopReport(stop) {
    if stop.reason is :panic { fail error.other("reading a trace panicked") }
    fail error.unavailable("reading a trace was stopped: {stop.reason}")
  }
}

// Reading and saving a packet takes up to about 200 bytes, and its row has at least four.
fn memory_to_read(contents: [u8]) -> Size { 200 * min(contents.size / 4, max_size) }

fn add(
  caller: SignedIn<Text>,
  staged: Staged,
  name: Name,
  format: Format,
  contents: [u8],
) -> Stored {
  Staged { key: (team, id), at, packets, lost, pauses } = staged
  files.save(caller, team, contents, (state, tx, file) => {
    viewer = access.writer_for(state, tx, team)
    row = Upload { name, format, packets, lost, pauses, uploaded_at: at, file }

    // Storing a file ignores idempotency keys, so this is what makes a retry safe.
    if find_same(state, viewer, team, row) is some(same) {
      state.unstage_trace(staged, tx.now)
      return same
    }

    state.add_trace(staged, row)
    Stored { id, row, is_repeat: false }
  })
}

fn find_same(state: State, viewer: Viewer, team: Str, new: Upload) -> Stored? {
  for row in state.traces.all().under(team) {
    earlier = viewer.read(row.value())
    is_same = earlier.name == new.name
      and earlier.format == new.format
      and earlier.file.sha256 == new.file.sha256
    if is_same {
      return Stored { id: row.key().1, row: earlier, is_repeat: true }
    }
  }

  none
}

// If this fails too, the packets are freed when their time is up.
fn unstage(staged: Staged) {
  database.change(rules.no_caller(), (state, tx) => {
    tx.allow_when_full()
    state.unstage_trace(staged, tx.now)
  }) catch _ {}
}
