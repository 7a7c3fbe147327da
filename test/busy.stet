// Keeps the built server busy with large uploads during long replays, with its memory limited to
// what README.md advises, and then to too little. slow/busy.stet does the first for longer.
import exec
import io
import system { Setting }
import tasks
import web
import ./harness {
  count_files, delete, new_longest_trace, new_run, new_team, roomy, send_trace, sign_up, start,
  stop, trace_in, verify, wait_for_run, wait_until,
}

data Endings { upload_statuses: List<Int>, run_statuses: List<Text> }

// It has 31 MiB.
fn large_call() -> Text {
  var file = "sequence,arrival_ms,p\n"
  for n in 0..500_000 { file.add("{n},{n * 20},{0.zero_pad(50)}\n") }
  file
}

fn keep_uploading(
  api: web.Client,
  team: Url,
  sender: Int,
  file: Str,
  end: MonotonicTime,
) -> List<Int> {
  var statuses = List<Int>()
  while Clock.monotonic() < end {
    reply = send_trace(api, team, "{sender}-{statuses.size}", file)
    statuses.push(reply.status)
    if reply.status == 201 { delete(api, trace_in(team, reply)) }
  }

  statuses
}

// A run that's still pending after `patience` is given up on.
fn keep_running(api: web.Client, trace: Url, patience: Duration, end: MonotonicTime) -> List<Text> {
  var statuses = List<Text>()
  while Clock.monotonic() < end {
    run = new_run(api, trace, roomy)
    statuses.push(wait_for_run(api, run, patience).status)
    delete(api, run)
  }

  statuses
}

// Eight callers of one team upload, while two of another run. Then both teams are deleted.
fn keep_busy(memory: Setting, time: Duration, patience: Duration) -> Endings {
  server = start([exec.EnvVar { name: "STET_MEMORY", value: memory }])
  api = web.Client { ..sign_up(), timeout: 2m }
  (uploaders, runners) = (new_team(api), new_team(api))

  // It has 1,333,332 frames, and 333,333 pauses.
  trace = new_longest_trace(api, runners, rise: 240)
  file = large_call()

  end = Clock.monotonic() + time
  (uploads, runs) = tasks.all(
    () => tasks.map_index(8, sender => keep_uploading(api, uploaders, sender, file, end)),
    () => tasks.map_index(2, _ => keep_running(api, trace, patience, end)),
  )

  for team in [uploaders, runners] { delete(api, team) }
  wait_until("no file is left behind", 1m, () => count_files() == 0)
  stop(server)
  io.remove_tree("data")
  Endings { upload_statuses: uploads.join([]), run_statuses: runs.join([]) }
}

pub fn verify_advised_memory(time: Duration) {
  Endings { upload_statuses, run_statuses } = keep_busy("768M", time, patience: 1m)
  verify(upload_statuses.all(status => status is 201 | 503), "each upload gets 201 or 503")
  verify(upload_statuses.count(status => status == 201) >= 8, "uploads get through")
  verify(run_statuses.all(status => status == "done"), "each run is done within a minute")
}

fn main() {
  verify_advised_memory(15s)

  // Here work is stopped at all sorts of points, and that mustn't leave a file behind either.
  starved = keep_busy("320M", 10s, patience: 3s)
  verify(starved.run_statuses.any(status => status != "done"), "the memory is too little")
}
