// Deletes a team that has as many traces and runs as it may, and checks that this is quick and
// takes little memory. slow/full_quota.stet does the same with a full GiB of files.
import tasks
import web
import ./harness {
  count_files, delete, new_run, new_team, new_trace, sign_up, start, stop, stop_and_measure,
  totals_of, verify, wait_until,
}

const trace_count = 1000
const run_count = 10_000
const run_settings = `{"target_depth":1,"capacity":1,"max_rate":1}`

// A deletion takes about 0.5 s, and the server about 70 MB. The scripts run side by side, maybe on
// a slower machine, so it's mostly the memory that would show that it read the traces' packets.
const max_wait = 5s
const max_memory = 200 << 20

// The runs are all of one small trace. Each of the others has `packets` of the shortest rows.
fn fill(api: web.Client, team: Url, packets: Size) {
  small = new_trace(api, team, "small", "sequence,arrival_ms\n0,0\n")
  file = "sequence,arrival_ms\n" + "0,0\n".repeat(packets)
  _ = tasks.map_index(4, sender => {
    for n in 1 + sender..trace_count by 4 { _ = new_trace(api, team, "{n}", file) }
  })

  senders = 20
  _ = tasks.map_index(senders, _ => {
    for _ in 1..run_count / senders { _ = new_run(api, small, run_settings) }
    _ = totals_of(api, new_run(api, small, run_settings), 5m)
  })
}

fn delete_quickly(api: web.Client, team: Url) -> Duration {
  began = Clock.monotonic()
  delete(api, team)
  took = Clock.monotonic() - began
  verify(took <= max_wait, "a team is deleted quickly")
  took
}

pub fn delete_full_team(packets: Size) {
  var server = start()
  api = sign_up()
  team = new_team(api)
  fill(api, team, packets)
  wait_until("each trace and run has a file", 5m, () => count_files() == trace_count + run_count)

  // A new process, so that the peak of its memory isn't that of the uploads.
  stop(server)
  server = start()
  took = delete_quickly(api, team)

  // Other changes aren't kept waiting while the files and packets are freed.
  wait_until("the files are deleted", 5m, () => {
    _ = delete_quickly(api, new_team(api))
    count_files() == 0
  })

  peak = stop_and_measure(server)
  Log.line("the deletion took {took}, and the server at most {peak >> 20} MiB")
  verify(peak <= max_memory, "deleting a team takes little memory")
}

fn main() { delete_full_team(20_000) }
