// Replays pending runs in the background.
//
// The store is what remembers a run. The queue only decides whose turn it is, and is filled again
// from the store after each start.
import cores
import error
import logging
import system
import tasks
import server/attachments
import server/private_rows { Private }
import server/rules
import server/store
import server/tenancy
import server/work_queue
import ./access
import ./playout
import ./report
import ./state { database, Done, Failure, Outcome, Run, RunKey, State }
import ./summary

locked port Backlog = work_queue.Queue<RunKey, ()>

const worker_count = 2

// The largest replay needs far less than this.
const replay_limits = tasks.Limits { cpu: :total(60s), memory: 1 << 30 }

// Goes on until the server stops.
pub fn run() {
  // Each job is a stored run, so the quota of runs already limits the queue.
  with Backlog = work_queue.new(system.no_limit) {
    _ = tasks.all(
      () => queue_pending_runs(),
      () => tasks.each_index(worker_count, _ => work_queue.worker(Backlog, finish)),
    )
  }
}

// Later runs have greater ids, so the last id is enough to queue each run just once.
fn queue_pending_runs() {
  var last_id = ""
  while not tasks.is_canceled() {
    if next_pending(database.state(), last_id) is some(key) {
      tenancy.with_tenant(key.0, () => work_queue.add(Backlog, key))
      last_id = key.2
    } else {
      news = database.watch(state => next_pending(state, last_id) is not none)
      _ = news.key.wait_until(() => news.is_due())
    }
  }
}

fn next_pending(state: State, after_id: Str) -> RunKey? {
  state.runs.all_by(it => it.pending).after(after_id).limit(1).keys().first()
}

// Only a shutdown leaves the run pending, and then the next start replays it.
fn finish(key: RunKey) {
  tasks.isolated(limits: replay_limits, () => replay(key)) catch e {
    if tasks.is_canceled() { return }
    logging.warn("replay failed", [("run", "{key.2}"), ("reason", "{e}")])
    is_out_of_space =
      e is error.Error(cause) and (cause.status == 507 or cause.client_code() == "over_quota")
    save_failure(key, if is_out_of_space { :out_of_space } else { :server_error })
  }
}

fn replay(key: RunKey) {
  (trace, settings) =
    store.read_state(database.state(), state => access.pending_replay(state, key)) else return
  (totals, report_file) = cores.compute(() => {
    frames = playout.replay(trace, settings)
    (summary.summarize(frames), report.timeline_csv(frames))
  }) else fail error.unavailable("the replay was canceled")

  folder = database.upload_folder()
  attachments.create_many(
    rules.no_caller(),
    key.0,
    folder,
    [report_file],
    database,
    (state, _, stored) => {
      set_outcome(edit state, key, :done(Done { summary: totals, report: stored[0] }))
    },
  )
}

// While the store can't save, no other replay could finish either, so the worker waits for it.
fn save_failure(key: RunKey, failure: Failure) {
  loop {
    database.change(rules.no_caller(), (state, tx) => {
      tx.allow_when_full()
      set_outcome(edit state, key, :failed(failure))
    }) catch _ {
      if tasks.sleep(5s) is :canceled { return }
      continue
    }

    return
  }
}

// Does nothing if the run has been deleted meanwhile, or an attempt that seemed to fail was saved.
fn set_outcome(edit state: State, key: RunKey, outcome: Outcome) {
  run = access.pending_run(state, key) else return
  state.runs.put(key, Private(key.0, Run { ..run, outcome }))
}
