// Replays pending runs in the background. Each has a job, which is saved with the run, so it
// outlasts a restart. The job belongs to the run's team, and teams take turns.
import cores
import error
import json { Json }
import logging
import tasks
import server/jobs
import server/private_rows { Private }
import server/rules
import server/saved_state { Tx }
import server/store
import ./access
import ./files
import ./memory
import ./pace { Settings }
import ./playout
import ./report
import ./state { database, Done, Failure, Outcome, Run, RunKey, State }
import ./summary { Summary }
import ./trace { Trace }

data Replay { team: Text, trace: Text, run: Text }
Replay is Json { is_saved = true }

fn Replay.key(self) -> RunKey { (@team, @trace, @run) }

data Replays {}

Replays is jobs.Queue {
  name = "replays"
  Value = Replay
}

// Call this in the change that adds the run.
pub fn add(edit tx: Tx, team: Str, trace: Str, id: Str) {
  Replays {}.add(edit tx, team, Replay { team, trace, run: id })
}

// Whether a team has at most two jobs for each of its runs, so that its quota bounds the queue too.
pub fn is_queue_short(state: State, tx: Tx, team: Str) -> Bool {
  Replays {}.count_for(tx, team) <= 2 * state.runs.count_under(team)
}

// Call this in a change that has removed runs. The queue can only remove all of a team's jobs, so
// this waits until most of them are of no use, which spreads the cost over the deletions.
pub fn drop_deleted(state: State, edit tx: Tx, team: Str) {
  if is_queue_short(state, tx, team) { return }
  Replays {}.remove_for(edit tx, team)
  for key in state.runs.all().under(team).keys().sorted_by(key => key.2) {
    if access.pending_run(state, key) is not none { add(edit tx, team, key.1, key.2) }
  }
}

// The queue's waits double from a second, so these take about nine minutes.
const max_retries = 9

// Goes on until the server stops.
pub fn run() {
  options = jobs.Options {
    max_concurrent: 2,
    max_concurrent_per_owner: 2,
    give_up: :not_ever,  // That would leave the run pending for good.
    try_timeout: 10m,
    limits: tasks.Limits { cpu: :total(2m) },
  }

  Replays {}.run(database, :exact, attempt, save_failure, options)
}

// Returns why the run has failed, or none if it hasn't, and fails to have the queue try again.
// After a shutdown the queue ignores the answer, and the next start tries again.
fn attempt(job: jobs.Job<Replay>) -> Failure? {
  // Brief trouble doesn't fail a run, unless it's a lack of space.
  claim if succeeds and result == some(:server_error) { job.earlier_tries >= 9 }

  limits = tasks.Limits { cpu: :total(1m), memory: 1 << 30 }  // The largest replay needs far less.
  tasks.isolated(limits, () => replay(job.value.key())) catch e {
    logging.warn("replay stopped", [("run", "{job.value.run}"), ("reason", "{e}")])
    is_out_of_space =
      e is error.Error(cause) and (cause.status == 507 or cause.client_code() == "over_quota")
    if is_out_of_space { return :out_of_space }
    if job.earlier_tries >= max_retries { return :server_error }
    fail error.unavailable("the replay will be tried again")
  }

  none
}

fn replay(key: RunKey) {
  work = store.read_state(database.state(), state => access.pending_replay(state, key))
  (trace, settings) = work else return
  memory.with_room(memory_to_replay(trace), () => {
    (totals, timeline) = cores.compute(() => summary_and_timeline(trace, settings))
      else fail error.unavailable("the replay was canceled")

    files.save(rules.no_caller(), key.0, timeline, (state, _, file) => {
      set_outcome(edit state, key, :done(Done { summary: totals, report: file }))
    })
  })
}

// A frame and its row of the timeline take up to about 200 bytes. The longest that a replay can be
// is to wait for the last arrival, and then play the whole call with its pauses.
fn memory_to_replay(trace: Trace) -> Size {
  waiting = trace.packets[trace.packets.size - 1].arrival_ms.units / trace.frame_ms.units
  200 * (waiting + trace.span + trace.pauses.values().sum())
}

fn summary_and_timeline(trace: Trace, settings: Settings) -> (Summary, Text) {
  // So the rule on saved summaries never fails a run whose replay was of its own trace and
  // settings.
  claim result.0.fits(trace.packets.size, settings)

  frames = playout.replay(trace, settings)
  (summary.summarize(frames), report.timeline_csv(frames))
}

fn save_failure(edit state: State, edit _tx: Tx, job: Replay, failure: Failure?) {
  if failure is some(reason) { set_outcome(edit state, job.key(), :failed(reason)) }
}

// Does nothing if the run has been deleted meanwhile, or an attempt that seemed to fail was saved.
fn set_outcome(edit state: State, key: RunKey, outcome: Outcome) {
  pending = access.pending_run(state, key) else return
  if not state.traces.has((key.0, key.1)) { panic("a run's trace exists") }
  state.runs.put(key, Private(key.0, Run { ..pending, outcome }))
}
