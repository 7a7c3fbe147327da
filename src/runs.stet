// The routes for the runs of a trace.
import json { Json }
import server/http { Accepted, Reply, Request, Response, SignedIn }
import server/private_rows { Private }
import server/verbs { Verbs }
import ./access
import ./pace { Settings }
import ./paging { Page, Wanted }
import ./replays
import ./state { database, Failure, Run }
import ./summary { Summary }

pub fn add_routes(edit router: http.Router<Text>) {
  router.write("POST /teams/:team/traces/:trace/runs", create)
  router.read("GET /teams/:team/traces/:trace/runs", list)
  router.read("GET /teams/:team/traces/:trace/runs/:id", show)
}

type Progress = pending | done | failed

data RunView is Json {
  id: Text,
  created_at: Moment,
  settings: Settings,
  status: Progress = :pending,
  summary: Summary? = none,
  failure: Failure? = none,
}

fn view(id: Str, run: Run) -> RunView {
  pending = RunView { id, created_at: run.created_at, settings: run.settings }
  match run.outcome {
    none => pending
    some(:done(done)) => RunView { ..pending, status: :done, summary: done.summary }
    some(:failed(failure)) => RunView { ..pending, status: :failed, failure }
  }
}

fn create(
  caller: SignedIn<Text>,
  request: Request,
  team: Str,
  trace: Str,
  settings: Settings,
) -> Response {
  database.write(request, caller, (state, tx) => {
    _ = access.writer_for(state, tx, team).read(state.traces.get((team, trace)))
    id = tx.new_id()
    run = Run { settings, created_at: tx.now }
    state.runs.insert((team, trace, id), Private(team, run))
    replays.add(edit tx, team, trace, id)
    Accepted(view(id, run)).respond()
  })
}

fn list(
  caller: SignedIn<Text>,
  request: Request,
  team: Str,
  trace: Str,
  wanted: Wanted,
) -> Page<RunView> {
  database.read(request, state => {
    viewer = access.viewer_for(state, caller, team)
    _ = viewer.read(state.traces.get((team, trace)))
    rows = state.runs.all().under((team, trace))
    page =
      rows.page(wanted.from, wanted.limit, ((_, _, id), stored) => view(id, viewer.read(stored)))
    Page { items: page.items, next: page.next }
  })
}

fn show(caller: SignedIn<Text>, team: Str, trace: Str, id: Str) -> RunView {
  state = database.state()
  view(id, access.viewer_for(state, caller, team).read(state.runs.get((team, trace, id))))
}
