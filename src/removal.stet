// Deleting runs, traces, teams and accounts, along with what belongs to them. A file is deleted
// with the row that holds it.
import server/http { Request, Response, SignedIn }
import server/jobs
import server/members
import server/verbs { Verbs }
import ./access
import ./replays
import ./state { database, State }

pub fn add_routes(edit router: http.Router<Text>) {
  // Deleting a full quota of runs, or of their jobs, takes much of the time that a change usually
  // gets.
  router.with(http.Options { cpu: 10s, time_limit: 1m }, group => {
    group.write("DELETE /teams/:team/traces/:trace/runs/:id", delete_run)
    group.write("DELETE /teams/:team/traces/:trace", delete_trace)
    group.write("DELETE /teams/:team", delete_team)
  })

  router.background(() => jobs.when_due(database, State.times_to_free, State.free_packets))
  database.background(edit router, operator => {
    members.clean_up_removed(operator, database, State.leave_one_team)
  })
}

fn delete_run(
  caller: SignedIn<Text>,
  request: Request,
  team: Str,
  trace: Str,
  id: Str,
) -> Response {
  database.write(request, caller, (state, tx) => {
    _ = access.writer_for(state, tx, team).read(state.runs.get((team, trace, id)))
    state.runs.remove((team, trace, id))
    replays.drop_deleted(state, edit tx, team)
    http.empty(204)
  })
}

fn delete_trace(caller: SignedIn<Text>, request: Request, team: Str, trace: Str) -> Response {
  database.write(request, caller, (state, tx) => {
    _ = access.writer_for(state, tx, team).read(state.traces.get((team, trace)))
    state.remove_trace(team, trace, tx.now)
    replays.drop_deleted(state, edit tx, team)
    http.empty(204)
  })
}

fn delete_team(caller: SignedIn<Text>, request: Request, team: Str) -> Response {
  database.write(request, caller, (state, tx) => {
    access.writer_for(state, tx, team).require_owner()
    state.remove_team(edit tx, team)
    http.empty(204)
  })
}
