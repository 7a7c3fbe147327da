// Deleting runs, traces, teams and accounts, along with what belongs to them. A file is deleted
// with the row that holds it.
import server/http { Request, Response, SignedIn }
import server/jobs
import server/members
import server/saved_state { Tx }
import server/verbs { Verbs }
import ./access
import ./state { database, State }

pub fn add_routes(edit router: http.Router<Text>) {
  router.write("DELETE /teams/:team/traces/:trace/runs/:id", delete_run)

  // Deleting a full quota of runs takes about half of the time that a change usually gets.
  router.with(http.Options { cpu: 10s, time_limit: 1m }, group => {
    group.write("DELETE /teams/:team/traces/:trace", delete_trace)
    group.write("DELETE /teams/:team", delete_team)
  })

  router.background(() => jobs.when_due(database, State.discard_times, State.free_packets))
  database.background(edit router, operator => {
    members.clean_up_removed(operator, database, leave_one_team)
  })
}

fn delete_run(
  caller: SignedIn<Text>,
  request: Request,
  team: Str,
  trace: Str,
  id: Str,
) -> Response {
  database.write(request, caller, (state, tx) => {
    _ = access.writer_for(state, tx, team).read(state.runs.get((team, trace, id)))
    state.runs.remove((team, trace, id))
    http.empty(204)
  })
}

fn delete_trace(caller: SignedIn<Text>, request: Request, team: Str, trace: Str) -> Response {
  database.write(request, caller, (state, tx) => {
    _ = access.writer_for(state, tx, team).read(state.traces.get((team, trace)))
    state.remove_trace(team, trace, tx.now)
    http.empty(204)
  })
}

fn delete_team(caller: SignedIn<Text>, request: Request, team: Str) -> Response {
  database.write(request, caller, (state, tx) => {
    access.writer_for(state, tx, team).require_owner()
    remove_team(edit state, edit tx, team)
    http.empty(204)
  })
}

fn remove_team(edit state: State, edit tx: Tx, team: Str) {
  for (_, member) in state.seats.all().under(team).keys() { tx.withhold_stored_responses(member) }
  state.remove_team(team, tx.now)
}

// Takes a deleted account out of one team, or returns false if it's in none. The others keep the
// team's work, so a team is only deleted with its last member.
fn leave_one_team(edit state: State, edit tx: Tx, member: Str) -> Bool {
  require member == tx.user_id  // The rules judge this change as the account's own.

  seat = state.seats.all_with_key(it => it.member, member).limit(1).keys().first() else return false
  was_owner = state.seats.get(seat) == :owner
  state.seats.remove(seat)
  if not was_owner { return true }

  // Ids are in order of time, so this is the member with the oldest account.
  if state.seats.all().under(seat.0).limit(1).keys().first() is some(successor) {
    state.seats.put(successor, :owner)
  } else {
    remove_team(edit state, edit tx, seat.0)
  }

  true
}
