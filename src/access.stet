// Who may do what. Handlers look inside rows only through these functions.
//
// Every member of a team may do anything with its traces and runs. Only its owner may change who is
// in it. To anyone else, the team doesn't exist.
import error
import server/http { SignedIn }
import server/private_rows { Private, Reader }
import server/saved_state { Tx }
import server/store
import ./pace { Settings }
import ./state { Role, Run, RunKey, State }
import ./trace { Trace }

// A caller who has been found to be in a team.
pub check Viewer { reader: Reader, id: Text, pub readonly role: Role }

pub fn viewer_for(state: State, caller: SignedIn<Text>, team: Str) -> Viewer {
  claim succeeds == state.has_seat(team, caller.id)
  claim if succeeds { result.reader.owner == team }

  role = error.found(state.role_of(team, caller.id))
  Viewer { reader: private_rows.read_as(team), id: caller.id, role }
}

// The same inside a change, for the user that it's made for, whom the rules judge it by.
pub fn writer_for(state: State, tx: Tx, team: Str) -> Viewer {
  claim succeeds == state.has_seat(team, tx.user_id)
  claim if succeeds { result.reader.owner == team }

  role = error.found(state.role_of(team, tx.user_id))
  Viewer { reader: private_rows.read_as(team), id: tx.user_id, role }
}

// Fails with 404 if there's no such row, or it's another team's.
pub fn Viewer.read<T: Copy + Owned>(self, stored: Private<T>?) -> T {
  claim if succeeds { stored is some(row) and row.owner == @reader.owner }

  error.found(error.found(stored).read(@reader))
}

pub fn Viewer.seats(self, state: State) -> store.Iter<(Text, Text), Role, store.InMemory> {
  state.seats_in(@reader)
}

pub fn Viewer.has_teammate(self, state: State, member: Str) -> Bool {
  state.has_seat_in(@reader, member)
}

pub fn Viewer.require_owner(self) {
  if @role is not :owner { fail error.forbidden("only the team's owner may do that") }
}

pub fn Viewer.require_may_remove(self, member: Str) {
  if member != @id { return @require_owner() }
  if @role is :owner {
    fail error.conflict("an owner can't leave their team", code: "is_owner")
  }
}

// These two are for replays, which have no caller, so package.stet keeps the routes from using
// them. Both return none if the run has finished or been deleted.
pub fn pending_run(state: State, key: RunKey) -> Run? {
  claim if result is some(run) { run.outcome is none }

  run = try state.runs.get(key)?.read(private_rows.read_as(key.0))
  if run.outcome is none { run } else { none }
}

pub fn pending_replay(state: State, key: RunKey) -> (Trace, Settings)? {
  run = try pending_run(state, key)
  trace = state.packets_of(key.0, key.1)?.read(private_rows.read_as(key.0))
    else panic("a run's trace exists")
  (trace, run.settings)
}
