// The stored data, and the rules that every change to it has to pass.
import server/private_rows { Private }
import server/saved_state { Tx }
import server/store

pub type Name = Text
  where not it.is_blank() and it.size <= 200, "must be 1 to 200 bytes, and not blank"

pub data Team { name: Name }

// Each `Private` row belongs to a team, and only access.stet can look inside it.
pub type State { pub teams: store.Table<Text, Private<Team>> = store.Table() }
pub State is store.Tables

pub const database = saved_state.Database<State>.new()

pub State is saved_state.Stored {
  keeps_members = true

  fn rules(before: State, after: State, edit tx: Tx) {
    // A new table won't compile until it's listed here.
    State { teams } = after

    is_filed_right = teams.all_changes(before.teams, (team, _, row) => is_owned_by(row, team))
    tx.guard_rule("a row belongs to the team in its key", is_filed_right)
  }
}

// A row that has been removed passes too.
fn is_owned_by<T>(row: Private<T>?, team: Str) -> Bool {
  if row is some(stored) { stored.owner == team } else { true }
}
