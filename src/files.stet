// Storing a team's files. package.stet keeps other modules from doing that themselves.
import error
import tasks
import server/attachments
import server/saved_state
import ./state { database, State }

// Stores a file, and makes the change that puts it in a row. If no row gets it, it's deleted.
//
// But if the task is stopped before that change has ended, the file stays until a restart, and when
// memory is short, it's the large tasks that are stopped. So this has a task of its own, which only
// borrows the contents, and `change` has to be small too.
pub inline fn save<T: Copy + Owned>(
  by: any saved_state.Author,
  team: Str,
  contents: [u8],
  change: saved_state.EditWith<State, attachments.File, T>,
) -> T {
  folder = database.upload_folder()
  tasks.isolated(() => {
    attachments.create_many(by, team, folder, [contents], database, (state, tx, saved) => {
      change(edit state, edit tx, saved[0])
    })
  }) catch tasks.StopReport(stop) {
    fail error.outcome_unknown("saving a file was stopped: {stop.reason}", :unknown, :app)
  }
}
