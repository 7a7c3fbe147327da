// Has uploads and replays take turns, so that together they don't run the server out of memory.
//
// Large tasks are stopped once three quarters of the memory limit is in use. The library lets
// requests' bodies have a quarter, and the work here gets a third, which leaves a sixth for the
// store.
import error
import runtime
import server/slots

const max_wait = 30s

// Runs `work` once there's room for about that many bytes, or alone if they're over the whole
// share. Fails with 503 if the wait is too long.
pub fn with_room<T>(bytes: Size, work: fn() -> T fails error.Error) -> T {
  limit = runtime.read(:memory_limit) else return work()
  slots.run_when_free_by_size("memory", bytes, limit / 3, max_wait, work)
    else fail error.unavailable("other work is using the memory")
}
