// Deletes a team that has also filled its GiB of files, with as many packets as fit in that. It
// writes over 2 GB, so the gate doesn't run it. README.md says how to.
import /test/full_team

fn main() { full_team.delete_full_team(268_000) }
