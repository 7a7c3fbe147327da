// A service that replays packet arrival traces through a playout buffer.

import cores
import settings
import system
import server/account
import server/auth
import server/config
import server/http
import server/members
import server/private_rows
import server/saved_state
import server/saved_state_disk
import server/slots
import ./access
import ./accounts
import ./downloads
import ./join_code
import ./removal
import ./replays
import ./runs
import ./state { database }
import ./teams
import ./traces

// With the claims in access.stet, this means that a team's rows are only read for its members, for
// a pending run's replay, and by the rules. It trusts sign-in, and doesn't follow what has been
// read.
claim never uses private_rows.read_as except [
  access.viewer_for,
  access.writer_for,
  access.pending_run,
  access.pending_replay,
  state.State.rules,
]

// Every other way to a team's seats takes a Reader for it, or gives the caller's own.
claim never uses state.State.role_of except [access.viewer_for, access.writer_for]

// An account is only made for a request that has passed the check of the join code.
claim before members.sign_up_by_name(request, _) inside accounts.join {
  join_code.check(request) returned _
}

// These are the library's other ways to make one.
claim never uses account.sign_up_with_rules except [members.sign_up_by_name]
claim never uses members.add_account
claim never uses members.sign_up_with_identity
claim never uses members.sign_up_as_guest
claim never uses members.add_admin_from_env
claim never uses members.add_admin_from_env_with

fn add_routes(edit router: http.Router<Text>) {
  accounts.add_routes(edit router)
  teams.add_routes(edit router)
  traces.add_routes(edit router)
  runs.add_routes(edit router)
  downloads.add_routes(edit router)
  removal.add_routes(edit router)
  router.background(() => replays.run())
  router.health("/healthz", () => true)
}

fn sign_in(request: http.SignInRequest) -> auth.SignIn<Text> {
  members.identify_caller(request, database.members())
}

// HOSTS lists the names that the server answers to, DATA is the folder for its data, and JOIN_CODE
// closes sign-up to those who don't know it.
fn main() {
  system.private_file_modes()  // so that this machine's other users can't read what it saves
  host = settings.host("HOST") else "127.0.0.1"
  port = settings.port("PORT") else 8080
  code = join_code.from_settings()
  http_config = http.Config { max_body: 65_536 }

  // Check the settings first, since opening the data may upgrade it, and that can't be undone.
  http_config.validate(host)
  with slots.Slots = slots.SlotTable.new(),
      saved_state.Store = saved_state_disk.open(database),
      settings.Given = settings.give(code) {
    cores.each(config.core_count(port), _ => {
      http.serve(
        host,
        port,
        http_config,
        sign_in,
        http.coded_errors,
        add_routes,
        store: database.upkeep(),
      )
    })
  }
}
