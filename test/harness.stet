// What the scripts share. Each starts in an empty folder, with the built program's path in PROGRAM
// and its address in URL.
import exec
import io
import json { Json }
import settings
import tasks
import unix
import web

data Joined is Json { token: Text }
pub data Made is Json { id: Text }

pub fn verify(holds: Bool, what: Literal) {
  if not holds { panic("it isn't true that {what}") }
}

pub fn wait_until<E>(what: Literal, time_limit: Duration, holds: fn() -> Bool fails E) {
  deadline = Clock.monotonic() + time_limit
  while not holds() {
    verify(Clock.monotonic() < deadline, what)
    _ = tasks.sleep(100ms)
  }
}

// Starts the server, and waits until it says that it's ready.
pub fn start(variables: List<exec.EnvVar> = []) -> exec.Child {
  program = settings.program("PROGRAM") else panic("PROGRAM isn't set")
  options = exec.Start {
    output: :pipe,
    error: :inherit,
    settings: variables,
    overrides: exec.any_environment(),
  }

  :started(server) = exec.start(program, options) else panic("the server didn't start")
  if Exec.stream(server, :output)?.next() is none { panic("the server didn't start") }
  server
}

pub fn stop(server: exec.Child) {
  // On Windows, :term is a kill.
  stopped = exec.stop(server, :term, 10s)
  verify(stopped is :exited(0) or Process.system() is :windows, "the server stops cleanly")
}

// Stops the server, and returns a number of bytes that its memory never went over.
pub fn stop_and_measure(server: exec.Child) -> Int {
  _ = Exec.signal(server, :term, false)
  _ = Exec.wait_without_reaping(server)
  :ok(_, _, peak) = Exec.resource_usage(server) else panic("the server's usage isn't known")
  verify(
    Exec.wait(server) is :exited(0) or Process.system() is :windows,
    "the server stops cleanly",
  )

  // Linux only reports a child's peak if it's higher than its parent's.
  :ok(_, _, own_peak) = Process.resource_usage() else panic("this script's usage isn't known")
  peak else own_peak
}

pub fn sign_up() -> web.Client { signed_in("/join", "ann") }
pub fn log_in(name: Str = "ann") -> web.Client { signed_in("/login", name) }

fn signed_in(route: Url, name: Str) -> web.Client {
  url = settings.url("URL") else panic("URL isn't set")
  var api = web.Client { site: web.site(url) }
  login = json.object().put("name", name).put("password", "{name} password").finish()
  token = api.post_json<Joined>(route, login).token
  api.auth = web.bearer_from_secret(copy token, url)
  api
}

pub fn new_team(api: web.Client) -> Text { api.post_json<Made>("/teams", `{"name":"Voice"}`).id }

// The folder also has the library's own entries, whose names begin with a dash.
pub fn count_files() -> Int {
  io.list_names("data/blobs").count(name => not name.starts_with("-"))
    + io.list_names("data/blobs/-unfinished").size
}

pub data Listed is Json { items: List<Made> }

pub fn first_id(api: web.Client, list: Url) -> Text { api.get_json<Listed>(list).items[0].id }

pub fn text_at(api: web.Client, path: Url) -> Text { api.get(path).body.utf8_lossy() }

// Returns the comparison's rows, once two runs are done.
pub fn wait_for_both(api: web.Client, comparison: Url) -> List<Text> {
  for _ in 0..600 {
    rows = text_at(api, comparison).lines()[1..].map(line => copy line)
    if rows.size == 2 { return rows }
    _ = tasks.sleep(100ms)
  }

  panic("the run took over a minute")
}

// Makes the server's data folder from an embedded copy of one.
pub fn restore(old_data: [(Str, [u8])]) {
  io.make_folders("data/blobs")
  for (name, contents) in old_data {
    path: Path = if name.strip_prefix("blobs/") is some(blob) {
      "data/blobs/{blob}"
    } else {
      "data/{name}"
    }

    io.save(path, contents)
  }
}
