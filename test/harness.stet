// What the scripts share. Each starts in an empty folder, with the built program's path in PROGRAM
// and its address in URL.
import exec
import io
import json { Json }
import settings
import tasks
import unix
import web

data Joined is Json { token: Text }
data Made is Json { id: Text }
data Listed is Json { items: List<Made> }

pub type Speed = Decimal(4)

pub data Totals {
  played: Int,
  late: Int,
  duplicates: Int,
  overflow: Int,
  frames: Int,
  silence_frames: Int,
  sped_up_frames: Int,
  peak_rate: Speed,
}

pub data Run is Json { status: Text, summary: Totals? }

pub fn verify(holds: Bool, what: Literal) {
  if not holds { panic("it isn't true that {what}") }
}

pub fn becomes_true<E>(time_limit: Duration, holds: fn() -> Bool fails E) -> Bool {
  deadline = Clock.monotonic() + time_limit
  while not holds() {
    if Clock.monotonic() >= deadline { return false }
    _ = tasks.sleep(100ms)
  }

  true
}

pub fn wait_until<E>(what: Literal, time_limit: Duration, holds: fn() -> Bool fails E) {
  verify(becomes_true(time_limit, holds), what)
}

// Starts the server, and waits until it says that it's ready.
pub fn start(variables: List<exec.EnvVar> = []) -> exec.Child {
  program = settings.program("PROGRAM") else panic("PROGRAM isn't set")
  options = exec.Start {
    output: :pipe,
    error: :inherit,
    settings: variables,
    overrides: exec.any_environment(),
  }

  :started(server) = exec.start(program, options) else panic("the server didn't start")
  if Exec.stream(server, :output)?.next() is none { panic("the server didn't start") }
  server
}

pub fn stop(server: exec.Child) {
  // On Windows, :term is a kill.
  stopped = exec.stop(server, :term, 10s)
  verify(stopped is :exited(0) or Process.system() is :windows, "the server stops cleanly")
}

// Stops the server, and returns a number of bytes that its memory never went over.
pub fn stop_and_measure(server: exec.Child) -> Int {
  _ = Exec.signal(server, :term, false)
  _ = Exec.wait_without_reaping(server)
  :ok(_, _, peak) = Exec.resource_usage(server) else panic("the server's usage isn't known")
  verify(
    Exec.wait(server) is :exited(0) or Process.system() is :windows,
    "the server stops cleanly",
  )

  // Linux only reports a child's peak if it's higher than its parent's.
  :ok(_, _, own_peak) = Process.resource_usage() else panic("this script's usage isn't known")
  peak else own_peak
}

pub fn sign_up() -> web.Client { signed_in("/join", "ann") }
pub fn log_in(name: Str) -> web.Client { signed_in("/login", name) }

fn signed_in(route: Url, name: Str) -> web.Client {
  url = settings.url("URL") else panic("URL isn't set")
  var api = web.Client { site: web.site(url) }
  login = json.object().put("name", name).put("password", "{name} password").finish()
  token = api.post_json<Joined>(route, login).token
  api.auth = web.bearer_from_secret(copy token, url)
  api
}

// These three return the path of what they've made.
pub fn new_team(api: web.Client) -> Url {
  "/teams/{api.post_json<Made>("/teams", `{"name":"Voice"}`).id}"
}

pub fn new_trace(
  api: web.Client,
  team: Url,
  name: Str,
  file: Str,
  wraps: Str? = none,
  clock_rate: Str? = none,
) -> Url {
  named: Url = "{team}/traces?name={name}"
  path = named.add_query_param("wraps", wraps).add_query_param("clock_rate", clock_rate)
  trace_in(team, api.post(path, :bytes("text/csv", file)))
}

pub fn new_run(api: web.Client, trace: Url, run_settings: json.Whole) -> Url {
  "{trace}/runs/{api.post_json<Made>("{trace}/runs", run_settings).id}"
}

// Returns the answer to an upload, whatever its status.
pub fn send_trace(api: web.Client, team: Url, name: Str, file: Str) -> web.Response {
  upload = web.Request { method: "POST", body: :bytes("text/csv", file) }
  :response(reply) =
    api.send("{team}/traces?name={name}", upload) else panic("an upload wasn't answered")
  reply
}

pub fn trace_in(team: Url, reply: web.Response) -> Url {
  "{team}/traces/{json.decode<Made>(reply.body).id}"
}

pub fn delete(api: web.Client, path: Url) {
  _ = api.request(path, web.Request { method: "DELETE" })
}

pub fn paths_in(api: web.Client, list: Url) -> List<Url> {
  api.get_json<Listed>(list).items.map<Url>(item => "{list}/{item.id}")
}

pub fn id_of(path: Str) -> Str { path.cut_last('/').1 else panic("a path has a slash") }

pub fn text_at(api: web.Client, path: Url) -> Text { api.get(path).body.utf8_lossy() }

// Returns the run once it has an outcome, or else as it is when the time is up.
pub fn wait_for_run(api: web.Client, run: Url, time_limit: Duration) -> Run {
  _ = becomes_true(time_limit, () => api.get_json<Run>(run).status != "pending")
  api.get_json<Run>(run)
}

pub fn totals_of(api: web.Client, run: Url, time_limit: Duration = 1m) -> Totals {
  wait_for_run(api, run, time_limit).summary else panic("a run failed, or took too long")
}

// Returns the rows of a trace's comparison, once all of its runs are done.
pub fn comparison_of(api: web.Client, trace: Url) -> List<Text> {
  for run in paths_in(api, "{trace}/runs") { _ = totals_of(api, run) }
  text_at(api, "{trace}/comparison.csv").lines()[1..].map(line => copy line)
}

// Settings with room for the whole of any call.
pub const roomy = `{"target_depth":1,"capacity":500000,"max_rate":1}`

// Uploads a call with the longest replay, which waits 500,000 frames for its packets, plays as
// many, and has up to as many of silence. Its timestamps go up by `rise` until they reach their
// limit, and a frame is 160 ticks.
pub fn new_longest_trace(api: web.Client, team: Url, rise: Int) -> Url {
  var file = "sequence,timestamp,arrival_ms\n0,0,0\n"
  for n in 1..500_000 {
    file.add("{n},{min(n - 1, 80_000_000 / rise) * rise},10000000\n")
  }

  new_trace(api, team, "longest", file, clock_rate: "8000")
}

// The folder also has the library's own entries, whose names begin with a dash.
pub fn count_files() -> Int {
  io.list_names("data/blobs").count(name => not name.starts_with("-"))
    + io.list_names("data/blobs/-unfinished").size
}

// Runs `check` on a server that was started on an embedded copy of an older one's data. It's given
// Ann's client, and her team. A scene couldn't do this, since nobody could sign in to one with a
// real password's hash.
pub fn with_old_data<E>(old_data: [(Str, [u8])], check: fn(web.Client, Url) fails E) {
  restore(old_data)
  server = start()
  api = log_in("ann")
  check(api, paths_in(api, "/teams")[0])
  stop(server)
}

fn restore(old_data: [(Str, [u8])]) {
  io.make_folders("data/blobs")
  for (name, contents) in old_data {
    path: Path = if name.strip_prefix("blobs/") is some(blob) {
      "data/blobs/{blob}"
    } else {
      "data/{name}"
    }

    io.save(path, contents)
  }
}
