// The routes for a team's traces.
import error
import format
import json { Json }
import tasks
import url
import server/attachments
import server/http { Created, Reply, Request, Response, SignedIn }
import server/rules
import server/verbs { Verbs }
import ./access { Viewer }
import ./files
import ./memory
import ./reading/options { Options }
import ./paging { Page, Wanted }
import ./state { database, max_upload_time, Name, Staged, State, Upload }
import ./trace { ClockRate, Format, FrameLength, max_size, parse }

const max_file_bytes = 32 << 20

pub fn add_routes(edit router: http.Router<Text>) {
  router.with(
    http.Options { max_body: max_file_bytes, cpu: 10s, time_limit: max_upload_time },
    group => { group.write("POST /teams/:team/traces", upload) },
  )

  router.read("GET /teams/:team/traces", list)
  router.read("GET /teams/:team/traces/:trace", show)
  router.stream("GET /teams/:team/traces/:trace/packets.csv", download)
}

data TraceView {
  id: Text,
  name: Text,
  frame_ms: FrameLength,
  wraps: Bool,
  packets: Int,
  lost: Int,
  clock_rate: ClockRate?,
  pauses: Int,
  uploaded_at: Moment,
}

TraceView is Json { writes_null = true }

fn view(id: Str, row: Upload) -> TraceView {
  Upload { name, format, packets, lost, pauses, uploaded_at, .. } = row
  Format { frame_ms, wraps, clock_rate } = format
  TraceView { id, name, frame_ms, wraps, packets, lost, clock_rate, pauses, uploaded_at }
}

data NewTrace is http.Query { name: Name, options: format.Flat<Options> }

const option_names = format.names_of<NewTrace, http.InQuery>()

// The library ignores a query's other names, so a misspelled option would quietly give wrong
// figures.
fn refuse_unknown_options(request: Request) {
  for option in url.parse_query(request.target().cut('?').1 else "") {
    if option_names.has(option.name) { continue }
    fail error.with_field(
      error.bad_request("isn't a known option", code: "unknown_name"),
      option.name,
    )
  }
}

// The whole file is checked before it's stored, so that a mistake is reported at once, and no run
// can meet one.
fn upload(
  caller: SignedIn<Text>,
  request: Request,
  team: Str,
  query: http.Later<NewTrace>,
  body: http.Body,
) -> Response {
  refuse_unknown_options(request)
  new = query.read()
  _ = access.viewer_for(database.state(), caller, team)
  options = new.options.value

  // In a task of its own, running out of memory is only a reason to try again.
  staged = tasks.isolated(() => memory.with_room(memory_to_read(body.bytes), () => {
    parsed = request.compute(() => parse(body.bytes, options))
    database.change(caller, (state, tx) => {
      _ = access.writer_for(state, tx, team)
      state.stage_trace(team, tx.new_id(), parsed, tx.now)
    })
  })) catch tasks.StopReport(stop) {
    if stop.reason is :panic { fail error.other("reading a trace panicked") }
    fail error.unavailable("reading a trace was stopped: {stop.reason}")
  }

  finish_upload(caller, staged, new.name, options.format(), body.bytes) catch e {
    // If this fails too, the packets are freed when their time is up.
    database.change(rules.no_caller(), (state, tx) => {
      tx.allow_when_full()
      state.unstage_trace(staged, tx.now)
    }) catch _ {}

    fail e
  }
}

// Reading and saving a packet takes up to about 200 bytes, and its row has at least four.
fn memory_to_read(file: [u8]) -> Size { 200 * min(file.size / 4, max_size) }

fn finish_upload(
  caller: SignedIn<Text>,
  staged: Staged,
  name: Name,
  format: Format,
  contents: [u8],
) -> Response {
  Staged { key: (team, id), at, packets, lost, pauses } = staged
  files.save(caller, team, contents, (state, tx, file) => {
    viewer = access.writer_for(state, tx, team)
    row = Upload { name, format, packets, lost, pauses, uploaded_at: at, file }

    // Storing a file ignores idempotency keys, so this is what makes a retry safe.
    if find_same(state, viewer, team, row) is some(same) {
      state.unstage_trace(staged, tx.now)
      return http.json_of(200, same)
    }

    state.add_trace(staged, row)
    Created(view(id, row)).respond()
  })
}

fn find_same(state: State, viewer: Viewer, team: Str, new: Upload) -> TraceView? {
  for row in state.traces.all().under(team) {
    earlier = viewer.read(row.value())
    is_same = earlier.name == new.name
      and earlier.format == new.format
      and earlier.file.sha256 == new.file.sha256
    if is_same { return view(row.key().1, earlier) }
  }

  none
}

fn list(caller: SignedIn<Text>, request: Request, team: Str, wanted: Wanted) -> Page<TraceView> {
  database.read(request, state => {
    viewer = access.viewer_for(state, caller, team)
    rows = state.traces.all().under(team)
    page = rows.page(wanted.from, wanted.limit, ((_, id), stored) => view(id, viewer.read(stored)))
    Page { items: page.items, next: page.next }
  })
}

fn show(caller: SignedIn<Text>, team: Str, trace: Str) -> TraceView {
  view(trace, find(caller, team, trace))
}

fn download(
  caller: SignedIn<Text>,
  edit out: http.Stream,
  request: Request,
  team: Str,
  trace: Str,
) {
  file = find(caller, team, trace).file
  attachments.send(request, database.upload_folder(), file, "text/csv", "packets.csv", edit out)
}

fn find(caller: SignedIn<Text>, team: Str, id: Str) -> Upload {
  state = database.state()
  access.viewer_for(state, caller, team).read(state.traces.get((team, id)))
}
