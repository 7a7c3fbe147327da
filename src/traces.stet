// The routes for a team's traces.
import error
import format
import json { Json }
import url
import server/attachments
import server/http { Request, Response, SignedIn }
import server/verbs { Verbs }
import ./access
import ./paging { Page, Wanted }
import ./reading/options { Options }
import ./state { database, max_upload_time, Name, Upload }
import ./trace { ClockRate, Format, FrameLength }
import ./uploads

const max_file_bytes = 32 << 20

pub fn add_routes(edit router: http.Router<Text>) {
  router.with(
    http.Options { max_body: max_file_bytes, cpu: 10s, time_limit: max_upload_time },
    group => { group.write("POST /teams/:team/traces", upload) },
  )

  router.read("GET /teams/:team/traces", list)
  router.read("GET /teams/:team/traces/:trace", show)
  router.stream("GET /teams/:team/traces/:trace/packets.csv", download)
}

data TraceView {
  id: Text,
  name: Text,
  frame_ms: FrameLength,
  wraps: Bool,
  packets: Int,
  lost: Int,
  clock_rate: ClockRate?,
  pauses: Int,
  uploaded_at: Moment,
}

TraceView is Json { writes_null = true }

fn view(id: Str, row: Upload) -> TraceView {
  Upload { name, format, packets, lost, pauses, uploaded_at, .. } = row
  Format { frame_ms, wraps, clock_rate } = format
  TraceView { id, name, frame_ms, wraps, packets, lost, clock_rate, pauses, uploaded_at }
}

data NewTrace is http.Query { name: Name, options: format.Flat<Options> }

const option_names = format.names_of<NewTrace, http.InQuery>()

// The library ignores a query's other names, so a misspelled option would quietly give wrong
// figures.
fn refuse_unknown_options(request: Request) {
  for option in url.parse_query(request.target().cut('?').1 else "") {
    if option_names.has(option.name) { continue }
    fail error.with_field(
      error.bad_request("isn't a known option", code: "unknown_name"),
      option.name,
    )
  }
}

fn upload(
  caller: SignedIn<Text>,
  request: Request,
  team: Str,
  query: http.Later<NewTrace>,
  body: http.Body,
) -> Response {
  refuse_unknown_options(request)
  NewTrace { name, options } = query.read()

  // Each change checks this again, but an outsider's file shouldn't even be read.
  _ = access.viewer_for(database.state(), caller, team)
  stored = uploads.store(caller, request, team, name, options.value, body.bytes)
  http.json_of(if stored.is_repeat { 200 } else { 201 }, view(stored.id, stored.row))
}

fn list(caller: SignedIn<Text>, request: Request, team: Str, wanted: Wanted) -> Page<TraceView> {
  database.read(request, state => {
    viewer = access.viewer_for(state, caller, team)
    rows = state.traces.all().under(team)
    page = rows.page(wanted.from, wanted.limit, ((_, id), stored) => view(id, viewer.read(stored)))
    Page { items: page.items, next: page.next }
  })
}

fn show(caller: SignedIn<Text>, team: Str, trace: Str) -> TraceView {
  view(trace, find(caller, team, trace))
}

fn download(
  caller: SignedIn<Text>,
  edit out: http.Stream,
  request: Request,
  team: Str,
  trace: Str,
) {
  file = find(caller, team, trace).file
  attachments.send(request, database.upload_folder(), file, "text/csv", "packets.csv", edit out)
}

fn find(caller: SignedIn<Text>, team: Str, id: Str) -> Upload {
  state = database.state()
  access.viewer_for(state, caller, team).read(state.traces.get((team, id)))
}
