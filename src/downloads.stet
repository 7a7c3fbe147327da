// The routes that send runs as CSV.
import csv
import error
import format
import server/attachments
import server/http { Request, Response, SignedIn }
import server/sheets
import server/verbs { Verbs }
import ./access
import ./pace { Settings }
import ./state { database, Done }
import ./summary { Summary }

pub fn add_routes(edit router: http.Router<Text>) {
  router.read("GET /teams/:team/traces/:trace/comparison.csv", compare)
  router.stream("GET /teams/:team/traces/:trace/runs/:id/timeline.csv", send_timeline)
}

// Puts a trace's runs side by side, with a row for each one that's done.
fn compare(caller: SignedIn<Text>, request: Request, team: Str, trace: Str) -> Response {
  database.read(request, state => {
    viewer = access.viewer_for(state, caller, team)
    _ = viewer.read(state.traces.get((team, trace)))

    var sheet = csv.Writer.for_programs(',')
    sheet.write_header<ComparedRun>()
    for row in state.runs.all().under((team, trace)) {
      run = viewer.read(row.value())
      some(:done(done)) = run.outcome else continue
      sheet.write_record(ComparedRun {
        run: row.key().2,
        settings: format.Flat(run.settings),
        summary: format.Flat(done.summary),
      }) catch _ {
        panic("each field fits in a cell")
      }
    }

    sheets.download("comparison.csv", sheet)
  })
}

data ComparedRun is csv.Csv {
  run: Text,
  settings: format.Flat<Settings>,
  summary: format.Flat<Summary>,
}

fn send_timeline(
  caller: SignedIn<Text>,
  edit out: http.Stream,
  request: Request,
  team: Str,
  trace: Str,
  id: Str,
) {
  file = find_done(caller, team, trace, id).report
  attachments.send(
    request,
    database.upload_folder(),
    file,
    sheets.content_type,
    "timeline.csv",
    edit out,
  )
}

fn find_done(caller: SignedIn<Text>, team: Str, trace: Str, id: Str) -> Done {
  state = database.state()
  run = access.viewer_for(state, caller, team).read(state.runs.get((team, trace, id)))
  match run.outcome {
    some(:done(done)) => done
    some(:failed(_)) => fail error.conflict("the run failed", code: "run_failed")
    none => fail error.conflict("the run hasn't finished", code: "run_pending")
  }
}
