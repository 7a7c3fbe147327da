// The routes that send runs as CSV.
import csv
import error
import format
import server/exports
import server/http { Request, Response, SignedIn }
import server/sheets
import server/verbs { Verbs }
import ./access
import ./files
import ./pace { Settings }
import ./playout { Frame }
import ./report
import ./state { database, Done }
import ./summary { Summary }

pub fn add_routes(edit router: http.Router<Text>) {
  router.read("GET /teams/:team/traces/:trace/comparison.csv", compare)
  router.with(exports.long, group => {
    group.stream("GET /teams/:team/traces/:trace/runs/:id/timeline.csv", send_timeline)
  })
}

// No cell holds a user's text, so none can run as a formula in a spreadsheet.
fn new_sheet(header: Str) -> csv.Writer {
  var sheet = csv.Writer.for_programs(',')
  for name in header.words() { sheet.write_cell(name) }
  sheet.end_row()
  sheet
}

// Puts a trace's runs side by side, with a row for each one that's done.
fn compare(caller: SignedIn<Text>, request: Request, team: Str, trace: Str) -> Response {
  database.read(request, state => {
    viewer = access.viewer_for(state, caller, team)
    _ = viewer.read(state.traces.get((team, trace)))

    var sheet = csv.Writer.for_programs(',')
    sheet.write_header<ComparedRun>()
    for row in state.runs.all().under((team, trace)) {
      run = viewer.read(row.value())
      some(:done(done)) = run.outcome else continue
      sheet.write_record(ComparedRun {
        run: row.key().2,
        settings: format.Flat(run.settings),
        summary: format.Flat(done.summary),
      }) catch _ {
        panic("each field fits in a cell")
      }
    }

    sheets.download("comparison.csv", sheet)
  })
}

data ComparedRun is csv.Csv {
  run: Text,
  settings: format.Flat<Settings>,
  summary: format.Flat<Summary>,
}

fn send_timeline(caller: SignedIn<Text>, edit out: http.Stream, team: Str, trace: Str, id: Str) {
  done = find_done(caller, team, trace, id)
  exports.send_with(
    database.upload_folder().path,
    caller.id,
    exports.File {
      name: "timeline.csv",
      content_type: sheets.content_type,
      max_per_caller: 4,  // A chart that compares runs fetches their timelines together.
    },
    spool => {
      var sheet = new_sheet("frame time_ms rate depth output sequence late duplicates overflow")
      var number = 0
      report.each_batch(files.read(done.report), frames => {
        for frame in frames {
          write_frame(edit sheet, number, frame)
          number += 1
        }

        sheets.add(edit spool, edit sheet)
      })
    },
    () => access.is_member(database.state(), caller, team),
    edit out,
  )
}

fn find_done(caller: SignedIn<Text>, team: Str, trace: Str, id: Str) -> Done {
  state = database.state()
  run = access.viewer_for(state, caller, team).read(state.runs.get((team, trace, id)))
  match run.outcome {
    some(:done(done)) => done
    some(:failed(_)) => fail error.conflict("the run failed", code: "run_failed")
    none => fail error.conflict("the run hasn't finished", code: "run_pending")
  }
}

fn write_frame(edit sheet: csv.Writer, number: Int, frame: Frame) {
  sheet.write_row([
    "{number}",
    "{frame.time_ms}",
    "{frame.rate}",
    "{frame.depth}",
    "{frame.output}",
    if frame.sequence is some(sequence) { "{sequence}" } else { "" },
    "{frame.drops.late}",
    "{frame.drops.duplicates}",
    "{frame.drops.overflow}",
  ])
}
