// Starts the built server on before_pauses/, which is what the server saved before traces had
// pauses and runs had waits. It has one account, team and trace, and a run that's done.
import web
import ./harness {
  comparison_of, id_of, new_run, paths_in, send_trace, text_at, verify, with_old_data,
}

const old_data: [(Str, [u8])] = embed "before_pauses/"
const old_file = "sequence,arrival_ms\n0,0\n1,20\n1,21\n2,100\n3,100\n4,100\n5,100\n"
const old_settings = `{"target_depth":1,"capacity":3,"max_rate":1.5,"rate_step":0.25}`

const old_summary =
  `"summary":{"played":5,"late":0,"duplicates":1,"overflow":1,"underruns":1,"underrun_frames":3,`
    + `"concealed_frames":0,"sped_up_frames":3,"frames":8,"peak_rate":1.5000,"peak_depth":3,`
    + `"mean_depth":1.00,"silence_frames":0,`
    + `"mean_wait_ms":null,"p95_wait_ms":null,"peak_wait_ms":null}`

const old_timeline = "frame,time_ms,rate,depth,output,sequence,late,duplicates,overflow\r\n"
  + "0,0.000,1.0000,1,played,0,0,0,0\r\n"
  + "1,20.000,1.0000,1,played,1,0,0,0\r\n"
  + "2,40.000,1.0000,0,underrun,,0,1,0\r\n"
  + "3,60.000,1.0000,0,underrun,,0,0,0\r\n"
  + "4,80.000,1.0000,0,underrun,,0,0,0\r\n"
  + "5,100.000,1.2500,3,played,3,0,0,1\r\n"
  + "6,116.000,1.5000,2,played,4,0,0,0\r\n"
  + "7,129.333,1.2500,1,played,5,0,0,0\r\n"

fn verify_team(api: web.Client, team: Url) {
  trace = paths_in(api, "{team}/traces")[0]
  old_run = paths_in(api, "{trace}/runs")[0]

  shown = text_at(api, trace)
  verify(shown.contains(`"clock_rate":null,"pauses":0,`), "an old trace has no pauses")
  repeat = send_trace(api, team, "ann-call", old_file)
  verify(repeat.status == 200 and repeat.body.utf8() == shown, "its file is still a repeat")

  run = text_at(api, old_run)
  verify(run.contains(old_summary), "an old run keeps its figures, and has null waits")
  verify(text_at(api, "{old_run}/timeline.csv") == old_timeline, "its timeline is the same bytes")

  fresh_run = new_run(api, trace, old_settings)
  [old_row, fresh_row] = comparison_of(api, trace) else panic("there are two runs")
  figures = "1,3,1.5000,0.2500,false,5,0,1,1,1,3,0,3,8,1.5000,3,1.00,0"
  verify(old_row == "{id_of(old_run)},{figures},,,", "an old run's waits are empty cells")
  verify(fresh_row == "{id_of(fresh_run)},{figures},9.067,29.333,29.333", "a new run has waits")
}

fn main() { with_old_data(old_data, verify_team) }
