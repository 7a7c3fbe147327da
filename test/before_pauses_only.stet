// Starts the built server on before_pauses_only/, which is what the server saved before runs had
// `pauses_only`. Its trace has a pause and two runs with the same settings. The first is done, and
// the second is pending.
import web
import ./harness { comparison_of, id_of, paths_in, text_at, verify, with_old_data }

const old_data: [(Str, [u8])] = embed "before_pauses_only/"

const settings = `"settings":{"target_depth":1,"capacity":10,"max_rate":1.2500,"rate_step":0.2500,`
  + `"pauses_only":false}`

const old_summary =
  `"summary":{"played":5,"late":0,"duplicates":0,"overflow":0,"underruns":0,"underrun_frames":0,`
    + `"concealed_frames":0,"sped_up_frames":4,"frames":7,"peak_rate":1.2500,"peak_depth":5,`
    + `"mean_depth":3.00,"silence_frames":2,`
    + `"mean_wait_ms":51.200,"p95_wait_ms":96.000,"peak_wait_ms":96.000}`

const old_timeline = "frame,time_ms,rate,depth,output,sequence,late,duplicates,overflow,wait_ms\r\n"
  + "0,0.000,1.2500,5,played,0,0,0,0,0.000\r\n"
  + "1,16.000,1.2500,4,played,1,0,0,0,16.000\r\n"
  + "2,32.000,1.2500,3,silence,,0,0,0,\r\n"
  + "3,48.000,1.2500,3,silence,,0,0,0,\r\n"
  + "4,64.000,1.2500,3,played,2,0,0,0,64.000\r\n"
  + "5,80.000,1.2500,2,played,3,0,0,0,80.000\r\n"
  + "6,96.000,1.0000,1,played,4,0,0,0,96.000\r\n"

fn verify_team(api: web.Client, team: Url) {
  trace = paths_in(api, "{team}/traces")[0]
  (rows, runs) = (comparison_of(api, trace), paths_in(api, "{trace}/runs"))
  verify(runs.size == 2 and rows.size == 2, "both runs are listed")
  for at, run in runs {
    shown = text_at(api, run)
    verify(shown.contains(settings), "an old run shows pauses_only as false")
    verify(
      rows[at].starts_with("{id_of(run)},1,10,1.2500,0.2500,false,5,"),
      "so does its comparison",
    )
    verify(shown.contains(old_summary), "it has the old program's figures")
    timeline = text_at(api, "{run}/timeline.csv")
    verify(timeline == old_timeline, "its timeline is the old program's, to the byte")
  }
}

fn main() { with_old_data(old_data, verify_team) }
