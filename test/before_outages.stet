// Starts the built server on before_outages/, which is what the server saved while every pause was
// followed by filling, and a call could wrap without saying so. Its first trace has an outage that
// spans a pause, and a run that's done. Its second wraps. Two accounts outside the team are named
// by email addresses.
import json
import web
import ./harness { comparison_of, id_of, log_in, new_run, paths_in, text_at, verify, with_old_data }

const old_data: [(Str, [u8])] = embed "before_outages/"
const settings = `{"target_depth":1,"capacity":50,"max_rate":1}`

fn figures(underruns: Int, underrun_frames: Int) -> Text {
  "1,50,1.0000,0.0100,false,4,0,0,0,{underruns},{underrun_frames},0,0,8,1.0000,1,0.67,2,0.000,0.000,0.000"
}

fn verify_team(api: web.Client, team: Url) {
  [outage, wrapped] = paths_in(api, "{team}/traces") else panic("there are two traces")
  old_run = paths_in(api, "{outage}/runs")[0]

  fresh_run = new_run(api, outage, settings)
  [old_row, fresh_row] = comparison_of(api, outage) else panic("there are two runs")
  verify(old_row == "{id_of(old_run)},{figures(0, 0)}", "an old run keeps its figures")
  verify(
    fresh_row == "{id_of(fresh_run)},{figures(1, 2)}",
    "a new run of an old trace shows the outage",
  )
  timeline = text_at(api, "{old_run}/timeline.csv")
  verify(timeline.count("filling") == 2, "an old run keeps its timeline")

  shown = text_at(api, wrapped)
  verify(
    shown.contains(`"wraps":false,"packets":2,"lost":65534`),
    "an old trace stays as it was read",
  )

  for name in ["bob@example.com", "bob@lab"] {
    _ = api.post("{team}/members", :json(json.object().put("name", name.upper_ascii()).finish()))
    verify(paths_in(log_in(name), "{team}/traces")[0] == outage, "an old account can be added")
  }
}

fn main() { with_old_data(old_data, verify_team) }
