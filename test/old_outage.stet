// Starts the built server on before_outages/, which is what the server saved while every pause was
// followed by filling, and a call could wrap without saying so. Its first trace has an outage that
// spans a pause, and a run that's done. Its second wraps. Two accounts outside the team are named
// by email addresses.
import json
import ./harness {
  Listed, Made, first_id, log_in, restore, start, stop, text_at, verify, wait_for_both,
}

const old_data: [(Str, [u8])] = embed "before_outages/"
const settings = `{"target_depth":1,"capacity":50,"max_rate":1}`

fn figures(underruns: Int, underrun_frames: Int) -> Text {
  "1,50,1.0000,0.0100,false,4,0,0,0,{underruns},{underrun_frames},0,0,8,1.0000,1,0.67,2,0.000,0.000,0.000"
}

fn main() {
  restore(old_data)
  server = start()
  api = log_in()
  team = first_id(api, "/teams")
  [outage, wrapped] =
    api.get_json<Listed>("/teams/{team}/traces").items else panic("there are two traces")
  old_run = first_id(api, "/teams/{team}/traces/{outage.id}/runs")

  new_run = api.post_json<Made>("/teams/{team}/traces/{outage.id}/runs", settings).id
  rows = wait_for_both(api, "/teams/{team}/traces/{outage.id}/comparison.csv")
  verify(rows[0] == "{old_run},{figures(0, 0)}", "an old run keeps its figures")
  verify(rows[1] == "{new_run},{figures(1, 2)}", "a new run of an old trace shows the outage")
  timeline = text_at(api, "/teams/{team}/traces/{outage.id}/runs/{old_run}/timeline.csv")
  verify(timeline.count("filling") == 2, "an old run keeps its timeline")

  shown = text_at(api, "/teams/{team}/traces/{wrapped.id}")
  verify(
    shown.contains(`"wraps":false,"packets":2,"lost":65534`),
    "an old trace stays as it was read",
  )

  for name in ["bob@example.com", "bob@lab"] {
    _ = api.post_json<Made>(
      "/teams/{team}/members",
      json.object().put("name", name.upper_ascii()).finish(),
    )
    verify(
      first_id(log_in(name), "/teams/{team}/traces") == outage.id,
      "an old account can be added",
    )
  }

  stop(server)
}
