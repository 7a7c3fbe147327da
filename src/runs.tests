import server/scenarios
import ./main
import ./scenes { new_run, new_team, new_trace, plain_settings, sign_up }

with scenarios

test "a run is accepted with its settings, and is listed under its trace" {
  scenarios.run(main.main, () => {
    ann = sign_up("ann")
    team = new_team(ann)
    trace = new_trace(ann, team)
    settings = `{"target_depth":2,"capacity":2,"max_rate":1.25}`
    reply = ann.post("{trace}/runs", settings)
    expect reply.status() == 202 and reply.text_at("status") == "pending"
    expect reply.body.contains(
      `{"target_depth":2,"capacity":2,"max_rate":1.2500,"rate_step":0.0100,"pauses_only":false}`
    )

    id = reply.text_at("id")
    expect ann.get("{trace}/runs/{id}").json_at("settings") == reply.json_at("settings")
    expect ann.get("{trace}/runs").text_at("items.0.id") == id
    expect ann.post("{team}/traces/unknown/runs", settings).status() == 404
    expect ann.get("{team}/traces/unknown/runs").status() == 404
  })
}

test "settings that make no sense are refused" {
  scenarios.run(main.main, () => {
    ann = sign_up("ann")
    trace = new_trace(ann, new_team(ann))
    for settings in [
      `{"target_depth":3,"capacity":2,"max_rate":1.25}`,
      `{"target_depth":0,"capacity":2,"max_rate":1.25}`,
      `{"target_depth":1,"capacity":2}`,
      `{"target_depth":1,"capacity":2,"max_rate":0.9999}`,
      `{"target_depth":1,"capacity":2,"max_rate":4.0001}`,
      `{"target_depth":1,"capacity":2,"max_rate":1.25,"rate_step":0}`,
      `{"target_depth":1,"capacity":2,"max_rate":1.25,"rate_step":0.00015}`,
      `{"target_depth":1,"capacity":2,"max_rate":1.25,"pauses_only":"yes"}`,
      `{"target_depth":1,"capacity":2,"max_rate":1.25,"pauses_only":"true"}`,
      `{"target_depth":1,"capacity":2,"max_rate":1.25,"pauses_only":1}`,
      `{"target_depth":1,"capacity":2,"max_rate":1.25,"pauses_only":null}`,
    ] {
      expect ann.post("{trace}/runs", settings).status() == 400
    }

    expect ann.get("{trace}/runs").int_at("items.size") == 0
  })
}

test "a run with an unknown setting is refused, and told which" {
  scenarios.run(main.main, () => {
    ann = sign_up("ann")
    trace = new_trace(ann, new_team(ann))
    reply = ann.post("{trace}/runs", plain_settings.replace("}", `,"step":0.5}`))
    expect reply.status() == 400 and reply.text_at("error") == "unknown_name"
    expect reply.text_at("field") == "step"
  })
}

test "runs are listed oldest first, 50 to a page unless a limit from 1 to 200 is given" {
  scenarios.run(main.main, () => {
    ann = sign_up("ann")
    trace = new_trace(ann, new_team(ann))
    var runs = List<Text>()
    for _ in 0..51 { runs.push(new_run(ann, trace, plain_settings)) }

    first = ann.get("{trace}/runs")
    expect first.int_at("items.size") == 50
    for at in 0..50 {
      expect "{trace}/runs/{first.text_at("items.{at}.id")}" == runs[at]
    }

    second = ann.get("{trace}/runs?from={first.text_at("next")}")
    expect second.int_at("items.size") == 1 and second.json_at("next") == "null"
    expect "{trace}/runs/{second.text_at("items.0.id")}" == runs[50]

    expect ann.get("{trace}/runs?limit=200").int_at("items.size") == 51
    for (query, status) in [("limit=200", 200), ("limit=0", 400), ("limit=201", 400)] {
      expect ann.get("{trace}/runs?{query}").status() == status
    }

    expect ann.get("{trace}/runs?colour=red").int_at("items.size") == 50
  })
}
