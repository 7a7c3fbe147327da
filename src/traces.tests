import tasks
import server/scenarios { power_loss, start }
import ./main
import ./scenes { bursty_call, new_team, new_trace, paused_call, sign_up }

with scenarios

test "a trace is described, and downloads as it was sent, even after a power failure" {
  scenarios.run(main.main, () => {
    ann = sign_up("ann")
    team = new_team(ann)
    file = "sequence,arrival_ms,note\n65535,0,a\n2,99.9,b\n2,100,c\n"
    reply = ann.post("{team}/traces?name=video&frame_ms=33.333&wraps=true", file, :text)
    expect reply.status() == 201
    expect reply.body.contains(`"frame_ms":33.333,"wraps":true,"packets":3,"lost":2`)

    power_loss()
    start([])
    path = scenes.path_of("{team}/traces", reply)
    expect ann.get(path).body == reply.body
    expect ann.get("{path}/packets.csv").body == file
  })
}

test "a bad upload is refused with the reason, and isn't stored" {
  scenarios.run(main.main, () => {
    ann = sign_up("ann")
    team = new_team(ann)
    reply = ann.post("{team}/traces?name=a", "sequence,arrival_ms\n0,0\n1,soon\n", :text)
    expect reply.status() == 400 and reply.text_at("error") == "invalid_trace"
    expect reply.text_at("message").starts_with("line 3: arrival_ms")

    for query in ["", "name=%20", "name=a&frame_ms=0", "name=a&frame_ms=1001"] {
      expect ann.post("{team}/traces?{query}", bursty_call, :text).status() == 400
    }

    expect ann.get("{team}/traces").int_at("items.size") == 0
  })
}

test "a trace shows its clock rate and its pauses, and at another clock rate is another trace" {
  scenarios.run(main.main, () => {
    ann = sign_up("ann")
    upload = "{new_team(ann)}/traces?name=call"
    for (query, shown) in [
      ("&clock_rate=8000", `"clock_rate":8000,"pauses":1,`),
      ("", `"clock_rate":null,"pauses":0,`),
      ("&clock_rate=4000", `"clock_rate":4000,"pauses":5,`),
      ("&clock_rate=1000000", `"clock_rate":1000000,"pauses":0,`),
    ] {
      reply = ann.post(upload + query, paused_call, :text)
      expect reply.status() == 201 and reply.body.contains(shown)
      repeat = ann.post(upload + query, paused_call, :text)
      expect repeat.status() == 200 and repeat.body == reply.body
    }
  })
}

test "bad timestamps or a bad clock rate are refused, and nothing is stored" {
  header = "sequence,timestamp,arrival_ms\n"
  scenarios.run(main.main, () => {
    ann = sign_up("ann")
    traces = "{new_team(ann)}/traces"
    files: List<(Text, Str)> = [
      (bursty_call, "no column is named timestamp"),
      (header + "0,4294967296,0\n", "timestamp must be a whole number"),
      (header + "0,160,0\n1,0,20\n", "timestamp falls"),
      (header + "0,0,0\n0,160,20\n", "timestamp differs"),
      (header + "0,0,0\n1,80000001,20\n", "the timestamps span more than 500000 frames"),
    ]
    for (file, reason) in files {
      reply = ann.post("{traces}?name=a&clock_rate=8000", file, :text)
      expect reply.status() == 400 and reply.text_at("error") == "invalid_trace"
      expect reply.text_at("message").contains(reason)
    }

    for rate in ["0", "-1", "1000001", "8000.5", "fast", ""] {
      expect ann.post("{traces}?name=a&clock_rate={rate}", paused_call, :text).status() == 400
    }

    expect ann.get(traces).int_at("items.size") == 0
  })
}

test "an upload is only a repeat if its name, format and file are all the same" {
  scenarios.run(main.main, () => {
    ann = sign_up("ann")
    traces = "{new_team(ann)}/traces"
    expect ann.post("{traces}?name=a", bursty_call, :text).status() == 201
    expect ann.post("{traces}?name=a", bursty_call, :text).status() == 200
    expect ann.post("{traces}?name=b", bursty_call, :text).status() == 201
    expect ann.post("{traces}?name=a&frame_ms=10", bursty_call, :text).status() == 201
    expect ann.post("{traces}?name=a", bursty_call + "9,900\n", :text).status() == 201

    first = ann.get("{traces}?limit=3")
    expect first.int_at("items.size") == 3
    expect ann.get("{traces}?from={first.text_at("next")}").int_at("items.size") == 1
  })
}

test "whatever fails, an upload that's sent twice at once and then retried is stored once" {
  scenarios.run(main.main, () => {
    ann = sign_up("ann")
    team = new_team(ann)
    replies = simulate(() => tasks.map_index(2, _ => scenes.send_trace(ann, team)))

    path = new_trace(ann, team)
    for reply in replies {
      if reply.end is :status(200 | 201) { expect path.ends_with(reply.text_at("id")) }
    }

    expect ann.get("{team}/traces").int_at("items.size") == 1
    expect ann.get("{path}/packets.csv").body == bursty_call
  })
}

test "someone who is in two teams opens neither to the other" {
  scenarios.run(main.main, () => {
    (ann, bo) = (sign_up("ann"), sign_up("bo"))
    (anns_team, bos_team) = (new_team(ann), new_team(bo))
    path = new_trace(ann, anns_team)
    _ = scenes.add_seat(bo, bos_team, "ann")

    expect bo.get(path).status() == 404
    expect bo.get("/teams").int_at("items.size") == 1
    expect ann.get(path.replace(anns_team, bos_team)).status() == 404
  })
}
