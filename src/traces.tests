import tasks
import server/scenarios { power_loss, start }
import ./main
import ./scenes { bursty_call, new_team, new_trace, sign_up }

with scenarios

test "a trace is described, and downloads as it was sent, even after a power failure" {
  scenarios.run(main.main, () => {
    ann = sign_up("ann")
    team = new_team(ann)
    file = "sequence,arrival_ms,note\n65535,0,a\n2,99.9,b\n2,100,c\n"
    reply = ann.post("{team}/traces?name=video&frame_ms=33.333&wraps=true", file, :text)
    expect reply.status() == 201
    expect reply.body.contains(`"frame_ms":33.333,"wraps":true,"packets":3,"lost":2`)

    power_loss()
    start([])
    path = scenes.path_of("{team}/traces", reply)
    expect ann.get(path).body == reply.body
    expect ann.get("{path}/packets.csv").body == file
  })
}

test "a bad upload is refused with the reason, and isn't stored" {
  scenarios.run(main.main, () => {
    ann = sign_up("ann")
    team = new_team(ann)
    reply = ann.post("{team}/traces?name=a", "sequence,arrival_ms\n0,0\n1,soon\n", :text)
    expect reply.status() == 400 and reply.text_at("error") == "invalid_trace"
    expect reply.text_at("message").starts_with("line 3: arrival_ms")

    for query in ["", "name=%20", "name=a&frame_ms=0", "name=a&frame_ms=1001"] {
      expect ann.post("{team}/traces?{query}", bursty_call, :text).status() == 400
    }

    expect ann.get("{team}/traces").int_at("items.size") == 0
  })
}

test "an upload is only a repeat if its name, format and file are all the same" {
  scenarios.run(main.main, () => {
    ann = sign_up("ann")
    traces = "{new_team(ann)}/traces"
    expect ann.post("{traces}?name=a", bursty_call, :text).status() == 201
    expect ann.post("{traces}?name=a", bursty_call, :text).status() == 200
    expect ann.post("{traces}?name=b", bursty_call, :text).status() == 201
    expect ann.post("{traces}?name=a&frame_ms=10", bursty_call, :text).status() == 201
    expect ann.post("{traces}?name=a", bursty_call + "9,900\n", :text).status() == 201

    first = ann.get("{traces}?limit=3")
    expect first.int_at("items.size") == 3
    expect ann.get("{traces}?from={first.text_at("next")}").int_at("items.size") == 1
  })
}

test "whatever fails, an upload that's sent twice at once and then retried is stored once" {
  scenarios.run(main.main, () => {
    ann = sign_up("ann")
    team = new_team(ann)
    replies = simulate(() => tasks.map_index(2, _ => scenes.send_trace(ann, team)))

    path = new_trace(ann, team)
    for reply in replies {
      if reply.end is :status(200 | 201) { expect path.ends_with(reply.text_at("id")) }
    }

    expect ann.get("{team}/traces").int_at("items.size") == 1
    expect ann.get("{path}/packets.csv").body == bursty_call
  })
}

test "someone who is in two teams opens neither to the other" {
  scenarios.run(main.main, () => {
    (ann, bo) = (sign_up("ann"), sign_up("bo"))
    (anns_team, bos_team) = (new_team(ann), new_team(bo))
    path = new_trace(ann, anns_team)
    _ = scenes.add_seat(bo, bos_team, "ann")

    expect bo.get(path).status() == 404
    expect bo.get("/teams").int_at("items.size") == 1
    expect ann.get(path.replace(anns_team, bos_team)).status() == 404
  })
}
