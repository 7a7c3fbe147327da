// These tests run the real server on a simulated network, disk and clock.
import server/access_test { Customer }
import server/request_search
import server/scenarios { day, kill, set_disk_fault, start, wait }
import ./scenes { add_seat, finished, named, new_run, new_team, new_trace, sign_up }

fn with_server(scene: fn()) { scenarios.run(main, scene) }

test "a team is created once for each idempotency key, even across a crash" with scenarios {
  with_server(() => {
    ann = sign_up("ann").with_header("idempotency-key", "k")
    id = ann.post("/teams", `{"name":"Voice"}`).text_at("id")
    kill()
    start([])
    expect ann.post("/teams", `{"name":"Voice"}`).text_at("id") == id
  })
}

test "an old session needs the password to delete the account" with scenarios {
  with_server(() => {
    ann = sign_up("ann")
    wait(day)
    expect ann.delete("/me").status() == 403
    expect ann.call("DELETE", "/me", `{"password":"ann password"}`).status() == 204
  })
}

// The tests that use this find each route by themselves, including any that's added later.
fn set_up_customer(name: Str) -> Customer {
  (owner, engineer, spare) = (sign_up(name), sign_up("{name}-engineer"), sign_up("{name}-spare"))
  team = new_team(owner)
  _ = add_seat(owner, team, engineer.name)
  spare_seat = add_seat(owner, team, spare.name)

  // A timeline has only numbers, so each customer's has one of its own, by which a leak is known.
  sequence = 50_000 + name.bytes.sum(byte => Int(byte))
  file = "sequence,arrival_ms,timestamp,caller\n{sequence},0,0,{name}\n"
  trace = new_trace(owner, team, "name={name}&clock_rate=8000", file)
  _ = finished(owner, new_run(owner, trace))
  Customer {
    people: [owner, engineer],
    refused: [(engineer, "POST /teams/:team/members"), (engineer, "DELETE /teams/:team")],
    leavers: [(spare, owner.new_request("DELETE", spare_seat, ""))],
  }
}

test "each route keeps teams apart" with scenarios {
  set_time_limit(5m)

  // Accounts belong to no one team, so an owner may add any of them by name.
  access_test.run(with_server, set_up_customer, [
    :shared_input("POST /teams/:team/members", "name"),
  ])
}

// The test above wouldn't notice a refusal that gives away what exists, or how far a run has got.
test "a stranger, or someone who has left, is answered as if the team didn't exist" with scenarios {
  with_server(() => {
    (ann, bo, cy, _) = (sign_up("ann"), sign_up("bo"), sign_up("cy"), sign_up("di"))
    team = new_team(ann)
    seat = add_seat(ann, team, "di")
    trace = new_trace(ann, team)
    done = new_run(ann, trace)
    _ = finished(ann, done)
    expect ann.delete(add_seat(ann, team, "cy")).status() == 204
    set_disk_fault(:slow(1s))
    pending = new_run(ann, trace)

    requests: List<(Str, Text, Text)> = [
      ("DELETE", team, ""),
      ("GET", "{team}/members", ""),
      ("POST", "{team}/members", named("di")),
      ("POST", "{team}/members", named("nobody")),
      ("DELETE", seat, ""),
      ("GET", "{team}/traces", ""),
      ("POST", "{team}/traces?name=call", scenes.bursty_call),
      ("POST", "{team}/traces?name=bad", "not a trace"),
      ("GET", trace, ""),
      ("DELETE", trace, ""),
      ("GET", "{trace}/packets.csv", ""),
      ("GET", "{trace}/comparison.csv", ""),
      ("GET", "{trace}/runs", ""),
      ("POST", "{trace}/runs", scenes.usual_settings),
      ("GET", done, ""),
      ("DELETE", done, ""),
      ("GET", "{done}/timeline.csv", ""),
      ("GET", "{pending}/timeline.csv", ""),
    ]
    expect ann.get(pending).text_at("status") == "pending"
    for outsider in [bo, cy] {
      for (method, path, body) in requests {
        real = outsider.call(method, path, body)
        made_up = outsider.call(method, path.replace(team, "/teams/" + "0".repeat(32)), body)
        expect real.status() == 404 and made_up.status() == 404 and real.body == made_up.body
      }
    }
  })
}

test "no sequence of requests breaks a rule" (seed: request_search.Seed) with scenarios {
  set_time_limit(5m)
  request_search.run(with_server, seed, set_up_customer)
}
