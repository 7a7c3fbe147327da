// These tests run the real server on a simulated network, disk and clock.
import server/access_test { Customer }
import server/request_search
import server/scenarios { day, kill, start, wait }
import ./scenes { add_seat, finished, new_run, new_team, path_of, sign_up }

fn with_server(scene: fn()) { scenarios.run(main, scene) }

test "a team is created once for each idempotency key, even across a crash" with scenarios {
  with_server(() => {
    ann = sign_up("ann").with_header("idempotency-key", "k")
    id = ann.post("/teams", `{"name":"Voice"}`).text_at("id")
    kill()
    start([])
    expect ann.post("/teams", `{"name":"Voice"}`).text_at("id") == id
  })
}

test "an old session needs the password to delete the account" with scenarios {
  with_server(() => {
    ann = sign_up("ann")
    wait(day)
    expect ann.delete("/me").status() == 403
    expect ann.call("DELETE", "/me", `{"password":"ann password"}`).status() == 204
  })
}

// The tests that use this find each route by themselves, including any that's added later.
fn set_up_customer(name: Str) -> Customer {
  (owner, engineer, spare) = (sign_up(name), sign_up("{name}-engineer"), sign_up("{name}-spare"))
  team = new_team(owner)
  _ = add_seat(owner, team, engineer.name)
  spare_seat = add_seat(owner, team, spare.name)
  file = "sequence,arrival_ms,caller\n0,0,{name}\n"
  trace = path_of("{team}/traces", owner.post("{team}/traces?name={name}", file, :text))
  _ = finished(owner, new_run(owner, trace))
  Customer {
    people: [owner, engineer],
    refused: [(engineer, "POST /teams/:team/members"), (engineer, "DELETE /teams/:team")],
    leavers: [(spare, owner.new_request("DELETE", spare_seat, ""))],
  }
}

test "each route keeps teams apart" with scenarios {
  set_time_limit(5m)

  // Accounts belong to no one team, so an owner may add any of them by name.
  access_test.run(with_server, set_up_customer, [
    :shared_input("POST /teams/:team/members", "name"),
  ])
}

test "no sequence of requests breaks a rule" (seed: request_search.Seed) with scenarios {
  set_time_limit(5m)
  request_search.run(with_server, seed, set_up_customer)
}
