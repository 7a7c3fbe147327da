import tasks
import server/saved_state
import server/saved_state_disk
import server/scenarios { becomes_true, count_files_containing, send_sigterm, wait }
import server/store
import ./main
import ./scenes { add_seat, finished, new_run, new_team, new_trace, sign_up }

with scenarios

// Stops the server, and returns how many teams, seats, traces and runs it has saved.
fn count_saved_rows() -> List<Int> {
  _ = send_sigterm()
  with saved_state.Store = saved_state_disk.open_in(database, "data") {
    state = database.state()
    [state.teams.size(), state.count_seats(), state.traces.size(), state.runs.size()]
  }
}

fn expect_nothing_left() {
  expect becomes_true(1m, () => count_files_containing("sequence,arrival_ms") == 0)
  expect count_files_containing("frame,time_ms") == 0
  expect count_saved_rows() == [0, 0, 0, 0]
}

test "deleting a run leaves its trace, and deleting a trace takes its runs and its file" {
  scenarios.run(main.main, () => {
    ann = sign_up("ann")
    trace = new_trace(ann, new_team(ann))
    (first, second) = (new_run(ann, trace), new_run(ann, trace))
    _ = finished(ann, second)

    expect ann.delete(first).status() == 204
    expect ann.get(first).status() == 404 and ann.get("{second}/timeline.csv").status() == 200
    expect count_files_containing("sequence,arrival_ms") == 1

    expect ann.delete(trace).status() == 204
    expect ann.get(second).status() == 404
    expect becomes_true(1m, () => count_files_containing("sequence,arrival_ms") == 0)

    _ = send_sigterm()
    [_, "teams", team, "traces", id] = trace.split('/').list() else panic("that's its path")
    with saved_state.Store = saved_state_disk.open_in(database, "data") {
      expect store.read_state(database.state(), state => state.packets_of(team, id) is none)
    }
  })
}

test "only its owner deletes a team, and then nothing is left of it" {
  scenarios.run(main.main, () => {
    (ann, bo) = (sign_up("ann"), sign_up("bo"))
    team = new_team(ann)
    _ = add_seat(ann, team, "bo")
    _ = finished(bo, new_run(bo, new_trace(bo, team)))

    expect bo.delete(team).status() == 403
    expect ann.delete(team).status() == 204
    expect_nothing_left()
  })
}

test "a team outlasts its owner's account, and goes with its last member's" {
  scenarios.run(main.main, () => {
    (ann, bo, cy) = (sign_up("ann"), sign_up("bo"), sign_up("cy"))
    (team, _) = (new_team(ann), new_team(ann))
    for name in ["cy", "bo"] { _ = add_seat(ann, team, name) }
    run = new_run(ann, new_trace(ann, team))

    expect ann.delete("/me").status() == 204
    expect becomes_true(1m, () => bo.get("/teams").text_at("items.0.role") == "owner")
    expect finished(cy, run).text_at("status") == "done"

    expect tasks.map([bo, cy], member => member.delete("/me").status()) == [204, 204]
    expect_nothing_left()
  })
}

test "a team that's inherited counts among its new owner's 20" {
  scenarios.run(main.main, () => {
    (ann, bo) = (sign_up("ann"), sign_up("bo"))
    inherited = new_team(ann)
    _ = add_seat(ann, inherited, "bo")
    expect ann.delete("/me").status() == 204
    expect becomes_true(1m, () => bo.get("/teams").text_at("items.0.role") == "owner")

    for _ in 0..19 { _ = new_team(bo) }
    expect bo.post("/teams", scenes.named("One more")).status() == 409
    expect bo.delete(inherited).status() == 204
    expect bo.post("/teams", scenes.named("One more")).status() == 201
  })
}

test "a trace that's deleted while runs are added and replayed leaves none behind" {
  scenarios.run(main.main, () => {
    (ann, bo) = (sign_up("ann"), sign_up("bo"))
    team = new_team(ann)
    _ = add_seat(ann, team, "bo")
    trace = new_trace(ann, team)

    simulate(only: [], () => {
      _ = new_run(bo, trace)
      (added, deleted) = tasks.all(
        () => bo.post("{trace}/runs", scenes.usual_settings).status(),
        () => ann.delete(trace).status(),
      )
      expect added is 202 | 404 and deleted == 204
      wait(1s)
    })

    expect finished(bo, new_run(bo, new_trace(bo, team))).text_at("status") == "done"
    expect count_saved_rows() == [1, 2, 1, 1]  // just the new trace and its run
  })
}
