import server/scenarios {
  becomes_true, kill, send_sigterm, set_disk_fault, start, TestClient, wait,
}
import ./main
import ./samples { file_of }
import ./scenes { finished, new_run, new_team, new_trace, sign_up, usual_settings }

with scenarios

fn count_with_status(member: TestClient, trace: Str, status: Str) -> Int {
  member.get("{trace}/runs").body.count(`"status":"` + status)
}

// Starts `count` runs at once, on a disk that's slow enough for them to pile up.
fn pile_up(members: [TestClient], trace: Str, count: Int) {
  set_disk_fault(:slow(200ms))
  _ = tasks.map_index(count, n => new_run(members[n % members.size], trace))
}

test "a run is replayed, and reports its totals" {
  scenarios.run(main.main, () => {
    ann = sign_up("ann")
    reply = finished(ann, new_run(ann, new_trace(ann, new_team(ann))))
    expect reply.text_at("status") == "done"
    expect reply.body.contains(
      `"played":5,"late":0,"duplicates":1,"overflow":1,"underruns":1,"underrun_frames":3`
    )
    expect reply.body.contains(`"frames":8,"peak_rate":1.5000,"peak_depth":3`)
  })
}

// The rule on summaries can't tell these apart, as the traces are the same size and the runs have
// the same limits.
test "runs that are pending together are each replayed from their own trace and settings" {
  scenarios.run(main.main, () => {
    ann = sign_up("ann")
    team = new_team(ann)
    paths = [
      new_trace(ann, team, "name=steady", file_of("0,0 1,20 2,40")),
      new_trace(ann, team, "name=stalled", file_of("0,0 1,20 2,100")),
    ]

    set_disk_fault(:slow(200ms))
    runs = tasks.map_index(4, n => {
      settings = json.object().put("target_depth", 1 + n % 2).put("capacity", 3).put("max_rate", 1)
      new_run(ann, paths[n / 2], settings.finish())
    })

    expect runs.map(run => finished(ann, run).int_at("summary.frames")) == [3, 4, 6, 6]
    expect runs.map(run => ann.get(run).int_at("summary.underrun_frames")) == [0, 0, 3, 2]
  })
}

test "one team's backlog doesn't hold up another's run, however many members add to it" {
  scenarios.run(main.main, () => {
    (ann, bo) = (sign_up("ann"), sign_up("bo"))
    anns_team = new_team(ann)
    (anns_trace, bos_trace) = (new_trace(ann, anns_team), new_trace(bo, new_team(bo)))
    helpers = List.filled_by(10, n => sign_up("helper{n}"))
    for helper in helpers { _ = scenes.add_seat(ann, anns_team, helper.name) }
    pile_up(helpers, anns_trace, 40)

    done_before = count_with_status(ann, anns_trace, "done")
    expect finished(bo, new_run(bo, bos_trace)).text_at("status") == "done"
    expect count_with_status(ann, anns_trace, "done") <= done_before + 6
    expect count_with_status(ann, anns_trace, "pending") >= 20
    expect becomes_true(5m, () => count_with_status(ann, anns_trace, "done") == 40)
  })
}

test "a backlog that has been deleted doesn't hold up the team's next run" {
  scenarios.run(main.main, () => {
    ann = sign_up("ann")
    team = new_team(ann)
    unwanted = new_trace(ann, team)
    kept = new_trace(ann, team, "name=kept")
    pile_up([ann], unwanted, 200)
    expect ann.delete(unwanted).status() == 204

    run = new_run(ann, kept)
    wait(10s)
    expect ann.get(run).text_at("status") == "done"
  })
}

test "the runs that are left of a backlog are done, however the others were deleted" {
  scenarios.run(main.main, () => {
    ann = sign_up("ann")
    (team, other_team) = (new_team(ann), new_team(ann))
    (kept, other) = (new_trace(ann, team), new_trace(ann, other_team))
    unwanted = new_trace(ann, team, "name=unwanted")
    pile_up([ann], kept, 12)
    pile_up([ann], other, 12)
    runs = tasks.map_index(40, _ => new_run(ann, unwanted))
    expect count_with_status(ann, kept, "pending") > 0

    paths: List<Text> = if each(true, false) { runs } else { [unwanted] }
    expect tasks.map(paths + [other_team], path => ann.delete(path).status()).all(it => it == 204)
    expect becomes_true(1m, () => count_with_status(ann, kept, "done") == 12)
  })
}

test "a backlog is finished after a crash or a shutdown" {
  scenarios.run(main.main, () => {
    ann = sign_up("ann")
    trace = new_trace(ann, new_team(ann))
    pile_up([ann], trace, 10)
    expect count_with_status(ann, trace, "pending") >= 5
    if each(true, false) { kill() } else { _ = send_sigterm() }

    set_disk_fault(:ok)
    start([])
    expect becomes_true(1m, () => count_with_status(ann, trace, "done") == 10)
  })
}

test "a run whose report doesn't fit on the disk says so, and later runs work" {
  scenarios.run(main.main, () => {
    ann = sign_up("ann")
    trace = new_trace(ann, new_team(ann))
    pile_up([ann], trace, 10)
    set_disk_fault(:full)
    wait(10s)
    set_disk_fault(:ok)

    expect becomes_true(1m, () => count_with_status(ann, trace, "pending") == 0)
    expect ann.get("{trace}/runs").contains(`"status":"failed","failure":"out_of_space"`)

    wait(1s)  // The store refuses new rows until it has set its reserve aside again.
    expect finished(ann, new_run(ann, trace)).text_at("status") == "done"
  })
}

// A team's new files have to wait for its deleted ones to be freed, and give up after 20 s.
test "a run is done even if a slow disk is still freeing its team's deleted reports" {
  set_time_limit(120s)
  (reports, delay) = each((410, 3s), (6, 5s))
  scenarios.run(main.main, () => {
    ann = sign_up("ann")
    team = new_team(ann)
    unwanted = new_trace(ann, team)
    for _ in 0..reports { _ = finished(ann, new_run(ann, unwanted)) }
    kept = new_trace(ann, team, "name=kept")

    set_disk_fault(:slow(delay))
    expect ann.delete(unwanted).status() == 204
    run = new_run(ann, kept)
    wait(2m)

    // A sync of 5 s times out, so no file can be saved until that disk recovers.
    if delay == 5s { set_disk_fault(:ok) }
    wait(3m)
    expect ann.get(run).text_at("status") == "done"
  })
}

test "a run whose report can never be saved fails in the end" {
  scenarios.run(main.main, () => {
    ann = sign_up("ann")
    trace = new_trace(ann, new_team(ann))
    scenarios.main_host().edit_disk(disk => disk.denied.push("data/blobs"))
    run = new_run(ann, trace)
    wait(5m)
    expect ann.get(run).text_at("status") == "pending"
    wait(10m)
    expect ann.get(run).text_at("failure") == "server_error"
  })
}

test "whatever fails, an accepted run gets an outcome, and a retry doesn't add another" {
  scenarios.run(main.main, () => {
    ann = sign_up("ann")
    trace = new_trace(ann, new_team(ann))
    usual = finished(ann, new_run(ann, trace)).json_at("summary")
    sender = ann.with_header("idempotency-key", "k")
    first = simulate(() => {
      reply = sender.post("{trace}/runs", usual_settings)
      wait(1s)
      reply
    })

    run = new_run(sender, trace)
    if first.end is :status(202) { expect run.ends_with(first.text_at("id")) }
    expect ann.get("{trace}/runs").int_at("items.size") == 2

    // The faults have passed, so only a disk that was full may have failed the run.
    reply = finished(ann, run)
    if reply.text_at("status") == "failed" {
      expect reply.text_at("failure") == "out_of_space"
    } else {
      expect reply.json_at("summary") == usual
    }
  })
}

test "a crash or a power failure at any point never fails a run" {
  scenarios.run(main.main, () => {
    ann = sign_up("ann")
    trace = new_trace(ann, new_team(ann))
    sender = ann.with_header("idempotency-key", "k")
    simulate(only: [:crash, :power_loss], () => {
      _ = sender.post("{trace}/runs", usual_settings)
      wait(1s)
    })

    expect finished(ann, new_run(sender, trace)).int_at("summary.played") == 5
  })
}
