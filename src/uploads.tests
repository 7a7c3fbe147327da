import server/saved_state
import server/saved_state_disk
import server/scenarios { count_files_containing, send_sigterm, set_disk_fault, wait }
import ./main
import ./scenes { bursty_call, count_traces, new_team, new_trace, send_trace, sign_up }

with scenarios

test "an upload is only a repeat if its name, format and file are all the same" {
  scenarios.run(main.main, () => {
    ann = sign_up("ann")
    team = new_team(ann)
    expect send_trace(ann, team, "name=a").status() == 201
    expect send_trace(ann, team, "name=a").status() == 200
    expect send_trace(ann, team, "name=b").status() == 201
    expect send_trace(ann, team, "name=a&frame_ms=10").status() == 201
    expect send_trace(ann, team, "name=a", bursty_call + "9,900\n").status() == 201

    first = ann.get("{team}/traces?limit=3")
    expect first.int_at("items.size") == 3
    expect ann.get("{team}/traces?from={first.text_at("next")}").int_at("items.size") == 1
  })
}

test "whatever fails, an upload that's sent twice at once and then retried is stored once" {
  scenarios.run(main.main, () => {
    ann = sign_up("ann")
    team = new_team(ann)
    replies = simulate(() => tasks.map_index(2, _ => send_trace(ann, team)))

    path = new_trace(ann, team)
    for reply in replies {
      if reply.end is :status(200 | 201) { expect path.ends_with(reply.text_at("id")) }
    }

    expect count_traces(ann, team) == 1
    expect ann.get("{path}/packets.csv").body == bursty_call
  })
}

type Mishap = repeated | hangs_up | team_deleted | member_removed | disk_full

test "an upload that isn't accepted leaves no file behind, whenever it goes wrong" {
  (mishap, delay) = (each(Mishap.all), each(0ms, 150ms, 350ms, 550ms, 750ms, 950ms))
  scenarios.run(main.main, () => {
    (ann, bo) = (sign_up("ann"), sign_up("bo"))
    team = new_team(ann)
    seat = scenes.add_seat(ann, team, "bo")
    sender = if mishap is :hangs_up { bo.with_timeout(delay + 1ms) } else { bo }

    set_disk_fault(:slow(200ms), optional: true)
    _ = tasks.all(
      () => send_trace(sender, team),
      () => {
        wait(delay)
        match mishap {
          :repeated => _ = send_trace(bo, team)
          :hangs_up => {}
          :team_deleted => _ = ann.delete(team)
          :member_removed => _ = ann.delete(seat)
          :disk_full => set_disk_fault(:full, optional: true)
        }
      },
    )

    wait(10s)
    set_disk_fault(:ok)
    wait(10s)
    traces = if mishap is :team_deleted { 0 } else { count_traces(ann, team) }
    expect traces <= 1 and count_files_containing(bursty_call) == traces

    // Nor are its packets kept, though on a full disk they may have to wait until their time is up.
    if mishap is :disk_full { wait(10m) }
    _ = send_sigterm()
    with saved_state.Store = saved_state_disk.open_in(database, "data") {
      expect database.state().count_orphans() == 0
    }
  })
}
