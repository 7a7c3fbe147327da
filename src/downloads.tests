import tasks
import server/scenarios { power_loss, set_disk_fault, start }
import ./main
import ./scenes { finished, new_run, new_team, new_trace, sign_up }

with scenarios

test "a timeline has a row for each frame, and outlasts a power failure" {
  scenarios.run(main.main, () => {
    ann = sign_up("ann")
    run = new_run(ann, new_trace(ann, new_team(ann)))
    _ = finished(ann, run)
    power_loss()
    start([])

    reply = ann.get("{run}/timeline.csv")
    expect reply.header("content-type") == sheets.content_type
    expect reply.body.lines() == [
      "frame,time_ms,rate,depth,output,sequence,late,duplicates,overflow",
      "0,0.000,1.0000,1,played,0,0,0,0",
      "1,20.000,1.0000,1,played,1,0,0,0",
      "2,40.000,1.0000,0,underrun,,0,1,0",
      "3,60.000,1.0000,0,underrun,,0,0,0",
      "4,80.000,1.0000,0,underrun,,0,0,0",
      "5,100.000,1.2500,3,played,3,0,0,1",
      "6,116.000,1.5000,2,played,4,0,0,0",
      "7,129.333,1.2500,1,played,5,0,0,0",
    ]
  })
}

test "a video trace is replayed with its own length of frame, and its numbers go on past a wrap" {
  scenarios.run(main.main, () => {
    ann = sign_up("ann")
    traces = "{new_team(ann)}/traces"
    file = "sequence,arrival_ms\n65534,0.5\n65535,33.833\n0,67.167\n1,100.499\n"
    uploaded = ann.post("{traces}?name=video&frame_ms=33.333&wraps=true", file, :text)
    run = new_run(ann, scenes.path_of(traces, uploaded))
    _ = finished(ann, run)

    // The second packet is just in time, and the third misses its frame by a microsecond.
    expect ann.get("{run}/timeline.csv").body.lines()[1..] == [
      "0,0.000,1.0000,1,played,65534,0,0,0",
      "1,33.333,1.0000,1,played,65535,0,0,0",
      "2,66.666,1.0000,0,underrun,,0,0,0",
      "3,99.999,1.2500,2,played,65536,0,0,0",
      "4,126.665,1.0000,1,played,65537,0,0,0",
    ]
  })
}

test "a run has no timeline until it's done" {
  scenarios.run(main.main, () => {
    ann = sign_up("ann")
    trace = new_trace(ann, new_team(ann))
    set_disk_fault(:slow(1s))
    reply = ann.get("{new_run(ann, trace)}/timeline.csv")
    expect reply.status() == 409 and reply.text_at("error") == "run_pending"
  })
}

// The search in main.tests knows a leak by a name in it, and a timeline has only numbers.
test "a timeline isn't sent to a stranger, or to someone who has left" {
  scenarios.run(main.main, () => {
    (ann, bo) = (sign_up("ann"), sign_up("bo"))
    (team, bos_team) = (new_team(ann), new_team(bo))
    run = new_run(ann, new_trace(ann, team))
    _ = finished(ann, run)
    timeline = "{run}/timeline.csv"
    expect scenarios.anonymous().get(timeline).status() == 401
    expect bo.get(timeline).status() == 404
    expect bo.get(timeline.replace(team, bos_team)).status() == 404

    seat = scenes.add_seat(ann, team, "bo")
    expect bo.get(timeline).status() == 200
    expect ann.delete(seat).status() == 204
    expect bo.get(timeline).status() == 404
  })
}

test "a comparison has a row for each run of that trace that's done" {
  scenarios.run(main.main, () => {
    ann = sign_up("ann")
    team = new_team(ann)
    trace = new_trace(ann, team)
    tight = finished(ann, new_run(ann, trace)).text_at("id")
    roomy = finished(ann, new_run(ann, trace, `{"target_depth":4,"capacity":9,"max_rate":1}`))
      .text_at("id")

    other = ann.post("{team}/traces?name=other", scenes.bursty_call, :text)
    _ = finished(ann, new_run(ann, scenes.path_of("{team}/traces", other)))
    set_disk_fault(:slow(1s))
    _ = new_run(ann, trace)

    expect ann.get("{trace}/comparison.csv").body.lines() == [
      "run,target_depth,capacity,max_rate,rate_step,played,late,duplicates,overflow,underruns,"
        + "underrun_frames,concealed_frames,sped_up_frames,frames,peak_rate,peak_depth,mean_depth",
      "{tight},1,3,1.5000,0.2500,5,0,1,1,1,3,0,3,8,1.5000,3,1.00",
      "{roomy},4,9,1.0000,0.0100,6,0,1,0,0,0,0,0,11,1.0000,6,2.73",
    ]
  })
}

test "someone may download several timelines at once" {
  scenarios.run(main.main, () => {
    ann = sign_up("ann")
    run = new_run(ann, new_trace(ann, new_team(ann)))
    _ = finished(ann, run)
    statuses =
      simulate(only: [], () => tasks.map_index(4, _ => ann.get("{run}/timeline.csv").status()))
    expect statuses == [200, 200, 200, 200]
  })
}
