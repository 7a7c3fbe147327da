import json
import tasks
import server/scenarios { power_loss, set_disk_fault, start }
import ./main
import ./samples { Sequence, Time, Tuning, burst_with_pause, file_of }
import ./scenes { finished, new_run, new_team, new_trace, sign_up, summary_in }
import ./trace { Milliseconds }

with scenarios

test "a timeline has a row for each frame, and outlasts a power failure" {
  scenarios.run(main.main, () => {
    ann = sign_up("ann")
    run = new_run(ann, new_trace(ann, new_team(ann)))
    _ = finished(ann, run)
    power_loss()
    start([])

    reply = ann.get("{run}/timeline.csv")
    expect reply.header("content-type") == sheets.content_type
    expect reply.body.lines() == [
      "frame,time_ms,rate,depth,output,sequence,late,duplicates,overflow,wait_ms",
      "0,0.000,1.0000,1,played,0,0,0,0,0.000",
      "1,20.000,1.0000,1,played,1,0,0,0,0.000",
      "2,40.000,1.0000,0,underrun,,0,1,0,",
      "3,60.000,1.0000,0,underrun,,0,0,0,",
      "4,80.000,1.0000,0,underrun,,0,0,0,",
      "5,100.000,1.2500,3,played,3,0,0,1,0.000",
      "6,116.000,1.5000,2,played,4,0,0,0,16.000",
      "7,129.333,1.2500,1,played,5,0,0,0,29.333",
    ]
  })
}

test "a video trace is replayed with its own length of frame, and its numbers go on past a wrap" {
  scenarios.run(main.main, () => {
    ann = sign_up("ann")
    file = file_of("65534,0.5 65535,33.833 0,67.167 1,100.499")
    trace = new_trace(ann, new_team(ann), "name=video&frame_ms=33.333&wraps=true", file)
    run = new_run(ann, trace)
    _ = finished(ann, run)

    // The second packet is just in time, and the third misses its frame by a microsecond.
    expect ann.get("{run}/timeline.csv").body.lines()[1..] == [
      "0,0.000,1.0000,1,played,65534,0,0,0,0.000",
      "1,33.333,1.0000,1,played,65535,0,0,0,0.000",
      "2,66.666,1.0000,0,underrun,,0,0,0,",
      "3,99.999,1.2500,2,played,65536,0,0,0,33.332",
      "4,126.665,1.0000,1,played,65537,0,0,0,26.666",
    ]
  })
}

test "a packet from before a wrap that the first arrival came after has a number below 0" {
  scenarios.run(main.main, () => {
    ann = sign_up("ann")
    trace = new_trace(ann, new_team(ann), "name=call&wraps=true", file_of("0,0 65535,0 1,20"))
    run = new_run(ann, trace, scenes.plain_settings)
    _ = finished(ann, run)
    expect ann.get("{run}/timeline.csv").body.lines()[1..] == [
      "0,0.000,1.0000,2,played,-1,0,0,0,0.000",
      "1,20.000,1.0000,2,played,0,0,0,0,20.000",
      "2,40.000,1.0000,1,played,1,0,0,0,20.000",
    ]
  })
}

test "a pause is silence with a clock rate, even after a power failure, and else an underrun" {
  scenarios.run(main.main, () => {
    ann = sign_up("ann")
    team = new_team(ann)
    paths = ["name=call&clock_rate=8000", "name=call"].map(
      query => new_trace(ann, team, query, scenes.paused_call)
    )

    power_loss()
    start([])
    runs = paths.map(trace => new_run(ann, trace, `{"target_depth":2,"capacity":10,"max_rate":1}`))
    totals = runs.map(run => summary_in(finished(ann, run)))
    expect totals.map(it => (it.underruns, it.underrun_frames, it.silence_frames, it.mean_depth))
      == [(0, 0, 5, 1.57), (1, 5, 0, 1)]
    expect totals.all(it => (it.mean_wait_ms, it.p95_wait_ms, it.peak_wait_ms) == (20, 20, 20))

    expect ann.get("{runs[0]}/timeline.csv").body.lines()[1..] == [
      "0,0.000,1.0000,1,filling,,0,0,0,",
      "1,20.000,1.0000,2,played,0,0,0,0,20.000",
      "2,40.000,1.0000,2,played,1,0,0,0,20.000",
      "3,60.000,1.0000,1,played,2,0,0,0,20.000",
      "4,80.000,1.0000,0,silence,,0,0,0,",
      "5,100.000,1.0000,0,silence,,0,0,0,",
      "6,120.000,1.0000,0,silence,,0,0,0,",
      "7,140.000,1.0000,0,silence,,0,0,0,",
      "8,160.000,1.0000,1,silence,,0,0,0,",
      "9,180.000,1.0000,2,played,3,0,0,0,20.000",
      "10,200.000,1.0000,2,played,4,0,0,0,20.000",
      "11,220.000,1.0000,1,played,5,0,0,0,20.000",
    ]
  })
}

const throughout = `{"target_depth":1,"capacity":10,"max_rate":1.25,"rate_step":0.25}`
const in_pauses = throughout.replace("}", `,"pauses_only":true}`)

test "a run with pauses_only speeds up just its silence, and is compared with those without" {
  scenarios.run(main.main, () => {
    ann = sign_up("ann")
    trace = new_trace(ann, new_team(ann), "name=call&clock_rate=8000", file_of(burst_with_pause))
    runs = [in_pauses, throughout, in_pauses.replace("true", "false")].map(
      settings => new_run(ann, trace, settings)
    )
    power_loss()
    start([])

    replies = runs.map(run => finished(ann, run))
    expect replies.map(it => it.json_at("settings.pauses_only")) == ["true", "false", "false"]
    expect ann.get("{runs[0]}/timeline.csv").body.lines() == [
      "frame,time_ms,rate,depth,output,sequence,late,duplicates,overflow,wait_ms",
      "0,0.000,1.0000,5,played,0,0,0,0,0.000",
      "1,20.000,1.0000,4,played,1,0,0,0,20.000",
      "2,40.000,1.2500,3,silence,,0,0,0,",
      "3,56.000,1.2500,3,silence,,0,0,0,",
      "4,72.000,1.0000,3,played,2,0,0,0,72.000",
      "5,92.000,1.0000,2,played,3,0,0,0,92.000",
      "6,112.000,1.0000,1,played,4,0,0,0,112.000",
    ]

    ids = replies.map(it => it.text_at("id"))
    expect ann.get("{trace}/comparison.csv").body.lines()[1..] == [
      "{ids[0]},1,10,1.2500,0.2500,true,5,0,0,0,0,0,0,0,7,1.2500,5,3.00,2,59.200,112.000,112.000",
      "{ids[1]},1,10,1.2500,0.2500,false,5,0,0,0,0,0,0,4,7,1.2500,5,3.00,2,51.200,96.000,96.000",
      "{ids[2]},1,10,1.2500,0.2500,false,5,0,0,0,0,0,0,4,7,1.2500,5,3.00,2,51.200,96.000,96.000",
    ]
  })
}

test "with pauses_only, a trace that has no pauses is played at normal speed" {
  scenarios.run(main.main, () => {
    ann = sign_up("ann")
    trace = new_trace(ann, new_team(ann), file: file_of(burst_with_pause))
    totals = summary_in(finished(ann, new_run(ann, trace, in_pauses)))
    expect (totals.played, totals.peak_rate, totals.mean_wait_ms) == (5, 1, 40)
  })
}

test "a run has no timeline until it's done" {
  scenarios.run(main.main, () => {
    ann = sign_up("ann")
    trace = new_trace(ann, new_team(ann))
    set_disk_fault(:slow(1s))
    reply = ann.get("{new_run(ann, trace)}/timeline.csv")
    expect reply.status() == 409 and reply.text_at("error") == "run_pending"
  })
}

test "a timeline isn't sent to a stranger, or to someone who has left" {
  scenarios.run(main.main, () => {
    (ann, bo) = (sign_up("ann"), sign_up("bo"))
    (team, bos_team) = (new_team(ann), new_team(bo))
    run = new_run(ann, new_trace(ann, team))
    _ = finished(ann, run)
    timeline = "{run}/timeline.csv"
    expect scenarios.anonymous().get(timeline).status() == 401
    expect bo.get(timeline).status() == 404
    expect bo.get(timeline.replace(team, bos_team)).status() == 404

    seat = scenes.add_seat(ann, team, "bo")
    expect bo.get(timeline).status() == 200
    expect ann.delete(seat).status() == 204
    expect bo.get(timeline).status() == 404
  })
}

const comparison_header =
  "run,target_depth,capacity,max_rate,rate_step,pauses_only,played,late,duplicates,overflow,"
    + "underruns,underrun_frames,concealed_frames,sped_up_frames,frames,peak_rate,peak_depth,"
    + "mean_depth,silence_frames,mean_wait_ms,p95_wait_ms,peak_wait_ms"

test "a trace with no runs has a comparison of just the header" {
  scenarios.run(main.main, () => {
    ann = sign_up("ann")
    trace = new_trace(ann, new_team(ann))
    expect ann.get("{trace}/comparison.csv").body.lines() == [comparison_header]
  })
}

test "a comparison has a row for each run of that trace that's done" {
  scenarios.run(main.main, () => {
    ann = sign_up("ann")
    team = new_team(ann)
    trace = new_trace(ann, team)
    tight = finished(ann, new_run(ann, trace)).text_at("id")
    roomy = finished(ann, new_run(ann, trace, `{"target_depth":4,"capacity":9,"max_rate":1}`))
      .text_at("id")

    _ = finished(ann, new_run(ann, new_trace(ann, team, "name=other")))
    set_disk_fault(:slow(1s))
    _ = new_run(ann, trace)

    expect ann.get("{trace}/comparison.csv").body.lines() == [
      comparison_header,
      "{tight},1,3,1.5000,0.2500,false,5,0,1,1,1,3,0,3,8,1.5000,3,1.00,0,9.067,29.333,29.333",
      "{roomy},4,9,1.0000,0.0100,false,6,0,1,0,0,0,0,0,11,1.0000,6,2.73,0,80.000,100.000,100.000",
    ]
  })
}

test "a stray copy long after a call doesn't lower its mean depth, in its run or the comparison" {
  rows = List.filled_by(500, n => "{n},{n * 20}")
  file = file_of(rows.join(" ") + " 499,100000")
  scenarios.run(main.main, () => {
    ann = sign_up("ann")
    trace = new_trace(ann, new_team(ann), file: file)
    run = finished(ann, new_run(ann, trace, `{"target_depth":3,"capacity":10,"max_rate":1.25}`))

    totals = summary_in(run)
    expect (totals.played, totals.duplicates, totals.frames) == (500, 1, 5001)
    expect totals.mean_depth == 2.99
    expect ann.get("{trace}/comparison.csv").body.lines()[1..] == [
      "{run.text_at("id")},3,10,1.2500,0.0100,false,500,0,1,0,0,0,0,0,5001,1.0000,3,2.99,0,40.000,40.000,40.000",
    ]
  })
}

test "a run and its row in the comparison give the mean, the 95th percentile and the peak wait" {
  file = file_of(List.filled_by(20, n => "{n},0").join(" "))
  scenarios.run(main.main, () => {
    ann = sign_up("ann")
    trace = new_trace(ann, new_team(ann), "name=burst", file)
    run = finished(ann, new_run(ann, trace, `{"target_depth":1,"capacity":20,"max_rate":1}`))

    expect run.body.contains(`"mean_wait_ms":190.000,"p95_wait_ms":360.000,"peak_wait_ms":380.000}`)
    expect ann.get("{trace}/comparison.csv").body.lines()[1].ends_with(",190.000,360.000,380.000")
  })
}

data TimelineRow is csv.Csv {
  rate: pace.Speed,
  depth: Int,
  output: Text,
  late: Int,
  duplicates: Int,
  overflow: Int,
  wait_ms: Milliseconds?,
}

// Adds up a downloaded timeline as its user would, without the code that makes a summary.
fn add_up(timeline: Str) -> Summary {
  rows = csv.decode<TimelineRow>(timeline, ',')
  stretches = rows.chunks_by(row => row.output == "underrun")
  heard = rows.filter(row => row.output != "ended" and row.output != "silence")
  waits = rows.filter_map(row => row.wait_ms)
  Summary {
    played: rows.count(row => row.output == "played"),
    late: rows.sum(row => row.late),
    duplicates: rows.sum(row => row.duplicates),
    overflow: rows.sum(row => row.overflow),
    underruns: stretches.count(stretch => stretch[0].output == "underrun"),
    underrun_frames: rows.count(row => row.output == "underrun"),
    concealed_frames: rows.count(row => row.output == "concealed"),
    sped_up_frames: heard.count(row => row.rate != 1),
    frames: rows.size,
    peak_rate: rows.map(row => row.rate).sorted()[rows.size - 1],
    peak_depth: rows.map(row => row.depth).sorted()[rows.size - 1],
    mean_depth: summary.MeanDepth.units(
      heard.sum(row => row.depth).mul_div(100, heard.size, :half_even) else panic("it's small")
    ),
    silence_frames: rows.count(row => row.output == "silence"),
    mean_wait_ms: Milliseconds.from_ratio(
      waits.sum(wait => wait.units),
      waits.size * 1000,
      :half_even,
    ),
    p95_wait_ms: waits.filter(wait => waits.count(it => it <= wait) * 100 >= waits.size * 95).min(),
    peak_wait_ms: waits.sorted()[waits.size - 1],
  }
}

test "each row of a comparison has its run's settings, and the totals of its timeline" (
  arrivals: List<(Sequence, Time)>,
  has_clock_rate: Bool,
  tunings: [Tuning; 3],
) {
  // With a clock rate, a pause of two frames follows every fourth packet.
  rows = arrivals.map(((sequence, time)) => "{sequence},{sequence + sequence / 4 * 2},{time}")
  file = file_of((["0,0,0"] + rows).join(" "))
  query = if has_clock_rate { "name=call&clock_rate=50" } else { "name=call" }
  scenarios.run(main.main, () => {
    ann = sign_up("ann")
    trace = new_trace(ann, new_team(ann), query, file)

    var expected = List<ComparedRun>()
    for tuning in tunings {
      settings = tuning.settings()
      run = new_run(ann, trace, json.encode(settings))
      reply = finished(ann, run)
      totals = add_up(ann.get("{run}/timeline.csv").body)
      expect summary_in(reply) == totals
      expected.push(ComparedRun {
        run: reply.text_at("id"),
        settings: format.Flat(settings),
        summary: format.Flat(totals),
      })
    }

    expect csv.decode<ComparedRun>(ann.get("{trace}/comparison.csv").body, ',') == expected
  })
}

test "someone may download several timelines at once" {
  scenarios.run(main.main, () => {
    ann = sign_up("ann")
    run = new_run(ann, new_trace(ann, new_team(ann)))
    _ = finished(ann, run)
    statuses =
      simulate(only: [], () => tasks.map_index(4, _ => ann.get("{run}/timeline.csv").status()))
    expect statuses == [200, 200, 200, 200]
  })
}
