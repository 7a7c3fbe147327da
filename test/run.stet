// Runs the largest traces through the built server, for what a simulation can't show: real sockets
// and files, speed and memory.
import csv
import exec
import io
import json { Json }
import random
import web
import ./harness {
  new_longest_trace, new_run, new_team, new_trace, roomy, send_trace, sign_up, Speed, start, stop,
  Totals, totals_of, verify,
}

data Row is csv.Csv {
  frame: Int,
  rate: Speed,
  depth: Int,
  sequence: Int?,
  late: Int,
  duplicates: Int,
  overflow: Int,
}

const packet_count = 500_000
const run_settings = `{"target_depth":4,"capacity":30,"max_rate":1.25,"rate_step":0.01}`

// An RTP call with jitter, losses and copies, which stalls every 20 s. It's padded to nearly 32
// MiB.
fn largest_trace() -> Text {
  var rng = random.new(1), file = "sequence,arrival_ms,padding\n"
  padding = "x".repeat(52)
  for n in 0..packet_count {
    sent = if n % 100 == 99 { n - 1 } else { n }
    released = max(sent, sent / 1000 * 1000 + 40)
    file.add("{sent % 65_536},{released * 20 + rng.below(60)},{padding}\n")
  }

  file
}

// Checks the spec's rules on the file that a user gets.
fn verify_timeline(timeline: Str, totals: Totals) {
  rows = csv.decode<Row>(timeline, ',')
  verify(rows.size == totals.frames, "each frame has a row")
  var previous: Speed = 1
  for at, row in rows {
    verify(row.frame == at, "the frames are numbered in order")
    verify((row.rate - previous).abs() <= 0.01, "the rate moves by at most a step")
    verify(1 <= row.rate <= 1.25, "the rate is in its range")
    verify(row.depth <= 30, "the buffer is within its capacity")
    previous = row.rate
  }

  counts = [
    rows.count(row => row.sequence is not none),
    rows.sum(row => row.late),
    rows.sum(row => row.duplicates),
    rows.sum(row => row.overflow),
  ]
  verify(
    counts == [totals.played, totals.late, totals.duplicates, totals.overflow],
    "the totals agree",
  )
  verify(counts.sum() == packet_count, "each packet is counted once")
  verify(counts.all(count => count > 0), "the trace has packets of each kind")
}

// The call has one pause if its timestamps rise all at once, and the most if they rise by a frame
// and a half. `quiet_peak` is the rate that its pauses have time to reach with `pauses_only`.
fn verify_longest(
  api: web.Client,
  team: Url,
  rise: Int,
  frames: Int,
  silence_frames: Int,
  quiet_peak: Speed,
) {
  trace = new_longest_trace(api, team, rise)
  totals = totals_of(api, new_run(api, trace, roomy))
  verify(totals.played == packet_count and totals.frames == frames, "the whole call is played")
  verify(totals.silence_frames == silence_frames, "each pause is there in full")

  in_pauses = `{"target_depth":1,"capacity":500000,"max_rate":4,"pauses_only":true}`
  quiet = totals_of(api, new_run(api, trace, in_pauses))
  verify(
    quiet == Totals { ..totals, sped_up_frames: 0, peak_rate: quiet_peak },
    "only the pauses are sped up",
  )
}

data Refusal is Json { error: Text }

fn verify_limit_on_rows(api: web.Client, team: Url) {
  file = "sequence,arrival_ms\n" + "0,0\n".repeat(packet_count)
  verify(send_trace(api, team, "copies", file).status == 201, "a file may have 500,000 rows")

  reply = send_trace(api, team, "copies", file + "0,0\n")
  verify(
    reply.status == 400 and json.decode<Refusal>(reply.body).error == "invalid_trace",
    "one more row is refused",
  )
}

fn main() {
  var server = start()
  api = sign_up()
  team = new_team(api)
  run = new_run(api, new_trace(api, team, "long", largest_trace(), wraps: "true"), run_settings)

  // The server is killed during the replay, which it has to take up again.
  _ = exec.stop(server, :kill, 0s)
  server = start()
  totals = totals_of(api, run)

  api.download("{run}/timeline.csv", "timeline.csv")
  verify_timeline(io.read_text("timeline.csv"), totals)

  verify_longest(api, team, 80_000_000, 1_499_998, 499_999, quiet_peak: 4)
  verify_longest(api, team, 240, 1_333_332, 333_333, quiet_peak: 1.01)
  verify_limit_on_rows(api, team)
  stop(server)
}
