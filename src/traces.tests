import server/scenarios { count_files_containing, power_loss, start, TestClient }
import ./main
import ./samples { file_of }
import ./scenes {
  bursty_call, count_traces, finished, new_run, new_team, new_trace, paused_call, send_trace,
  sign_up,
}

with scenarios

test "a trace is described, and downloads as it was sent, even after a power failure" {
  scenarios.run(main.main, () => {
    ann = sign_up("ann")
    team = new_team(ann)
    file = "sequence,arrival_ms,note\n65535,0,a\n2,99.9,b\n2,100,c\n"
    reply = send_trace(ann, team, "name=video&frame_ms=33.333&wraps=true", file)
    expect reply.status() == 201
    expect reply.body.contains(`"frame_ms":33.333,"wraps":true,"packets":3,"lost":2`)

    power_loss()
    start([])
    path = "{team}/traces/{reply.text_at("id")}"
    expect ann.get(path).body == reply.body
    expect ann.get("{path}/packets.csv").body == file
  })
}

test "a bad upload is refused with the reason, and isn't stored" {
  scenarios.run(main.main, () => {
    ann = sign_up("ann")
    team = new_team(ann)
    reply = send_trace(ann, team, "name=a", file_of("0,0 1,soon"))
    expect reply.status() == 400 and reply.text_at("error") == "invalid_trace"
    expect reply.text_at("message").starts_with("line 3: arrival_ms")

    for query in ["", "name=%20", "name=a&frame_ms=0", "name=a&frame_ms=1001", "name=a&wraps="] {
      expect send_trace(ann, team, query).status() == 400
    }

    expect count_traces(ann, team) == 0
  })
}

fn file_with_columns(count: Size) -> Text {
  others = List.filled_by(count - 2, n => ",note{n}")
  "sequence,arrival_ms{others.join("")}\n0,0{",".repeat(count - 2)}\n"
}

test "a file may have 100 columns, and no two with the same name" {
  scenarios.run(main.main, () => {
    ann = sign_up("ann")
    team = new_team(ann)
    expect send_trace(ann, team, file: file_with_columns(100)).status() == 201
    for file in [file_with_columns(101), "sequence,arrival_ms,note,note\n0,0,a,b\n"] {
      reply = send_trace(ann, team, file: file)
      expect reply.status() == 400 and reply.text_at("error") == "invalid_trace"
    }
  })
}

test "a trace shows its clock rate and its pauses, and at another clock rate is another trace" {
  scenarios.run(main.main, () => {
    ann = sign_up("ann")
    team = new_team(ann)
    for (query, shown) in [
      ("&clock_rate=8000", `"clock_rate":8000,"pauses":1,`),
      ("", `"clock_rate":null,"pauses":0,`),
      ("&clock_rate=4000", `"clock_rate":4000,"pauses":5,`),
      ("&clock_rate=1000000", `"clock_rate":1000000,"pauses":0,`),
    ] {
      reply = send_trace(ann, team, "name=call{query}", paused_call)
      expect reply.status() == 201 and reply.body.contains(shown)
      repeat = send_trace(ann, team, "name=call{query}", paused_call)
      expect repeat.status() == 200 and repeat.body == reply.body
    }
  })
}

test "bad timestamps or a bad clock rate are refused, and nothing is stored" {
  scenarios.run(main.main, () => {
    ann = sign_up("ann")
    team = new_team(ann)
    files: List<(Text, Str)> = [
      (bursty_call, "no column is named timestamp"),
      (file_of("0,4294967296,0"), "timestamp must be a whole number"),
      (file_of("0,160,0 1,0,20"), "timestamp falls"),
      (file_of("0,0,0 0,160,20"), "timestamp differs"),
      (file_of("0,0,0 1,80000001,20"), "the timestamps span more than 500000 frames"),
    ]
    for (file, reason) in files {
      reply = send_trace(ann, team, "name=a&clock_rate=8000", file)
      expect reply.status() == 400 and reply.text_at("error") == "invalid_trace"
      expect reply.text_at("message").contains(reason)
    }

    for rate in ["0", "-1", "1000001", "8000.5", "fast", ""] {
      expect send_trace(ann, team, "name=a&clock_rate={rate}", paused_call).status() == 400
    }

    expect count_traces(ann, team) == 0
  })
}

// A perfect call whose numbers have 16 bits.
fn rtp_call(first: Int, packets: Size) -> Text {
  file_of(List.filled_by(packets, n => "{(first + n) % 65_536},{n * 20}").join(" "))
}

// Uploads a file, and returns how many of its packets a run plays, and how many it calls late.
fn played_and_late(member: TestClient, team: Str, query: Str, file: Str) -> (Int, Int) {
  trace = new_trace(member, team, query, file)
  run = new_run(member, trace, `{"target_depth":3,"capacity":50,"max_rate":1.25}`)
  reply = finished(member, run)
  (reply.int_at("summary.played"), reply.int_at("summary.late"))
}

test "a call that wraps is refused, unless the upload says whether it does" {
  scenarios.run(main.main, () => {
    ann = sign_up("ann")
    (team, file) = (new_team(ann), rtp_call(65_000, 3000))
    reply = send_trace(ann, team, "name=a", file)
    expect reply.status() == 400 and reply.text_at("error") == "invalid_trace"
    expect reply.text_at("message").starts_with("line 538: ")
    expect reply.text_at("message").contains("set wraps to true or false")
    expect count_traces(ann, team) == 0
    expect count_files_containing("sequence,arrival_ms") == 0

    expect played_and_late(ann, team, "name=a&wraps=true", file) == (3000, 0)
    expect played_and_late(ann, team, "name=a&wraps=false", file) == (536, 2464)
  })
}

test "a wrap is suspected if the numbers fit in 16 bits, and one is over 32,768 below the highest" {
  scenarios.run(main.main, () => {
    ann = sign_up("ann")
    team = new_team(ann)
    cases: List<(Str, Int?)> = [
      ("32768,0 0,20", none),
      ("32769,0 0,20", 3),
      ("32769,0 0,20 65536,40", none),
      ("32769,0 0,20 65535,40", 3),
      ("0,0 32769,20", none),
      ("40000,0 20000,20 7231,40", 4),

      // The first to arrive is named, and a tie goes by the file's order.
      ("1,60 2,40 3,40 40000,0", 3),
      ("0,0 32769,0", none),
    ]
    for (rows, line) in cases {
      reply = send_trace(ann, team, file: file_of(rows))
      if line is some(number) {
        expect reply.status() == 400 and reply.text_at("message").starts_with("line {number}: ")
      } else {
        expect reply.status() == 201 and reply.body.contains(`"wraps":false`)
      }
    }
  })
}

test "leaving out wraps repeats an upload that set it to false, unless the file seems to wrap" {
  scenarios.run(main.main, () => {
    ann = sign_up("ann")
    (team, falling) = (new_team(ann), file_of("32769,0 0,20"))
    expect send_trace(ann, team, "name=a&wraps=false", falling).status() == 201
    reply = send_trace(ann, team, "name=a", falling)
    expect reply.status() == 400 and reply.text_at("error") == "invalid_trace"
    expect reply.text_at("message").starts_with("line 3: ")

    expect send_trace(ann, team, "name=a&wraps=false", file_of("0,0")).status() == 201
    expect send_trace(ann, team, "name=a", file_of("0,0")).status() == 200
  })
}

test "an unknown option is reported ahead of an upload's other mistakes" {
  scenarios.run(main.main, () => {
    ann = sign_up("ann")
    reply = send_trace(ann, new_team(ann), "name=x&wrap=true&frame_ms=0", "not a trace")
    expect reply.status() == 400 and reply.text_at("error") == "unknown_name"
    expect reply.text_at("field") == "wrap"
  })
}

test "an upload with an unknown option is refused, and told which" {
  scenarios.run(main.main, () => {
    ann = sign_up("ann")
    team = new_team(ann)
    for (query, option) in [
      ("name=a&wrap=true", "wrap"),
      ("name=a&clockrate=8000", "clockrate"),
      ("framems=10&name=a", "framems"),
      ("name=a&WRAPS", "WRAPS"),
      ("title=a", "title"),
    ] {
      reply = send_trace(ann, team, query, paused_call)
      expect reply.status() == 400 and reply.text_at("message").starts_with("{option}: ")
    }

    expect count_traces(ann, team) == 0
    expect count_files_containing(paused_call) == 0
    expect send_trace(ann, team, "n%61me=why?%26wrap=1&&", paused_call).status() == 201
  })
}

type Packets = Int where 1 <= it <= 200

test "without wraps, a perfect call is played in full or else refused, wherever its numbers begin" (
  any_first: u16,
  before_wrap: Packets,
  packets: Packets,
) {
  first = each(Int(any_first), 65_536 - before_wrap)
  scenarios.run(main.main, () => {
    ann = sign_up("ann")
    (team, file) = (new_team(ann), rtp_call(first, packets))
    if first + packets > 65_536 {
      expect send_trace(ann, team, "name=a", file).status() == 400
    } else {
      expect played_and_late(ann, team, "name=a", file) == (packets, 0)
    }
  })
}

type Option = Text where it.size <= 40

test "no option of an upload is ignored" (any_option: Option, known: u8, at: u8) {
  options = ["name", "frame_ms", "wraps", "clock_rate"]
  word = options[known % 4]
  typo = "{word[..at % word.size]}{word[at % word.size + 1..]}"
  scenarios.run(main.main, () => {
    ann = sign_up("ann")
    team = new_team(ann)
    for option in [typo, any_option].filter(it => not options.has(it)) {
      reply = send_trace(ann, team, "name=a&{option.percent_encode()}=1", paused_call)
      expect reply.status() == 400 and (option.is_empty() or reply.text_at("field") == option)
    }

    expect count_traces(ann, team) == 0
  })
}

test "someone who is in two teams opens neither to the other" {
  scenarios.run(main.main, () => {
    (ann, bo) = (sign_up("ann"), sign_up("bo"))
    (anns_team, bos_team) = (new_team(ann), new_team(bo))
    path = new_trace(ann, anns_team)
    _ = scenes.add_seat(bo, bos_team, "ann")

    expect bo.get(path).status() == 404
    expect bo.get("/teams").int_at("items.size") == 1
    expect ann.get(path.replace(anns_team, bos_team)).status() == 404
  })
}
