// These tests break each rule in `State.rules` on purpose. The routes never do, so nothing else
// would notice if a rule were weakened or removed.
import ./samples { trace_of }

// Returns whether the rules let `user_id` make this edit. Before it, Ann owns the team red, which
// has Bo in it and two traces. The second has a pending run and a finished one. A third is staged.
fn is_allowed(user_id: Str, make_edit: fn(edit State), pending: Run = new_run) -> Bool {
  var before = State {}
  before.add_team("red", "ann")
  before.seats.put(("red", "bo"), :engineer)
  before.put_trace("t")
  before.put_trace("used")
  _ = before.stage("staged")
  before.put_run("pending", pending)
  before.put_run("finished", finished_run)
  var after = copy before, tx = saved_state.fake_tx(user_id, Moment.epoch())
  make_edit(edit after)
  saved_state.run_rules(before, after, edit tx)
  tx.broken_rule is none
}

fn State.add_team(edit self, id: Str, owner: Str) {
  @teams.put(id, Private(id, Team { name: "Voice" }))
  @seats.put((id, owner), :owner)
}

fn upload(team: Str, name: Name = "call") -> Private<Upload> {
  file = attachments.fake_file()
  Private(team, Upload {
    name,
    format: trace.Format {},
    packets: 1,
    lost: 0,
    uploaded_at: Moment.epoch(),
    file,
  })
}

fn State.put_trace(edit self, id: Str, owner: Str = "red") {
  @traces.put(("red", id), upload(owner))
  @packets.put(("red", id), Private(owner, trace_of("0,0")))
}

fn State.stage(edit self, id: Str) -> Staged {
  @stage_trace("red", id, trace_of("0,0"), Moment.epoch())
}

const new_run = Run {
  settings: Settings { target_depth: 2, capacity: 4, max_rate: 1.5 },
  created_at: Moment.epoch(),
}

const finished_run = Run { ..new_run, outcome: :failed(:out_of_space) }

fn State.put_run(edit self, id: Str, run: Run) {
  @runs.put(("red", "used", id), Private("red", run))
}

test "a row belongs to the team in its key" {
  team = Team { name: "Video" }
  expect is_allowed("ann", state => state.teams.put("red", Private("red", team)))
  expect not is_allowed("ann", state => state.teams.put("red", Private("blue", team)))
  expect not is_allowed("ann", state => state.put_trace("u", owner: "blue"))
  expect not is_allowed("ann", state => state.runs.put(("red", "t", "r"), Private("blue", new_run)))
}

test "only its owner changes a team, though anyone may leave" {
  expect is_allowed("ann", state => state.seats.put(("red", "cy"), :engineer))
  expect not is_allowed(each("bo", "cy", ""), state => state.seats.put(("red", "cy"), :engineer))
  expect not is_allowed("bo", state => state.teams.put("red", Private("red", Team { name: "B" })))
  expect is_allowed("bo", state => state.seats.remove(("red", "bo")))
  expect not is_allowed("cy", state => state.seats.remove(("red", "bo")))
}

test "a team has one owner" {
  expect not is_allowed("ann", state => state.seats.remove(("red", "ann")))
  expect not is_allowed("ann", state => state.seats.put(("red", "bo"), :owner))
  expect not is_allowed("ann", state => state.seats.put(("no team", "ann"), :owner))
}

test "someone may own 20 teams, and a team may have 200 members" {
  extra = each(0, 1)
  expect is_allowed("ann", state => for n in 1..20 + extra { state.add_team("{n}", "ann") })
    == (extra == 0)
  expect is_allowed(
    "ann",
    state => for n in 2..200 + extra { state.seats.put(("red", "{n}"), :engineer) },
  ) == (extra == 0)
}

test "only a member adds or removes a trace, and nobody edits one" {
  user = each("bo", "cy", "")
  expect is_allowed(user, state => state.put_trace("u")) == (user == "bo")
  expect is_allowed(user, state => state.remove_trace("red", "t", Moment.epoch())) == (user == "bo")
  expect not is_allowed(user, state => state.traces.put(("red", "t"), upload("red", "other")))
}

test "a team may have 1,000 traces" {
  total = each(1000, 1001)
  expect is_allowed("bo", state => for n in 2..total { state.put_trace("{n}") }) == (total == 1000)
}

test "a member adds or removes a run, and the server finishes it once" {
  user = each("bo", "cy", "")
  expect is_allowed(user, state => state.put_run("new", new_run)) == (user == "bo")
  expect is_allowed(user, state => state.runs.remove(("red", "used", "pending"))) == (user == "bo")
  expect is_allowed(user, state => state.put_run("pending", finished_run)) == (user == "")
  expect not is_allowed(user, state => state.put_run("new", finished_run))
  expect not is_allowed(user, state => state.put_run("finished", new_run))

  other_outcome = Run { ..new_run, outcome: :failed(:server_error) }
  expect not is_allowed(user, state => state.put_run("finished", other_outcome))
  other_settings = Run { ..finished_run, settings: Settings { ..new_run.settings, capacity: 9 } }
  expect not is_allowed(user, state => state.put_run("pending", other_settings))
}

// The trace has one packet, and the run has a capacity of 4 and a largest rate of 1.5.
fn may_finish_with(change: fn(edit Summary), run: Run = new_run) -> Bool {
  var totals = Summary {
    played: 1,
    late: 0,
    duplicates: 0,
    overflow: 0,
    underruns: 0,
    underrun_frames: 0,
    concealed_frames: 0,
    sped_up_frames: 0,
    frames: 1,
    peak_rate: 1.5,
    peak_depth: 4,
    mean_depth: 1,
  }

  change(edit totals)
  done = Done { summary: totals, report: attachments.fake_file() }
  is_allowed(
    "",
    state => state.put_run("pending", Run { ..run, outcome: :done(done) }),
    pending: run,
  )
}

test "a run's summary fits its own trace and settings" {
  expect may_finish_with(_ => {})
  expect may_finish_with(it => it = Summary { ..it, played: 0, overflow: 1, peak_rate: 1 })

  expect not may_finish_with(it => it.played = each(0, 2))
  expect not may_finish_with(it => it.late = 1)
  expect not may_finish_with(it => it.duplicates = 1)
  expect not may_finish_with(it => it.overflow = 1)
  expect not may_finish_with(it => it = Summary { ..it, late: 1, overflow: -1 })
  expect not may_finish_with(it => it.peak_rate = each<pace.Speed>(0.9999, 1.5001))
  expect not may_finish_with(it => it.peak_depth = each(-1, 5))
}

test "a run with pauses_only has no sped up frames" {
  in_pauses = Run { ..new_run, settings: Settings { ..new_run.settings, pauses_only: true } }
  expect may_finish_with(_ => {}, in_pauses)
  expect not may_finish_with(it => it.sped_up_frames = 1, in_pauses)
  expect may_finish_with(it => it.sped_up_frames = 1)
}

test "a run's trace exists" {
  expect not is_allowed(
    "bo",
    state => state.runs.put(("red", "gone", "r"), Private("red", new_run)),
  )
  expect not is_allowed("bo", state => {
    state.traces.remove(("red", "used"))
    state.orphans.put(("red", "used"), Moment.epoch())
  })
}

test "a team may have 10,000 runs" {
  total = each(10_000, 10_001)
  expect is_allowed("bo", state => for n in 2..total { state.put_run("{n}", new_run) })
    == (total == 10_000)
}

test "deleted runs don't pile up in the queue" {
  var before = State {}, tx = saved_state.fake_tx("ann", Moment.epoch())
  before.add_team("red", "ann")
  before.put_trace("used")
  for n in 0..6 {
    before.put_run("{n}", new_run)
    replays.add(edit tx, "red", "used", "{n}")
  }

  deleted = each(3, 4, 6)
  is_dropped = each(false, true)
  var after = copy before
  for n in 0..deleted { after.runs.remove(("red", "used", "{n}")) }
  if is_dropped { replays.drop_deleted(after, edit tx, "red") }
  saved_state.run_rules(before, after, edit tx)
  expect (tx.broken_rule is none) == (is_dropped or deleted == 3)
}

test "a deleted team leaves nothing behind" {
  left = each("nothing", "seats", "traces")
  expect (left == "nothing") == is_allowed("ann", state => {
    state.teams.clear()
    state.runs.clear()
    if left != "seats" { state.seats.clear() }
    if left != "traces" {
      for id in ["t", "used"] { state.remove_trace("red", id, Moment.epoch()) }
    }
  })
}

test "a trace's packets come and go with it" {
  expect not is_allowed("bo", state => state.traces.put(("red", "u"), upload("red")))
  expect not is_allowed("bo", state => state.traces.remove(("red", "t")))

  // Packets can't be staged unless they're there, and mustn't stay due to be freed.
  expect is_allowed("bo", state => _ = state.stage("u"))
  expect not is_allowed("bo", state => state.orphans.put(("red", "u"), Moment.epoch()))
  is_still_due = each(false, true)
  expect is_allowed("bo", state => {
    state.traces.put(("red", "staged"), upload("red"))
    if not is_still_due { state.orphans.remove(("red", "staged")) }
  }) == not is_still_due
}

test "a live trace's packets aren't due to be freed" {
  expect not is_allowed(
    each("ann", "cy", ""),
    state => state.orphans.put(("red", "t"), Moment.epoch()),
  )
}

test "a deleted trace's packets are due to be freed, and another trace's are kept" {
  var state = State {}, tx = saved_state.fake_tx("", Moment.epoch())
  for id in ["t", "u"] { state.put_trace(id) }
  state.remove_trace("red", "t", Moment.epoch())
  expect state.orphans.all().keys() == [("red", "t")]

  state.free_packets(edit tx, ("red", "t"))
  expect state.packets.all().keys() == [("red", "u")] and state.orphans.size() == 0
}

test "staged packets are freed unless their trace is added, which it then can't be" {
  var state = State {}, tx = saved_state.fake_tx("", Moment.epoch())
  (added, refused, abandoned) = (state.stage("a"), state.stage("r"), state.stage("z"))
  row = upload("red").read(private_rows.read_as("red")) else panic("it's that team's")
  state.add_trace(added, row)
  for staged in [added, refused] { state.unstage_trace(staged, Moment.epoch()) }
  expect state.orphans.all().to_list()
    == [(refused.key, Moment.epoch()), (abandoned.key, Moment.epoch() + 10m)]

  state.free_packets(edit tx, abandoned.key)
  expect state.add_trace(abandoned, row) fails error.Error { status: 503, .. }
}
