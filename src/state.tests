// These tests break each rule in `State.rules` on purpose. The routes never do, so nothing else
// would notice if a rule were weakened or removed.

// Returns whether the rules let `user_id` make this edit. Before it, Ann owns the team red, which
// has Bo in it and a trace.
fn is_allowed(user_id: Str, make_edit: fn(edit State)) -> Bool {
  var before = State {}
  before.add_team("red", "ann")
  before.seats.put(("red", "bo"), :engineer)
  before.traces.put(("red", "t"), upload("red"))
  var after = copy before, tx = saved_state.fake_tx(user_id, Moment.epoch())
  make_edit(edit after)
  saved_state.run_rules(before, after, edit tx)
  tx.broken_rule is none
}

fn State.add_team(edit self, id: Str, owner: Str) {
  @teams.put(id, Private(id, Team { name: "Voice" }))
  @seats.put((id, owner), :owner)
}

fn upload(team: Str, name: Name = "call") -> Private<Upload> {
  file = attachments.fake_file()
  Private(team, Upload {
    name,
    format: trace.Format {},
    packets: 1,
    lost: 0,
    uploaded_at: Moment.epoch(),
    file,
  })
}

test "a row belongs to the team in its key" {
  team = Team { name: "Video" }
  expect is_allowed("ann", state => state.teams.put("red", Private("red", team)))
  expect not is_allowed("ann", state => state.teams.put("red", Private("blue", team)))
  expect not is_allowed("ann", state => state.traces.put(("red", "u"), upload("blue")))
}

test "only its owner changes a team, though anyone may leave" {
  expect is_allowed("ann", state => state.seats.put(("red", "cy"), :engineer))
  expect not is_allowed(each("bo", "cy", ""), state => state.seats.put(("red", "cy"), :engineer))
  expect not is_allowed("bo", state => state.teams.put("red", Private("red", Team { name: "B" })))
  expect is_allowed("bo", state => state.seats.remove(("red", "bo")))
  expect not is_allowed("cy", state => state.seats.remove(("red", "bo")))
}

test "a team has one owner" {
  expect not is_allowed("ann", state => state.seats.remove(("red", "ann")))
  expect not is_allowed("ann", state => state.seats.put(("red", "bo"), :owner))
  expect not is_allowed("ann", state => state.seats.put(("no team", "ann"), :owner))
}

test "someone may own 20 teams, and a team may have 200 members" {
  extra = each(0, 1)
  expect is_allowed("ann", state => for n in 1..20 + extra { state.add_team("{n}", "ann") })
    == (extra == 0)
  expect is_allowed(
    "ann",
    state => for n in 2..200 + extra { state.seats.put(("red", "{n}"), :engineer) },
  ) == (extra == 0)
}

test "only a member adds or removes a trace, and nobody edits one" {
  user = each("bo", "cy", "")
  expect is_allowed(user, state => state.traces.put(("red", "u"), upload("red"))) == (user == "bo")
  expect is_allowed(user, state => state.traces.remove(("red", "t"))) == (user == "bo")
  expect not is_allowed(user, state => state.traces.put(("red", "t"), upload("red", "other")))
}

test "a team may have 1,000 traces" {
  total = each(1000, 1001)
  expect is_allowed(
    "bo",
    state => for n in 1..total { state.traces.put(("red", "{n}"), upload("red")) },
  ) == (total == 1000)
}
