// The stored data, and the rules that every change to it has to pass.
import error
import server/attachments
import server/http { SignedIn }
import server/private_rows { Private, Reader }
import server/saved_state { Tx }
import server/store
import ./pace { Settings }
import ./replays
import ./summary { Summary }
import ./trace { Trace }

pub type Name = Text
  where not it.is_blank() and it.size <= 200, "must be 1 to 200 bytes, and not blank"

pub data Team { name: Name }

pub type Role = owner | engineer

pub data SeatIndexes { member: store.Index<Text>, owner: store.Index<Text> }

pub SeatIndexes is store.Indexes<(Text, Text), Role> {
  fn add_keys(edit self, key: (Text, Text), role: Role) {
    @member.add(key.1)
    if role is :owner { @owner.add(key.1) }
  }
}

// A trace, whose file is kept as it was sent.
pub data Upload {
  name: Name,
  format: trace.Format,
  packets: Size,
  lost: Size,
  pauses: Size = 0,
  uploaded_at: Moment,
  file: attachments.File,
}

pub data Done { summary: Summary, report: attachments.File }
pub type Failure = out_of_space | server_error
pub type Outcome = done(Done) | failed(Failure)

// A run is pending until it has an outcome.
pub data Run { settings: Settings, created_at: Moment, outcome: Outcome? = none }

// A run's team, trace and id.
pub type RunKey = (Text, Text, Text)

pub data OrphanIndexes { free_at: store.Due }

pub OrphanIndexes is store.Indexes<(Text, Text), Moment> {
  fn add_keys(edit self, _key: (Text, Text), free_at: Moment) { @free_at.add(free_at) }
}

// A trace whose packets have been saved, and whose file hasn't yet.
pub type Staged {
  pub readonly key: (Text, Text),
  pub readonly at: Moment,
  pub readonly packets: Size,
  pub readonly lost: Size,
  pub readonly pauses: Size,
}

// An upload has to be done within this time.
pub const max_upload_time = 10m

// Each `Private` row belongs to a team, and only access.stet can look inside it.
pub type State {
  pub teams: store.Table<Text, Private<Team>> = store.Table(),

  // By team and member. `Private` wouldn't hide a key, so the table itself is private.
  seats: store.Table<(Text, Text), Role, store.InMemory, SeatIndexes> = store.Table(),

  // By team and id.
  pub traces: store.Table<(Text, Text), Private<Upload>> = store.Table(),

  // What each trace's file was read as, for its replays. These rows are large, so they're on disk,
  // where even asking whether one is there reads it. The rules only ask that as it's staged.
  packets: store.Table<(Text, Text), Private<Trace>, store.OnDisk> = store.Table(),

  // When to free each row of `packets` that has no trace. A deleted trace's is due at once, and an
  // upload's when its time is up. Removing a row from the disk reads it, so freeing all of a team's
  // in one change could take seconds and gigabytes.
  orphans: store.Table<(Text, Text), Moment, store.InMemory, OrphanIndexes> = store.Table(),

  pub runs: store.Table<RunKey, Private<Run>> = store.Table(),
}

pub State is store.Tables { orphans as "discarded" }

pub const database = saved_state.Database<State>.new()

// Each trace and each orphan has its packets, and nothing is both. To test that on every change
// would read the disk, so it's only proved.
spec fn State.has_all_packets(self) -> Bool {
  every key: (Text, Text) {
    (is_trace, is_orphan) = (@traces.row(key) is not none, @orphans.row(key) is not none)
    not (is_trace and is_orphan) and if is_trace or is_orphan { @packets.row(key) is not none }
  }
}

pub proof fn begins_with_all_packets() { claim State {}.has_all_packets() }

pub spec fn State.has_seat(self, team: Str, member: Str) -> Bool {
  @seats.row((team, member)) is not none
}

// This would tell anyone who is in a team, so main.stet lists who may call it.
pub fn State.role_of(self, team: Str, member: Str) -> Role? { @seats.get((team, member)) }

// The seats of the team that the reader is for.
pub fn State.seats_in(self, reader: Reader) -> store.Iter<(Text, Text), Role, store.InMemory> {
  claim every key, _ in result.rows_left() { key.0 == reader.owner }

  @seats.all().under(reader.owner)
}

pub fn State.has_seat_in(self, reader: Reader, member: Str) -> Bool {
  claim result == @has_seat(reader.owner, member)

  @seats.has((reader.owner, member))
}

// The caller's own seats, in all teams.
pub fn State.seats_of(
  self,
  caller: SignedIn<Text>,
) -> store.Iter<(Text, Text), Role, store.InMemory, store.ByIndex<(Text, Text)>> {
  claim every key, _ in result.rows_left() { key.1 == caller.id }

  @seats.all_with_key(it => it.member, caller.id)
}

pub fn State.count_seats(self) -> Int { @seats.size() }

pub fn State.add_seat(edit self, team: Str, member: Str, role: Role) {
  @seats.insert((team, member), role)
}

pub fn State.remove_seat(edit self, edit tx: Tx, team: Str, member: Str) {
  @seats.remove((team, member))
  tx.withhold_stored_responses(member)
}

// Saves a trace's packets, which are too large for the change that saves its file. They're freed in
// the end, unless `add_trace` follows.
pub fn State.stage_trace(edit self, team: Str, id: Str, take parsed: Trace, now: Moment) -> Staged {
  claim result.packets == parsed.packets.size

  if @traces.has((team, id)) { panic("the id is new") }
  staged = Staged {
    key: (team, id),
    at: now,
    packets: parsed.packets.size,
    lost: parsed.count_lost(),
    pauses: parsed.pauses.size,
  }

  @packets.insert((team, id), Private(team, parsed))
  @orphans.insert((team, id), now + max_upload_time)
  staged
}

pub fn State.add_trace(edit self, staged: Staged, take upload: Upload) {
  // The rules judge a run's summary by this count, since they don't read the packets.
  proved require upload.packets == staged.packets

  if not @orphans.has(staged.key) { fail error.unavailable("the upload took too long") }
  @orphans.remove(staged.key)
  @traces.insert(staged.key, Private(staged.key.0, upload))
}

// Has the packets freed at once, unless their trace has been added.
pub fn State.unstage_trace(edit self, staged: Staged, now: Moment) {
  if @orphans.has(staged.key) and not @traces.has(staged.key) { @orphans.put(staged.key, now) }
}

pub fn State.packets_of(self, team: Str, id: Str) -> Private<Trace>? { @packets.get((team, id)) }

pub fn State.remove_trace(edit self, team: Str, id: Str, now: Moment) {
  _ = @runs.remove_range(:under((team, id)))
  @traces.remove((team, id))
  @orphans.insert((team, id), now)
}

pub fn State.count_orphans(self) -> Int { @orphans.size() }

pub fn State.times_to_free(self) -> store.Times<(Text, Text)> { @orphans.times(it => it.free_at) }

pub fn State.free_packets(edit self, edit tx: Tx, key: (Text, Text)) {
  if not @orphans.has(key) { panic("only an orphan comes due") }
  tx.allow_when_full()
  @packets.remove(key)
  @orphans.remove(key)
}

pub fn State.remove_team(edit self, edit tx: Tx, team: Str) {
  // A new table won't compile until it's listed here.
  State { teams: _, seats: _, traces: _, packets: _, orphans: _, runs: _ } = self

  for (_, member) in @seats.all().under(team).keys() { tx.withhold_stored_responses(member) }
  keys = @traces.all().under(team).keys()
  for done, key in keys {
    invariant every at in 0..done { @orphans.row(keys[at]) is not none }
    invariant every other: (Text, Text) {
      (other.0 == team and @traces.row(other) is not none)
        or identical(@orphans.row(other), (old @orphans).row(other))
    }

    @orphans.insert(key, tx.now)
  }

  _ = @runs.remove_range(:under(team))
  _ = @traces.remove_range(:under(team))
  _ = @seats.remove_range(:under(team))
  @teams.remove(team)
  replays.drop_deleted(self, edit tx, team)
}

// Takes a deleted account out of one team, or returns false if it's in none. The others keep the
// team's work, so a team is only deleted with its last member.
pub fn State.leave_one_team(edit self, edit tx: Tx, member: Str) -> Bool {
  require member == tx.user_id  // The rules judge this change as the account's own.

  seat = @seats.all_with_key(it => it.member, member).limit(1).keys().first() else return false
  was_owner = @seats.get(seat) == :owner
  @seats.remove(seat)
  if not was_owner { return true }

  // Ids are in order of time, so this is the member with the oldest account.
  if @seats.all().under(seat.0).limit(1).keys().first() is some(successor) {
    @seats.put(successor, :owner)
  } else {
    @remove_team(edit tx, seat.0)
  }

  true
}

pub State is saved_state.Stored {
  keeps_members = true
  keeps_files = true
  keeps_jobs = true

  fn rules(before: State, after: State, edit tx: Tx) {
    // A new table won't compile until it's listed here.
    State { teams, seats, traces, packets, orphans, runs } = after

    is_filed_right = teams.all_changes(before.teams, (team, _, row) => is_owned_by(row, team))
      and traces.all_changes(before.traces, ((team, _), _, row) => is_owned_by(row, team))
      and runs.all_changes(before.runs, ((team, _, _), _, row) => is_owned_by(row, team))
    kept_is_filed_right = tx.keeps_rule("a row belongs to the team in its key", is_filed_right)
    proved require kept_is_filed_right

    by_owner = teams.all_changes(before.teams, (team, _, _) => before.is_run_by(team, tx.user_id))
      and seats.all_changes(before.seats, ((team, member), _, role) => {
        before.is_run_by(team, tx.user_id) or (member == tx.user_id and role is none)
      })

    kept_by_owner =
      tx.keeps_rule("only its owner changes a team, though anyone may leave", by_owner)
    proved require kept_by_owner

    has_one_owner = seats.all_changes(before.seats, ((team, _), _, _) => {
      roles = seats.all().under(team).values()
      if teams.has(team) { roles.count(role => role is :owner) == 1 } else { roles.is_empty() }
    })

    tx.guard_rule("a team has one owner", has_one_owner)

    by_member = traces.all_changes(before.traces, ((team, _), was, now) => {
      before.seats.has((team, tx.user_id)) and (was is none or now is none)
    })

    kept_by_member =
      tx.keeps_rule("only a member adds or removes a trace, and nobody edits one", by_member)
    proved require kept_by_member

    // An orphan's packets were seen as it was staged, so they aren't read from the disk again.
    has_packets = traces.all_changes(before.traces, (key, _, row) => {
      if row is none {
        orphans.has(key)
      } else {
        (before.orphans.has(key) or packets.has(key)) and not orphans.has(key)
      }
    })
      and orphans.all_changes(before.orphans, (key, was, _) => {
        was is not none or before.traces.has(key) or packets.has(key)
      })

    kept_has_packets = tx.keeps_rule("a trace's packets come and go with it", has_packets)
    proved require kept_has_packets

    spares_live_traces = orphans.all_changes(
      before.orphans,
      (key, _, free_at) => free_at is none or not traces.has(key),
    )
    kept_spares_live_traces =
      tx.keeps_rule("a live trace's packets aren't due to be freed", spares_live_traces)
    proved require kept_spares_live_traces

    if not tx.skips_proof {
      proved require if before.has_all_packets() { after.has_all_packets() }
    }

    runs_move_forward = runs.all_changes(before.runs, ((team, _, _), was, now) => {
      reader = private_rows.read_as(team)
      is_member = before.seats.has((team, tx.user_id))
      match (was?.read(reader), now?.read(reader)) {
        (none, some(run)) => is_member and run.outcome is none
        (some(pending), some(run)) => tx.user_id == "" and pending == Run { ..run, outcome: none }
        (_, none) => is_member
      }
    })

    kept_runs_move_forward = tx.keeps_rule(
      "a member adds or removes a run, and the server finishes it once",
      runs_move_forward,
    )
    proved require kept_runs_move_forward

    has_trace = runs.all_changes(before.runs, ((team, id, _), _, run) => {
      run is none or traces.has((team, id))
    })
      and traces.all_changes(
        before.traces,
        (key, _, row) => row is not none or runs.count_under(key) == 0,
      )
    kept_has_trace = tx.keeps_rule("a run's trace exists", has_trace)
    proved require kept_has_trace

    summary_fits = runs.all_changes(before.runs, ((team, id, _), _, row) => {
      reader = private_rows.read_as(team)
      run = row?.read(reader) else return true
      some(:done(done)) = run.outcome else return true
      traces.get((team, id))?.read(reader) is some(upload)
        and done.summary.fits(upload.packets, run.settings)
    })

    tx.guard_rule("a run's summary fits its own trace and settings", summary_fits)

    leaves_few_jobs = runs.all_changes(before.runs, ((team, _, _), _, row) => {
      row is not none or replays.is_queue_short(after, tx, team)
    })

    tx.guard_rule("deleted runs don't pile up in the queue", leaves_few_jobs)

    leaves_nothing = teams.all_changes(before.teams, (team, _, row) => {
      row is not none or (seats.count_under(team) == 0 and traces.count_under(team) == 0)
    })

    kept_leaves_nothing = tx.keeps_rule("a deleted team leaves nothing behind", leaves_nothing)
    proved require kept_leaves_nothing

    // An honest request can go over a quota, so these have messages, and get 409.
    has_room_for_teams =
      teams.size() <= before.teams.size() or seats.count_by(it => it.owner, tx.user_id) <= 20
    tx.guard_rule("quota of teams", has_room_for_teams, message: "You already own 20 teams.")

    has_room_for_seats =
      seats.all_changes(before.seats, ((team, _), _, _) => seats.count_under(team) <= 200)
    tx.guard_rule("quota of members", has_room_for_seats, message: "The team has 200 members.")

    has_room_for_traces =
      traces.all_changes(before.traces, ((team, _), _, _) => traces.count_under(team) <= 1000)
    tx.guard_rule("quota of traces", has_room_for_traces, message: "The team has 1,000 traces.")

    has_room_for_runs =
      runs.all_changes(before.runs, ((team, _, _), _, _) => runs.count_under(team) <= 10_000)
    tx.guard_rule("quota of runs", has_room_for_runs, message: "The team has 10,000 runs.")
  }
}

// A row that has been removed passes too.
fn is_owned_by<T>(row: Private<T>?, team: Str) -> Bool {
  if row is some(stored) { stored.owner == team } else { true }
}

// A team that doesn't exist yet is run by whoever is creating it.
fn State.is_run_by(self, team: Str, user_id: Str) -> Bool {
  not @teams.has(team) or @seats.get((team, user_id)) == :owner
}
