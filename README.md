# Jitter buffer drain simulator

An HTTP service that replays recorded packet arrivals through a playout buffer, which speeds up to
drain itself when it runs deep. Upload a trace, run it under different settings, compare the
underruns, drops and waits, and download each run's timeline.

## Running it

    stet build
    tmp/main

It listens on `HOST` and `PORT` (127.0.0.1:8080), and keeps its data in the folder `DATA` (data/).
Give it at least 768 MiB of memory, by its container's limit or as `STET_MEMORY=768M`. That covers
uploads and replays together, since the large ones take turns. During the longest replays, the server
peaks at about 450 MiB with 8 of the largest uploads at once, and 540 MiB with 64. An upload that has
waited 30 s for its turn gets 503, and can be sent again. More memory lets more of them go at once. A
team with a full quota of runs takes about 10 MiB, so add that for each one beyond the first few.

**If strangers can reach the service, set `JOIN_CODE`,** or any of them can sign up and fill the disk.
`POST /join` then needs that exact text as `code` in its body, and otherwise gets 403 `wrong_code`.
Accounts that already exist don't need it. The server won't start if it's empty or has fewer than 16
characters. Choose a random one, since guesses aren't slowed down.

**Names aren't verified.** The service sends no mail, so an email address is a name like any other, and
anyone may have taken it. Ask a colleague for their account's name before you add it to a team.

```sh
url=http://127.0.0.1:8080
field() { sed "s/.*\"$1\":\"\([^\"]*\)\".*/\1/"; }
token=$(curl -s $url/join --json '{"name": "ann", "password": "a long password"}' | field token)
api() { curl -s -H "Authorization: Bearer $token" "$@"; }

printf 'sequence,arrival_ms\n0,0\n1,20\n1,21\n2,100\n3,100\n4,100\n5,100\n' > call.csv
team=$url/teams/$(api $url/teams --json '{"name": "Voice"}' | field id)
trace=$team/traces/$(api "$team/traces?name=call" --data-binary @call.csv | field id)
run=$trace/runs/$(api $trace/runs --json '{"target_depth": 1, "capacity": 3, "max_rate": 1.25}' | field id)

sleep 1
api $run; echo
api $run/timeline.csv
api $trace/comparison.csv
```

| Route | Methods |
|-|-|
| `/join`, `/login` | POST a `name` and a `password`, and get a `token`. To join, add the `code` if one is set |
| `/logout`, `/me` | POST to the first to sign out, and DELETE the second to delete your account |
| `/teams` | POST a `name`, GET yours |
| `/teams/:team` | DELETE |
| `/teams/:team/members` | POST an account's `name`, GET, and DELETE `/:member` |
| `/teams/:team/traces` | POST a CSV file, GET |
| `/teams/:team/traces/:trace` | GET, DELETE, and GET `/packets.csv` or `/comparison.csv` |
| `/teams/:team/traces/:trace/runs` | POST settings, GET |
| `/teams/:team/traces/:trace/runs/:id` | GET, DELETE, and GET `/timeline.csv` |

A list comes oldest first, as `items` and `next`. Pass `next` as `?from=` to get the following page.

**A trace** has a row for each packet that arrived, with the columns `sequence` and `arrival_ms`,
which may have three decimal places. Its query string gives its `name`, how long a packet plays for
as `frame_ms` (20 by default), and `wraps=true` if its sequence numbers have 16 bits, as RTP's do.
With `wraps`, a number means the nearest one to the highest that arrived before it, and the lower on a
tie. So a gap of 32,768 numbers or more is misread, and so is a copy that's over 32,768 numbers late (11
minutes at 20 ms). That's read as a later packet, which lengthens the call. A copy that's exactly 32,768
behind is the last that's still read as a copy.

Any option but `name`, `frame_ms`, `wraps` and `clock_rate` gets 400, which names it. If `wraps` is left
out, no number is above 65,535, and one arrives more than 32,768 below the highest before it, the file
gets 400 `invalid_trace` with the first such packet's line. Set `wraps` to true, or to false to have the
numbers read as they are.

**To tell the speaker's pauses from underruns,** add `clock_rate`, a whole number of ticks a second
from 1 to 1,000,000, and a column `timestamp` with RTP's, from 0 to 4,294,967,295. A trace shows its
`clock_rate`, or null, and how many `pauses` it has.

- From each number to the next, the timestamp's *rise* is the difference modulo 2³². The file gets 400
  `invalid_trace` if a rise is 2³¹ or more, if the rises total more than 500,000 frames, or if copies
  of a number have different timestamps. So a very late copy that `wraps` misreads usually gets the
  file refused.
- Pauses are found without the packets that arrive after the first copy of the highest number. For two
  neighbors that remain, the pause is their rise in frames, to the nearest with a half going up, less
  the difference of their numbers. If that's above 0, the lower is a *spurt's last packet*.

**A run** is `pending`, and then `done` with a `summary`, or `failed` with a `failure`. Its settings:

| Setting | Meaning |
|-|-|
| `target_depth` | How many packets the buffer aims to hold |
| `capacity` | The most that it can hold, which is at least the target |
| `max_rate` | The largest speed-up, from 1 to 4. At 1.25, playback is a quarter faster |
| `rate_step` | The most that the rate changes by between frames, from 0.0001 to 3, or by default 0.01 |
| `pauses_only` | `true` to speed up only while the speaker is quiet, or by default `false` |

With `pauses_only`, only `silence` frames are sped up, however deep the buffer is. So `sped_up_frames`
is 0, though `peak_rate` covers the silence, and a trace without pauses plays at normal speed. The rate
still never jumps by more than `rate_step`, so a pause has to ease back before it ends, and a short one
catches up little at a small step. A step of at least `max_rate` − 1 needs no easing back. Runs from
before this setting show `false`.

A played packet's *wait* is its frame's `time_ms` less the time that its first copy arrived, and is the
timeline's `wait_ms`. The summary and the comparison have `mean_wait_ms`, to three places with a tie
going to the even one, `p95_wait_ms`, the least wait that at least 95% of the played packets don't
exceed, and `peak_wait_ms`. These are null, or empty cells, for a run that was done before waits were
measured. `silence_frames` counts the frames of the pauses.

## How a trace is replayed

Frames begin at the first arrival. Each one takes these steps, and is a row of the timeline.

1. The packets that have arrived by now are taken in. One whose number has arrived before is a
   *duplicate*, and otherwise one whose turn has passed is *late*. If there's no room for one, the
   earliest in the call is discarded as *overflow*, and its turn has then passed.
2. The rate moves by up to a step toward 1 + √(`rate_step` × packets over the target), or `max_rate`
   if that's less. So it eases back before the buffer is down to its target. With `pauses_only`, a
   `silence` frame's rate is also at most 1 + `rate_step` × the frames left in its pause, counting
   itself, and any other frame's is 1.
3. The packet whose turn it is gets *played*. If it's missing, the frame is *concealed*. If the
   buffer is empty, that's an *underrun*, which lasts until the buffer is back at its target, or
   holds the call's or any spurt's last packet. Playback then resumes from the earliest packet there.
   The same wait at the start is called *filling*, and frames after the last packet was played are
   *ended*. Once a spurt's last packet is played or concealed, its pause's frames are *silence*, which
   plays nothing and uses up no turn, and then playback is *filling* as at the start. But if the pause's
   two neighbors have numbers more than 1 apart, playback goes straight on, so that what's missing is
   concealed or an underrun. If a spurt's last packet's turn passes by an overflow, or by resuming beyond
   it, its pause is skipped.
4. The frame lasts `frame_ms` ÷ rate, rounded up to a picosecond. The timeline's times are rounded
   down to a microsecond, and that doesn't add up from frame to frame.

## What's proved and what's tested

**Proved of a replay,** for all settings and every trace *as it was read*. Reading the file's numbers
and times and finding the pauses are only tested. So if a number is misread, a packet
that came on time can still be called late.

- The rate changes by no more than the step from one frame to the next, and stays from 1 to
  `max_rate`. The timeline's times agree: up to any frame, the call's average speed is in that range,
  to within a microsecond.
- With `pauses_only`, every frame but `silence` is at normal speed, so no packet is played faster, and
  `sped_up_frames` is 0.
- A frame whose depth is over the target plays faster than normal, unless `max_rate` is 1 or
  `pauses_only` forbids it. How much faster is only tested. At or under the target, the rate falls by a
  step, or to normal.
- Each packet is counted exactly once, as played, late, duplicate or overflow.
- A packet is a duplicate exactly if its number has come before. It's only late if its turn has passed
  and a later packet overtook it. It's only overflow if the buffer is full, and its turn hadn't passed
  before the frame that discards it. A packet that's taken in by the same frame as an overflow may fit
  both reasons, and which one it gets is only tested.
- A number that's played is in the trace and has arrived. Packets are played in order, and none twice.
- A frame's depth is the packets that have arrived, less those that were dropped or played earlier,
  and is never more than the capacity.
- Frames are timed, and are played, concealed, underrun, filling or ended, as steps 3 and 4 above say.
- A pause whose spurt's last packet is played or concealed gets exactly its number of `silence` frames
  straight after, and no other frame is `silence`.
- Once playback has begun, a frame is only `filling` if the number after the last one that was played or
  concealed does arrive. So no `filling` follows a pause whose next number was lost.
- If each packet arrives once, one frame after the packet or the pause before it, there's no underrun,
  concealed frame or drop.
- Each played frame has a wait, which is the time since its packet's first copy arrived. No other
  frame has one.
- The replay never goes on forever.
- The summary's `played`, `late`, `duplicates`, `overflow`, `underruns`, `silence_frames`, `peak_rate`
  and `peak_depth` agree with the frames. Its other figures are only tested.
- Only `ended` frames follow an `ended` frame, and a summary is the same with them as without, but
  for `late`, `duplicates` and `frames`.

These stop at the frames and the summary, before those are written as CSV or JSON. They don't rule out
a panic, which would fail the run.

**Proved of following `wraps`:** each number after the first is read as one with the same low 16 bits,
from 32,768 below the highest before it to 32,767 above. So a copy within that limit is read as the number
that it copies, and can't move the highest, by which the rest are read. That the rows are by then in the
order that they arrived is only tested.

**Proved of choosing one frame's rate:** without `pauses_only`, a pause makes no difference to the rate.
With it, a `silence` frame is only held below the usual rate as far as it must be to ease back to normal
as its pause ends. That a replay tells this choice how much of the pause is left is only tested.

**Proved of every route and background job:**

- A request can only read a team's name, members, traces and runs if its caller is in that team.
- Only a team's members add or delete its traces and runs. Only its owner deletes it, adds members or
  removes others.
- A trace's name, options and uploaded file are never changed.
- A run is only edited by the server, to give it an outcome, which then never changes.
- Every run that's saved has its trace, and a deleted team or trace leaves no members, traces or runs.

These trust sign-in and the store. The first doesn't cover what the server does with data once it has
read it, or the ids and numbers of rows. The others are also checked on every change. Replays read a
separate copy of a trace's packets, and it's only tested that this copy matches the file and stays as it
is. It's also only tested that deleting removes the files, and that a valid request is accepted.

**Proved of sign-up:** an account is only made by a request that has passed the check of the join code,
and while there's a code, the only text that passes is that code. The other ways that server/members
has to add an account are ruled out. Reading the code from `JOIN_CODE` and from the body is only tested.

**Checked on every change to the data:** a run's counts add up to its own trace's packets, and its
peaks keep within its own settings, with no `sped_up_frames` under `pauses_only`; a team has one owner;
a deletion leaves a team at most two queued jobs for each of its runs; and the quotas of teams, members,
traces and runs. It's proved that a replay of the right trace and settings passes the first of these.

**Only tested:**

- Reading a trace and finding its pauses, and the whole replay once more, against a plain model. That
  covers what a replay's proofs leave open, any `frame_ms` and `clock_rate`, times to the microsecond,
  and numbers and timestamps that wrap, with `pauses_only` and without.
- That a file from a perfect network has no underrun, concealed frame or drop, and all of its pauses.
- That an outage in an otherwise perfect call shows as an underrun or a concealed frame, wherever it
  falls among the pauses, if nothing overflows.
- That an upload is refused if it has an unknown option, or wraps and doesn't say so.
- That draining a burst causes no underrun.
- That adding stray packets after a call leaves the rest of its summary alone. The proof above
  compares two summaries of one timeline, and this compares the replays of two traces.
- That a run is replayed from its own trace and settings, and that its timeline is saved and written
  as CSV unchanged.
- The comparison CSV and the rest of the summary, its three waits included. On generated traces, each
  row and each run's summary has to equal what its downloaded timeline adds up to. One fixed comparison
  is also checked line by line, with a pending run and another trace's run left out.
- That no route shows or changes another team's data, timelines included, and that an outsider is
  answered as if the team didn't exist.
- That the join code is in no answer, log or saved file, that a refusal doesn't say whether a name is
  taken, and that a code that's too short stops the server before it opens its data.
- That teams take turns, and that accepted runs survive crashes, power failures, and a disk that's slow
  or fails for a while.
- On the built server, that data from before pauses and waits opens, with its figures and timelines.
  So does data from before `pauses_only`, whose pending run gets the old program's timeline.
  An old run of an outage that spans a pause keeps its figures, and a new run of that trace shows it.
- That an upload that isn't accepted leaves no file behind, whether it's refused, its sender hangs up,
  the disk fills or the server has too little memory.
- On the built server with 768 MiB, that during the longest replays each large upload gets 201 or 503, and
  each run is done within a minute. The gate does that for 15 s, and slow/busy.stet for 150 s.
- On the built server, the largest traces, and that a team with 1,000 traces and 10,000 runs is deleted
  within 5 s and 200 MiB. The gate does that with 80 MB of files, and this with a full GiB:

      stet build && stet build slow/full_quota.stet -o tmp/full_quota
      mkdir tmp/scratch && (cd tmp/scratch && PROGRAM=$PWD/../main URL=http://127.0.0.1:8080 ../full_quota)
      rm -r tmp/scratch

  slow/busy.stet is run in the same way.
