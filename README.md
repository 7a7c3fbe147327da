# Jitter buffer drain simulator

This is an HTTP service for engineers who tune voice and video receivers. It shows how a playout buffer
would behave on a real network, before you ship its settings. You upload a *trace*, which says when each
packet of a test call arrived. A *run* then replays that trace through a buffer that speeds up to drain
itself when it runs deep. You can compare the underruns, drops and waits of several runs, and download
each one's timeline. Traces and runs belong to a team, and only its members can see them.

## A first run

Build the server and start it:

    stet build
    tmp/main

Then run this in another shell. It signs up, creates a team, and uploads a call in which packet 1 comes
twice, and packets 2 to 5 are held up and come together. It replays that with room for three packets, and
again with room for four.

```sh
url=http://127.0.0.1:8080
field() { sed "s/.*\"$1\":\"\([^\"]*\)\".*/\1/"; }
token=$(curl -s $url/join --json '{"name": "ann", "password": "a long password"}' | field token)
api() { curl -s -H "Authorization: Bearer $token" "$@"; }

printf 'sequence,arrival_ms\n0,0\n1,20\n1,21\n2,100\n3,100\n4,100\n5,100\n' > call.csv
team=$url/teams/$(api $url/teams --json '{"name": "Voice"}' | field id)
trace=$team/traces/$(api "$team/traces?name=call" --data-binary @call.csv | field id)
run=$trace/runs/$(api $trace/runs --json '{"target_depth": 1, "capacity": 3, "max_rate": 1.25}' | field id)
api $trace/runs --json '{"target_depth": 1, "capacity": 4, "max_rate": 1.25}' > /dev/null

sleep 1
api $run | field status; echo
api $run/timeline.csv
api $trace/comparison.csv | cut -d, -f2,3,7-11,20
```

It prints the first run's status and timeline, and then some of the columns that compare the two runs:

```text
done
frame,time_ms,rate,depth,output,sequence,late,duplicates,overflow,wait_ms
0,0.000,1.0000,1,played,0,0,0,0,0.000
1,20.000,1.0000,1,played,1,0,0,0,0.000
2,40.000,1.0000,0,underrun,,0,1,0,
3,60.000,1.0000,0,underrun,,0,0,0,
4,80.000,1.0000,0,underrun,,0,0,0,
5,100.000,1.0100,3,played,3,0,0,1,0.000
6,119.801,1.0200,2,played,4,0,0,0,19.801
7,139.409,1.0100,1,played,5,0,0,0,39.409
target_depth,capacity,played,late,duplicates,overflow,underruns,mean_wait_ms
1,3,5,0,1,1,1,11.842
1,4,6,0,1,0,1,19.673
```

The smaller buffer had to discard packet 2. The larger one played every packet, but they waited longer.

## Running a server

The server listens on `HOST` and `PORT` (127.0.0.1:8080), and keeps its data in the folder `DATA` (data/).

Give it at least 768 MiB of memory, by its container's limit or as `STET_MEMORY=768M`. That covers
uploads and replays together, since the large ones take turns, whichever teams they're for. During the
longest replays, the server peaks at about 450 MiB with 8 of the largest uploads at once, and 540 MiB with
64. An upload that has waited 30 s for its turn gets 503, and can be sent again. More memory lets more of
them go at once. A team with a full quota of runs takes about 10 MiB, so add that for each one beyond the
first few.

**If strangers can reach the service, set `JOIN_CODE`,** or any of them can sign up and fill the disk.
`POST /join` then needs that exact text as `code` in its body, and otherwise gets 403 `wrong_code`.
Accounts that already exist don't need it. The server won't start if it's empty or has fewer than 16
characters. Choose a random one, since guesses aren't slowed down.

**Names aren't verified.** The service sends no mail, so an email address is a name like any other, and
anyone may have taken it. Ask a colleague for their account's name before you add it to a team.

## Routes

Send your token as `Authorization: Bearer TOKEN` with every request but those that get one.

| Route | Methods |
|-|-|
| `/join`, `/login` | POST a `name` and a `password`, and get a `token`. To join, add the `code` if one is set |
| `/logout`, `/me` | POST to the first to sign out, and DELETE the second to delete your account |
| `/teams` | POST a `name`, GET yours |
| `/teams/:team` | DELETE |
| `/teams/:team/members` | POST an account's `name`, GET, and DELETE `/:member` |
| `/teams/:team/traces` | POST a CSV file, GET |
| `/teams/:team/traces/:trace` | GET, DELETE, and GET `/packets.csv` or `/comparison.csv` |
| `/teams/:team/traces/:trace/runs` | POST settings, GET |
| `/teams/:team/traces/:trace/runs/:id` | GET, DELETE, and GET `/timeline.csv` |

A list comes oldest first, as `items` and `next`. Pass `next` as `?from=` to get the following page. A page
has 50 items, unless `?limit=` gives another number from 1 to 200.

Any member of a team may add and delete its traces and runs, and deleting a trace deletes its runs. Only
its owner may add members, remove others or delete the team. [NOTES.md](NOTES.md) has the quotas and the
finer rules.

## Traces

A trace is a CSV file with a row for each packet that arrived. It needs the columns `sequence` and
`arrival_ms`, which may have three decimal places. The upload's query string gives these options, and any
other gets 400, which names it.

| Option | Meaning |
|-|-|
| `name` | What the trace is called. It's the only one that's required |
| `frame_ms` | How long one packet plays for, or by default 20 |
| `wraps` | `true` if the sequence numbers have 16 bits, as RTP's do, or `false` to have them read as they are |
| `clock_rate` | How many times a second the file's timestamps tick, as a whole number from 1 to 1,000,000 |

A trace shows its options, and how many `packets` and `pauses` it has. Its `lost` is how many numbers
between its lowest and its highest never arrived. Those aren't packets of the trace, so no run counts them.

**With `wraps`,** a number means the nearest one to the highest that arrived before it, and the lower on a
tie. So a gap of 32,768 numbers or more is misread, and so is a copy that's over 32,768 numbers late (11
minutes at 20 ms). That's read as a later packet, which lengthens the call. A copy that's exactly 32,768
behind is the last that's still read as a copy.

A file that seems to wrap has to say whether it does. If `wraps` is left out, no number is above 65,535,
and one arrives more than 32,768 below the highest before it, the file gets 400 `invalid_trace` with the
first such packet's line.

**To tell the speaker's pauses from underruns,** give a `clock_rate`, and a column `timestamp` with RTP's,
from 0 to 4,294,967,295. Otherwise the trace's `clock_rate` is null, and it has no pauses.

- From each number to the next, the timestamp's *rise* is the difference modulo 2³². The file gets 400
  `invalid_trace` if a rise is 2³¹ or more, if the rises total more than 500,000 frames, or if copies
  of a number have different timestamps. So a very late copy that `wraps` misreads usually gets the
  file refused.
- Pauses are found without the packets that arrive after the first copy of the highest number. For two
  neighbors that remain, the pause is their rise in frames, to the nearest with a half going up, less
  the difference of their numbers. If that's above 0, the lower is a *spurt's last packet*.

## Runs

A run is `pending`, and then `done` with a `summary`, or `failed` with a `failure`. It has these settings.

| Setting | Meaning |
|-|-|
| `target_depth` | How many packets the buffer aims to hold |
| `capacity` | The most that it can hold, which is at least the target |
| `max_rate` | The largest speed-up, from 1 to 4. At 1.25, playback is a quarter faster |
| `rate_step` | The most that the rate changes by between frames, from 0.0001 to 3, or by default 0.01 |
| `pauses_only` | `true` to speed up only while the speaker is quiet, or by default `false` |

With `pauses_only`, only `silence` frames are sped up, however deep the buffer is, so a trace without
pauses plays at normal speed. The rate still never jumps by more than `rate_step`, so a pause has to ease
back before it ends, and a short one catches up little at a small step. A step of at least `max_rate` − 1
needs no easing back.

## How a trace is replayed

Frames begin at the first arrival. Each one takes these steps, and is a row of the timeline.

1. The packets that have arrived by now are taken in. One whose number has arrived before is a
   *duplicate*, and otherwise one whose turn has passed is *late*. If there's no room for one, the
   earliest in the call is discarded as *overflow*, and its turn has then passed.
2. The rate moves by up to a step toward 1 + √(`rate_step` × packets over the target), or `max_rate`
   if that's less. So it eases back before the buffer is down to its target. With `pauses_only`, a
   `silence` frame's rate is also at most 1 + `rate_step` × the frames left in its pause, counting
   itself, and any other frame's is 1.
3. The packet whose turn it is gets *played*. If it's missing, the frame is *concealed*. If the
   buffer is empty, that's an *underrun*, which lasts until the buffer is back at its target, or
   holds the call's or any spurt's last packet. Playback then resumes from the earliest packet there.
   The same wait at the start is called *filling*, and frames after the last packet was played are
   *ended*. Once a spurt's last packet is played or concealed, its pause's frames are *silence*, which
   plays nothing and uses up no turn, and then playback is *filling* as at the start. But if the pause's
   two neighbors have numbers more than 1 apart, playback goes straight on, so that what's missing is
   concealed or an underrun. If a spurt's last packet's turn passes by an overflow, or by resuming beyond
   it, its pause is skipped.
4. The frame lasts `frame_ms` ÷ rate, rounded up to a picosecond. The timeline's times are rounded
   down to a microsecond, and that doesn't add up from frame to frame.

## What the results mean

**The timeline** has a row for each frame. Asking for it gets 409 unless the run is done.

| Column | Meaning |
|-|-|
| `frame` | The frame's number, from 0 |
| `time_ms` | When the frame begins, counting from the first arrival |
| `rate` | How fast it's played, where 1 is normal speed |
| `depth` | How many packets the buffer holds after step 1, including the one that the frame plays |
| `output` | What the listener gets, as step 3 says: `filling`, `played`, `concealed`, `underrun`, `silence` or `ended` |
| `sequence` | The number of the packet that's played, or else empty. With `wraps`, it goes on past 65,535, and is below 0 for a packet from before a wrap that the first arrival came after |
| `late` | How many packets were dropped since the frame before, because their turn had passed |
| `duplicates` | How many were dropped since then, because their number had already arrived |
| `overflow` | How many were discarded since then, because the buffer was full |
| `wait_ms` | The played packet's *wait*, which is `time_ms` less the time that its first copy arrived, or else empty |

**The summary** adds up the timeline. The comparison has a row for each of a trace's runs that's done, with
the run's id, its settings and these same figures.

| Figure | Meaning |
|-|-|
| `played` | How many packets were played |
| `late`, `duplicates`, `overflow` | The totals of those columns. With `played`, they add up to the trace's `packets` |
| `underruns` | How many times the buffer ran empty, other than in a silence or the filling after it |
| `underrun_frames` | How many frames those underruns lasted in all |
| `concealed_frames` | How many frames were concealed |
| `sped_up_frames` | How many frames were faster than normal, leaving out `silence` and `ended` ones. With `pauses_only`, it's 0 |
| `frames` | How many frames there are of all kinds |
| `peak_rate` | The highest rate of any frame, even a `silence` one |
| `peak_depth` | The greatest depth of any frame |
| `mean_depth` | The mean depth, leaving out `silence` and `ended` frames, to two places |
| `silence_frames` | How many frames were the speaker's pauses |
| `mean_wait_ms` | The mean wait of the played packets, to three places |
| `p95_wait_ms` | The least wait that at least 95% of the played packets don't exceed |
| `peak_wait_ms` | The longest wait |

A mean that's a tie is rounded to the even digit. The three waits are null, or empty cells, for a run that
was done before waits were measured.

## Known limits

The service gives no warning of any of these.

- A call lasts until its highest number has been played. So one stray high number lengthens or spoils a
  call, and the wait for it is an underrun.
- Two streams in one file are read as one, as when a capture has both directions of a call.
- Pauses are found from the timestamps alone. So packets that repeat a timestamp, as key tones do, lead to
  pauses that nobody made, and so does a clock that's too coarse to tell one frame from the next.
- A `frame_ms` that the timestamps contradict is accepted, and so are times that a spreadsheet has rounded.
- Someone can fill another's quota of teams, by adding them to teams and then deleting their own account.

## What's proved

`stet prove` checks these proofs.

**A replay** is proved to do the following, for all settings and every trace *as it was read*. Reading the
file's numbers and times and finding the pauses are only tested. So if a number is misread, a packet that
came on time can still be called late.

- The rate changes by no more than the step from one frame to the next, and stays from 1 to
  `max_rate`. The timeline's times agree: up to any frame, the call's average speed is in that range,
  to within a microsecond.
- With `pauses_only`, every frame but `silence` is at normal speed, so no packet is played faster, and
  `sped_up_frames` is 0.
- A frame whose depth is over the target plays faster than normal, unless `max_rate` is 1 or
  `pauses_only` forbids it. How much faster is only tested. At or under the target, the rate falls by a
  step, or to normal.
- Each packet is counted exactly once, as played, late, duplicate or overflow.
- A packet is a duplicate exactly if its number has come before. It's only late if its turn has passed
  and a later packet overtook it. It's only overflow if the buffer is full, and its turn hadn't passed
  before the frame that discards it. A packet that's taken in by the same frame as an overflow may fit
  both reasons, and which one it gets is only tested.
- A number that's played is in the trace and has arrived. Packets are played in order, and none twice.
- A frame's depth is the packets that have arrived, less those that were dropped or played earlier,
  and is never more than the capacity.
- Frames are timed, and are played, concealed, underrun, filling or ended, as steps 3 and 4 above say.
- A pause whose spurt's last packet is played or concealed gets exactly its number of `silence` frames
  straight after, and no other frame is `silence`.
- Once playback has begun, a frame is only `filling` if the number after the last one that was played or
  concealed does arrive. So no `filling` follows a pause whose next number was lost.
- If each packet arrives once, one frame after the packet or the pause before it, there's no underrun,
  concealed frame or drop.
- Each played frame has a wait, which is the time since its packet's first copy arrived. No other
  frame has one.
- The replay never goes on forever.
- The summary's `played`, `late`, `duplicates`, `overflow`, `underruns`, `silence_frames`, `peak_rate`
  and `peak_depth` agree with the frames. Its other figures are only tested.
- Only `ended` frames follow an `ended` frame, and a summary is the same with them as without, but
  for `late`, `duplicates` and `frames`.

These stop at the frames and the summary, before those are written as CSV or JSON. They don't rule out
a panic, which would fail the run.

**With `wraps`,** each number after the first is read as one with the same low 16 bits, from 32,768 below
the highest before it to 32,767 above. So a copy within that limit is read as the number that it copies,
and can't move the highest, by which the rest are read. That the rows are by then in the order that they
arrived is only tested.

**In choosing one frame's rate,** a pause makes no difference without `pauses_only`. With it, a `silence`
frame is only held below the usual rate as far as it must be to ease back to normal as its pause ends.
That a replay tells this choice how much of the pause is left is only tested.

**Every route and background job** is proved to keep these rules.

- A request can only read a team's name, members, traces and runs if its caller is in that team.
- Only a team's members add or delete its traces and runs. Only its owner deletes it, adds members or
  removes others.
- A trace's name, options and uploaded file are never changed.
- A run is only edited by the server, to give it an outcome, which then never changes.
- Every run that's saved has its trace, and a deleted team or trace leaves no members, traces or runs.
- Replays read a separate copy of each trace's packets. No change adds a trace without that copy, or
  removes the copy of a trace that's still there.

These trust sign-in and the store. The first doesn't cover what the server does with data once it has
read it, or the ids and numbers of rows. The last takes it that the data had all of those copies to begin
with, as a new server's does. The others are also checked on every change. It's only tested that a trace's
copy matches its file and stays as it is, that deleting removes the files, and that a valid request is
accepted.

**An account** is only made by a request that has passed the check of the join code, and while there's a
code, the only text that passes is that code. The other ways that server/members has to add an account
are ruled out. Reading the code from `JOIN_CODE` and from the body is only tested.

**Some rules aren't proved, but are checked on every change to the data,** which is refused if it breaks one.

- A run's counts add up to its own trace's packets, and its peaks keep within its own settings, with no
  `sped_up_frames` under `pauses_only`. It's proved that a replay of the right trace and settings passes this.
- A team has one owner.
- A deletion leaves a team at most two queued jobs for each of its runs.
- The quotas of teams, members, traces and runs are kept.

## What's only tested

`stet test --scripts` runs these tests. Most use a simulated network, disk and clock, and those on the
built server are the scripts in test/.

**Reading and replaying a trace**

- Reading a trace, finding its pauses and replaying it all agree with a plain model. That covers what a
  replay's proofs leave open, any `frame_ms` and `clock_rate`, times to the microsecond, and numbers and
  timestamps that wrap, with `pauses_only` and without.
- A file from a perfect network has no underrun, concealed frame or drop, and has all of its pauses.
- An outage in an otherwise perfect call shows as an underrun or a concealed frame, wherever it falls among
  the pauses, if nothing overflows.
- Draining a burst causes no underrun.
- Adding stray packets after a call leaves the rest of its summary alone. The proof above compares two
  summaries of one timeline, and this compares the replays of two traces.

**Results**

- A run is replayed from its own trace and settings, and its timeline is saved and written as CSV unchanged.
- On generated traces, each run's summary and its row in the comparison equal what its downloaded timeline
  adds up to, the three waits included.
- A comparison leaves out pending runs and those of other traces.

**Uploads**

- An upload is refused if it has an unknown option, wraps and doesn't say so, or has too many rows or
  columns.
- An upload that isn't accepted leaves no file behind, whether it's refused, its sender hangs up, the disk
  fills or the server has too little memory.

**Accounts and teams**

- No route shows or changes another team's data, timelines included, and an outsider is answered as if the
  team didn't exist.
- Logging out ends that session and no other.
- The join code is in no answer, log or saved file, and a refusal doesn't say whether a name is taken. A
  code that's too short stops the server before it opens its data.

**Failures and upgrades**

- Accepted runs survive crashes, power failures, and a disk that's slow or fails for a while.
- The built server opens the data of three earlier versions. Their finished runs keep their figures and
  timelines, a pending run is finished, and an old trace can be run again by today's rules.

**Load**

- Teams take turns, so one team's backlog doesn't hold up another's run.
- The built server replays the largest traces.
- With 768 MiB, and for 15 s of the longest replays, each large upload gets 201 or 503, and each run is done
  within a minute.
- A team with 1,000 traces, 10,000 runs and 80 MB of files is deleted within 5 s and 200 MiB.

## The slow scripts

Two scripts in slow/ take the last two tests further, and `stet test` doesn't run them. slow/busy.stet keeps
up the load for 150 s. slow/full_quota.stet deletes a team with a full GiB of files, and writes over 2 GB.
Each starts a server of its own on port 8080, and is run like this:

    stet build && stet build slow/full_quota.stet -o tmp/script
    mkdir tmp/scratch && (cd tmp/scratch && PROGRAM=$PWD/../main URL=http://127.0.0.1:8080 ../script)
    rm -r tmp/scratch
