# Reviews

## 2027-01-07, of 8f0ff62

One bug was found, at the very edge of a limit. All of this was tried on the built server:

- 4,500 runs of 1,500 random traces, with loss, copies, stalls, pauses, wraps and `pauses_only`. Every
  timeline, summary and comparison matched a model in Python of README.md's rules.
- Odd CSV, options and settings, paging, the join code, an upload cut short and a stored file cut short.
- A stranger, a removed member, repeats, runs and uploads racing with deletions, and two accounts
  leaving one team at once.
- Traces of 500,000 packets, timelines of 1,250,000 frames, the quotas of traces, runs and bytes,
  another team's backlog of 10,000 runs, and 14 kills and stops during replays.

### Bug: with `wraps`, a copy that's just within the limit on lateness loses the rest of the call

**Input.** A perfect call of 20 minutes, with one copy in the middle that's 32,767 numbers late:

    { echo sequence,arrival_ms; seq 0 59999 | awk '{print $1 "," $1 * 20}'; echo 7233,800001; } > call.csv

Upload it with `wraps=true`, and run `{"target_depth": 3, "capacity": 50, "max_rate": 1.25}`.

**Right answer.** `lost` 0, `played` 60,000, `late` 0 and `duplicates` 1. README.md says that a copy is
only misread if it's over 32,768 numbers late, and this call has no gap. A packet may only be dropped
for a reason that's true of it (NOTES.md, rule 3).

**What it did.** `lost` 5,536, `played` 40,001, `late` 19,999 and `duplicates` 1, with no warning. Every
packet after the copy is called late, though each came on time. With correct timestamps and
`clock_rate=8000`, the file gets 400, "timestamp falls". The same happens with 7232, which is 32,768
late, while 7234 gives the right answer. README.md's "nearest number" rule allows this reading, so that
rule and the limit that it's said to give disagree.

### Known gaps that could hurt a user, for the owner to decide

Runs are at target 3, capacity 50 and largest rate 1.25, and none of the wrong figures has a warning.

1. **Repeated timestamps become pauses.** RTP's key tones (DTMF) repeat one timestamp. A perfect call
   of 3,000 packets, in which 10 of each 100 share a timestamp, got 30 pauses and a mean wait of 101 ms
   instead of 40. At largest rate 1 it got 214 `overflow`. A clock that's too coarse does the same: at
   `clock_rate=10`, a perfect call got 599 pauses and 1,564 `overflow`.
2. **A call that wraps is accepted without `wraps`.** Of 3,000 perfect packets numbered from 65,000,
   2,464 were `late`. A misspelled option is ignored, so `wrap=true` gives that too, and
   `clockrate=8000` turned 59 pauses into underruns. A run's misspelled setting, by contrast, gets 400.
3. **One stray with a high number spoils a call.** In a perfect call numbered 0 to 2,999, a packet
   20,000 at 10 s added 17,000 concealed frames. In such a call with 59 pauses, a packet 3,000 at 1 s,
   with the last timestamp, left 1 pause, and just 160 packets were played. With `wraps`, a copy that's
   32,769 late added 12,767 concealed frames.
4. **`pauses_only` catches up little at the default step,** which is NOTES.md's open question. After one
   stall in a call with pauses of 200 ms, the mean wait was 379 ms at step 0.01, and 176 ms at 0.25.
5. **Any account can stop another from creating teams.** It adds them to 20 teams, which needs no
   invitation, and deletes itself. They inherit all 20, and get 409 until they've deleted some.
6. **README.md's 768 MiB leaves out uploads.** On a machine with memory to spare, the longest replays
   and 16 uploads of 31 MiB at once peaked at about 820 MiB, and with 8 uploads at 580 MiB.

## 2027-01-07, a second review, of b2d4384

Two more bugs were found, neither in the replay. This looked where the review above didn't, on the
built server:

- Odd account names, a deleted account's name taken again, logging out before a kill, and three
  accounts deleted at once from 20 teams of 200, with a kill straight after.
- Idempotency keys reused across traces, callers and removals. Slow uploads and downloads of up to
  nearly four minutes, and a resumed download.
- A comparison of 10,000 runs for 64 callers at once, the largest numbers and times, files of exactly
  32 MiB or with huge cells, and a repeated upload at a quota that's full to the byte.
- Large uploads during long replays, with memory limited to README.md's 768 MiB.
- A second server on the same data, data behind a link, a report with one byte changed, and the store's
  files cut short, changed or removed. Each was refused, or gave the right answers to what was asked.

### Bug 1: an account that's named by an email address can't be added to a team

**Input.** After README.md's example, in the same shell:

    curl -s $url/join --json '{"name": "bob@example.com", "password": "a long password"}'
    api $team/members --json '{"name": "bob@example.com"}'

**Right answer.** 201, and Bob is in the team, since "an owner adds an account by its name" (NOTES.md).
Nothing rules such a name out, and if it isn't wanted, it's the join that should be refused.

**What it did.** The join got 200, and Bob could log in and create teams. Adding him got 400
`unknown_account`, "no account has that name", while joining again got 409 `taken`. It's the same with
`JOIN_CODE` set, after a restart, and for `bob@lab`. The join's answer has `"unconfirmed": true`, but no
route confirms or renames an account, so he can never share a colleague's team. `bob.smith` works.

### Bug 2: at the advised memory, busy uploads leave files that no quota counts and no deletion removes

**Input.** Start with `STET_MEMORY=768M`, and make two files:

    { echo sequence,timestamp,arrival_ms; echo 0,0,0
      seq 499999 | awk '{print $1 "," ($1 > 333333 ? 333333 : $1 - 1) * 240 ",10000000"}'; } > long.csv
    { echo sequence,arrival_ms,p; seq 0 499999 | awk '{printf "%d,%d,%050d\n", $1, $1 * 20, 0}'; } > big.csv

One team uploads long.csv with `clock_rate=8000`. For 150 s, two of its callers each keep running
`{"target_depth": 1, "capacity": 500000, "max_rate": 1}`, and delete each run when it's done, or after a
minute. Meanwhile eight callers of another team each keep uploading big.csv under a new name, and
deleting it. Then delete both teams.

**Right answer.** data/blobs is all but empty, since deleting removes the files (README.md).

**What it did.** data/blobs still held 1,284 MiB, 150 s after the last team was deleted. That's more than
a team's whole quota, and it stayed until a restart, which cleared it. It takes a heavy load: 34 of 1,122
uploads got 500 or 503, and replays ran out of memory and were tried again. One run, which takes a few
seconds alone, was still pending after a minute. A second try left 1,030 MiB.

### More gaps that could hurt a user, for the owner to decide

These follow README.md's rules. Each call has 3,000 packets, runs are at target 3, capacity 50 and
largest rate 1.25, and none of the figures has a warning.

1. **With a `clock_rate`, an outage that spans a pause is no underrun.** Take a perfect call with a pause
   of 200 ms after every 100 packets, and leave out numbers 1,050 to 1,549, which is 10 s of speech. The
   run has 0 `underruns`, `underrun_frames` and `concealed_frames`, no drops, and the perfect call's
   waits. The 500 frames are `filling`, which has no figure in the summary, though the trace shows
   `lost` 500. Losing just 1 s inside a spurt gives an underrun of 50 frames.
2. **A `frame_ms` that the timestamps contradict is accepted.** With `clock_rate=8000` and `frame_ms`
   left out, a perfect call of 40 ms packets got 2,999 pauses and waits of 0. One of 10 ms packets got
   1,079 `overflow`.
3. **Two streams in one file are read as one,** as when a capture has both directions of a call. Two
   perfect ones, numbered from 0 and from 10,000, got 7,000 `lost` and 2,983 `late`.
4. **Times that a spreadsheet has rounded are accepted.** A perfect call timed in milliseconds since
   1970, and saved in the form `1.79935E+12`, got 2,950 `overflow`.
