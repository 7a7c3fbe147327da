# Reviews

## 2027-01-07, of 8f0ff62

One bug was found, at the very edge of a limit. All of this was tried on the built server:

- 4,500 runs of 1,500 random traces, with loss, copies, stalls, pauses, wraps and `pauses_only`. Every
  timeline, summary and comparison matched a model in Python of README.md's rules.
- Odd CSV, options and settings, paging, the join code, an upload cut short and a stored file cut short.
- A stranger, a removed member, repeats, runs and uploads racing with deletions, and two accounts
  leaving one team at once.
- Traces of 500,000 packets, timelines of 1,250,000 frames, the quotas of traces, runs and bytes,
  another team's backlog of 10,000 runs, and 14 kills and stops during replays.

### Bug: with `wraps`, a copy that's just within the limit on lateness loses the rest of the call

**Input.** A perfect call of 20 minutes, with one copy in the middle that's 32,767 numbers late:

    { echo sequence,arrival_ms; seq 0 59999 | awk '{print $1 "," $1 * 20}'; echo 7233,800001; } > call.csv

Upload it with `wraps=true`, and run `{"target_depth": 3, "capacity": 50, "max_rate": 1.25}`.

**Right answer.** `lost` 0, `played` 60,000, `late` 0 and `duplicates` 1. README.md says that a copy is
only misread if it's over 32,768 numbers late, and this call has no gap. A packet may only be dropped
for a reason that's true of it (NOTES.md, rule 3).

**What it did.** `lost` 5,536, `played` 40,001, `late` 19,999 and `duplicates` 1, with no warning. Every
packet after the copy is called late, though each came on time. With correct timestamps and
`clock_rate=8000`, the file gets 400, "timestamp falls". The same happens with 7232, which is 32,768
late, while 7234 gives the right answer. README.md's "nearest number" rule allows this reading, so that
rule and the limit that it's said to give disagree.

### Known gaps that could hurt a user, for the owner to decide

Runs are at target 3, capacity 50 and largest rate 1.25, and none of the wrong figures has a warning.

1. **Repeated timestamps become pauses.** RTP's key tones (DTMF) repeat one timestamp. A perfect call
   of 3,000 packets, in which 10 of each 100 share a timestamp, got 30 pauses and a mean wait of 101 ms
   instead of 40. At largest rate 1 it got 214 `overflow`. A clock that's too coarse does the same: at
   `clock_rate=10`, a perfect call got 599 pauses and 1,564 `overflow`.
2. **A call that wraps is accepted without `wraps`.** Of 3,000 perfect packets numbered from 65,000,
   2,464 were `late`. A misspelled option is ignored, so `wrap=true` gives that too, and
   `clockrate=8000` turned 59 pauses into underruns. A run's misspelled setting, by contrast, gets 400.
3. **One stray with a high number spoils a call.** In a perfect call numbered 0 to 2,999, a packet
   20,000 at 10 s added 17,000 concealed frames. In such a call with 59 pauses, a packet 3,000 at 1 s,
   with the last timestamp, left 1 pause, and just 160 packets were played. With `wraps`, a copy that's
   32,769 late added 12,767 concealed frames.
4. **`pauses_only` catches up little at the default step,** which is NOTES.md's open question. After one
   stall in a call with pauses of 200 ms, the mean wait was 379 ms at step 0.01, and 176 ms at 0.25.
5. **Any account can stop another from creating teams.** It adds them to 20 teams, which needs no
   invitation, and deletes itself. They inherit all 20, and get 409 until they've deleted some.
6. **README.md's 768 MiB leaves out uploads.** On a machine with memory to spare, the longest replays
   and 16 uploads of 31 MiB at once peaked at about 820 MiB, and with 8 uploads at 580 MiB.
