# Notes

## Open questions

None.

## Rules that must always hold

1. From one frame to the next, the rate changes by no more than the step that I set, even at either end
   of a pause.
2. Playback is never slower than normal, or faster than the largest rate that I set.
3. With `pauses_only`, no frame but `silence` is faster than normal, so no packet is, and
   `sped_up_frames` is 0.
4. Each packet of my trace is counted exactly once: played, late, duplicate or overflow. It's only
   dropped if that reason is true of it.
5. The buffer never holds more than its capacity, and a frame's depth is what it really holds.
6. No packet is played twice, out of order or before it has arrived.
7. A pause that isn't skipped gets exactly its number of `silence` frames, and no other frame is
   `silence`. No `filling` follows it if the number after its spurt's last packet never arrives.
8. With a `clock_rate`, if my packets are sent a whole number of frames apart, at least one, and all
   arrive after the same delay, there's no underrun, concealed frame or drop, however the speaker
   pauses and whatever my settings.
9. Packets that come after my call has ended change nothing in its summary but `late`, `duplicates`
   and `frames`. With `wraps`, that's within the next rule's limit.
10. With `wraps`, a copy that's at most 32,768 behind the highest number so far changes how no other
    packet is read.
11. A run's counts add up to its own trace's packets, and its peaks keep within its own settings.
12. A run that was accepted gets an outcome, which never changes. A restart neither loses nor fails it, and
    another team's backlog doesn't keep it waiting.
13. Only my team can see its members, or see or change its traces and runs.
14. While a join code is set, nobody gets an account without it. The code never appears in an answer, a
    log or the saved data.
15. Deleting a team, however full, is quick and takes little memory.
16. Runs that were deleted don't pile up in the queue. A team has at most two jobs for each run.
17. Once my traces and runs are deleted, their files go without a restart, and so do those of my uploads
    that failed.

## Other rules

- A join that lacks the right code gets 403 `wrong_code` even if its body is malformed, and whether
  or not its name is taken. A form may carry the code, as it may the name and the password.
- A packet is one frame. A video frame that spans several packets has to be reduced to one row, with
  the time of its last packet, before the trace is uploaded.
- A trace has at most 32 MiB, 100 columns and 500,000 packets. Its sequence numbers and its arrival
  times each span at most 500,000 frames, which is 2 h 46 min at 20 ms, and with a `clock_rate` so do
  its timestamps, to the tick. `frame_ms` is 1 to 1,000.
- A trace's rows may come in any order, and those with the same time arrive in the file's order.
  Other columns' values are ignored, but the whole file has to be UTF-8, and no two columns may have
  the same name. A file with a mistake is refused whole.
- An unknown option of an upload gets `unknown_name`, as an unknown setting of a run does, and is
  reported before any other mistake. Other routes ignore one.
- A trace whose upload left out `wraps` shows it as false. A file that needs `wraps` is refused without
  it even if the same file is already stored.
- An empty `clock_rate` gets 400. Without the option, `timestamp` is just another column.
- In finding pauses, a packet with the same time as the first copy of the highest number arrives after
  it if its row is later. The rise between two that remain is taken from their own timestamps, modulo
  2³², so that a stray between them changes nothing.
- A trace's `pauses` counts those that a run may skip. An overflow during a silence doesn't shorten it,
  or change whether `filling` follows it.
- Uploading the same file with the same name, `frame_ms`, `wraps` and `clock_rate` returns the earlier
  trace, with 200.
- A run that's done is never summed up again, so an older one may differ from a new run of its trace.
  Its figures may count its `ended` frames, it may have `filling` after a pause whose neighbors are more
  than 1 apart, and if it's from before waits were measured, it has 0 `silence_frames` and no `wait_ms`
  in its timeline. One that was still pending at an upgrade is replayed by today's rules. A run from
  before `pauses_only` has it as false.
- A packet that comes behind one that a full buffer discarded is late, even before playback begins.
- Playback never slows down to refill, so a buffer that's under its target only deepens by an underrun
  or a change in the network's delay.
- A run fails at once with `out_of_space` if its report doesn't fit in the team's quota or on the
  disk. After any other trouble it stays pending, and fails with `server_error` only once it has been
  tried ten times, over about nine minutes.
- If an upload is cut short by a crash or a full disk, the copy of its packets that replays would have
  read may stay in the store for ten minutes. Nobody can see it, and no quota counts it.
- Someone may create teams until they own 20, counting any that they've inherited. A team may have 200
  members, 1,000 traces, 10,000 runs and 1 GiB of traces and reports. The copy of each trace that
  replays read isn't counted, and may take more of the disk than the file does.
- There's no budget for an account or for all teams together. Those who have the code are trusted.
- An owner adds any account by its name, ignoring case, without an invitation. Anyone but the owner may
  leave.
- If an owner deletes their account, the team goes to the member with the oldest account, or is
  deleted if it has no other.
