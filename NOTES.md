# Notes

## Open questions

- **Is a packet one frame?** It's taken to be. A video frame that spans several packets has to be
  reduced to one row, with the time of its last packet, before the trace is uploaded.
- **Which packet does a full buffer discard?** The one that's earliest in the call, so that an
  overflow also cuts the delay. A receiver that discards the newest would report other numbers.
- **What follows an underrun?** Playback waits until the buffer is back at its target, as it does at
  the start. A receiver that resumes at the first packet would report more underruns, but shorter.
- **Who chooses the step?** The spec calls it configured, but doesn't list it among the settings.
  It's a setting of each run, with a default.
- **Who is in a team?** Whoever its owner adds. Anyone may sign up and create one.

## Rules that must always hold

1. From one frame to the next, the rate changes by no more than the step that I set.
2. Playback is never slower than normal, or faster than the largest rate that I set.
3. Each packet of my trace is counted exactly once: played, late, duplicate or overflow.
4. The buffer never holds more than its capacity.
5. No packet is played twice, out of order or before it has arrived.
6. Only my team can see or change its traces and runs.
7. A run that was accepted gets an outcome, even if the server restarts, and the outcome never
   changes. Another team's backlog doesn't keep it waiting.
