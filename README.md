# Jitter buffer drain simulator

An HTTP service that replays recorded packet arrivals through a playout buffer, which speeds up to
drain itself when it runs deep. Upload a trace, run it under different settings, compare the
underruns and drops, and download each run's timeline.

## Running it

    stet build
    tmp/main

It listens on `HOST` and `PORT` (127.0.0.1:8080), and keeps its data in the folder `DATA` (data/).

```sh
url=http://127.0.0.1:8080
field() { sed "s/.*\"$1\":\"\([^\"]*\)\".*/\1/"; }
token=$(curl -s $url/join --json '{"name": "ann", "password": "a long password"}' | field token)
api() { curl -s -H "Authorization: Bearer $token" "$@"; }

printf 'sequence,arrival_ms\n0,0\n1,20\n1,21\n2,100\n3,100\n4,100\n5,100\n' > call.csv
team=$url/teams/$(api $url/teams --json '{"name": "Voice"}' | field id)
trace=$team/traces/$(api "$team/traces?name=call" --data-binary @call.csv | field id)
run=$trace/runs/$(api $trace/runs --json '{"target_depth": 1, "capacity": 3, "max_rate": 1.25}' | field id)

sleep 1
api $run; echo
api $run/timeline.csv
api $trace/comparison.csv
```

| Route | Methods |
|-|-|
| `/join`, `/login` | POST a `name` and a `password`, and get a `token` |
| `/logout`, `/me` | POST to the first to sign out, and DELETE the second to delete your account |
| `/teams` | POST a `name`, GET yours |
| `/teams/:team` | DELETE |
| `/teams/:team/members` | POST an account's `name`, GET, and DELETE `/:member` |
| `/teams/:team/traces` | POST a CSV file, GET |
| `/teams/:team/traces/:trace` | GET, DELETE, and GET `/packets.csv` or `/comparison.csv` |
| `/teams/:team/traces/:trace/runs` | POST settings, GET |
| `/teams/:team/traces/:trace/runs/:id` | GET, DELETE, and GET `/timeline.csv` |

A list comes oldest first, as `items` and `next`. Pass `next` as `?from=` to get the following page.

**A trace** has a row for each packet that arrived, with the columns `sequence` and `arrival_ms`,
which may have three decimal places. Its query string gives its `name`, how long a packet plays for
as `frame_ms` (20 by default), and `wraps=true` if its sequence numbers have 16 bits, as RTP's do.

**A run** is `pending`, and then `done` with a `summary`, or `failed` with a `failure`. Its settings:

| Setting | Meaning |
|-|-|
| `target_depth` | How many packets the buffer aims to hold |
| `capacity` | The most that it can hold, which is at least the target |
| `max_rate` | The largest speed-up, from 1 to 4. At 1.25, playback is a quarter faster |
| `rate_step` | The most that the rate changes by between frames, from 0.0001 to 3, or by default 0.01 |

## How a trace is replayed

Frames begin at the first arrival. Each one takes these steps, and is a row of the timeline.

1. The packets that have arrived by now are taken in. One whose number has arrived before is a
   *duplicate*, and otherwise one whose turn has passed is *late*. If there's no room for one, the
   earliest in the call is discarded as *overflow*, and its turn has then passed.
2. The rate moves by up to a step toward 1 + √(`rate_step` × packets over the target), or `max_rate`
   if that's less. So it eases back before the buffer is down to its target.
3. The packet whose turn it is gets *played*. If it's missing, the frame is *concealed*. If the
   buffer is empty, that's an *underrun*, which lasts until the buffer is back at its target or has
   the call's last packet. Playback then resumes from the earliest packet there. The same wait at
   the start is called *filling*, and frames after the last packet was played are *ended*.
4. The frame lasts `frame_ms` ÷ rate, rounded down to a microsecond.

## What's proved and what's tested

**Proved,** for every trace and all settings, of the frames that a replay returns:

- The rate changes by no more than the step from one frame to the next, and stays from 1 to
  `max_rate`.
- The buffer never holds more than its capacity.
- Played, late, duplicate and overflow packets add up to the trace's packets, in the timeline and in
  the summary.
- Packets are played in order, and none twice.

It's also proved that a request can only read a team's name, traces and runs if its caller is in that
team. That trusts sign-in and the store.

**Checked on every change to the data:** only a team's members add or delete its traces and runs, only
its owner adds members or removes others, a run's outcome never changes, and the quotas of teams,
members, traces and runs.

**Only tested:** reading a trace; the replay's timing, its underruns and which count each packet goes
in, against a plain model; that nothing is played before it arrives; that a replay ends; that draining
a burst causes no underrun; the rest of the summary; saving a timeline and writing it as CSV; who may list a
team's members; that teams take turns; and that accepted runs survive crashes and power failures.
