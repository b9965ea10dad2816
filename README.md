# gapfill

A Linux daemon that tracks missing seismometer data, and retrieves it before the stations overwrite
it. You report which spans have arrived. It finds the holes, joins nearby ones, and runs your
retrieval command for the most urgent. It never handles the readings themselves.

## Try it

`stet build` writes the program to tmp/main. Put that on your PATH as `gapfill`, and then:

```sh
ago() { date -u -d "$1 ago" +%FT%TZ; }
printf '#!/bin/sh\nsleep 1\necho "$2 $3"\n' > fetch && chmod +x fetch   # a stand-in
gapfill serve --state state --fetch ./fetch &
sleep 1

start=$(ago 96hours)
gapfill add CN.RES --keeps 3d --since "$start"
gapfill live CN.RES "$start" "$(ago 80hours)"         # Then it loses contact for 12 hours.
gapfill promote "$(ago 70hours)"                      # There was an earthquake meanwhile.
gapfill show CN.RES
gapfill live CN.RES "$(ago 68hours)" "$(ago 0hours)"  # It has caught up, so retrievals begin.
sleep 4
gapfill show CN.RES
gapfill status
kill $!
```

| Command | What it does |
|-|-|
| `serve --state FOLDER --fetch PROGRAM` | Runs the daemon, and logs to standard error. `--help` lists its settings |
| `add STATION --keeps 3d [--since TIME]` | Tracks a station that holds that much data, or changes its settings |
| `live STATION FROM TO` | Reports data from the live feed |
| `late STATION FROM TO` | Reports data that came any other way, even if it was lost |
| `intake` | Reads `live …` and `late …` lines from standard input |
| `show STATION` | Lists its present, pending and lost spans. Takes `--from` and `--to` |
| `status [STATION...]` | Gives each one's totals, feed and running retrieval. Takes the same |
| `promote TIME [STATION...]` | Retrieves from `--before` (2m) to `--after` (10m) that time first, at every station unless you name some |
| `demote TIME [STATION...]` | Undoes that |

Times are RFC 3339, to the microsecond. A span stops just before TO, so report where the next sample
would begin, or there will be a sliver of a hole after each packet. A command exits with 1 if it
failed or anything was refused, and with 2 for a wrong command line.

## The retrieval command

It's run as `PROGRAM STATION FROM TO`, with times in UTC that may have fractions of a second. For
each span that it has safely stored, it prints `FROM TO` and a newline, or calls `gapfill late`.
Nothing else closes a hole, not even an exit code of 0. It may be asked for data that you already
have. After `--timeout`, or when the daemon stops, it gets SIGTERM and five seconds to report what
it has.

## The socket

It's at `--socket`, `$GAPFILL_SOCKET` or ./gapfill.sock. The daemon's user and group may use every
command. Other programs can connect, send one line of JSON and read one back
(src/protocol.stet has them all):

    {"request":"show","station":"CN.RES"}

## What's proved, and what's tested

Proved, of the code that makes the decisions:
- A timeline's spans cover it exactly, in order and without overlap. A moment is present just when
  it was recorded as received, and lost just when it's missing and older than the station keeps.
- Recording a span makes it present, even if it was lost, and changes the state of no other moment.
  No change to a station forgets what it has received.
- The scheduler never picks a station whose live feed, as last noted, is behind, or one that has a
  retrieval running. It never counts more than `--jobs` as running.
- When there's room, it picks a request that begins at the most urgent moment that can be asked for:
  promoted ones first, and then the one closest to being overwritten. That leaves out spans and
  stations that are waiting after a failure. The waits are only tested.

Only tested:
- Everything that feeds those decisions or acts on them: reading reports and a retrieval's output,
  noting how far each feed has got, starting and stopping processes, and printing.
- Which holes are joined.
- That what was acknowledged survives a kill, a power cut or a failing disk. Those are simulated,
  and test/processes.sh uses real processes and signals.

test/load.py runs 300 stations with 432,000 holes between them. At that size the daemon took about
15 MB, and 50 ms to choose each retrieval.
