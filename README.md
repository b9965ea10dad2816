# gapfill

Remote seismic stations lose contact for hours, and keep only a few days of their own readings.
gapfill is a Linux daemon that gets the missing data back before the stations overwrite it. You tell
it which spans of time have arrived. It finds what's missing, and runs a retrieval command of yours
for the most urgent part. It never handles the readings themselves.

Every moment of a station's timeline is in one of three states:
- It's **present** if its data has been reported as received.
- It's **pending** if it's missing, and the station should still have it.
- It's **lost** if it's missing, and the station has overwritten it or has said that it has nothing
  for it. Data that turns up later still makes it present.

A station's usual stream of data is its **feed**. The feed is `unheard` until it first reports after
the daemon starts, `behind` if its newest data is older than `--max-lag` (5m), and otherwise `live`.
A **hole** is a stretch of pending time, apart from what a live feed has yet to report. A
**retrieval** is one run of your command, for one span at one station.

## Try it

Run this from the top of the project. It builds the program, and tries it in a new folder.

```sh
stet build
demo=$(mktemp -d) && cp tmp/main "$demo/gapfill" && cd "$demo" && PATH=$demo:$PATH
now=$(date +%s)
hours_ago() { date -u -d "@$((now - $1 * 3600))" +%FT%TZ; }

# This stand-in for a retrieval command says that it has stored whatever it's asked for.
printf '#!/bin/sh\necho "$2 $3"\n' > fetch && chmod +x fetch
gapfill serve --state state --fetch ./fetch 2> log &
sleep 1

# The station keeps three days. It lost contact for four hours before that, and again ten hours ago.
gapfill add CN.RES --keeps 3d --since "$(hours_ago 96)"
gapfill live CN.RES "$(hours_ago 96)" "$(hours_ago 80)"
gapfill live CN.RES "$(hours_ago 76)" "$(hours_ago 10)"
gapfill show CN.RES --to "$(hours_ago 0)"

# Its feed catches up, but leaves a hole of two hours, which the daemon retrieves.
gapfill live CN.RES "$(hours_ago 8)" "$(hours_ago 0)"
sleep 3
gapfill status --to "$(hours_ago 0)"
kill $!
```

`show` prints this timeline, with your own dates. The first outage is too old to be retrieved.

    2027-01-04T09:00:00Z  2027-01-05T01:00:00Z  16h0m0s  present
    2027-01-05T01:00:00Z  2027-01-05T05:00:00Z   4h0m0s  lost
    2027-01-05T05:00:00Z  2027-01-07T23:00:00Z  66h0m0s  present
    2027-01-07T23:00:00Z  2027-01-08T09:00:00Z  10h0m0s  pending

`status` then has nothing pending, and the file `log` tells of two retrievals, of an hour each.

    STATION  FEED  PRESENT  PENDING    LOST  RETRIEVING
    CN.RES   live  92h0m0s       0s  4h0m0s  -

## Commands

| Command | What it does |
|-|-|
| `serve --state FOLDER --fetch PROGRAM` | Runs the daemon, and logs to standard error. It saves reports in a journal in that folder. `--help` lists its settings |
| `add STATION --keeps 3d [--since TIME]` | Tracks a station that holds that much data, from that time on, or changes its settings |
| `live STATION FROM TO` | Reports data from the live feed |
| `late STATION FROM TO` | Reports data that came any other way |
| `intake` | Reads `live …` and `late …` lines from standard input |
| `show STATION` | Lists its present, pending and lost spans. Takes `--from` and `--to` |
| `status [STATION...]` | Gives each one's totals, feed and running retrieval. Takes the same |
| `holes [STATION...]` | Lists each hole, its time left and why it isn't in yet. `--within` keeps what has less than that left |
| `check [STATION...]` | Prints `ok`, or exits with 3 and lists the stations that have a hole with less than `--within` (6h) left |
| `promote TIME [STATION...]` | Has the minutes around an earthquake retrieved first, from `--before` (2m) to `--after` (10m) that time, at every station unless you name some |
| `demote TIME [STATION...]` | Undoes that |

Times are RFC 3339, to the microsecond. A span stops just before TO, so report where the next sample
would begin, or there will be a sliver of a hole after each packet. A command exits with 1 if it
failed or anything was refused, and with 2 for a wrong command line. A station that's named twice
counts once, where it's first named.

## The retrieval command

Your command is run as `PROGRAM STATION FROM TO`, with times in UTC that may have fractions of a
second. For each span that it has safely stored, it prints `FROM TO` and a newline, or calls
`gapfill late`. An exit code of 0 doesn't close a hole. `$GAPFILL_SOCKET` is set to the whole path
of the daemon's socket, so `gapfill late` reaches the right daemon from any folder.

**Fetch whatever is left of the span, and don't refuse all of it because part is gone.** FROM can be
the oldest moment that the station keeps, which is overwritten by the time that you connect.

When the station says that it has no data for a span, as after a power cut, print `none FROM TO`.
What's missing there is lost as soon as the line is saved, however the command ends, and causes no
more retrievals or alarms. Either kind of line may reach outside the span that was asked for.

**Print `none` only on the station's own word, and never for a connection that failed.** It can't be
taken back, even by a restart, a `promote` or a longer `--keeps`.

A retrieval is a **success** if data comes for any of its holes. It's also a success if `none` lines
closed some of its holes before they were overwritten, and it either exited with 0 or left no hole
open. Anything else is a **failure**. So exit with a code other than 0 if the link fails.

**Don't give a `--keeps` that's longer than the truth.** If the command then prints `none` for just
the part that's gone, and exits with 0, each try closes a sliver and is a success. The station is
asked again at once, and enough such stations can leave no room for the others.

After `--timeout` (15m), or when the daemon stops, the command gets SIGTERM and five seconds to
report what it has. If it exits by itself, what it started has up to five seconds to finish
printing, and those lines count like any others. The retrieval then ends as soon as its output is
closed, or when that time is up, and whatever is left of it is killed. SIGTERM goes to the whole
process group, so a logger has to ignore it: `exec > >(trap '' TERM; tee -a fetch.log)`.

The daemon reads /proc to see that a command has exited while its other processes run on. Without
/proc, they get their five seconds even with no output, and a timeout or a stop signals them.

## What's retrieved next

Up to `--jobs` (4) retrievals run at once, and one at most for each station. A station is only asked
while its feed is live. A **turn** is a station's chance to start a retrieval. When a job is free,
the turn goes to the station with the most urgent hole: promoted holes come first, and then the one
that's closest to being overwritten. Holes within `--join` (2m) of each other are asked for
together, up to `--max-request` (1h) in all, so a request may include data that you already have.

**A wide promotion can cost older data,** since it goes ahead even of holes that are about to be
overwritten. Promote only what you need, and `demote` a mistake.

So that failures don't hold up everything else, they change that order in four ways:
- A span that failed **waits**, and isn't asked for meanwhile. The first wait is `--retry` (1m). It
  doubles with each failure, up to 64 times that, but is shortened as the span's time runs out.
- A span that fails again **lends** its station's next turn to the holes there that have gone
  longest without a try.
- A station that fails twice or more in a row **rests** for a while. It then goes after all the
  others, and never takes the last free job of several.
- After each of those failures from the second on, the station also **gives up** its next turn,
  once, if a station with fewer failures in a row can be asked and isn't resting. The turn goes to
  the one with the fewest, by the usual order among equals.

These hold even for a promoted hole. But a new promotion ends its span's wait and its station's
rest, and cancels a turn that was to be lent or given up.

## Warnings

`holes` and `check` say what will be overwritten soon, with the least time left first.

    $ gapfill holes
    STATION  FROM                  TO                    LENGTH    LEFT  WHY
    CN.RES   2027-01-05T10:00:00Z  2027-01-05T11:00:00Z  1h0m0s  1h0m0s  waiting until 2027-01-08T09:00:50Z
    CN.RES   2027-01-05T11:00:00Z  2027-01-05T12:00:00Z  1h0m0s  2h0m0s  retrieving

WHY is the first of these that fits, with ` (promoted)` after it if the hole is promoted:

| WHY | What it means |
|-|-|
| `retrieving` | It's inside the span of a running retrieval |
| `unheard`, `behind` | The station isn't asked for anything until its feed is live |
| `waiting until TIME` | Its span is waiting after a failure |
| `resting` | Its station is resting |
| `queued` | It needs only its turn |

In `check`, FAILURES counts the station's retrievals in a row that have failed, since the daemon
started. LAST is how the latest one's command ended: `exit N`, `signal N`, `timeout`, `unstarted`,
or `stopped` if the daemon ended it for another reason, as when it needs a terminal.

    $ gapfill check
    STATION  AT-RISK    LEFT  FEED  FAILURES  LAST
    CN.RES    2h0m0s  1h0m0s  live         1  exit 7

To raise an alarm, run this every minute. It goes off for any exit code but 0, since a daemon that's
down (1) loses data too:

```sh
report=$(gapfill check 2>&1) || echo "$report" | mail -s "Seismic data is at risk" oncall
```

## The socket

The daemon listens at `--socket`, `$GAPFILL_SOCKET` or ./gapfill.sock. Its user and group may use
every command. Other programs can connect, send one line of JSON and read one back
(src/protocol.stet has them all):

    {"request":"show","station":"CN.RES"}
    {"request":"holes","stations":["CN.RES"],"within_seconds":7200}
    {"request":"check"}

`holes` and `check` both take `stations` and `within_seconds`, with the commands' defaults. Here are
their replies, wrapped to fit:

    {"reply":"holes","holes":[{"station":"CN.RES",
      "span":{"from":"2027-01-05T10:00:00.000Z","to":"2027-01-05T11:00:00.000Z"},
      "length_seconds":3600,"left_seconds":3600,
      "why":{"reason":"waiting","until":"2027-01-08T09:00:50.000Z"},"is_promoted":false}]}

    {"reply":"risks","stations":[{"station":"CN.RES","at_risk_seconds":7200,"left_seconds":3600,
      "feed":"live","failures":1,"last":{"ending":"exit","code":7}}]}

An empty `stations` there means `ok`. Only `waiting` has an `until`. A `signal` has a `number` in
place of `code`, and `last` is left out if `failures` is 0.

## Limits

- A failing request is never split, so a good hole that's joined to unreadable data can be lost.
- `check` says `ok` when there are no stations, and a mistyped `--since` or `--keeps` can silence
  it. It doesn't warn that reports can't be saved.
- A station can't be removed. To quiet a retired one, add it again with a `--since` in the future.
- `intake` exits if it has a line while the daemon is down, so something must restart it.
- If whatever reads the daemon's log stalls, the daemon stalls too.
- A journal that's cut between two records can lose reports with no warning.
- A long history loads slowly unless it's reported oldest first.
- Hundreds of jobs with a million holes keep callers waiting.

For scale, test/load.py runs 300 stations with 432,000 holes between them. At that size the daemon
took about 15 MB, and 50 ms to choose each retrieval. `check` took 30 ms. `holes` took a second, and
200 MB meanwhile in both the daemon and the command, so have monitors use `check`.

## What's proved, and what's only tested

`stet prove --thorough` runs the proofs, and `stet test --thorough --scripts` runs the tests.

The proofs begin at a request that has been read, or a retrieval's spans that have been handed over
to be recorded. They end at the reply, the bytes that go to the journal and the retrieval that's
chosen. They're about calls that return, and take the clock at its word. These things are proved:
- `show` covers the timeline exactly, in order and without overlap, and gives each moment its right
  state and promotion.
- A report that's accepted and saved makes just its own span present. Nothing else makes anything
  present, and nothing makes it missing again. `promote` and `demote` change just their own spans.
- Only a retrieval's output records a `none` span, at its own station, and nothing undoes one. It's
  never counted as a hole, and no retrieval begins or ends in one.
- A change only takes effect once the journal has accepted its record. Replaying that record has the
  same effect, and a checkpoint, which replaces older records, rebuilds the same stations.
- No retrieval is chosen for a station whose feed isn't live, and only a live report moves a feed.
- Retrievals keep to `--jobs`, `--join`, `--max-request` and the order above, given the waits, rests
  and lent turns that are in force. While a live station is free and has a hole that isn't waiting,
  the daemon never leaves two jobs idle when it looks for work, or its only one.
- A command that's seen to have ended frees its station and its job. It's judged a success or a
  failure as above, and its station's count of failures follows from that.
- Only a failure makes anything wait, and for no longer than 64 times `--retry`. A wait that's
  longer than `--retry` is over before any of its span is overwritten. A promotion ends its span's
  wait.
- As of the current whole second, `holes` lists each moment of each hole that was asked about
  exactly once, with the right time left and WHY. `check` lists just the stations that were asked
  about and are at risk, with their least time left. Neither changes anything.

These things are only tested:
- Command lines, reports and a retrieval's output are read correctly and handed on, and answers are
  printed correctly.
- Commands are started, timed out, stopped and killed as described. The daemon sees that they've
  ended and how, and looks for work each second.
- The right failures begin a rest or lend a turn, the daemon remembers which hole was tried when,
  and each wait or rest has the right length. `promote`, and no other request, cancels a turn that's
  to be given up.
- A failing span doesn't shut out its station's other holes, and up to 30 failing stations don't
  shut out a healthy one.
- `status` has the right totals, and it and `promote` list each station once. `check` has one row
  for each station, and the right order, exit code and other columns. No sliver of a hole shows
  between what's just been overwritten and a `none` span.
- The journal is given all of a checkpoint, and hands every record back in order. So what was
  acknowledged survives a kill, or a simulated power cut or failing disk.

Nothing proves that a hole is asked for before it's overwritten, and it may not be if its station or
the jobs are kept busy.

Three rules are checked as it runs, by a panic that would stop the daemon: a command isn't started
for a station that has one, only a running retrieval ends, and a lent turn has a hole to go to.

src/model.tests compares random histories with a model that looks at one minute at a time. The
scripts in test/ try the built program with real processes, signals and callers.
