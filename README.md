# gapfill

A Linux daemon that tracks missing seismometer data, and retrieves it before the stations overwrite
it. You report which spans have arrived. It finds the holes, joins nearby ones, and runs your
retrieval command for the most urgent. It never handles the readings themselves.

## Try it

`stet build` writes the program to tmp/main. Put that on your PATH as `gapfill`, and then:

```sh
ago() { date -u -d "$1 ago" +%FT%TZ; }
printf '#!/bin/sh\nsleep 1\necho "$2 $3"\n' > fetch && chmod +x fetch   # a stand-in
gapfill serve --state state --fetch ./fetch &
sleep 1

start=$(ago 96hours)
gapfill add CN.RES --keeps 3d --since "$start"
gapfill live CN.RES "$start" "$(ago 80hours)"         # Then it loses contact for 12 hours.
gapfill promote "$(ago 70hours)"                      # There was an earthquake meanwhile.
gapfill show CN.RES
gapfill live CN.RES "$(ago 68hours)" "$(ago 0hours)"  # It has caught up, so retrievals begin.
sleep 4
gapfill show CN.RES
gapfill status
kill $!
```

| Command | What it does |
|-|-|
| `serve --state FOLDER --fetch PROGRAM` | Runs the daemon, and logs to standard error. `--help` lists its settings |
| `add STATION --keeps 3d [--since TIME]` | Tracks a station that holds that much data, or changes its settings |
| `live STATION FROM TO` | Reports data from the live feed |
| `late STATION FROM TO` | Reports data that came any other way, even if it was lost |
| `intake` | Reads `live …` and `late …` lines from standard input |
| `show STATION` | Lists its present, pending and lost spans. Takes `--from` and `--to` |
| `status [STATION...]` | Gives each one's totals, feed and running retrieval. Takes the same |
| `holes [STATION...]` | Lists each hole, its time left and why it isn't in yet. `--within` keeps what has less than that left |
| `check [STATION...]` | Prints `ok`, or exits with 3 and lists the stations that have a hole with less than `--within` (6h) left |
| `promote TIME [STATION...]` | Retrieves from `--before` (2m) to `--after` (10m) that time first, at every station unless you name some |
| `demote TIME [STATION...]` | Undoes that |

Times are RFC 3339, to the microsecond. A span stops just before TO, so report where the next sample
would begin, or there will be a sliver of a hole after each packet. A command exits with 1 if it
failed or anything was refused, and with 2 for a wrong command line. A station that's named twice
counts once, where it's first named.

**A wide promotion can cost older data,** since it goes ahead even of holes that are about to be
overwritten. Promote only what you need, and `demote` a mistake.

After each failure from its second in a row, a station gives up its next turn, once, if a station
with fewer FAILURES can be asked and isn't resting. The turn goes to the one with the fewest, by the
usual order among equals. That holds even for a promoted hole, but a new promotion cancels it.

## Warnings

A hole is time that's pending, except what's newer than the last report of a feed that's live. Its
time left runs from the current whole second until the station overwrites it. Both commands put the
least time left first.

    $ gapfill holes
    STATION  FROM                  TO                    LENGTH    LEFT  WHY
    CN.RES   2027-01-05T10:00:00Z  2027-01-05T11:00:00Z  1h0m0s  1h0m0s  waiting until 2027-01-08T09:00:50Z
    CN.RES   2027-01-05T11:00:00Z  2027-01-05T12:00:00Z  1h0m0s  2h0m0s  retrieving
    $ gapfill check
    STATION  AT-RISK    LEFT  FEED  FAILURES  LAST
    CN.RES    2h0m0s  1h0m0s  live         1  exit 7

WHY is the first of these that fits, with ` (promoted)` after it if the hole is promoted:

| WHY | What it means |
|-|-|
| `retrieving` | It's inside the span of a running retrieval |
| `unheard`, `behind` | The station isn't asked for anything until its feed is live |
| `waiting until TIME` | Its span is waiting after a failure |
| `resting` | Its station goes last, after failures in a row |
| `queued` | It needs only its turn |

FAILURES counts the station's retrievals in a row that failed, since the daemon started. One fails
unless data comes for its holes, or its `none` lines are enough (see below). LAST is how the latest
one's command ended: `exit N`, `signal N`, `timeout`, `unstarted`, or `stopped` if the daemon ended
it for another reason, as when it needs a terminal.

To raise an alarm, run this every minute. It goes off for any exit code but 0, since a daemon that's
down (1) loses data too:

```sh
report=$(gapfill check 2>&1) || echo "$report" | mail -s "Seismic data is at risk" oncall
```

## The retrieval command

It's run as `PROGRAM STATION FROM TO`, with times in UTC that may have fractions of a second. For
each span that it has safely stored, it prints `FROM TO` and a newline, or calls `gapfill late`.
Only that or a `none` line closes a hole, and an exit code of 0 doesn't. It may be asked for data
that you already have. After `--timeout`, or when the daemon stops, it gets SIGTERM and five seconds
to report what it has. Its `$GAPFILL_SOCKET` is the whole path of the socket of the daemon that ran
it, so `gapfill late` reaches that one from any folder.

When the command exits, what it started has up to five seconds to finish printing, and those lines
count like any others. The retrieval then ends as soon as its output is closed, or when that time is
up, and whatever is left of it is killed. SIGTERM goes to its whole process group, so a logger
that's to pass on lines after that has to ignore it: `exec > >(trap '' TERM; tee -a fetch.log)`.

The daemon reads /proc to see that a command has exited while other processes of it run on. Without
/proc, those hold the job for up to five seconds even with no output, and a timeout or a stop
signals them.

**Fetch whatever is left of the span, and don't refuse all of it because part is gone.** FROM can be
the oldest moment that the station keeps, which is overwritten by the time that you connect.

When the station says that it has no data for a span, as after a power cut, print `none FROM TO`:

    none 2027-01-05T10:00:00Z 2027-01-05T22:00:00Z

What's missing there is lost as soon as the line is saved, however the command ends, and causes no
more retrievals or alarms. The span may reach outside the request, to cover a whole outage.

If no data came, `none` lines only keep a retrieval from failing if they closed some of its own
holes that weren't yet overwritten, and it either exited with 0 or left none of its holes open. So
exit with another code if the link fails.

**Don't give a `--keeps` that's longer than the truth.** If the command then prints `none` for just
the part that's gone, and exits with 0, each try closes a sliver and is a success. The station is
asked again at once, and enough such stations keep every job busy.

**Print `none` only on the station's own word, and never for a connection that failed.** It can't be
taken back, even by a restart, a `promote` or a longer `--keeps`. Data that's reported later still
makes the span present, but the daemon won't go looking for it.

## The socket

It's at `--socket`, `$GAPFILL_SOCKET` or ./gapfill.sock. The daemon's user and group may use every
command. Other programs can connect, send one line of JSON and read one back
(src/protocol.stet has them all):

    {"request":"show","station":"CN.RES"}
    {"request":"holes","stations":["CN.RES"],"within_seconds":7200}
    {"request":"check"}

`holes` and `check` both take `stations` and `within_seconds`, with the commands' defaults. Here are
their replies, wrapped to fit:

    {"reply":"holes","holes":[{"station":"CN.RES",
      "span":{"from":"2027-01-05T10:00:00.000Z","to":"2027-01-05T11:00:00.000Z"},
      "length_seconds":3600,"left_seconds":3600,
      "why":{"reason":"waiting","until":"2027-01-08T09:00:50.000Z"},"is_promoted":false}]}

    {"reply":"risks","stations":[{"station":"CN.RES","at_risk_seconds":7200,"left_seconds":3600,
      "feed":"live","failures":1,"last":{"ending":"exit","code":7}}]}

An empty `stations` there means `ok`. Only `waiting` has an `until`. A `signal` has a `number` in
place of `code`, and `last` is left out if `failures` is 0.

## What's proved, and what's tested

The proofs cover the daemon from a request that has been read to its reply, and from there to the
bytes that it gives the journal and the retrievals that it chooses. They're about calls that return,
and take the wall clock at its word.

For a retrieval's output, they begin where its spans are handed over to be recorded. It's only
tested that each line gets that far, and that what's recorded as stored is what the command printed
as stored.

Proved:
- **Timelines.** The daemon's answer to `show` covers the timeline exactly, in order and without
  overlap. A moment is present just when it was recorded as received. It's lost just when it's
  missing, and is either older than the station keeps or recorded as `none`. It's marked as promoted
  just when it's pending and promoted. Lost spans that touch make one row.
- **Reports.** One is refused just when its station is unknown or it ends over a minute in the
  future. Those that are accepted and saved, from a caller or a retrieval, make just their spans
  present at just their stations, even where they were lost. Nothing else makes anything present,
  and nothing makes it missing again. If they can't be saved, no station or feed changes.
- **`none` spans.** Only a retrieval's output records one, and only at its own station. One that's
  handed over is recorded unless it ends over a minute in the future or can't be saved. No request
  undoes one, and nor does the way a command ends. `holes` and `check` never count one as a hole. No
  retrieval begins or ends in one, though it may cross a short one to join two holes.
- **Promotions.** `promote` and `demote` change just their span, at just their stations. No other
  request changes what's promoted.
- **The journal's records.** A change only takes effect if the journal has accepted its record, and
  replaying that record has the same effect. A checkpoint's records rebuild the same stations, with
  the same settings, data, `none` spans and promotions.
- **Feeds.** Each feed starts unheard. Only an accepted live report moves it, and only to that
  report's end. No retrieval is chosen for a station whose feed is unheard or behind at that moment,
  or hasn't reported since the clock was seen to go back. No command is run except for the retrieval
  that was just chosen.
- **Order.** A station has one retrieval at most, and no more than `--jobs` count as running. When
  there's room, the next begins at the most urgent moment that can be asked for: promoted ones
  first, and then the one closest to being overwritten. That leaves out what's waiting after a
  failure, puts resting stations last, and doesn't hold for a turn that's given up. A span that
  keeps failing can *lend* its turn, and then its station is asked for the hole that has gone
  longest without a try. Each time that the daemon looks for work, it starts retrievals until
  there's no room or nothing more to ask for.
- **Turns that are given up.** A station owes a turn just after a failure that's at least its second
  in a row, unless it had a promotion during that retrieval. While it owes one, it never starts if a
  station with fewer FAILURES can be asked and isn't resting. Only when its own turn comes does it
  give that up, to the one of those with the fewest, by the order above among equals. Then it owes
  none.
- **Rests.** A station that's resting, after failures in a row, never goes before one that isn't and
  can be asked, and never takes the last free job of several. The order above holds among resting
  stations. While a live station has no retrieval running and a hole that isn't waiting, a look
  never leaves two jobs idle, or the only one.
- **What's asked for.** A retrieval's span begins and ends in a hole, and has nothing that's
  overwritten or newer than the feed when it's chosen. It joins the holes that can be asked for and
  are within `--join` of each other, up to `--max-request` in all, and crosses no wider gap. A
  promoted one joins only promoted holes, and a lent one only those longest without a try.
- **Waits.** When a command is seen to have ended, in whatever way, its station and its job are
  freed. Only a retrieval that failed makes anything wait. That's at its own station, and for no
  longer than 64 times `--retry`. A promotion ends the wait for its span, and a retrieval that was
  already running can't begin a new one for it. A wait that's longer than `--retry` takes no more
  than half the time left, and is over before any of its span is overwritten. Shortening a station's
  `--keeps` ends its waits, and no other `add` ends any.
- **Holes.** The answer to `holes` has each moment of each hole that was asked about exactly once,
  and nothing else, in order. Each row has the right length, time left, WHY and promotion, and is as
  long as it can be. A moment is `queued` or `resting` just when it isn't being retrieved, and could
  be asked for if its station were free. But it can still show that way for up to a second after
  it's overwritten.
- **Checks.** Of the stations asked about, the answer to `check` has just those with a hole that has
  less than `--within` left, and gives each one's least time left. If it has none, nothing that's
  pending there will be overwritten within that time, apart from what a live feed has yet to report.
  `holes` and `check` change nothing, and are refused just when a station is unknown.
- **FAILURES.** While the daemon runs, only the end of a retrieval changes this count. Its own
  station's goes up by one, or back to 0 if the retrieval didn't fail. It hasn't failed if data was
  recorded for any of its holes. Otherwise it has, unless a `none` span closed one that was still
  pending at that exact time, and the command either exited with 0 or left none of them pending.

Only tested:
- Reading command lines, reports and a retrieval's output, passing the settings on, and printing.
- Starting a command with the right arguments and socket, stopping it, seeing that it has ended and
  how, giving what it started five seconds, killing what's left, and looking for work each second.
- Which failures begin a rest, and how long each wait or rest is within its limits.
- That `promote`, and no other request, cancels a turn that's owed, and that a healthy station gets
  its turn in the end, among up to 30 that keep failing.
- Which turns are lent, and remembering which hole was tried when. So it's only tested that a span
  which keeps failing doesn't shut out the others. Nothing proves that a hole is asked for before
  it's overwritten, and it may not be if its station or the jobs are kept busy.
- `status` and its totals, and that it and `promote` list each station where it's first named.
- That no sliver of a hole shows between what's just been overwritten and a `none` span.
- `check`'s exit code, that it has one row for each station and in order, and its other columns.
- That the journal is given each checkpoint record, and hands every record back in order, so that
  what was acknowledged survives a kill, a power cut or a failing disk. Those are simulated, and
  test/processes.sh and test/retrievals.py use real processes and signals.

Checked as it runs, by a panic that would stop the daemon: that a command isn't started for a
station that has one, that only a running retrieval ends, and that a lent turn has a hole to go to.

src/tracker.tests also compares random histories of requests, retrievals, failures and power cuts
with a model that looks at one minute at a time.

test/load.py runs 300 stations with 432,000 holes between them. At that size the daemon took about
15 MB, and 50 ms to choose each retrieval. `check` took 30 ms. `holes` took a second to list them
all, and 200 MB meanwhile in both the daemon and the command, so have monitors use `check`. Closing
them all by `none` lines, in 300 retrievals, took 17 s.
