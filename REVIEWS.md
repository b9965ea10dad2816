# Reviews

## 2027-01-08, at 6c6ed0e

Tried on the built program: commands that hang, flood, ignore SIGTERM, leave processes, call the
daemon or print odd lines; `none` at the overwrite edge; random data and `none` lines against a
model, with kills while busy; extreme times and settings; a journal that's cut, damaged, replaced,
linked or unable to grow; a second daemon; its own output piped to `intake`; and 1.3 million holes.
Not tried: a clock change or a real power cut. Settings below are the defaults unless they're given.

### Bugs, worst first

**1. `none` for time that's already overwritten counts as filling a hole. Failing stations then keep
every job, and another station's data is lost.** A1 to A4 keep 1h, and miss -70m to -50m. B, added
last, keeps 1h and misses -3580s to -3575s. All are live. Each A truthfully says that the start of
the request is gone, as README.md says it may be, and then its link fails:

```sh
#!/bin/bash
[ $1 = B ] && { echo "$2 $3"; exit; }
sleep 1
echo "none $2 $(date -u -d "1 hour ago" +%FT%T.%6NZ)"
exit 1
```

- Right: the line covers only lost time, so it closes no hole. Each A has failed and waits, and B
  is retrieved. That's what happens without the `none` line. The ticket counts only a retrieval that
  "closes any of its own holes", and rule 8 in NOTES.md says that a span which keeps failing can't
  take all the turns. (NOTES.md's "what its own span lacked" is looser than both.)
- Seen: in 30 s each A was asked 30 times, and sent no data. `check` gave each FAILURES 0 and no
  LAST. B was `queued`, was never asked, and its five seconds were **lost**.
- With one such station and no `sleep`, the command ran 1,287 times in 10 s, and that station's
  other hole stayed `queued`.

**2. A command that logs its output through `tee` loses its last lines, with no warning.** Forty
live stations keep 3d, and each misses -71h to -70h:

```sh
#!/bin/bash
exec > >(tee -a fetch.log)
echo "$2 $3"
```

- Right: all forty are present, since each command printed its span and a newline. Run forty times
  into a plain pipe, it gives forty lines. README.md doesn't warn against this common way to log.
- Seen: 29 stayed pending and waiting, and `check` raised the alarm with FAILURES 1 and `exit 0`.
  The log had no ignored line.
- It depends on timing. With `sleep 1` and then a `none` line, 2 of 40 were dropped. With
  `while read -r l; do echo "$(date) $l" >> fetch.log; echo "$l"; done` in place of that `tee`, 36
  were. `{ …; } | tee -a fetch.log` lost none.

**3. Minor: a cut journal isn't always treated as NOTES.md says.** Add a station, report five
separate hours, and kill the daemon.
- Cut journal.0 just after the second report's newline. NOTES.md says that a cut is logged. The
  daemon started with three acknowledged hours pending again, and logged only `listening`.
- Empty journal.0. NOTES.md says that it's begun afresh. The daemon refused to start, calling it
  damaged. That seems the safer answer, so it may be the note that's wrong.

### For the owner to decide

Each of these was seen, and could hurt, though no rule forbids it.
- **One mistaken `none` gives up all of a station's holes, silently and for good.** Asked for 12
  minutes, a command printed `none` with a FROM in the year before. 51 hours became lost, `check`
  said `ok`, and the log said only that the retrieval finished. Should such lines be logged, or be
  possible to undo?
- **`check` says `ok` when it's watching nothing:** after a start on a missing state folder, and for
  a station whose `--since` is mistyped as next year. It also says `ok` while the daemon can't save
  any report, so long as no hole is yet within six hours of being overwritten.
- **Failing stations can delay one that has never been asked.** With `--retry 1s`, and twelve
  stations that soon had nothing more to send, eight others weren't asked in the first 6 s. They had
  been within a minute.
- **The daemon answers nobody while it starts many retrievals.** With `--jobs 300`, 300 stations and
  1.3 million holes, a live report waited 37 s. A caller gives up at 60 s, and `intake` then stops.

## 2027-01-08, a second review, at d728f0c

This one looked where the first didn't. Tried on the built program: many stations that hang at once;
wrapper scripts at a timeout or a stop; signals to the group, sent twice or under load; a paused
daemon; a log that's full, closed or stalled; few file descriptors; a socket that's taken or deleted;
1,500 callers at once; odd JSON; a million reports out of order; a state folder that's moved, lacks a
file or is from the previous version; and kills during a checkpoint. Clock steps of 10 s to 10 days
were only simulated, and did no harm. Not tried: a real power cut, another user or a service manager.

### Bugs, worst first

**1. Two dozen stations whose retrievals hang keep every job, however often they fail, and a healthy
station's data is lost.** Settings are the defaults, and all stations are live and keep 3d. A0 to A23
miss -120m to -110m, and an analyst promotes -120m. Their command hangs until the timeout, as it might
if a server that they share were down. B misses -60h to -59h, so it has 12 hours left.

- Right: once the As have failed in a row, they go last and B is asked. The owner's ticket in 0803daa
  says "Stations whose retrievals hang must still leave room for the others", and rule 8 in NOTES.md
  says that no hole is held back for ever. README.md warns of busy jobs and wide promotions, but this
  promotion is the usual 12 minutes, and the jobs fetched nothing.
- Seen, on the tests' simulated clock: 212 retrievals started in 13 hours, and none was for B. Its
  hour was **lost**. With 16 As, B was asked after nearly 4 hours, and with 22 after over 5.
- The built program shows it in three minutes, with `--timeout 2850ms --retry 190ms` (the defaults'
  ratio), and a ten-second hole at B that has 180 s left. B stayed `queued` through 260 retrievals,
  and was lost. The first twenty As had FAILURES of 9 to 13, and the other four were never asked.
  `check` did list B. The command was:

  ```sh
  #!/bin/sh
  [ $1 = B ] && { echo "$2 $3"; exit; }
  exec sleep 1000
  ```
- It needs no promotion. That run ended the same way when the As missed -73h to -60h instead.

**2. When SIGTERM goes to all of the daemon's processes, a retrieval can lose its five seconds, and
what it had stored isn't recorded.** That's how systemd stops a service by default. A misses -71h to
-70h. The command is a `#!/bin/sh` script whose one line is `./worker "$@"`. The worker handles
SIGTERM by taking one second to finish, and then prints its span. While it runs, send SIGTERM to the
daemon, and at once to each of its descendants.

- Right: the hour is present after a restart. README.md says that when the daemon stops, the command
  "gets SIGTERM and five seconds to report what it has".
- Seen: in 12 of 40 stops the daemon exited at once, and the hour was still pending after a restart.
  The log said "the retrieval was stopped", as it did for the others. So the hour has to be fetched
  again, if the station still has it.
- It depends on timing. None of 40 was missed with SIGTERM to the daemon alone, and none of 40 with
  `exec ./worker "$@"`.

### For the owner to decide

Each of these was seen, and could hurt, though no rule clearly forbids it.
- **A request that keeps failing is never split.** A command failed whenever it reached ten
  unreadable seconds. A good hole of 48 minutes began 90 s later. All five tries joined the two, so
  the good one never came. When the bad part had 10 s left, the one try's wait of a minute outlasted
  a good 30 s hole behind it, which was lost with every job idle.
- **A command's `gapfill late` can reach the wrong daemon,** since it isn't told `--socket`. Two
  daemons ran in one folder, each with a station A, and the second had `--socket two.sock`. Its
  retrieval made the hour present in the first, whose `check` went from an alarm to `ok`.
- **A log reader that stalls stops the daemon.** With standard error on a pipe that wasn't being read,
  a command wrote 100 KB of progress there. `check` then gave up after 60 s. The daemon recovered once
  the pipe was read. A full or closed log did no harm.
- **A mistyped `--keeps` silences the alarm.** `add A --keeps 3m`, for `3d`, printed nothing, made an
  hour at risk lost, and turned `check` to `ok`. Should `add` say what it gives up?
- **A retired or misspelt station keeps the alarm on for good,** since it can't be removed. Even
  `--keeps 1s` doesn't quiet it. A `--since` far in the future does, which README.md doesn't mention.
- **Restarting the daemon can end the live feed.** One line that came while it was down made `intake`
  exit with 1. Unless something starts that again, its stations are never asked for anything.
- **A long history loads slowly unless it's oldest first.** 400,000 separate spans at one station took
  46 s newest first, and 0.4 s oldest first. The next start took 19 s, against 0.06 s.
