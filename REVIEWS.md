# Reviews

## 2027-01-08, at 6c6ed0e

Tried on the built program: commands that hang, flood, ignore SIGTERM, leave processes, call the
daemon or print odd lines; `none` at the overwrite edge; random data and `none` lines against a
model, with kills while busy; extreme times and settings; a journal that's cut, damaged, replaced,
linked or unable to grow; a second daemon; its own output piped to `intake`; and 1.3 million holes.
Not tried: a clock change or a real power cut. Settings below are the defaults unless they're given.

### Bugs, worst first

**1. `none` for time that's already overwritten counts as filling a hole. Failing stations then keep
every job, and another station's data is lost.** A1 to A4 keep 1h, and miss -70m to -50m. B, added
last, keeps 1h and misses -3580s to -3575s. All are live. Each A truthfully says that the start of
the request is gone, as README.md says it may be, and then its link fails:

```sh
#!/bin/bash
[ $1 = B ] && { echo "$2 $3"; exit; }
sleep 1
echo "none $2 $(date -u -d "1 hour ago" +%FT%T.%6NZ)"
exit 1
```

- Right: the line covers only lost time, so it closes no hole. Each A has failed and waits, and B
  is retrieved. That's what happens without the `none` line. The ticket counts only a retrieval that
  "closes any of its own holes", and rule 8 in NOTES.md says that a span which keeps failing can't
  take all the turns. (NOTES.md's "what its own span lacked" is looser than both.)
- Seen: in 30 s each A was asked 30 times, and sent no data. `check` gave each FAILURES 0 and no
  LAST. B was `queued`, was never asked, and its five seconds were **lost**.
- With one such station and no `sleep`, the command ran 1,287 times in 10 s, and that station's
  other hole stayed `queued`.

**2. A command that logs its output through `tee` loses its last lines, with no warning.** Forty
live stations keep 3d, and each misses -71h to -70h:

```sh
#!/bin/bash
exec > >(tee -a fetch.log)
echo "$2 $3"
```

- Right: all forty are present, since each command printed its span and a newline. Run forty times
  into a plain pipe, it gives forty lines. README.md doesn't warn against this common way to log.
- Seen: 29 stayed pending and waiting, and `check` raised the alarm with FAILURES 1 and `exit 0`.
  The log had no ignored line.
- It depends on timing. With `sleep 1` and then a `none` line, 2 of 40 were dropped. With
  `while read -r l; do echo "$(date) $l" >> fetch.log; echo "$l"; done` in place of that `tee`, 36
  were. `{ …; } | tee -a fetch.log` lost none.

**3. Minor: a cut journal isn't always treated as NOTES.md says.** Add a station, report five
separate hours, and kill the daemon.
- Cut journal.0 just after the second report's newline. NOTES.md says that a cut is logged. The
  daemon started with three acknowledged hours pending again, and logged only `listening`.
- Empty journal.0. NOTES.md says that it's begun afresh. The daemon refused to start, calling it
  damaged. That seems the safer answer, so it may be the note that's wrong.

### For the owner to decide

Each of these was seen, and could hurt, though no rule forbids it.
- **One mistaken `none` gives up all of a station's holes, silently and for good.** Asked for 12
  minutes, a command printed `none` with a FROM in the year before. 51 hours became lost, `check`
  said `ok`, and the log said only that the retrieval finished. Should such lines be logged, or be
  possible to undo?
- **`check` says `ok` when it's watching nothing:** after a start on a missing state folder, and for
  a station whose `--since` is mistyped as next year. It also says `ok` while the daemon can't save
  any report, so long as no hole is yet within six hours of being overwritten.
- **Failing stations can delay one that has never been asked.** With `--retry 1s`, and twelve
  stations that soon had nothing more to send, eight others weren't asked in the first 6 s. They had
  been within a minute.
- **The daemon answers nobody while it starts many retrievals.** With `--jobs 300`, 300 stations and
  1.3 million holes, a live report waited 37 s. A caller gives up at 60 s, and `intake` then stops.
