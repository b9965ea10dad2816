# Notes

README.md explains the terms. There are no open questions.

## Rules that must always hold
1. Every moment of a station's timeline is shown exactly once, as present, pending or lost.
2. Just what was reported as received is present, and it stays so, even if it had been lost. A
   partial retrieval closes that part and no more.
3. Nothing is called lost while the station still has it. A retrieval's `none` line is taken as the
   station's word that it doesn't, but silence, a timeout or an exit code never is.
4. Time that the station has nothing for never causes another retrieval or an alarm.
5. What the daemon has acknowledged or saved, `none` lines too, survives a crash or a power cut.
6. No retrieval starts for a station whose live feed is behind.
7. Of the holes that can be asked for, promoted ones go first, and then those closest to being
   overwritten, unless a turn is lent or given up, or a station is resting. A resting station never
   goes before one that isn't resting and can be asked, and never takes the last free job of
   several.
8. A request is no longer than `--max-request`, and joins just the holes that are within `--join`.
9. No hole is held back for ever. A retrieval that ends frees its station, and every wait ends. A
   span that keeps failing can't take all of its station's turns, and no number of failing stations
   can take all the turns from one that isn't failing. One that recovers gives up only one turn.
10. When a station's feed is live, it has no retrieval running, and it has a hole that isn't
    waiting, the daemon doesn't leave two jobs idle, or its only job. It looks each second.
11. A wait never runs past the moment when its data begins to be overwritten, unless less than
    `--retry` was left when it began.
12. Time that was already lost never makes a retrieval a success by a `none` line.
13. Every valid, whole line that a retrieval prints within its time is recorded, whichever of its
    processes prints it. No retrieval outlives the daemon.
14. `holes` lists every moment of every hole that was asked about exactly once, and nothing that's
    present or lost. `check` says `ok` only when none of those stations has a hole that will be
    overwritten within that time. Neither changes anything.
15. WHY agrees with what the daemon does. A hole is `queued` or `resting` just when only its turn, a
    free job or its station's other retrieval keeps it from being asked for.

## Other rules

### Timelines and reports
- A station's timeline runs from its `--since` to the current whole second. Data and `none` spans
  outside that are kept, and show if the timeline comes to cover them.
- What's overwritten is worked out from the clock and the station's `--keeps`, so correcting either
  can make a lost span pending again, unless a `none` line covered it.
- Lost spans that touch make one row of `show`, and each row of `holes` is as long as it can be.
- Holes and time left are measured from the current whole second. Feeds, waits and rests go by the
  exact time, so a wait shows at once.
- If a `none` span begins within the second that's being overwritten, the fraction before it shows
  as lost once it's overwritten, without waiting for the next whole second.
- A report or a `none` line is refused whole if its station hasn't been added, or it ends over a
  minute in the future. One that can't be saved changes nothing.
- A last line with no newline is ignored, from `intake` or a retrieval, since it may have been cut.
- `intake` names each bad line and carries on. It stops if the daemon can't save.
- `demote` clears its whole span, including any overlap with another promotion.

### Feeds
- Late data, retrieved data and `none` lines never make a feed count as live.
- What's newer than a feed's last report is never asked for, since it's on its way.
- If the clock is set back, every feed is behind until its next report is accepted. The daemon looks
  each second, so it can miss a step that's shorter than that.

### Requests, waits, rests and turns
- A promoted request joins only promoted holes, and a lent one only those longest without a try.
- A request may cross a `none` span that's no longer than `--join`, to join the holes on each side.
- A retrieval's holes are what was pending in its span when it started. Data for them counts if it's
  saved while it runs, from anyone, even once they're lost. Whether a `none` line's time was already
  overwritten is judged when the line is read.
- A command that can't be started is logged, and counts as a failure. One that timed out didn't exit
  with 0, whatever code it gave after SIGTERM.
- A wait is cut to half the time left, but never to less than `--retry`. The time left runs from the
  failure until the start of the retrieval's span is overwritten, and is zero if that has happened.
- Shortening a station's `--keeps` ends the waits of its spans, but not its rest or a lent turn. A
  wait that's cut, or ended in this way, still counts in full when the next one is doubled.
- A rest lasts as long as the station's earlier failures in a row took, up to 64 times `--retry`.
  The usual order holds among resting stations, with promotions, waits and lent turns.
- A lent turn goes to the holes that haven't failed, or else to those that failed longest ago. The
  station keeps its place among the others, and no two turns in a row are lent.
- A success clears all that a promotion does, and the station's count of failures too. A promotion
  during a retrieval has its effect even if that retrieval then fails. A restart clears every wait,
  rest and count, and every turn that was to be lent or given up.

### A running retrieval
- It carries on if its feed falls behind, or something else is promoted.
- Its five seconds begin when its command exits or the daemon sends it SIGTERM, whichever is first.
  Once it has exited, neither a timeout nor a stop sends SIGTERM to what it started.
- Closing the output doesn't end a command that's still running. Nor does it shorten the five
  seconds after a timeout or a stop, since a worker may yet call `gapfill late`.
- The daemon can take a fifth of a second to act on a timeout, or on output that's been closed.
- The first ten lines of its output that are ignored are logged, and the rest are counted. What it
  writes to standard error goes straight to the daemon's, with no limit.

### The daemon
- It won't start on a journal that's been emptied, or has a record that it can't understand, and
  leaves the files as they are. A journal that's been cut short is used as far as it goes, and the
  cut isn't always logged. If there's no journal, it makes a new one and logs that.
- SIGTERM, SIGINT and SIGHUP stop it, with exit code 0.
- A request on the socket may be 4 MiB, and a caller that's silent for 10 s is dropped. Beyond 128
  callers at once, the others wait.
