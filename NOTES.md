# Notes

## Rules that must always hold
1. Every moment of a station's timeline is shown exactly once, as present, pending or lost.
2. Only what was reported as received is present. A partial retrieval closes that part and no more.
3. Data that arrives is present from then on, even if it had been marked lost.
4. Nothing is called lost while the station still has it. A retrieval's `none` line is taken as the
   station's word that it doesn't.
5. No retrieval starts for a station whose live feed is behind.
6. Of the holes that can be asked for, promoted ones go first, and then those closest to being
   overwritten. The exceptions are a turn that's lent by a span that keeps failing, one that's
   given up by a station that keeps failing, and rule 11.
7. What the daemon has acknowledged survives a crash or a power cut.
8. No hole is held back for ever: a retrieval that ends frees its station, every wait ends, and a
   span that keeps failing can't take all of its station's turns.
9. A request is no longer than `--max-request`, and joins just the holes that are within `--join`.
10. When a station's feed is live, it has no retrieval running, and it has a hole that isn't
    waiting, the daemon doesn't leave two jobs idle, or its only job. It looks each second.
11. A resting station never goes before one that isn't resting and can be asked, and never takes
    the last free job of several.
12. A wait never runs past the moment when its data begins to be overwritten, unless less than
    `--retry` was left when it began.
13. `holes` lists every moment of every hole that was asked about exactly once, and nothing that's
    present or lost.
14. `check` says `ok` only when none of those stations has a hole that will be overwritten within
    that time.
15. WHY agrees with what the daemon does. A hole is `queued` or `resting` just when only its turn, a
    free job or its station's other retrieval keeps it from being asked for.
16. `holes` and `check` change nothing.
17. Time that the station has nothing for never causes another retrieval or an alarm, even after a
    crash.
18. Silence, a timeout or an exit code never makes anything lost.
19. However many stations keep failing, they can't take all the turns from one that isn't failing. A
    station that recovers loses only one turn by this.
20. Time that was already lost never makes a retrieval count as having filled something by `none`.
21. Every valid, whole line that a retrieval prints within its time is recorded, whichever of its
    processes prints it. No retrieval outlives the daemon.

## Other rules
- A station's timeline runs from its `--since` to the current whole second. Data from before it is
  kept, and shows if `--since` is moved back.
- What's overwritten is worked out from the clock and the station's `--keeps`, so correcting either
  can make a lost span pending again, unless a `none` line covered it.
- A `none` line leaves what's present as it is, and never makes a feed count as live. All of its
  span counts, even a part that's before `--since` or up to a minute in the future.
- If a `none` span begins within the second that's being overwritten, the fraction before it shows
  as lost once it's overwritten, without waiting for the next whole second.
- A request may cross a `none` span that's no longer than `--join`, to join the holes on each side.
- A report for a station that hasn't been added is refused. A station can't be removed.
- A span that ends over a minute in the future is refused whole.
- What's newer than a feed's last report is pending, but isn't asked for, since it's on its way.
  `holes` and `check` count it as a hole unless the feed is live.
- `holes` and `check` measure holes and time left from the current whole second. Feeds, waits and
  rests go by the exact time, as they do for `status` and for retrievals, so a wait shows at once.
- A feed is behind when its newest data is over `--max-lag` old, or it hasn't reported since the
  daemon started. A station whose feed never recovers is never asked for anything.
- Late and retrieved data never make a feed count as live. `status` calls a feed `unheard` until its
  first report since the daemon started.
- If the clock is set back, every feed is behind until its next report is accepted. The daemon looks
  each second, so it can miss a step that's shorter than that.
- A request leaves no margin before what's being overwritten, so it can begin at the oldest moment
  that's kept.
- A promotion outranks data that's about to be overwritten.
- A promoted request joins only promoted holes.
- A retrieval that's running carries on if its feed falls behind, or something else is promoted.
- A span that a retrieval reports counts even if it's outside what was asked for.
- If a retrieval fails, its span waits for `--retry`, doubling each time up to 64 times that.
  Otherwise the rest can be asked for at once.
- A wait is cut to half the time left, but never to less than `--retry`. The time left runs from the
  failure until the start of the retrieval's span is overwritten, and is zero if that has happened.
- Shortening a station's `--keeps` ends the waits of its spans, but not its rest or a lent turn.
- A wait that's cut or ended in those ways still counts in full when the next one is doubled.
- A span that fails again, even a promoted one, lends its station's next turn to the holes there
  that haven't failed, or else to those that failed longest ago. That request joins only those
  holes. The station keeps its place among the others, and no two turns in a row are lent.
- After two or more failures in a row, the whole station also rests for as long as the earlier
  ones took, up to the same limit. A retrieval that doesn't fail ends the rest.
- A resting station goes last, even if its hole is promoted. The usual order holds among resting
  stations, with promotions and lent turns, and each span's own wait still holds.
- A promotion ends the wait for its span, and its stations' rests and the turns that they owe, even
  if a retrieval that's already running then fails. A restart ends all of them.
- A retrieval command that can't be started is logged, and counts as a failure.
- A retrieval's holes are what was pending in its span when it started. Data for them counts if it's
  saved while it runs, from anyone, even once they're lost. Whether a `none` line's time was already
  overwritten is judged when the line is read.
- A command that timed out didn't exit with 0, whatever code it gave after SIGTERM.
- A retrieval's five seconds begin when its command exits or the daemon sends it SIGTERM, whichever
  is first. Once it has exited, neither a timeout nor a stop sends SIGTERM to what it started.
- Closing the output doesn't end a command that's still running. Nor does it shorten the five
  seconds after a timeout or a stop, since a worker may yet call `gapfill late`.
- The daemon can take a fifth of a second to act on a timeout, or on output that's been closed.
- The first ten lines of a retrieval's output that are ignored are logged, and the rest are counted.
  What it writes to standard error goes straight to the daemon's, with no limit.
- The daemon won't start on a journal that's been emptied, or has a record that it can't understand,
  and leaves its files as they are. One that's been cut short is used as far as it goes, and the cut
  isn't always logged. With no state folder, it makes a new journal and logs that.
- `demote` clears its whole span, including any overlap with another promotion.
- `intake` names each bad line and carries on. It stops if the daemon can't be reached or can't
  save.
- A last line with no newline is ignored, from `intake` or a retrieval, since it may have been cut.
- SIGTERM, SIGINT and SIGHUP stop the daemon, with exit code 0.
- A request on the socket may be 4 MiB, and a caller that's silent for 10 s is dropped. Beyond 128
  callers at once, the others wait.
