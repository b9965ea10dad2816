# Notes

## Open questions
- **Should a promotion outrank data that's about to be overwritten?** The spec asks for both. Here
  a promoted hole always goes first, so a very wide promotion can cost older data. `demote` undoes
  one.
- **When is a live feed "behind"?** Here, when its newest data is over `--max-lag` old, or it hasn't
  reported since the daemon started. A station whose feed never recovers is never asked for anything.
- **Is "lost for good" final if the facts were wrong?** Here it's worked out from the clock and the
  station's `--keeps`. So correcting either can make a lost span pending again, and a mistake in
  one doesn't abandon data that the station still has.

## Rules that must always hold
1. Every moment of a station's timeline is shown exactly once, as present, pending or lost.
2. Only what was reported as received is present. A partial retrieval closes that part and no more.
3. Data that arrives is present from then on, even if it had been marked lost.
4. Nothing is called lost while the station still has it.
5. No retrieval starts for a station whose live feed is behind.
6. Of the holes that can be asked for, promoted ones go first, and then those closest to being
   overwritten.
7. What the daemon has acknowledged survives a crash or a power cut.
