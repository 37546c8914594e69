# Notes

## Open questions
None.

## Rules that must always hold
1. No two cryostats vent at the same time.
2. A vent never starts if it would push the tank's pressure over its limit.
3. When a compressor trips, each cryostat that it feeds gets its warm-up command, in the declared
   order, before the compressor restarts, however the compressor's name is spelled.
4. A cryostat isn't given its next set-point until its sensor has confirmed reaching the last one.
   The owner has agreed that this is what SPEC.md's rule on set-points means.
5. Nobody waits forever: every cooldown that's started ends cold.
6. The summary has each cooldown's times and waits, and they're the ones in the log. A cryostat that
   wasn't started has no cooldown, so it's only in the log.
7. After its warm-up command, a cryostat gets no set-point and opens no vent but a boil-off's until
   its compressor has restarted, and it's either at room temperature or reads its `resume_kelvin` or
   colder. So it never gets a set-point while its compressor is stopped.
8. A vent is closed only by the cryostat that opened it.
9. After a trip, a cryostat never skips a stage that it hadn't finished or has since warmed above.
10. Every boil-off is vented exactly once, in full, before its cryostat's next set-point.
11. A set-point never warms a cryostat.
12. Starting cold skips no stage, hold or vent.
13. A cryostat is said to wait for another to finish its vent only in minutes when that vent is open,
    and for its turn after another only in minutes when that one is waiting too.
14. Respelling a reference to a name changes nothing in a run's log or summary.

## Other rules
- **The line for the tank.** Among boil-offs, and among stages' vents, whoever asked first goes first,
  and ties go in the declared order. Neither interrupts an open vent, and a small vent never passes a
  large one because that's waiting for room.
- **Room in the tank.** A vent's whole rise has to fit when it opens, with no credit for what's
  recovered while it's open. Reaching the limit exactly is allowed.
- **Reasons for waiting.** The first in line names the cryostat that's venting, if there is one. A
  change of reason is a new wait, with its own line in the log and the summary. If the named vent opens
  in the minute when the wait begins, there's only the wait for that vent. A minute's lines about
  waiting for the tank and opening vents stay together in the declared order, so a wait for a vent can
  come just above that vent's opening.
- **A trip** comes before anything else in its minute, so a stage that would have finished in that
  minute is unfinished. Each warm-up command replaces the cryostat's set-point, confirmed or not. A
  stage's vent closes at once, or loses its place in the line, and asking again in that minute is a new
  wait. A boil-off keeps its open vent or its place.
- **A restart** doesn't wait for the compressor's cryostats to warm. A trip that's asked for in the
  minute of the restart is refused, as if the compressor were still stopped.
- **A warm-up** ends in the first minute when the cryostat owes no boil-off and rule 7 lets it cool,
  which may be the minute when its boil-off closes. Until then it waits for the restart while it reads
  its `resume_kelvin` or colder, or 295 K, and otherwise for room temperature.
- **Kept stages.** A stage is finished once its set-point is confirmed and its hold and vent are over.
  One that isn't kept after a trip stays unfinished until it's run again. A cryostat that keeps every
  stage is cold at once. It's sent its last set-point again, so that it stops warming and stays at its
  reading, and the log has no line for that.
- **A boil-off** joins the line in the minute when the sensor goes from its `kelvin` or colder to
  warmer, even if the compressor is stopped. Its first line in the log ends the warm-up wait, and no new
  reason for that wait is logged in its minute. Any wait after the vent has closed is a new one.
- **The end of a run.** It goes on until the last trip has been handled and each boil-off that a trip
  leads to has been vented, even if every cryostat is cold before then. There's no longest run.
- **Sensors** confirm a set-point when they read that or colder. The simulated ones have no noise.
- **The lab's file** is refused if a vent or a boil-off wouldn't fit in the empty tank, if the tank
  starts over its limit, if a first stage is above 295 K, or if a field is unknown. A temperature may be
  written in quotes, as in `"80"`, with the same limits.
- **Stages' names** may be repeated. A stage that's called `warm-up` or `boil-off` is an ordinary one.
- **Names on the command line** may have a tab or a line break, which counts as a space, or a mark that
  changes the direction of text, which counts as invisible. The lab's file refuses those in any name,
  even a `compressor`.
