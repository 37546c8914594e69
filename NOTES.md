# Notes

## Open questions
None.

## Rules that must always hold
1. No two cryostats vent at the same time.
2. A vent never starts if it would push the tank's pressure over its limit.
3. When a compressor trips, each cryostat that it feeds gets its warm-up command, in the declared
   order, before the compressor restarts, however the compressor's name is spelled.
4. A cryostat isn't given its next set-point until its sensor has confirmed reaching the last one.
   The owner has agreed that this is what SPEC.md's rule on set-points means.
5. Nobody waits forever: every cooldown that's started ends cold.
6. The summary has each cooldown's times and waits, and they're the ones in the log. A cryostat that
   wasn't started has no cooldown, so it's only in the log.
7. After its warm-up command, a cryostat gets no set-point and opens no vent but a boil-off's until
   its compressor has restarted, and it's either at room temperature or reads its `resume_kelvin` or
   colder. So it never gets a set-point while its compressor is stopped.
8. A vent is closed only by the cryostat that opened it.
9. After a trip, a cryostat never skips a stage that it hadn't finished or has since warmed above.
10. Every boil-off is vented exactly once, in full, before its cryostat's next set-point.
11. A set-point never warms a cryostat.
12. Starting cold skips no stage, hold or vent.
13. A cryostat is said to wait for another to finish its vent only in minutes when that vent is open,
    and for its turn after another only in minutes when that one is waiting too.
14. Respelling a reference to a name changes nothing in a run's log or summary.

## Other rules
- Boil-offs go ahead of every stage's vent that's still waiting, but never interrupt an open vent.
  Within each kind, vents go in the order that they were asked for, and in the declared order within
  one minute. A small vent never passes a large one because that's waiting for room.
- A cryostat in the line names the one just ahead of it. The first in line names the one that's
  venting, if there is one.
- A change of reason is a new wait, with its own line in the log and the summary. If the named
  cryostat's vent opens in the minute when the wait begins, there's only the wait for that vent.
- A minute's lines about waiting for the tank and opening vents stay together in the declared order,
  so a wait for a vent can come just above that vent's opening.
- A vent's whole rise has to fit when it opens, with no credit for what's recovered while it's open.
  Reaching the limit exactly is allowed.
- A trip warms every cryostat on that compressor, including those that are cold or weren't started.
  Each warms at its own rate. One whose cooldown had ended gets a second, timed from the trip.
- A cryostat that wasn't started stays at its `start_kelvin` until a trip, and then warms to 295 K. It
  never resumes or starts over. It vents its boil-off like any other, and logs nothing else.
- A trip comes before anything else in its minute. It closes its dependents' stage vents at once, and
  those that were waiting lose their places in the line for the tank. One that asks again in that
  minute gets a new wait. A boil-off keeps its open vent or its place.
- A warm-up command replaces the set-point that a cryostat had, whether or not that was confirmed.
- A tripped cryostat resumes in the first minute when its compressor is running and it owes no
  boil-off, if it then reads its `resume_kelvin` or colder. Otherwise it starts over at 295 K.
- Resuming keeps each finished stage whose set-point the sensor still confirms. The others count as
  unfinished from then on, and are run in order and in full. Starting over keeps none.
- A stage is finished once its set-point is confirmed and its hold and vent are over. One that would
  have finished in the trip's minute isn't.
- A cryostat that keeps every stage is cold at once. It's sent its last set-point again, so that it
  stays at its reading and doesn't go on warming, and the log has no line for that.
- While a tripped cryostat reads its `resume_kelvin` or colder, it waits for the restart. Otherwise it
  waits for room temperature, and then for the restart.
- A cryostat owes a boil-off each time its sensor goes from the boil-off's `kelvin` or colder to
  warmer, and joins the line in that minute, even if its compressor is stopped. It keeps warming until
  the vent has closed, and may resume or start over in that same minute.
- A boil-off's first line in the log ends the warm-up wait, and no new reason for that wait is logged
  in its minute. If the cryostat must still wait once the vent has closed, a new wait begins.
- A compressor restarts `restart_minutes` after its trip, without waiting for its dependents to warm.
- A trip that's asked for while its compressor is stopped, or in the minute of its restart, is refused.
- The run goes on until the last trip has been handled, even if every cryostat is cold before it, and
  until each boil-off that a trip leads to has been vented. There's no longest run.
- A sensor confirms a set-point when it reads that or colder. The simulated sensors have no noise.
- A first stage may be warmer than `start_kelvin`, up to 295 K.
- A temperature may be written in quotes, as in `"80"`, with the same limits.
- A lab is refused if a vent or a boil-off wouldn't fit in the empty tank, if the tank starts over its
  limit, if a `resume_kelvin` or a boil-off's `kelvin` isn't above 0 and below 295, if two pieces of
  equipment share a name, or if a field is unknown.
- Stages may have any names, repeated or not. One called `warm-up` or `boil-off` is an ordinary stage.
- On the command line, a tab or a line break in a name counts as a space, and a mark that changes the
  direction of text as invisible. The lab's file refuses them in any name, even a `compressor`.
