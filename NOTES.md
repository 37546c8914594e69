# Notes

## Open questions
- **What does the rule on set-points mean?** SPEC.md says that "a stage's next set-point is never
  colder than the last one its sensor has confirmed reaching". Word for word, that forbids all
  cooling, since a sensor can't confirm 4 K until 4 K has been set. It's read here as rule 4 below.
- **What follows a trip?** SPEC.md stops at the restart. Here a cryostat warms all the way to room
  temperature, and then starts over from its first stage, vents included.
- **Does warming release gas?** SPEC.md doesn't say. Here only a stage's vent fills the tank.
- **Should there be a longest run?** SPEC.md gives none, so none is set, and every minute is simulated.
  A trip ten years away takes about 3 seconds, and a `hold_minutes` of 10^12 would take days. The
  alternative is to refuse such numbers, or to stop with an error after some simulated time.
- **May a cryostat's stages share a name?** Here they may, and one may be called `warm-up`, like the
  wait after a trip. Only the times and reasons then tell their waits apart. The alternative is to
  refuse such a lab.

## Rules that must always hold
1. No two cryostats vent at the same time.
2. A vent never starts if it would push the tank's pressure over its limit.
3. When a compressor trips, each cryostat that it feeds gets its warm-up command, in the declared
   order, before the compressor restarts.
4. A cryostat isn't given its next set-point until its sensor has confirmed reaching the last one.
5. Nobody waits forever: every cooldown that's started ends cold.
6. The summary's times and waits are the ones in the log.
7. After its warm-up command, a cryostat gets no set-point and opens no vent until it's at room
   temperature and its compressor has restarted.
8. A vent is closed only by the cryostat that opened it.

## Other rules
- Vents go in the order that they were asked for, and in the declared order within one minute. A
  small vent never passes a large one that's waiting for room.
- A vent's whole rise has to fit when it opens, with no credit for what's recovered while it's open.
  Reaching the limit exactly is allowed.
- A trip warms every cryostat on that compressor, including those that are cold or weren't started.
  Each warms at its own rate. One that was cold gets a second cooldown, timed from the trip.
- A trip comes before anything else in its minute. It closes its dependents' vents at once, and they
  lose their places in the line for the tank. One that asks again in that minute gets a new wait.
- A compressor restarts `restart_minutes` after its trip, without waiting for its dependents to warm.
- A trip that's asked for while its compressor is stopped, or in the minute of its restart, is refused.
- The run goes on until the last trip has been handled, even if every cryostat is cold before it.
- A sensor confirms a set-point when it reads that or colder. The simulated sensors have no noise.
- A lab is refused if a vent wouldn't fit in the empty tank, if the tank starts over its limit, if two
  pieces of equipment share a name, or if a field is unknown.
- Two pieces of equipment share a name if theirs differ only in the kind or number of spaces between
  words, spaces at either end, invisible characters or how an accent is encoded. Case tells them
  apart, and so does a look-alike letter from another alphabet. Wherever a name is referred to, it has
  to be spelled exactly as it was declared.
