# cooldown

Cools several simulated cryostats at once. They share compressors and one recovery tank, so each
vent is held until the tank can take it, and a compressor's trip warms the cryostats that it feeds.
It logs each step, and then prints how long each cooldown took and where it had to wait.

    stet build                                        # writes tmp/main
    tmp/main examples/lab.json                        # cools every cryostat
    tmp/main examples/lab.json alder cedar            # cools only these
    tmp/main examples/lab.json --trip north@2h15m     # trips a compressor, and can be repeated

The first of those runs ends with:

    alder took 4h50m, from 0h00m to 4h50m, and never waited
    birch took 5h39m, from 0h00m to 5h39m, and waited for 0h54m of that
      precool: 0h14m from 2h10m, for alder to finish its vent
      precool: 0h40m from 2h24m, for the tank to fall to 3 bar
    cedar took 6h44m, from 0h00m to 6h44m, and waited for 1h14m of that
      condense: 1h14m from 3h30m, for the tank to fall to 5 bar

Time is simulated a minute at a time, and the same input always gives the same output. A simulated
year of that lab takes under a second. A mistake in the lab's file or on the command line is reported
before anything runs, with exit code 2.

## Describing a lab
A lab is a JSON file like [examples/lab.json](examples/lab.json). Temperatures and pressures may have
three decimal places, and minutes are whole. Fields in brackets are optional.

| Part | Fields |
|-|-|
| `tank` | `limit_bar`, `recovery_bar_per_minute`, [`start_bar`, 0]. Recovery empties it to 0 bar |
| each of `compressors` | `name`, and `restart_minutes`, which is how long a trip stops it for |
| each of `cryostats` | `name`, `compressor`, `stages`, [`start_kelvin`, 295], [`warm_kelvin_per_minute`, 1], [`resume_kelvin`], [`boil_off`] |
| each of `stages` | `name`, the set-point `kelvin`, `kelvin_per_minute`, [`hold_minutes`, 0], [`vent`] |
| `vent` | `rise_bar`, which is what its gas adds to the tank, and `minutes` |
| `boil_off` | `kelvin`, and a vent's `rise_bar` and `minutes` |

A stage cools to its set-point, holds it, and then vents. It can't be warmer than the stage before
it. NOTES.md has the finer rules.

## Starting cold
`start_kelvin` is what a cryostat's sensor reads at 0h00m. It must be above 0 and at most 295 K, which
is room temperature. With `"start_kelvin": 80`, the example's alder takes 3h03m, and nobody waits.
- Every stage still runs, with its hold and vent. A set-point that's no colder than the reading is
  confirmed at once, and the cryostat stays at that reading.
- Starting over after a trip is from 295 K, and not from `start_kelvin`.
- The command line still chooses which cryostats are cooled. One that's left out stays at its
  `start_kelvin` until a trip warms it. If it then owes a boil-off, it vents that like any other,
  which can make the others wait. It's in the log, but has no cooldown in the summary.

## After a trip
Cryostats get their warm-up commands in the file's order, warm to 295 K, and start over once the
compressor is back. Two optional fields change that. Each has a temperature above 0 and below 295 K.
- With `resume_kelvin`, a cryostat that still reads that or colder carries on once the compressor is
  back. It keeps the finished stages that it hasn't warmed above, and runs the others in full.
- With `boil_off`, it owes a vent each time it warms past `kelvin`. That goes ahead of the stages'
  vents that are waiting. The cryostat keeps warming until the vent has closed, so a busy tank can
  cost it its chance to resume.

[examples/recovery.json](examples/recovery.json) has both:

    {
      "tank": { "limit_bar": 10, "start_bar": 2, "recovery_bar_per_minute": 0.05 },
      "compressors": [{ "name": "north", "restart_minutes": 30 }],
      "cryostats": [
        {
          "name": "alder",
          "compressor": "north",
          "resume_kelvin": 77,
          "boil_off": { "kelvin": 10, "rise_bar": 4, "minutes": 10 },
          "stages": [
            { "name": "precool", "kelvin": 77, "kelvin_per_minute": 2, "hold_minutes": 15,
              "vent": { "rise_bar": 6, "minutes": 20 } },
            { "name": "base", "kelvin": 4.2, "kelvin_per_minute": 0.5 }
          ]
        }
      ]
    }

`tmp/main examples/recovery.json --trip north@8h` ends as follows. Starting over would take 9h41m.

      8h00m  north  tripped
      8h00m  north  warm-up command sent to alder
      8h00m  alder  cooldown begins
      8h00m  alder  warm-up: waiting for north to restart
      8h06m  alder  boil-off: vent opens for 4 bar, tank at 0 bar
      8h16m  alder  boil-off: vent closes, tank at 3.5 bar
      8h16m  alder  warm-up: waiting for north to restart
      8h30m  north  restarted
      8h30m  alder  warm-up: done, resuming at 34.2 K
      8h30m  alder  base: set-point 4.2 K
      9h30m  alder  base: sensor confirms 4.2 K
      9h30m  alder  cold

    alder took 4h50m, from 0h00m to 4h50m, and never waited
    alder took 1h30m, from 8h00m to 9h30m, and waited for 0h20m of that
      warm-up: 0h06m from 8h00m, for north to restart
      warm-up: 0h14m from 8h16m, for north to restart

## What's proved
**The tank**
- Two vents are never open at once, and the tank is never over the lab's limit, after any sequence of
  attempts to vent, closes and minutes. That's proved of the real check running on the real simulator
  ([src/tank_safety.stet](src/tank_safety.stet)). It carries over to tasks because the check can't
  wait and is the only way to open a vent, which the compiler checks.
- A vent opens only if all of its gas fits. The first in line is held back only by an open vent or a
  lack of room. In each minute, the tank loses no more gas than it can recover.
- A cryostat opens only its own vent, and closes only the one that it opened: after the vent's
  minutes, or for a stage's vent in the minute of a trip. A close leaves any other vent alone, and
  nothing else closes one.
- The line has boil-offs first, and each kind in order of the minute of asking and then of rank. Only
  its first may vent. That the rank is the declared order is only tested.

**Trips**
- A compressor's task looks at it every minute that it runs, except while it's waiting to restart it.
  If it's stopped, exactly the cryostats that it feeds get their warm-up commands at once, in the
  declared order and each at its own rate. The restart comes `restart_minutes` later. No task
  ends until the simulator says that its compressor has no trip to come.
- After its warm-up command, a cryostat gets no set-point and opens no vent but a boil-off's until
  its compressor is running again, and its sensor reads 295 K, or its `resume_kelvin` or colder.
  This is proved in parts, of the cryostat's task, the compressor's task and the simulator. No one
  claim joins them, and they rest on the order of phases.
- A resume keeps the finished stages, up to the first whose set-point is colder than the reading at
  that minute. Starting over keeps none, and a stage that a trip cuts short isn't finished. That the
  cryostat wasn't any warmer earlier in its warm-up is only tested.
- When a cryostat's readings in a warm-up go past its boil-off's `kelvin`, it vents a boil-off before
  its next set-point, and it vents no more of them than there were crossings. Each has all of its gas
  and exactly its minutes, and keeps its place in the line through any trip. That the sensor is read
  in time to see every crossing is only tested.
- A cryostat that wasn't started gets no set-point. It vents one boil-off if its readings go past that
  `kelvin`, and none otherwise. Until they do, its task watches for as long as it's warming or has a
  trip to come.

**Stages**
- In the simulator, a cryostat starts at its `start_kelvin`, and its sensor reads its temperature. That
  only changes as a minute passes, and only rises between a warm-up command and the next set-point.
  So a set-point never warms it.
- Only the cryostats that were started get a cooldown, and the first begins with no stage finished,
  however cold the cryostat is. Finding them from the command line is only tested.
- In each pass through the stages that it hasn't kept, a cryostat gets their set-points in order, each
  at its stage's rate and only after its sensor has confirmed the ones before. No hold or vent of
  theirs is skipped, and a hold that no trip cuts short lasts its minutes.
- A cryostat is only logged as cold once every stage has been kept or run to its end.
- In a lab that's accepted, each cryostat has a compressor, no stage is warmer than the one before,
  and every vent and boil-off fits in the empty tank. The simulator and the run both get that whole
  lab.

These proofs count a minute as one wait of a task. They don't say that a run ends, or never panics.

## What's only tested
- The order of phases: each minute has its trips, then its stages, then its vents, and every task
  that's waiting for a phase gets its turn before the next.
- That the tasks are started on the right equipment and together keep the rules above, and that every
  cooldown ends. These run on generated labs and trips, with the tasks in many orders.
- That the simulator trips a compressor at the minutes asked for.
- That a cryostat stays at its reading, and gets no colder, before its first set-point or under one
  that's no colder than that reading.
- The summary, word for word against a plain model: each cooldown's times, and each wait's stage,
  start, length and reason. That also covers how fast the simulator cools, warms and recovers gas,
  the minute in which a cryostat resumes or asks to boil off, and who it names in the line.
- That a cryostat which keeps every stage stops warming.
- In a run of 112 cryostats through the built program, that the summary agrees with the log, that no
  stage is wrongly skipped, and that each boil-off is vented once and in full.
- The wording of the log, reading the command line, and the rest of reading the lab, including that
  no two pieces of equipment have names that look the same.

## What's checked at run time
The ranges of a lab's numbers are checked as it's read. Arithmetic that would overflow, or a lookup
of equipment that isn't the lab's, stops the program with a panic.
