# cooldown

This program simulates a low-temperature lab, in which several cryostats share a few compressors and
one recovery tank. You describe each cryostat's cooldown stages in a file, and it cools them all at
once. It holds each vent until the tank can take the gas, and it warms a compressor's cryostats if that
compressor trips. It logs each step, and then prints how long each cooldown took and where it had to
wait.

## A first run
The lab in [examples/lab.json](examples/lab.json) has three cryostats on two compressors:

    {
      "tank": { "limit_bar": 10, "start_bar": 2, "recovery_bar_per_minute": 0.05 },
      "compressors": [
        { "name": "north", "restart_minutes": 30 },
        { "name": "south", "restart_minutes": 45 }
      ],
      "cryostats": [
        {
          "name": "alder",
          "compressor": "north",
          "stages": [
            { "name": "precool", "kelvin": 77, "kelvin_per_minute": 2, "hold_minutes": 15,
              "vent": { "rise_bar": 6, "minutes": 20 } },
            { "name": "base", "kelvin": 4.2, "kelvin_per_minute": 0.5 }
          ]
        },
        {
          "name": "birch",
          "compressor": "north",
          "warm_kelvin_per_minute": 2,
          "stages": [
            { "name": "precool", "kelvin": 55, "kelvin_per_minute": 2, "hold_minutes": 10,
              "vent": { "rise_bar": 7, "minutes": 25 } },
            { "name": "base", "kelvin": 3, "kelvin_per_minute": 0.4 }
          ]
        },
        {
          "name": "cedar",
          "compressor": "south",
          "stages": [
            { "name": "precool", "kelvin": 50, "kelvin_per_minute": 1.5 },
            { "name": "condense", "kelvin": 4, "kelvin_per_minute": 1,
              "vent": { "rise_bar": 5, "minutes": 10 } },
            { "name": "base", "kelvin": 0.015, "kelvin_per_minute": 0.05, "hold_minutes": 30 }
          ]
        }
      ]
    }

From the project's folder, build the program and run it on that lab:

    stet build
    tmp/main examples/lab.json

It prints the log, and then the summary. Birch and cedar both have to wait for the tank.

      0h00m  alder  cooldown begins
      0h00m  alder  precool: set-point 77 K
      0h00m  birch  cooldown begins
      0h00m  birch  precool: set-point 55 K
      0h00m  cedar  cooldown begins
      0h00m  cedar  precool: set-point 50 K
      1h49m  alder  precool: sensor confirms 77 K
      1h49m  alder  precool: holding for 0h15m
      2h00m  birch  precool: sensor confirms 55 K
      2h00m  birch  precool: holding for 0h10m
      2h04m  alder  precool: vent opens for 6 bar, tank at 0 bar
      2h10m  birch  precool: waiting for alder to finish its vent
      2h24m  alder  precool: vent closes, tank at 5 bar
      2h24m  alder  base: set-point 4.2 K
      2h24m  birch  precool: waiting for the tank to fall to 3 bar
      2h44m  cedar  precool: sensor confirms 50 K
      2h44m  cedar  condense: set-point 4 K
      3h04m  birch  precool: vent opens for 7 bar, tank at 3 bar
      3h29m  birch  precool: vent closes, tank at 8.75 bar
      3h29m  birch  base: set-point 3 K
      3h30m  cedar  condense: sensor confirms 4 K
      3h30m  cedar  condense: waiting for the tank to fall to 5 bar
      4h44m  cedar  condense: vent opens for 5 bar, tank at 5 bar
      4h50m  alder  base: sensor confirms 4.2 K
      4h50m  alder  cold
      4h54m  cedar  condense: vent closes, tank at 9.5 bar
      4h54m  cedar  base: set-point 0.015 K
      5h39m  birch  base: sensor confirms 3 K
      5h39m  birch  cold
      6h14m  cedar  base: sensor confirms 0.015 K
      6h14m  cedar  base: holding for 0h30m
      6h44m  cedar  cold

    alder took 4h50m, from 0h00m to 4h50m, and never waited
    birch took 5h39m, from 0h00m to 5h39m, and waited for 0h54m of that
      precool: 0h14m from 2h10m, for alder to finish its vent
      precool: 0h40m from 2h24m, for the tank to fall to 3 bar
    cedar took 6h44m, from 0h00m to 6h44m, and waited for 1h14m of that
      condense: 1h14m from 3h30m, for the tank to fall to 5 bar

To cool only some of the cryostats, name them. To trip a compressor, give `--trip` its name and the
time since the start. You can repeat `--trip` for further trips.

    tmp/main examples/lab.json alder cedar
    tmp/main examples/lab.json --trip north@2h15m

A cryostat in the line for the tank names the one just ahead of it. It waits `for its turn after birch`
while birch is waiting too, and `for birch to finish its vent` from the minute when that vent opens.

Time is simulated a minute at a time, and the same input always gives the same output. A simulated
year of that lab takes under a second. A mistake in the lab's file or on the command line is reported
before anything runs, with exit code 2.

## Describing a lab
A lab is a JSON file like [examples/lab.json](examples/lab.json). Temperatures and pressures may have
three decimal places, and minutes are whole. Fields in brackets are optional.

| Part | Fields |
|-|-|
| `tank` | `limit_bar`, `recovery_bar_per_minute`, [`start_bar`, 0]. Recovery empties it to 0 bar |
| each of `compressors` | `name`, and `restart_minutes`, which is how long a trip stops it for |
| each of `cryostats` | `name`, `compressor`, `stages`, [`start_kelvin`, 295], [`warm_kelvin_per_minute`, 1], [`resume_kelvin`], [`boil_off`] |
| each of `stages` | `name`, the set-point `kelvin`, `kelvin_per_minute`, [`hold_minutes`, 0], [`vent`] |
| `vent` | `rise_bar`, which is what its gas adds to the tank, and `minutes` |
| `boil_off` | `kelvin`, and a vent's `rise_bar` and `minutes` |

A stage cools to its set-point, holds it, and then vents. It can't be warmer than the stage before
it. [NOTES.md](NOTES.md) has the finer rules.

## Names
Spellings count as one name if they differ only in the kind or number of spaces between words, spaces
at either end, invisible characters or how an accent is encoded. Case tells names apart, so `Alder`
isn't `alder`, and so does a look-alike letter from another alphabet. Only the characters that Unicode
marks as ignorable count as invisible, so a blank Braille pattern (U+2800) still tells names apart.
- No two pieces of equipment may share a name.
- Any spelling of a name will do for a cryostat on the command line, a compressor in `--trip`, and a
  cryostat's `compressor`. The log and the summary always print the declared one.
- A cryostat that's named twice is cooled once, and a trip of a stopped compressor is refused, however
  they're spelled.

## Starting cold
`start_kelvin` is what a cryostat's sensor reads at 0h00m. It must be above 0 and at most 295 K, which
is room temperature. With `"start_kelvin": 80`, the example's alder takes 3h03m, and nobody waits.
- Every stage still runs, with its hold and vent. A set-point that's no colder than the reading is
  confirmed at once, and the cryostat stays at that reading.
- Starting over after a trip is from 295 K, and not from `start_kelvin`.
- The command line still chooses which cryostats are cooled. One that's left out stays at its
  `start_kelvin` until a trip warms it. It never resumes, whatever its `resume_kelvin`, and warms all
  the way to 295 K. If it then owes a boil-off, it vents that like any other, which can make the
  others wait. It logs nothing else, and has no cooldown in the summary.

## After a trip
A trip warms every cryostat on that compressor, even one that's already cold, which then gets a second
cooldown that's timed from the trip. The cryostats get their warm-up commands in the file's order, warm
to 295 K at their own rates, and start over from the first stage once the compressor is back.

Two optional fields change that. Each has a temperature above 0 and below 295 K.
- With `resume_kelvin`, a cryostat that was started and still reads that or colder carries on once the
  compressor is back. It keeps the finished stages that it hasn't warmed above, and runs the others
  in full.
- With `boil_off`, it owes a vent each time it warms past `kelvin`. That goes ahead of the stages'
  vents that are waiting. The cryostat keeps warming until the vent has closed, so a busy tank can
  cost it its chance to resume.

The lab in [examples/recovery.json](examples/recovery.json) has both fields:

    {
      "tank": { "limit_bar": 10, "start_bar": 2, "recovery_bar_per_minute": 0.05 },
      "compressors": [{ "name": "north", "restart_minutes": 30 }],
      "cryostats": [
        {
          "name": "alder",
          "compressor": "north",
          "resume_kelvin": 77,
          "boil_off": { "kelvin": 10, "rise_bar": 4, "minutes": 10 },
          "stages": [
            { "name": "precool", "kelvin": 77, "kelvin_per_minute": 2, "hold_minutes": 15,
              "vent": { "rise_bar": 6, "minutes": 20 } },
            { "name": "base", "kelvin": 4.2, "kelvin_per_minute": 0.5 }
          ]
        }
      ]
    }

`tmp/main examples/recovery.json --trip north@8h` ends as follows. Starting over would take 9h41m.

      8h00m  north  tripped
      8h00m  north  warm-up command sent to alder
      8h00m  alder  cooldown begins
      8h00m  alder  warm-up: waiting for north to restart
      8h06m  alder  boil-off: vent opens for 4 bar, tank at 0 bar
      8h16m  alder  boil-off: vent closes, tank at 3.5 bar
      8h16m  alder  warm-up: waiting for north to restart
      8h30m  north  restarted
      8h30m  alder  warm-up: done, resuming at 34.2 K
      8h30m  alder  base: set-point 4.2 K
      9h30m  alder  base: sensor confirms 4.2 K
      9h30m  alder  cold

    alder took 4h50m, from 0h00m to 4h50m, and never waited
    alder took 1h30m, from 8h00m to 9h30m, and waited for 0h20m of that
      warm-up: 0h06m from 8h00m, for north to restart
      warm-up: 0h14m from 8h16m, for north to restart

## What's proved
`stet prove` proves these rules for every input. Each cryostat and each compressor is run by a task of
its own. The first rule covers all of the tasks together. Each of the others is about one task at a
time, the simulator or the lab's file, and counts minutes as that task sees them.

**The tank**
- Two vents are never open at once, and the tank is never over its limit, in whatever order the
  cryostats try to vent ([src/tank_safety.stet](src/tank_safety.stet)).
- A vent opens only if all of its gas fits. The tank loses no more gas in a minute than it can recover.
- A cryostat opens and closes only its own vent. The vent stays open for exactly its minutes, except
  that a trip closes a stage's vent at once.
- In the line for the tank, boil-offs come first, and then whoever asked earlier.
- Only the first in line may vent. When it asks, it's only refused for an open vent or a lack of room.
- A cryostat waits for another's vent only if that's open, or that one is first in line and free to
  vent. It waits for its turn only after the one just ahead, and only if that one isn't free to.

**Stages**
- A cryostat starts at its `start_kelvin`, and its sensor reads its true temperature.
- A set-point never warms a cryostat. Only a warm-up command does, until the next set-point.
- A cryostat gets its stages' set-points in order, each at that stage's rate. Unless a trip comes
  between them, it only gets the next once its sensor has confirmed the last.
- No stage, hold or vent is skipped, however cold a cryostat starts, apart from the stages that it
  keeps after a trip. A hold lasts its minutes unless a trip cuts it short.
- A cryostat is only logged as cold once every stage has been run to its end, or kept after a trip.
- A cryostat that wasn't started gets no cooldown and no set-point.

**Trips**
- A running compressor is checked every minute, until it has no trip to come. When it trips, exactly
  the cryostats that it feeds get their warm-up commands at once, in the declared order and each at
  its own rate. It restarts `restart_minutes` later.
- A cryostat only gets a set-point or opens a stage's vent after a check in that same minute. The check
  has to find that it has no warm-up command, or else that its compressor is running and it reads either
  295 K, or its `resume_kelvin` or colder.
- A cryostat that resumes keeps its finished stages, up to the first whose set-point is colder than it
  then reads. One that starts over keeps none. A stage that a trip cuts short isn't finished.
- Each time a warming cryostat's readings go past its boil-off's `kelvin`, it vents one boil-off, before
  any further set-point. It vents no others. That goes for one that wasn't started too.
- A boil-off opens for its whole `rise_bar`, and keeps its open vent or its place through any trip.

**The lab**
- In a lab that's accepted, each cryostat has a compressor, no stage is warmer than the one before,
  and every vent and boil-off fits in the empty tank. That whole lab is the one that's run.
- Looking up a cryostat's `compressor` finds the declared name that counts as the same, if there is
  one, and changes nothing else in the lab.

## What's only tested
`stet test --scripts` tries these rules on written examples and on generated labs. None of them is
proved.

**The tasks together**
- Every cooldown ends, and a run doesn't panic.
- The right tasks are started, and together they keep the rules that are proved of each one. This is
  tried on generated labs and trips, with the tasks in many orders.
- The tasks keep time. Each minute has its trips, then its stages, then its vents, and no task misses
  its turn. The proofs take this for granted wherever they count minutes.

**The tank**
- All of a vent's gas reaches the tank before the vent closes.
- Cryostats that join the line in the same minute go in the declared order.
- The first in line asks again every minute, and vents in the same minute that it's free to, so it waits
  no longer than it has to.

**Stages**
- A stage's hold and vent wait for the sensor to confirm that stage's own set-point.
- A cryostat stays at its reading before its first set-point, under a set-point that's no colder than
  that reading, and when it keeps every stage after a trip.

**Trips**
- A compressor trips at the minutes asked for.
- After its warm-up command, a cryostat gets no set-point and opens no stage's vent until its compressor
  is running again, and it reads either 295 K, or its `resume_kelvin` or colder. Its own check in each
  minute is only enough for this if trips come first in that minute.
- A warming cryostat reads its sensor in time to see each boil-off, and one that resumes wasn't any
  warmer earlier in that warm-up.

**The log and the summary**
- The log reports each step that the tasks took, rightly worded.
- In every minute of the log, a vent that's waited for is open, and a cryostat that another waits its
  turn after is waiting too.
- The summary matches a plain model word for word, in each cooldown's times and each wait's label,
  start, length and reason. That also covers how fast the simulator cools, warms and recovers gas, the
  minute in which a cryostat resumes or asks to boil off, and who it names in the line.
- In a run of 112 cryostats through the built program, the summary agrees with the log, no stage is
  wrongly skipped, and each boil-off is vented once and in full.

**The lab and the command line**
- The command line is read rightly, including which cryostats it starts.
- The spellings that count as one name are those that [Names](#names) gives. A lab that uses them is
  accepted, and one in which two pieces of equipment share a name is refused.
- Respelling a name on the command line or in a `compressor` changes nothing that a run prints.
- The lab's fields are read as they're written, with their defaults, and each mistake is rightly worded.

## What's checked at run time
The ranges of a lab's numbers are checked as it's read. Arithmetic that would overflow, or a lookup
of equipment that isn't the lab's, stops the program with a panic.
