# cooldown

Cools several simulated cryostats at once. They share compressors and one recovery tank, so each
vent is held until the tank can take it, and a compressor's trip warms the cryostats that it feeds.
It logs each step, and then prints how long each cooldown took and where it had to wait.

    stet build                                        # writes tmp/main
    tmp/main examples/lab.json                        # cools every cryostat
    tmp/main examples/lab.json alder cedar            # cools only these
    tmp/main examples/lab.json --trip north@2h15m     # trips a compressor, and can be repeated

The first of those runs ends with:

    alder took 4h50m, from 0h00m to 4h50m, and never waited
    birch took 5h39m, from 0h00m to 5h39m, and waited for 0h54m of that
      precool: 0h14m from 2h10m, for alder to finish its vent
      precool: 0h40m from 2h24m, for the tank to fall to 3 bar
    cedar took 6h44m, from 0h00m to 6h44m, and waited for 1h14m of that
      condense: 1h14m from 3h30m, for the tank to fall to 5 bar

Time is simulated a minute at a time, and the same input always gives the same output. A simulated
year of that lab takes under a second. A mistake in the lab's file or on the command line is reported
before anything runs, with exit code 2.

## Describing a lab
A lab is a JSON file like [examples/lab.json](examples/lab.json). Temperatures and pressures may have
three decimal places, and minutes are whole. Fields in brackets are optional.

| Part | Fields |
|-|-|
| `tank` | `limit_bar`, `recovery_bar_per_minute`, [`start_bar`, 0]. Recovery empties it to 0 bar |
| each of `compressors` | `name`, and `restart_minutes`, which is how long a trip stops it for |
| each of `cryostats` | `name`, `compressor`, `stages`, [`warm_kelvin_per_minute`, 1] |
| each of `stages` | `name`, the set-point `kelvin`, `kelvin_per_minute`, [`hold_minutes`, 0], [`vent`] |
| `vent` | `rise_bar`, which is what its gas adds to the tank, and `minutes` |

Cryostats start at 295 K. A stage cools to its set-point, holds it, and then vents. It can't be
warmer than the stage before it. After a trip, cryostats get their warm-up commands in the file's
order, warm to 295 K, and start over once the compressor is back. NOTES.md has the finer rules.

## What's proved
- A vent opens only if the tank's gauge, read in the same step, shows no open vent and room for all
  of its gas. The cryostat that's first in line is held back for no other reason.
- In the simulated tank, a vent adds no more than its `rise_bar`, and nothing else adds pressure.
- A compressor restarts only after exactly the cryostats that it feeds have had their warm-up
  commands, in the declared order. Noticing the trip is only tested.
- In each pass through its stages, a cryostat gets its set-points in order, and each only after its
  sensor has confirmed the ones before. Warming fully between two passes is only tested.

## What's only tested
- That whole runs never have two vents open or the tank over its limit, at any step, and that every
  cooldown ends. These run on generated labs and trips, with the tasks in many orders.
- The order of the line for the tank, and the summary's times, against a plain model.
- Reading the lab and the trips, the wording of the log, and a run of 100 cryostats.
