// The boil-off of a cryostat that was started. stand_by.tests has that of one that wasn't.
import server/scenarios
import ../plant { Simulator }
import ../runs { expect_output, log_of }
import ../samples { cryostat, lab_of, north_trips, stage }

test "a boil-off splits the warm-up wait in two" with scenarios {
  described = `
    { "tank": { "limit_bar": 10, "recovery_bar_per_minute": 0.5 },
      "compressors": [{ "name": "north", "restart_minutes": 10 }],
      "cryostats": [
        { "name": "alder", "compressor": "north", "warm_kelvin_per_minute": 2,
          "resume_kelvin": 77, "boil_off": { "kelvin": 9, "rise_bar": 4, "minutes": 4 },
          "stages": [
            { "name": "precool", "kelvin": 75, "kelvin_per_minute": 22,
              "vent": { "rise_bar": 2, "minutes": 2 } },
            { "name": "base", "kelvin": 5, "kelvin_per_minute": 7 } ] } ] }
    `

  expected = """
      0h00m  alder  cooldown begins
      0h00m  alder  precool: set-point 75 K
      0h10m  alder  precool: sensor confirms 75 K
      0h10m  alder  precool: vent opens for 2 bar, tank at 0 bar
      0h12m  alder  precool: vent closes, tank at 1 bar
      0h12m  alder  base: set-point 5 K
      0h22m  alder  base: sensor confirms 5 K
      0h22m  alder  cold
      1h00m  north  tripped
      1h00m  north  warm-up command sent to alder
      1h00m  alder  cooldown begins
      1h00m  alder  warm-up: waiting for north to restart
      1h03m  alder  boil-off: vent opens for 4 bar, tank at 0 bar
      1h07m  alder  boil-off: vent closes, tank at 2 bar
      1h07m  alder  warm-up: waiting for north to restart
      1h10m  north  restarted
      1h10m  alder  warm-up: done, resuming at 25 K
      1h10m  alder  base: set-point 5 K
      1h13m  alder  base: sensor confirms 5 K
      1h13m  alder  cold

    alder took 0h22m, from 0h00m to 0h22m, and never waited
    alder took 0h13m, from 1h00m to 1h13m, and waited for 0h06m of that
      warm-up: 0h03m from 1h00m, for north to restart
      warm-up: 0h03m from 1h07m, for north to restart

    """

  expect_output(described, "--trip north@1h00m", expected)
}

// At minute 3, a has warmed past both its boil-off's kelvin and its resume_kelvin.
const sudden = lab_of([
  Cryostat {
    ..cryostat("a", [stage("base", 95)]),
    resume_kelvin: 100,
    boil_off: BoilOff { kelvin: 100, rise_bar: 2, minutes: 2 },
  },
])

test "a boil-off ends the warm-up wait, with no new reason in its own minute"
    with Plant = Simulator.new(sudden, north_trips([2])) {
  expect log_of(sudden).lines()[4..11].join("\n") == """
    0h02m  a  warm-up: waiting for north to restart
    0h03m  a  boil-off: vent opens for 2 bar, tank at 0 bar
    0h05m  a  boil-off: vent closes, tank at 0 bar
    0h05m  a  warm-up: waiting for north to restart
    0h06m  north  restarted
    0h06m  a  warm-up: done, starting from the first stage
    0h06m  a  base: set-point 95 K
    """
}

test "boil-offs pass a waiting vent, and a busy tank can cost a resume" with scenarios {
  described = `
    { "tank": { "limit_bar": 10, "recovery_bar_per_minute": 0.5 },
      "compressors": [{ "name": "north", "restart_minutes": 5 },
                      { "name": "south", "restart_minutes": 5 }],
      "cryostats": [
        { "name": "alder", "compressor": "south", "warm_kelvin_per_minute": 1,
          "stages": [
            { "name": "base", "kelvin": 95, "kelvin_per_minute": 100,
              "vent": { "rise_bar": 8, "minutes": 8 } } ] },
        { "name": "birch", "compressor": "south", "warm_kelvin_per_minute": 1,
          "stages": [
            { "name": "base", "kelvin": 95, "kelvin_per_minute": 100,
              "vent": { "rise_bar": 6, "minutes": 2 } } ] },
        { "name": "cedar", "compressor": "north", "warm_kelvin_per_minute": 2,
          "resume_kelvin": 150, "boil_off": { "kelvin": 96, "rise_bar": 7, "minutes": 2 },
          "stages": [
            { "name": "base", "kelvin": 95, "kelvin_per_minute": 100 } ] },
        { "name": "elm", "compressor": "north", "warm_kelvin_per_minute": 5,
          "resume_kelvin": 110, "boil_off": { "kelvin": 96, "rise_bar": 1, "minutes": 1 },
          "stages": [
            { "name": "base", "kelvin": 95, "kelvin_per_minute": 100 } ] } ] }
    `

  expected = """
      0h00m  alder  cooldown begins
      0h00m  alder  base: set-point 95 K
      0h00m  birch  cooldown begins
      0h00m  birch  base: set-point 95 K
      0h00m  cedar  cooldown begins
      0h00m  cedar  base: set-point 95 K
      0h00m  elm    cooldown begins
      0h00m  elm    base: set-point 95 K
      0h02m  alder  base: sensor confirms 95 K
      0h02m  birch  base: sensor confirms 95 K
      0h02m  cedar  base: sensor confirms 95 K
      0h02m  cedar  cold
      0h02m  elm    base: sensor confirms 95 K
      0h02m  elm    cold
      0h02m  alder  base: vent opens for 8 bar, tank at 0 bar
      0h02m  birch  base: waiting for alder to finish its vent
      0h04m  north  tripped
      0h04m  north  warm-up command sent to cedar
      0h04m  north  warm-up command sent to elm
      0h04m  cedar  cooldown begins
      0h04m  cedar  warm-up: waiting for north to restart
      0h04m  elm    cooldown begins
      0h04m  elm    warm-up: waiting for north to restart
      0h05m  birch  base: waiting for its turn after elm
      0h05m  cedar  boil-off: waiting for alder to finish its vent
      0h05m  elm    boil-off: waiting for its turn after cedar
      0h09m  north  restarted
      0h10m  alder  base: vent closes, tank at 4 bar
      0h10m  alder  cold
      0h10m  cedar  boil-off: waiting for the tank to fall to 3 bar
      0h12m  cedar  boil-off: vent opens for 7 bar, tank at 3 bar
      0h12m  elm    boil-off: waiting for cedar to finish its vent
      0h14m  cedar  boil-off: vent closes, tank at 9 bar
      0h14m  cedar  warm-up: done, resuming at 115 K
      0h14m  cedar  base: set-point 95 K
      0h14m  birch  base: waiting for elm to finish its vent
      0h14m  elm    boil-off: vent opens for 1 bar, tank at 9 bar
      0h15m  cedar  base: sensor confirms 95 K
      0h15m  cedar  cold
      0h15m  elm    boil-off: vent closes, tank at 9.5 bar
      0h15m  elm    warm-up: waiting for room temperature after north tripped
      0h15m  birch  base: waiting for the tank to fall to 4 bar
      0h26m  birch  base: vent opens for 6 bar, tank at 4 bar
      0h28m  birch  base: vent closes, tank at 9 bar
      0h28m  birch  cold
      0h44m  elm    warm-up: done, starting from the first stage
      0h44m  elm    base: set-point 95 K
      0h46m  elm    base: sensor confirms 95 K
      0h46m  elm    cold

    alder took 0h10m, from 0h00m to 0h10m, and never waited
    birch took 0h28m, from 0h00m to 0h28m, and waited for 0h24m of that
      base: 0h03m from 0h02m, for alder to finish its vent
      base: 0h09m from 0h05m, for its turn after elm
      base: 0h01m from 0h14m, for elm to finish its vent
      base: 0h11m from 0h15m, for the tank to fall to 4 bar
    cedar took 0h02m, from 0h00m to 0h02m, and never waited
    elm took 0h02m, from 0h00m to 0h02m, and never waited
    cedar took 0h11m, from 0h04m to 0h15m, and waited for 0h08m of that
      warm-up: 0h01m from 0h04m, for north to restart
      boil-off: 0h05m from 0h05m, for alder to finish its vent
      boil-off: 0h02m from 0h10m, for the tank to fall to 3 bar
    elm took 0h42m, from 0h04m to 0h46m, and waited for 0h39m of that
      warm-up: 0h01m from 0h04m, for north to restart
      boil-off: 0h07m from 0h05m, for its turn after cedar
      boil-off: 0h02m from 0h12m, for cedar to finish its vent
      warm-up: 0h29m from 0h15m, for room temperature after north tripped

    """

  expect_output(described, "--trip north@0h04m", expected)
}

test "a further trip leaves a boil-off its open vent or its place" with scenarios {
  described = `
    { "tank": { "limit_bar": 10, "recovery_bar_per_minute": 1 },
      "compressors": [{ "name": "north", "restart_minutes": 2 }],
      "cryostats": [
        { "name": "alder", "compressor": "north", "warm_kelvin_per_minute": 5,
          "resume_kelvin": 60, "boil_off": { "kelvin": 5, "rise_bar": 4, "minutes": 6 },
          "stages": [
            { "name": "base", "kelvin": 5, "kelvin_per_minute": 145 } ] },
        { "name": "birch", "compressor": "north", "warm_kelvin_per_minute": 145,
          "boil_off": { "kelvin": 5, "rise_bar": 3, "minutes": 2 },
          "stages": [
            { "name": "base", "kelvin": 5, "kelvin_per_minute": 145 } ] } ] }
    `

  expected = """
      0h00m  alder  cooldown begins
      0h00m  alder  base: set-point 5 K
      0h00m  birch  cooldown begins
      0h00m  birch  base: set-point 5 K
      0h02m  alder  base: sensor confirms 5 K
      0h02m  alder  cold
      0h02m  birch  base: sensor confirms 5 K
      0h02m  birch  cold
      0h10m  north  tripped
      0h10m  north  warm-up command sent to alder
      0h10m  north  warm-up command sent to birch
      0h10m  alder  cooldown begins
      0h10m  alder  warm-up: waiting for north to restart
      0h10m  birch  cooldown begins
      0h10m  birch  warm-up: waiting for room temperature after north tripped
      0h11m  alder  boil-off: vent opens for 4 bar, tank at 0 bar
      0h11m  birch  boil-off: waiting for alder to finish its vent
      0h12m  north  restarted
      0h14m  north  tripped
      0h14m  north  warm-up command sent to alder
      0h14m  north  warm-up command sent to birch
      0h16m  north  restarted
      0h17m  alder  boil-off: vent closes, tank at 0 bar
      0h17m  alder  warm-up: done, resuming at 40 K
      0h17m  alder  base: set-point 5 K
      0h17m  birch  boil-off: vent opens for 3 bar, tank at 0 bar
      0h18m  alder  base: sensor confirms 5 K
      0h18m  alder  cold
      0h19m  birch  boil-off: vent closes, tank at 1 bar
      0h19m  birch  warm-up: done, starting from the first stage
      0h19m  birch  base: set-point 5 K
      0h21m  birch  base: sensor confirms 5 K
      0h21m  birch  cold
      0h40m  north  tripped
      0h40m  north  warm-up command sent to alder
      0h40m  north  warm-up command sent to birch
      0h40m  alder  cooldown begins
      0h40m  alder  warm-up: waiting for north to restart
      0h40m  birch  cooldown begins
      0h40m  birch  warm-up: waiting for room temperature after north tripped
      0h41m  alder  boil-off: vent opens for 4 bar, tank at 0 bar
      0h41m  birch  boil-off: waiting for alder to finish its vent
      0h42m  north  restarted
      0h47m  alder  boil-off: vent closes, tank at 0 bar
      0h47m  alder  warm-up: done, resuming at 40 K
      0h47m  alder  base: set-point 5 K
      0h47m  birch  boil-off: vent opens for 3 bar, tank at 0 bar
      0h48m  alder  base: sensor confirms 5 K
      0h48m  alder  cold
      0h49m  birch  boil-off: vent closes, tank at 1 bar
      0h49m  birch  warm-up: done, starting from the first stage
      0h49m  birch  base: set-point 5 K
      0h51m  birch  base: sensor confirms 5 K
      0h51m  birch  cold

    alder took 0h02m, from 0h00m to 0h02m, and never waited
    birch took 0h02m, from 0h00m to 0h02m, and never waited
    alder took 0h08m, from 0h10m to 0h18m, and waited for 0h01m of that
      warm-up: 0h01m from 0h10m, for north to restart
    birch took 0h11m, from 0h10m to 0h21m, and waited for 0h07m of that
      warm-up: 0h01m from 0h10m, for room temperature after north tripped
      boil-off: 0h06m from 0h11m, for alder to finish its vent
    alder took 0h08m, from 0h40m to 0h48m, and waited for 0h01m of that
      warm-up: 0h01m from 0h40m, for north to restart
    birch took 0h11m, from 0h40m to 0h51m, and waited for 0h07m of that
      warm-up: 0h01m from 0h40m, for room temperature after north tripped
      boil-off: 0h06m from 0h41m, for alder to finish its vent

    """

  expect_output(described, "--trip north@0h10m --trip north@0h14m --trip north@0h40m", expected)
}

test "boil-offs of one minute go in the cryostats' order, whichever trip came first"
    with scenarios {
  described = `
    { "tank": { "limit_bar": 10, "start_bar": 0, "recovery_bar_per_minute": 1 },
      "compressors": [{ "name": "north", "restart_minutes": 4 },
                      { "name": "south", "restart_minutes": 4 }],
      "cryostats": [
        { "name": "alder", "compressor": "south", "start_kelvin": 4, "warm_kelvin_per_minute": 5,
          "resume_kelvin": 77, "boil_off": { "kelvin": 4, "rise_bar": 10, "minutes": 2 },
          "stages": [
            { "name": "base", "kelvin": 4, "kelvin_per_minute": 100 } ] },
        { "name": "birch", "compressor": "north", "start_kelvin": 4, "warm_kelvin_per_minute": 5,
          "resume_kelvin": 77, "boil_off": { "kelvin": 4, "rise_bar": 4, "minutes": 1 },
          "stages": [
            { "name": "base", "kelvin": 4, "kelvin_per_minute": 100 } ] } ] }
    `

  expected = """
      0h00m  north  tripped
      0h00m  north  warm-up command sent to birch
      0h00m  south  tripped
      0h00m  south  warm-up command sent to alder
      0h00m  alder  cooldown begins
      0h00m  alder  warm-up: waiting for south to restart
      0h00m  birch  cooldown begins
      0h00m  birch  warm-up: waiting for north to restart
      0h01m  alder  boil-off: vent opens for 10 bar, tank at 0 bar
      0h01m  birch  boil-off: waiting for alder to finish its vent
      0h03m  alder  boil-off: vent closes, tank at 8 bar
      0h03m  alder  warm-up: waiting for south to restart
      0h03m  birch  boil-off: waiting for the tank to fall to 6 bar
      0h04m  north  restarted
      0h04m  south  restarted
      0h04m  alder  warm-up: done, resuming at 24 K
      0h04m  alder  base: set-point 4 K
      0h05m  alder  base: sensor confirms 4 K
      0h05m  alder  cold
      0h05m  birch  boil-off: vent opens for 4 bar, tank at 6 bar
      0h06m  birch  boil-off: vent closes, tank at 9 bar
      0h06m  birch  warm-up: done, resuming at 34 K
      0h06m  birch  base: set-point 4 K
      0h07m  birch  base: sensor confirms 4 K
      0h07m  birch  cold

    alder took 0h05m, from 0h00m to 0h05m, and waited for 0h02m of that
      warm-up: 0h01m from 0h00m, for south to restart
      warm-up: 0h01m from 0h03m, for south to restart
    birch took 0h07m, from 0h00m to 0h07m, and waited for 0h05m of that
      warm-up: 0h01m from 0h00m, for north to restart
      boil-off: 0h02m from 0h01m, for alder to finish its vent
      boil-off: 0h02m from 0h03m, for the tank to fall to 6 bar

    """

  expect_output(described, "--trip south@0h00m --trip north@0h00m", expected)
}
