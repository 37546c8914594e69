// Whole runs of labs whose cryostats start part-way down.
import server/scenarios
import ./runs { expect_output }

test "each cryostat cools from its own start_kelvin, or from 295 K" with scenarios {
  described = `
    { "tank": { "limit_bar": 10, "recovery_bar_per_minute": 0.5 },
      "compressors": [{ "name": "north", "restart_minutes": 10 }],
      "cryostats": [
        { "name": "alder", "compressor": "north",
          "stages": [
            { "name": "precool", "kelvin": 77, "kelvin_per_minute": 10, "hold_minutes": 5,
              "vent": { "rise_bar": 6, "minutes": 4 } },
            { "name": "base", "kelvin": 4, "kelvin_per_minute": 5 } ] },
        { "name": "birch", "compressor": "north", "start_kelvin": 97,
          "stages": [
            { "name": "precool", "kelvin": 77, "kelvin_per_minute": 10, "hold_minutes": 5,
              "vent": { "rise_bar": 6, "minutes": 4 } },
            { "name": "base", "kelvin": 4, "kelvin_per_minute": 5 } ] },
        { "name": "cedar", "compressor": "north", "start_kelvin": 295,
          "stages": [
            { "name": "base", "kelvin": 195, "kelvin_per_minute": 10 } ] } ] }
    `

  expected = """
      0h00m  alder  cooldown begins
      0h00m  alder  precool: set-point 77 K
      0h00m  birch  cooldown begins
      0h00m  birch  precool: set-point 77 K
      0h00m  cedar  cooldown begins
      0h00m  cedar  base: set-point 195 K
      0h02m  birch  precool: sensor confirms 77 K
      0h02m  birch  precool: holding for 0h05m
      0h07m  birch  precool: vent opens for 6 bar, tank at 0 bar
      0h10m  cedar  base: sensor confirms 195 K
      0h10m  cedar  cold
      0h11m  birch  precool: vent closes, tank at 4 bar
      0h11m  birch  base: set-point 4 K
      0h22m  alder  precool: sensor confirms 77 K
      0h22m  alder  precool: holding for 0h05m
      0h26m  birch  base: sensor confirms 4 K
      0h26m  birch  cold
      0h27m  alder  precool: vent opens for 6 bar, tank at 0 bar
      0h31m  alder  precool: vent closes, tank at 4 bar
      0h31m  alder  base: set-point 4 K
      0h46m  alder  base: sensor confirms 4 K
      0h46m  alder  cold

    alder took 0h46m, from 0h00m to 0h46m, and never waited
    birch took 0h26m, from 0h00m to 0h26m, and never waited
    cedar took 0h10m, from 0h00m to 0h10m, and never waited

    """

  expect_output(described, "", expected)
}

test "a set-point that's warmer than the reading is confirmed at once, and still holds and vents"
    with scenarios {
  described = `
    { "tank": { "limit_bar": 10, "recovery_bar_per_minute": 0.5 },
      "compressors": [{ "name": "north", "restart_minutes": 10 }],
      "cryostats": [
        { "name": "alder", "compressor": "north", "start_kelvin": 34.5,
          "stages": [
            { "name": "precool", "kelvin": 77, "kelvin_per_minute": 10, "hold_minutes": 5,
              "vent": { "rise_bar": 6, "minutes": 4 } },
            { "name": "base", "kelvin": 4, "kelvin_per_minute": 5 } ] } ] }
    `

  expected = """
      0h00m  alder  cooldown begins
      0h00m  alder  precool: set-point 77 K
      0h00m  alder  precool: sensor confirms 34.5 K
      0h00m  alder  precool: holding for 0h05m
      0h05m  alder  precool: vent opens for 6 bar, tank at 0 bar
      0h09m  alder  precool: vent closes, tank at 4 bar
      0h09m  alder  base: set-point 4 K
      0h16m  alder  base: sensor confirms 4 K
      0h16m  alder  cold

    alder took 0h16m, from 0h00m to 0h16m, and never waited

    """

  expect_output(described, "", expected)
}

test "a cooldown can take no time" with scenarios {
  described = `
    { "tank": { "limit_bar": 10, "recovery_bar_per_minute": 0.5 },
      "compressors": [{ "name": "north", "restart_minutes": 10 }],
      "cryostats": [
        { "name": "alder", "compressor": "north", "start_kelvin": 4,
          "stages": [
            { "name": "precool", "kelvin": 77, "kelvin_per_minute": 10 },
            { "name": "base", "kelvin": 4, "kelvin_per_minute": 5 } ] } ] }
    `

  expected = """
      0h00m  alder  cooldown begins
      0h00m  alder  precool: set-point 77 K
      0h00m  alder  precool: sensor confirms 4 K
      0h00m  alder  base: set-point 4 K
      0h00m  alder  base: sensor confirms 4 K
      0h00m  alder  cold

    alder took 0h00m, from 0h00m to 0h00m, and never waited

    """

  expect_output(described, "", expected)
}

test "starting over is from room temperature, and not from start_kelvin" with scenarios {
  described = `
    { "tank": { "limit_bar": 10, "recovery_bar_per_minute": 0.5 },
      "compressors": [{ "name": "north", "restart_minutes": 10 }],
      "cryostats": [
        { "name": "alder", "compressor": "north", "start_kelvin": 97, "warm_kelvin_per_minute": 20,
          "stages": [
            { "name": "precool", "kelvin": 77, "kelvin_per_minute": 10, "hold_minutes": 5,
              "vent": { "rise_bar": 6, "minutes": 4 } },
            { "name": "base", "kelvin": 4, "kelvin_per_minute": 5 } ] } ] }
    `

  expected = """
      0h00m  alder  cooldown begins
      0h00m  alder  precool: set-point 77 K
      0h01m  north  tripped
      0h01m  north  warm-up command sent to alder
      0h01m  alder  warm-up: waiting for room temperature after north tripped
      0h11m  north  restarted
      0h12m  alder  warm-up: done, starting from the first stage
      0h12m  alder  precool: set-point 77 K
      0h34m  alder  precool: sensor confirms 77 K
      0h34m  alder  precool: holding for 0h05m
      0h39m  alder  precool: vent opens for 6 bar, tank at 0 bar
      0h43m  alder  precool: vent closes, tank at 4 bar
      0h43m  alder  base: set-point 4 K
      0h58m  alder  base: sensor confirms 4 K
      0h58m  alder  cold

    alder took 0h58m, from 0h00m to 0h58m, and waited for 0h11m of that
      warm-up: 0h11m from 0h01m, for room temperature after north tripped

    """

  expect_output(described, "--trip north@0h01m", expected)
}

test "a resume runs a stage that was cut short, even if it's colder than the set-point"
    with scenarios {
  described = `
    { "tank": { "limit_bar": 10, "recovery_bar_per_minute": 0.5 },
      "compressors": [{ "name": "north", "restart_minutes": 10 }],
      "cryostats": [
        { "name": "alder", "compressor": "north", "start_kelvin": 4, "warm_kelvin_per_minute": 2,
          "resume_kelvin": 77, "boil_off": { "kelvin": 10, "rise_bar": 4, "minutes": 2 },
          "stages": [
            { "name": "precool", "kelvin": 77, "kelvin_per_minute": 10, "hold_minutes": 5,
              "vent": { "rise_bar": 6, "minutes": 4 } },
            { "name": "base", "kelvin": 4, "kelvin_per_minute": 5 } ] } ] }
    `

  expected = """
      0h00m  alder  cooldown begins
      0h00m  alder  precool: set-point 77 K
      0h00m  alder  precool: sensor confirms 4 K
      0h00m  alder  precool: holding for 0h05m
      0h03m  north  tripped
      0h03m  north  warm-up command sent to alder
      0h03m  alder  warm-up: waiting for north to restart
      0h07m  alder  boil-off: vent opens for 4 bar, tank at 0 bar
      0h09m  alder  boil-off: vent closes, tank at 3 bar
      0h09m  alder  warm-up: waiting for north to restart
      0h13m  north  restarted
      0h13m  alder  warm-up: done, resuming at 24 K
      0h13m  alder  precool: set-point 77 K
      0h13m  alder  precool: sensor confirms 24 K
      0h13m  alder  precool: holding for 0h05m
      0h18m  alder  precool: vent opens for 6 bar, tank at 0 bar
      0h22m  alder  precool: vent closes, tank at 4 bar
      0h22m  alder  base: set-point 4 K
      0h26m  alder  base: sensor confirms 4 K
      0h26m  alder  cold

    alder took 0h26m, from 0h00m to 0h26m, and waited for 0h08m of that
      warm-up: 0h04m from 0h03m, for north to restart
      warm-up: 0h04m from 0h09m, for north to restart

    """

  expect_output(described, "--trip north@0h03m", expected)
}

test "starting cold doesn't start a cooldown" with scenarios {
  described = `
    { "tank": { "limit_bar": 10, "recovery_bar_per_minute": 0.5 },
      "compressors": [{ "name": "north", "restart_minutes": 10 }],
      "cryostats": [
        { "name": "alder", "compressor": "north",
          "stages": [
            { "name": "base", "kelvin": 195, "kelvin_per_minute": 10 } ] },
        { "name": "birch", "compressor": "north", "start_kelvin": 4,
          "stages": [
            { "name": "precool", "kelvin": 77, "kelvin_per_minute": 10, "hold_minutes": 5,
              "vent": { "rise_bar": 6, "minutes": 4 } },
            { "name": "base", "kelvin": 4, "kelvin_per_minute": 5 } ] } ] }
    `

  expected = """
      0h00m  alder  cooldown begins
      0h00m  alder  base: set-point 195 K
      0h10m  alder  base: sensor confirms 195 K
      0h10m  alder  cold

    alder took 0h10m, from 0h00m to 0h10m, and never waited

    """

  expect_output(described, "alder", expected)
}

test "a cryostat that wasn't started takes its turn to boil off, and isn't in the summary"
    with scenarios {
  described = `
    { "tank": { "limit_bar": 10, "start_bar": 8, "recovery_bar_per_minute": 0.5 },
      "compressors": [{ "name": "north", "restart_minutes": 10 },
                      { "name": "south", "restart_minutes": 10 }],
      "cryostats": [
        { "name": "alder", "compressor": "south",
          "stages": [
            { "name": "base", "kelvin": 195, "kelvin_per_minute": 100,
              "vent": { "rise_bar": 4, "minutes": 2 } } ] },
        { "name": "birch", "compressor": "north", "start_kelvin": 10,
          "boil_off": { "kelvin": 10, "rise_bar": 5, "minutes": 2 },
          "stages": [
            { "name": "base", "kelvin": 4, "kelvin_per_minute": 5 } ] } ] }
    `

  expected = """
      0h00m  alder  cooldown begins
      0h00m  alder  base: set-point 195 K
      0h01m  north  tripped
      0h01m  north  warm-up command sent to birch
      0h01m  alder  base: sensor confirms 195 K
      0h01m  alder  base: waiting for the tank to fall to 6 bar
      0h02m  alder  base: waiting for its turn after birch
      0h02m  birch  boil-off: waiting for the tank to fall to 5 bar
      0h06m  alder  base: waiting for birch to finish its vent
      0h06m  birch  boil-off: vent opens for 5 bar, tank at 5 bar
      0h08m  birch  boil-off: vent closes, tank at 9 bar
      0h08m  alder  base: waiting for the tank to fall to 6 bar
      0h11m  north  restarted
      0h14m  alder  base: vent opens for 4 bar, tank at 6 bar
      0h16m  alder  base: vent closes, tank at 9 bar
      0h16m  alder  cold

    alder took 0h16m, from 0h00m to 0h16m, and waited for 0h13m of that
      base: 0h01m from 0h01m, for the tank to fall to 6 bar
      base: 0h04m from 0h02m, for its turn after birch
      base: 0h02m from 0h06m, for birch to finish its vent
      base: 0h06m from 0h08m, for the tank to fall to 6 bar

    """

  expect_output(described, "alder --trip north@0h01m", expected)
}
