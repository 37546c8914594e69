// Whole runs of labs that recover from a trip, each with the output that the owner asked for.
import server/scenarios { CommandResult, run_command }
import ./main

fn expect_output(described: Str, options: Str, stdout: Str) {
  scenarios.run(main.main, autostart: false, files: [("lab.json", described)], () => {
    expect run_command("lab.json {options}") == CommandResult { exit_code: 0, stdout }
  })
}

test "a cryostat resumes with the stages that it still confirms, or starts over" with scenarios {
  described = `
    { "tank": { "limit_bar": 10, "recovery_bar_per_minute": 0.5 },
      "compressors": [{ "name": "north", "restart_minutes": 10 }],
      "cryostats": [
        { "name": "alder", "compressor": "north", "warm_kelvin_per_minute": 7,
          "resume_kelvin": 75,
          "stages": [
            { "name": "precool", "kelvin": 75, "kelvin_per_minute": 22,
              "vent": { "rise_bar": 2, "minutes": 2 } },
            { "name": "base", "kelvin": 5, "kelvin_per_minute": 7 } ] },
        { "name": "birch", "compressor": "north", "warm_kelvin_per_minute": 10,
          "resume_kelvin": 104.999,
          "stages": [
            { "name": "precool", "kelvin": 75, "kelvin_per_minute": 22,
              "vent": { "rise_bar": 2, "minutes": 2 } },
            { "name": "base", "kelvin": 5, "kelvin_per_minute": 7 } ] },
        { "name": "cedar", "compressor": "north", "warm_kelvin_per_minute": 10,
          "resume_kelvin": 105,
          "stages": [
            { "name": "precool", "kelvin": 75, "kelvin_per_minute": 22,
              "vent": { "rise_bar": 2, "minutes": 2 } },
            { "name": "base", "kelvin": 5, "kelvin_per_minute": 7 } ] } ] }
    `

  expected = """
      0h00m  alder  cooldown begins
      0h00m  alder  precool: set-point 75 K
      0h00m  birch  cooldown begins
      0h00m  birch  precool: set-point 75 K
      0h00m  cedar  cooldown begins
      0h00m  cedar  precool: set-point 75 K
      0h10m  alder  precool: sensor confirms 75 K
      0h10m  birch  precool: sensor confirms 75 K
      0h10m  cedar  precool: sensor confirms 75 K
      0h10m  alder  precool: vent opens for 2 bar, tank at 0 bar
      0h10m  birch  precool: waiting for alder to finish its vent
      0h10m  cedar  precool: waiting for birch to finish its vent
      0h12m  alder  precool: vent closes, tank at 1 bar
      0h12m  alder  base: set-point 5 K
      0h12m  birch  precool: vent opens for 2 bar, tank at 1 bar
      0h14m  birch  precool: vent closes, tank at 2 bar
      0h14m  birch  base: set-point 5 K
      0h14m  cedar  precool: vent opens for 2 bar, tank at 2 bar
      0h16m  cedar  precool: vent closes, tank at 3 bar
      0h16m  cedar  base: set-point 5 K
      0h22m  alder  base: sensor confirms 5 K
      0h22m  alder  cold
      0h24m  birch  base: sensor confirms 5 K
      0h24m  birch  cold
      0h26m  cedar  base: sensor confirms 5 K
      0h26m  cedar  cold
      1h00m  north  tripped
      1h00m  north  warm-up command sent to alder
      1h00m  north  warm-up command sent to birch
      1h00m  north  warm-up command sent to cedar
      1h00m  alder  cooldown begins
      1h00m  alder  warm-up: waiting for north to restart
      1h00m  birch  cooldown begins
      1h00m  birch  warm-up: waiting for north to restart
      1h00m  cedar  cooldown begins
      1h00m  cedar  warm-up: waiting for north to restart
      1h10m  north  restarted
      1h10m  alder  warm-up: done, resuming at 75 K
      1h10m  alder  base: set-point 5 K
      1h10m  birch  warm-up: waiting for room temperature after north tripped
      1h10m  cedar  warm-up: done, resuming at 105 K
      1h10m  cedar  precool: set-point 75 K
      1h12m  cedar  precool: sensor confirms 75 K
      1h12m  cedar  precool: vent opens for 2 bar, tank at 0 bar
      1h14m  cedar  precool: vent closes, tank at 1 bar
      1h14m  cedar  base: set-point 5 K
      1h20m  alder  base: sensor confirms 5 K
      1h20m  alder  cold
      1h24m  cedar  base: sensor confirms 5 K
      1h24m  cedar  cold
      1h29m  birch  warm-up: done, starting from the first stage
      1h29m  birch  precool: set-point 75 K
      1h39m  birch  precool: sensor confirms 75 K
      1h39m  birch  precool: vent opens for 2 bar, tank at 0 bar
      1h41m  birch  precool: vent closes, tank at 1 bar
      1h41m  birch  base: set-point 5 K
      1h51m  birch  base: sensor confirms 5 K
      1h51m  birch  cold

    alder took 0h22m, from 0h00m to 0h22m, and never waited
    birch took 0h24m, from 0h00m to 0h24m, and waited for 0h02m of that
      precool: 0h02m from 0h10m, for alder to finish its vent
    cedar took 0h26m, from 0h00m to 0h26m, and waited for 0h04m of that
      precool: 0h04m from 0h10m, for birch to finish its vent
    alder took 0h20m, from 1h00m to 1h20m, and waited for 0h10m of that
      warm-up: 0h10m from 1h00m, for north to restart
    birch took 0h51m, from 1h00m to 1h51m, and waited for 0h29m of that
      warm-up: 0h10m from 1h00m, for north to restart
      warm-up: 0h19m from 1h10m, for room temperature after north tripped
    cedar took 0h24m, from 1h00m to 1h24m, and waited for 0h10m of that
      warm-up: 0h10m from 1h00m, for north to restart

    """

  expect_output(described, "--trip north@1h00m", expected)
}

test "an instant restart keeps no stage that would end in the trip's minute" with scenarios {
  described = `
    { "tank": { "limit_bar": 10, "recovery_bar_per_minute": 0.5 },
      "compressors": [{ "name": "north", "restart_minutes": 0 }],
      "cryostats": [
        { "name": "alder", "compressor": "north", "warm_kelvin_per_minute": 1,
          "resume_kelvin": 100,
          "stages": [
            { "name": "base", "kelvin": 95, "kelvin_per_minute": 100 } ] },
        { "name": "birch", "compressor": "north", "warm_kelvin_per_minute": 1,
          "resume_kelvin": 100,
          "stages": [
            { "name": "precool", "kelvin": 195, "kelvin_per_minute": 100 },
            { "name": "base", "kelvin": 95, "kelvin_per_minute": 100, "hold_minutes": 6 } ] },
        { "name": "cedar", "compressor": "north", "warm_kelvin_per_minute": 1,
          "resume_kelvin": 100,
          "stages": [
            { "name": "precool", "kelvin": 195, "kelvin_per_minute": 100 },
            { "name": "base", "kelvin": 95, "kelvin_per_minute": 100,
              "vent": { "rise_bar": 3, "minutes": 3 } } ] } ] }
    `

  expected = """
      0h00m  alder  cooldown begins
      0h00m  alder  base: set-point 95 K
      0h00m  birch  cooldown begins
      0h00m  birch  precool: set-point 195 K
      0h00m  cedar  cooldown begins
      0h00m  cedar  precool: set-point 195 K
      0h01m  birch  precool: sensor confirms 195 K
      0h01m  birch  base: set-point 95 K
      0h01m  cedar  precool: sensor confirms 195 K
      0h01m  cedar  base: set-point 95 K
      0h02m  alder  base: sensor confirms 95 K
      0h02m  alder  cold
      0h02m  birch  base: sensor confirms 95 K
      0h02m  birch  base: holding for 0h06m
      0h02m  cedar  base: sensor confirms 95 K
      0h02m  cedar  base: vent opens for 3 bar, tank at 0 bar
      0h05m  north  tripped
      0h05m  north  warm-up command sent to alder
      0h05m  north  warm-up command sent to birch
      0h05m  north  warm-up command sent to cedar
      0h05m  north  restarted
      0h05m  alder  cooldown begins
      0h05m  alder  warm-up: done, resuming at 95 K
      0h05m  alder  cold
      0h05m  birch  warm-up: done, resuming at 95 K
      0h05m  birch  base: set-point 95 K
      0h05m  birch  base: sensor confirms 95 K
      0h05m  birch  base: holding for 0h06m
      0h05m  cedar  base: vent closes, tank at 1.5 bar
      0h05m  cedar  warm-up: done, resuming at 95 K
      0h05m  cedar  base: set-point 95 K
      0h05m  cedar  base: sensor confirms 95 K
      0h05m  cedar  base: vent opens for 3 bar, tank at 1.5 bar
      0h08m  cedar  base: vent closes, tank at 3 bar
      0h08m  cedar  cold
      0h11m  birch  cold

    alder took 0h02m, from 0h00m to 0h02m, and never waited
    birch took 0h11m, from 0h00m to 0h11m, and never waited
    cedar took 0h08m, from 0h00m to 0h08m, and never waited
    alder took 0h00m, from 0h05m to 0h05m, and never waited

    """

  expect_output(described, "--trip north@0h05m", expected)
}

test "a boil-off splits the warm-up wait in two" with scenarios {
  described = `
    { "tank": { "limit_bar": 10, "recovery_bar_per_minute": 0.5 },
      "compressors": [{ "name": "north", "restart_minutes": 10 }],
      "cryostats": [
        { "name": "alder", "compressor": "north", "warm_kelvin_per_minute": 2,
          "resume_kelvin": 77, "boil_off": { "kelvin": 9, "rise_bar": 4, "minutes": 4 },
          "stages": [
            { "name": "precool", "kelvin": 75, "kelvin_per_minute": 22,
              "vent": { "rise_bar": 2, "minutes": 2 } },
            { "name": "base", "kelvin": 5, "kelvin_per_minute": 7 } ] } ] }
    `

  expected = """
      0h00m  alder  cooldown begins
      0h00m  alder  precool: set-point 75 K
      0h10m  alder  precool: sensor confirms 75 K
      0h10m  alder  precool: vent opens for 2 bar, tank at 0 bar
      0h12m  alder  precool: vent closes, tank at 1 bar
      0h12m  alder  base: set-point 5 K
      0h22m  alder  base: sensor confirms 5 K
      0h22m  alder  cold
      1h00m  north  tripped
      1h00m  north  warm-up command sent to alder
      1h00m  alder  cooldown begins
      1h00m  alder  warm-up: waiting for north to restart
      1h03m  alder  boil-off: vent opens for 4 bar, tank at 0 bar
      1h07m  alder  boil-off: vent closes, tank at 2 bar
      1h07m  alder  warm-up: waiting for north to restart
      1h10m  north  restarted
      1h10m  alder  warm-up: done, resuming at 25 K
      1h10m  alder  base: set-point 5 K
      1h13m  alder  base: sensor confirms 5 K
      1h13m  alder  cold

    alder took 0h22m, from 0h00m to 0h22m, and never waited
    alder took 0h13m, from 1h00m to 1h13m, and waited for 0h06m of that
      warm-up: 0h03m from 1h00m, for north to restart
      warm-up: 0h03m from 1h07m, for north to restart

    """

  expect_output(described, "--trip north@1h00m", expected)
}
