// Whole runs that refer to equipment by another spelling of its name.
import server/scenarios { CommandResult, run_command }
import ./main
import ./recovery { expect_output }

test "a cryostat is found by any spelling, cooled once, and logged as declared" with scenarios {
  described = `
    { "tank": { "limit_bar": 10, "start_bar": 0, "recovery_bar_per_minute": 0.5 },
      "compressors": [{ "name": "north", "restart_minutes": 5 }],
      "cryostats": [
        { "name": "Ne\u0301el", "compressor": "north",
          "stages": [
            { "name": "precool", "kelvin": 95, "kelvin_per_minute": 100 } ] },
        { "name": "alder ", "compressor": "north",
          "stages": [
            { "name": "precool", "kelvin": 95, "kelvin_per_minute": 100 } ] },
        { "name": "birch", "compressor": "north",
          "stages": [
            { "name": "precool", "kelvin": 95, "kelvin_per_minute": 100 } ] } ] }
    `

  expected = """
      0h00m  Ne\u{301}el    cooldown begins
      0h00m  Ne\u{301}el    precool: set-point 95 K
      0h00m  alder   cooldown begins
      0h00m  alder   precool: set-point 95 K
      0h02m  Ne\u{301}el    precool: sensor confirms 95 K
      0h02m  Ne\u{301}el    cold
      0h02m  alder   precool: sensor confirms 95 K
      0h02m  alder   cold

    Ne\u{301}el took 0h02m, from 0h00m to 0h02m, and never waited
    alder  took 0h02m, from 0h00m to 0h02m, and never waited

    """

  expect_output(described, "N\u{e9}el alder 'alder '", expected)
}

test "a compressor is found by any spelling, in a trip and by its cryostats" with scenarios {
  described = `
    { "tank": { "limit_bar": 10, "start_bar": 0, "recovery_bar_per_minute": 0.5 },
      "compressors": [{ "name": "north hall", "restart_minutes": 5 }],
      "cryostats": [
        { "name": "alder", "compressor": "north hall ", "warm_kelvin_per_minute": 100,
          "stages": [
            { "name": "precool", "kelvin": 95, "kelvin_per_minute": 100 } ] },
        { "name": "birch", "compressor": "north\u00a0hall", "warm_kelvin_per_minute": 100,
          "stages": [
            { "name": "precool", "kelvin": 95, "kelvin_per_minute": 100 } ] } ] }
    `

  expected = """
      0h00m  alder       cooldown begins
      0h00m  alder       precool: set-point 95 K
      0h00m  birch       cooldown begins
      0h00m  birch       precool: set-point 95 K
      0h01m  north hall  tripped
      0h01m  north hall  warm-up command sent to alder
      0h01m  north hall  warm-up command sent to birch
      0h01m  alder       warm-up: waiting for room temperature after north hall tripped
      0h01m  birch       warm-up: waiting for room temperature after north hall tripped
      0h02m  alder       warm-up: waiting for north hall to restart
      0h02m  birch       warm-up: waiting for north hall to restart
      0h06m  north hall  restarted
      0h06m  alder       warm-up: done, starting from the first stage
      0h06m  alder       precool: set-point 95 K
      0h06m  birch       warm-up: done, starting from the first stage
      0h06m  birch       precool: set-point 95 K
      0h08m  alder       precool: sensor confirms 95 K
      0h08m  alder       cold
      0h08m  birch       precool: sensor confirms 95 K
      0h08m  birch       cold

    alder took 0h08m, from 0h00m to 0h08m, and waited for 0h05m of that
      warm-up: 0h01m from 0h01m, for room temperature after north hall tripped
      warm-up: 0h04m from 0h02m, for north hall to restart
    birch took 0h08m, from 0h00m to 0h08m, and waited for 0h05m of that
      warm-up: 0h01m from 0h01m, for room temperature after north hall tripped
      warm-up: 0h04m from 0h02m, for north hall to restart

    """

  expect_output(described, "--trip 'north  hall@0h01m'", expected)
}

fn expect_refusal(options: Str, message: Str) {
  described = `
    { "tank": { "limit_bar": 10, "start_bar": 0, "recovery_bar_per_minute": 0.5 },
      "compressors": [{ "name": "north", "restart_minutes": 5 }],
      "cryostats": [
        { "name": "alder", "compressor": "north",
          "stages": [
            { "name": "precool", "kelvin": 95, "kelvin_per_minute": 100 } ] } ] }
    `

  scenarios.run(main.main, autostart: false, files: [("lab.json", described)], () => {
    expect run_command("lab.json {options}")
      == CommandResult { exit_code: 2, stderr: "cooldown: {message}\n" }
  })
}

test "a stopped compressor can't be tripped under another spelling" with scenarios {
  expect_refusal(
    "--trip north@0h01m --trip 'north @0h03m'",
    "--trip: at 0h03m, north is still stopped from its trip at 0h01m",
  )
}

test "a name that a reader can tell apart, or can't see, isn't found" with scenarios {
  name = each("Alder", "al der", "alder\u{2800}", "", "\u{200b}")
  expect_refusal("'{name}'", "there's no cryostat named {name}")
}
