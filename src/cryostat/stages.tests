// How a cryostat goes through its stages, from room temperature or from a colder start.
import server/scenarios
import ../lab { Vent }
import ../plant { Simulator }
import ../runs { expect_output, log_of }
import ../samples { cryostat, lab_of, one_cryostat, stage }

test "a sensor that lags holds back the next set-point" with Plant = Simulator.new(one_cryostat) {
  for _ in 0..30 { Plant.temperature.answer_next(195.001) }
  expect log_of(one_cryostat).contains("0h30m  a  base: set-point 95 K")
  expect before Plant.cool_to(_, kelvin, _) { kelvin == 195 or Plant.temperature returned 195 }
}

const late_vent = lab_of([
  cryostat("a", [stage("precool", 195), stage("base", 95, 1, Vent { rise_bar: 2.5, minutes: 2 })]),
])

test "each step is logged with its own stage, and with what the sensors read"
    with Plant = Simulator.new(late_vent) {
  Plant.temperature.answer_next(194.5)
  expect log_of(late_vent) == """
    0h00m  a  cooldown begins
    0h00m  a  precool: set-point 195 K
    0h00m  a  precool: sensor confirms 194.5 K
    0h00m  a  base: set-point 95 K
    0h02m  a  base: sensor confirms 95 K
    0h02m  a  base: holding for 0h01m
    0h03m  a  base: vent opens for 2.5 bar, tank at 0 bar
    0h05m  a  base: vent closes, tank at 0.5 bar
    0h05m  a  cold
    """
}

test "each cryostat cools from its own start_kelvin, or from 295 K" with scenarios {
  described = `
    { "tank": { "limit_bar": 10, "recovery_bar_per_minute": 0.5 },
      "compressors": [{ "name": "north", "restart_minutes": 10 }],
      "cryostats": [
        { "name": "alder", "compressor": "north",
          "stages": [
            { "name": "precool", "kelvin": 77, "kelvin_per_minute": 10, "hold_minutes": 5,
              "vent": { "rise_bar": 6, "minutes": 4 } },
            { "name": "base", "kelvin": 4, "kelvin_per_minute": 5 } ] },
        { "name": "birch", "compressor": "north", "start_kelvin": 97,
          "stages": [
            { "name": "precool", "kelvin": 77, "kelvin_per_minute": 10, "hold_minutes": 5,
              "vent": { "rise_bar": 6, "minutes": 4 } },
            { "name": "base", "kelvin": 4, "kelvin_per_minute": 5 } ] },
        { "name": "cedar", "compressor": "north", "start_kelvin": 295,
          "stages": [
            { "name": "base", "kelvin": 195, "kelvin_per_minute": 10 } ] } ] }
    `

  expected = """
      0h00m  alder  cooldown begins
      0h00m  alder  precool: set-point 77 K
      0h00m  birch  cooldown begins
      0h00m  birch  precool: set-point 77 K
      0h00m  cedar  cooldown begins
      0h00m  cedar  base: set-point 195 K
      0h02m  birch  precool: sensor confirms 77 K
      0h02m  birch  precool: holding for 0h05m
      0h07m  birch  precool: vent opens for 6 bar, tank at 0 bar
      0h10m  cedar  base: sensor confirms 195 K
      0h10m  cedar  cold
      0h11m  birch  precool: vent closes, tank at 4 bar
      0h11m  birch  base: set-point 4 K
      0h22m  alder  precool: sensor confirms 77 K
      0h22m  alder  precool: holding for 0h05m
      0h26m  birch  base: sensor confirms 4 K
      0h26m  birch  cold
      0h27m  alder  precool: vent opens for 6 bar, tank at 0 bar
      0h31m  alder  precool: vent closes, tank at 4 bar
      0h31m  alder  base: set-point 4 K
      0h46m  alder  base: sensor confirms 4 K
      0h46m  alder  cold

    alder took 0h46m, from 0h00m to 0h46m, and never waited
    birch took 0h26m, from 0h00m to 0h26m, and never waited
    cedar took 0h10m, from 0h00m to 0h10m, and never waited

    """

  expect_output(described, "", expected)
}

test "a set-point that's warmer than the reading is confirmed at once, and still holds and vents"
    with scenarios {
  described = `
    { "tank": { "limit_bar": 10, "recovery_bar_per_minute": 0.5 },
      "compressors": [{ "name": "north", "restart_minutes": 10 }],
      "cryostats": [
        { "name": "alder", "compressor": "north", "start_kelvin": 34.5,
          "stages": [
            { "name": "precool", "kelvin": 77, "kelvin_per_minute": 10, "hold_minutes": 5,
              "vent": { "rise_bar": 6, "minutes": 4 } },
            { "name": "base", "kelvin": 4, "kelvin_per_minute": 5 } ] } ] }
    `

  expected = """
      0h00m  alder  cooldown begins
      0h00m  alder  precool: set-point 77 K
      0h00m  alder  precool: sensor confirms 34.5 K
      0h00m  alder  precool: holding for 0h05m
      0h05m  alder  precool: vent opens for 6 bar, tank at 0 bar
      0h09m  alder  precool: vent closes, tank at 4 bar
      0h09m  alder  base: set-point 4 K
      0h16m  alder  base: sensor confirms 4 K
      0h16m  alder  cold

    alder took 0h16m, from 0h00m to 0h16m, and never waited

    """

  expect_output(described, "", expected)
}

test "a cooldown can take no time" with scenarios {
  described = `
    { "tank": { "limit_bar": 10, "recovery_bar_per_minute": 0.5 },
      "compressors": [{ "name": "north", "restart_minutes": 10 }],
      "cryostats": [
        { "name": "alder", "compressor": "north", "start_kelvin": 4,
          "stages": [
            { "name": "precool", "kelvin": 77, "kelvin_per_minute": 10 },
            { "name": "base", "kelvin": 4, "kelvin_per_minute": 5 } ] } ] }
    `

  expected = """
      0h00m  alder  cooldown begins
      0h00m  alder  precool: set-point 77 K
      0h00m  alder  precool: sensor confirms 4 K
      0h00m  alder  base: set-point 4 K
      0h00m  alder  base: sensor confirms 4 K
      0h00m  alder  cold

    alder took 0h00m, from 0h00m to 0h00m, and never waited

    """

  expect_output(described, "", expected)
}
