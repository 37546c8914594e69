// How vents take turns, and what a trip does to a stage's vent.
import server/scenarios
import ../plant { Simulator }
import ../runs { expect_output, is_tank_safe, log_of }
import ../samples { cryostat, lab_of, mid_vent, north_trips, stage }

// a and b ask at the same minute. c asks later, and would fit while b waits for room.
const three_vents = lab_of([
  cryostat("c", [stage("base", 95, vent: Vent { rise_bar: 1, minutes: 1 })]),
  cryostat("a", [stage("base", 195, vent: Vent { rise_bar: 8, minutes: 2 })]),
  cryostat("b", [stage("base", 195, vent: Vent { rise_bar: 7, minutes: 1 })]),
])

test "vents take turns, and wait for room in the tank" with Plant = Simulator.new(three_vents) {
  log = always(() => is_tank_safe(three_vents), () => simulate(() => log_of(three_vents)))
  expect log.lines().filter(line => line.contains("vent") or line.contains("wait")).join("\n")
    == """
      0h01m  a  base: vent opens for 8 bar, tank at 0 bar
      0h01m  b  base: waiting for a to finish its vent
      0h02m  c  base: waiting for its turn after b
      0h03m  a  base: vent closes, tank at 6 bar
      0h03m  b  base: waiting for the tank to fall to 3 bar
      0h06m  c  base: waiting for b to finish its vent
      0h06m  b  base: vent opens for 7 bar, tank at 3 bar
      0h07m  b  base: vent closes, tank at 9 bar
      0h07m  c  base: vent opens for 1 bar, tank at 9 bar
      0h08m  c  base: vent closes, tank at 9 bar
      """
}

test "a trip closes an open vent, and frees the line for others"
    with Plant = Simulator.new(mid_vent, north_trips([2])) {
  lines = simulate(() => log_of(mid_vent)).lines().filter(line => line.starts_with("0h02m"))
  expect lines.join("\n") == """
    0h02m  north  tripped
    0h02m  north  warm-up command sent to c
    0h02m  north  warm-up command sent to a
    0h02m  north  warm-up command sent to b
    0h02m  c  base: vent closes, tank at 1 bar
    0h02m  c  warm-up: waiting for room temperature after north tripped
    0h02m  a  warm-up: waiting for room temperature after north tripped
    0h02m  b  cooldown begins
    0h02m  b  warm-up: waiting for room temperature after north tripped
    0h02m  d  base: vent opens for 1 bar, tank at 1 bar
    """
}

const misleading_name = lab_of([
  cryostat("a", [stage("base", 195, vent: Vent { rise_bar: 1, minutes: 3 })], "south"),
  cryostat("b", [stage("base", 195, vent: Vent { rise_bar: 1, minutes: 1 })], "south"),
  cryostat("c", [stage("boil-off", 195, vent: Vent { rise_bar: 1, minutes: 9 })]),
])

test "a stage that's called boil-off waits its turn, and a trip closes its vent"
    with Plant = Simulator.new(misleading_name, north_trips([6])) {
  log = log_of(misleading_name)
  expect log.contains("0h01m  c  boil-off: waiting for its turn after b\n")
  expect log.contains("0h06m  c  boil-off: vent closes")
}

test "a trip cuts short the vent of a stage that's called boil-off, which is run again"
    with scenarios {
  described = `
    { "tank": { "limit_bar": 10, "start_bar": 0, "recovery_bar_per_minute": 0.5 },
      "compressors": [{ "name": "north", "restart_minutes": 4 },
                      { "name": "south", "restart_minutes": 4 }],
      "cryostats": [
        { "name": "alder", "compressor": "north", "warm_kelvin_per_minute": 100,
          "stages": [
            { "name": "boil-off", "kelvin": 195, "kelvin_per_minute": 100,
              "vent": { "rise_bar": 5, "minutes": 3 } } ] },
        { "name": "birch", "compressor": "south",
          "stages": [
            { "name": "base", "kelvin": 195, "kelvin_per_minute": 100,
              "vent": { "rise_bar": 2, "minutes": 1 } } ] } ] }
    `

  expected = """
      0h00m  alder  cooldown begins
      0h00m  alder  boil-off: set-point 195 K
      0h00m  birch  cooldown begins
      0h00m  birch  base: set-point 195 K
      0h01m  alder  boil-off: sensor confirms 195 K
      0h01m  birch  base: sensor confirms 195 K
      0h01m  alder  boil-off: vent opens for 5 bar, tank at 0 bar
      0h01m  birch  base: waiting for alder to finish its vent
      0h03m  north  tripped
      0h03m  north  warm-up command sent to alder
      0h03m  alder  boil-off: vent closes, tank at 2.333 bar
      0h03m  alder  warm-up: waiting for room temperature after north tripped
      0h03m  birch  base: vent opens for 2 bar, tank at 2.333 bar
      0h04m  alder  warm-up: waiting for north to restart
      0h04m  birch  base: vent closes, tank at 3.833 bar
      0h04m  birch  cold
      0h07m  north  restarted
      0h07m  alder  warm-up: done, starting from the first stage
      0h07m  alder  boil-off: set-point 195 K
      0h08m  alder  boil-off: sensor confirms 195 K
      0h08m  alder  boil-off: vent opens for 5 bar, tank at 1.833 bar
      0h11m  alder  boil-off: vent closes, tank at 5.333 bar
      0h11m  alder  cold

    alder took 0h11m, from 0h00m to 0h11m, and waited for 0h04m of that
      warm-up: 0h01m from 0h03m, for room temperature after north tripped
      warm-up: 0h03m from 0h04m, for north to restart
    birch took 0h04m, from 0h00m to 0h04m, and waited for 0h02m of that
      base: 0h02m from 0h01m, for alder to finish its vent

    """

  expect_output(described, "--trip north@0h03m", expected)
}
