// What happens to a cryostat that wasn't started.
import server/scenarios
import ../lab { BoilOff }
import ../plant { Simulator }
import ../runs { expect_output, log_of }
import ../samples { cryostat, lab_of, mid_vent, north_trips, stage }

test "starting cold doesn't start a cooldown" with scenarios {
  described = `
    { "tank": { "limit_bar": 10, "recovery_bar_per_minute": 0.5 },
      "compressors": [{ "name": "north", "restart_minutes": 10 }],
      "cryostats": [
        { "name": "alder", "compressor": "north",
          "stages": [
            { "name": "base", "kelvin": 195, "kelvin_per_minute": 10 } ] },
        { "name": "birch", "compressor": "north", "start_kelvin": 4,
          "stages": [
            { "name": "precool", "kelvin": 77, "kelvin_per_minute": 10, "hold_minutes": 5,
              "vent": { "rise_bar": 6, "minutes": 4 } },
            { "name": "base", "kelvin": 4, "kelvin_per_minute": 5 } ] } ] }
    `

  expected = """
      0h00m  alder  cooldown begins
      0h00m  alder  base: set-point 195 K
      0h10m  alder  base: sensor confirms 195 K
      0h10m  alder  cold

    alder took 0h10m, from 0h00m to 0h10m, and never waited

    """

  expect_output(described, "alder", expected)
}

test "a dependent that wasn't started is warmed too, and never cooled"
    with Plant = Simulator.new(mid_vent, north_trips([1])) {
  _ = log_of(mid_vent, ["a"])
  expect Plant.warm_up.calls.map(call => call.args.cryostat) == ["c", "a", "b"]
  expect before Plant.cool_to(name, _, _) { name == "a" }
}

// Warming by 10 K a minute, a passes its boil-off's kelvin five minutes after a trip.
const precooled = lab_of([
  Cryostat {
    ..cryostat("a", [stage("base", 4)]),
    start_kelvin: 10,
    warm_kelvin_per_minute: 10,
    resume_kelvin: 200,
    boil_off: BoilOff { kelvin: 50, rise_bar: 2, minutes: 2 },
  },
  cryostat("b", [stage("base", 195)], "south"),
])

test "a dependent that wasn't started boils off once, even if all else is over by then"
    with Plant = Simulator.new(precooled, north_trips(each([3], [3, 9], [3, 30]))) {
  expect log_of(precooled, ["b"]).lines().filter(line => line.contains("  a  ")).join("\n") == """
    0h08m  a  boil-off: vent opens for 2 bar, tank at 0 bar
    0h10m  a  boil-off: vent closes, tank at 0 bar
    """
}

test "a cryostat that wasn't started takes its turn to boil off, and isn't in the summary"
    with scenarios {
  described = `
    { "tank": { "limit_bar": 10, "start_bar": 8, "recovery_bar_per_minute": 0.5 },
      "compressors": [{ "name": "north", "restart_minutes": 10 },
                      { "name": "south", "restart_minutes": 10 }],
      "cryostats": [
        { "name": "alder", "compressor": "south",
          "stages": [
            { "name": "base", "kelvin": 195, "kelvin_per_minute": 100,
              "vent": { "rise_bar": 4, "minutes": 2 } } ] },
        { "name": "birch", "compressor": "north", "start_kelvin": 10,
          "boil_off": { "kelvin": 10, "rise_bar": 5, "minutes": 2 },
          "stages": [
            { "name": "base", "kelvin": 4, "kelvin_per_minute": 5 } ] } ] }
    `

  expected = """
      0h00m  alder  cooldown begins
      0h00m  alder  base: set-point 195 K
      0h01m  north  tripped
      0h01m  north  warm-up command sent to birch
      0h01m  alder  base: sensor confirms 195 K
      0h01m  alder  base: waiting for the tank to fall to 6 bar
      0h02m  alder  base: waiting for its turn after birch
      0h02m  birch  boil-off: waiting for the tank to fall to 5 bar
      0h06m  alder  base: waiting for birch to finish its vent
      0h06m  birch  boil-off: vent opens for 5 bar, tank at 5 bar
      0h08m  birch  boil-off: vent closes, tank at 9 bar
      0h08m  alder  base: waiting for the tank to fall to 6 bar
      0h11m  north  restarted
      0h14m  alder  base: vent opens for 4 bar, tank at 6 bar
      0h16m  alder  base: vent closes, tank at 9 bar
      0h16m  alder  cold

    alder took 0h16m, from 0h00m to 0h16m, and waited for 0h13m of that
      base: 0h01m from 0h01m, for the tank to fall to 6 bar
      base: 0h04m from 0h02m, for its turn after birch
      base: 0h02m from 0h06m, for birch to finish its vent
      base: 0h06m from 0h08m, for the tank to fall to 6 bar

    """

  expect_output(described, "alder --trip north@0h01m", expected)
}

test "a boil-off is waited for in the same way, even one that wasn't started" with scenarios {
  described = `
    { "tank": { "limit_bar": 10, "start_bar": 10, "recovery_bar_per_minute": 0.5 },
      "compressors": [{ "name": "north", "restart_minutes": 5 },
                      { "name": "south", "restart_minutes": 5 }],
      "cryostats": [
        { "name": "alder", "compressor": "north",
          "stages": [
            { "name": "precool", "kelvin": 95, "kelvin_per_minute": 100,
              "vent": { "rise_bar": 6, "minutes": 3 } } ] },
        { "name": "birch", "compressor": "north",
          "stages": [
            { "name": "precool", "kelvin": 95, "kelvin_per_minute": 100,
              "vent": { "rise_bar": 1, "minutes": 1 } } ] },
        { "name": "cedar", "compressor": "south", "start_kelvin": 4,
          "boil_off": { "kelvin": 6, "rise_bar": 4, "minutes": 2 },
          "stages": [
            { "name": "precool", "kelvin": 95, "kelvin_per_minute": 100 } ] } ] }
    `

  expected = """
      0h00m  alder  cooldown begins
      0h00m  alder  precool: set-point 95 K
      0h00m  birch  cooldown begins
      0h00m  birch  precool: set-point 95 K
      0h01m  south  tripped
      0h01m  south  warm-up command sent to cedar
      0h02m  alder  precool: sensor confirms 95 K
      0h02m  birch  precool: sensor confirms 95 K
      0h02m  alder  precool: waiting for the tank to fall to 4 bar
      0h02m  birch  precool: waiting for its turn after alder
      0h04m  alder  precool: waiting for its turn after cedar
      0h04m  cedar  boil-off: waiting for the tank to fall to 6 bar
      0h06m  south  restarted
      0h08m  alder  precool: waiting for cedar to finish its vent
      0h08m  cedar  boil-off: vent opens for 4 bar, tank at 6 bar
      0h10m  cedar  boil-off: vent closes, tank at 9 bar
      0h10m  alder  precool: waiting for the tank to fall to 4 bar
      0h20m  alder  precool: vent opens for 6 bar, tank at 4 bar
      0h20m  birch  precool: waiting for alder to finish its vent
      0h23m  alder  precool: vent closes, tank at 8.5 bar
      0h23m  alder  cold
      0h23m  birch  precool: vent opens for 1 bar, tank at 8.5 bar
      0h24m  birch  precool: vent closes, tank at 9 bar
      0h24m  birch  cold

    alder took 0h23m, from 0h00m to 0h23m, and waited for 0h18m of that
      precool: 0h02m from 0h02m, for the tank to fall to 4 bar
      precool: 0h04m from 0h04m, for its turn after cedar
      precool: 0h02m from 0h08m, for cedar to finish its vent
      precool: 0h10m from 0h10m, for the tank to fall to 4 bar
    birch took 0h24m, from 0h00m to 0h24m, and waited for 0h21m of that
      precool: 0h18m from 0h02m, for its turn after alder
      precool: 0h03m from 0h20m, for alder to finish its vent

    """

  expect_output(described, "alder birch --trip south@0h01m", expected)
}

test "a cryostat that wasn't started never resumes, so it boils off after the restart"
    with scenarios {
  described = `
    { "tank": { "limit_bar": 10, "start_bar": 0, "recovery_bar_per_minute": 0.5 },
      "compressors": [{ "name": "north", "restart_minutes": 4 },
                      { "name": "south", "restart_minutes": 4 }],
      "cryostats": [
        { "name": "alder", "compressor": "south",
          "stages": [
            { "name": "base", "kelvin": 195, "kelvin_per_minute": 100 } ] },
        { "name": "birch", "compressor": "north", "start_kelvin": 4, "warm_kelvin_per_minute": 10,
          "resume_kelvin": 77, "boil_off": { "kelvin": 100, "rise_bar": 3, "minutes": 2 },
          "stages": [
            { "name": "base", "kelvin": 4, "kelvin_per_minute": 100 } ] } ] }
    `

  expected = """
      0h00m  alder  cooldown begins
      0h00m  alder  base: set-point 195 K
      0h01m  alder  base: sensor confirms 195 K
      0h01m  alder  cold
      0h02m  north  tripped
      0h02m  north  warm-up command sent to birch
      0h06m  north  restarted
      0h12m  birch  boil-off: vent opens for 3 bar, tank at 0 bar
      0h14m  birch  boil-off: vent closes, tank at 2 bar

    alder took 0h01m, from 0h00m to 0h01m, and never waited

    """

  expect_output(described, "alder --trip north@0h02m", expected)
}
