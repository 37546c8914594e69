// How a cryostat starts over after a trip, or resumes with the stages that it keeps.
import server/scenarios
import ../plant { Simulator, Trip }
import ../runs { expect_output, log_of }
import ../samples { cryostat, lab_of, north_trips, one_cryostat, stage }

test "a cooldown starts over once it's warm and its compressor is running"
    with Plant = Simulator.new(one_cryostat, north_trips([2])) {
  expect log_of(one_cryostat).lines()[4..].join("\n") == """
    0h02m  north  tripped
    0h02m  north  warm-up command sent to a
    0h02m  a  warm-up: waiting for room temperature after north tripped
    0h04m  a  warm-up: waiting for north to restart
    0h06m  north  restarted
    0h06m  a  warm-up: done, starting from the first stage
    0h06m  a  precool: set-point 195 K
    0h07m  a  precool: sensor confirms 195 K
    0h07m  a  base: set-point 95 K
    0h08m  a  base: sensor confirms 95 K
    0h08m  a  cold
    """
}

// At minute 2 both are at 195 K. A minute later, a is a thousandth of a kelvin short of 295 K.
const two_rates = lab_of([
  Cryostat { ..cryostat("a", [stage("base", 195)], "south"), warm_kelvin_per_minute: 99.999 },
  Cryostat { ..cryostat("b", [stage("base", 195)], "south"), warm_kelvin_per_minute: 25 },
])

test "each cryostat warms at its own rate, and all the way to room temperature"
    with Plant = Simulator.new(two_rates, [Trip { compressor: "south", minute: 2 }]) {
  expect log_of(two_rates).lines().filter(line => line.contains("done")).join("\n") == """
    0h04m  a  warm-up: done, starting from the first stage
    0h06m  b  warm-up: done, starting from the first stage
    """
}

test "starting over is from room temperature, and not from start_kelvin" with scenarios {
  described = `
    { "tank": { "limit_bar": 10, "recovery_bar_per_minute": 0.5 },
      "compressors": [{ "name": "north", "restart_minutes": 10 }],
      "cryostats": [
        { "name": "alder", "compressor": "north", "start_kelvin": 97, "warm_kelvin_per_minute": 20,
          "stages": [
            { "name": "precool", "kelvin": 77, "kelvin_per_minute": 10, "hold_minutes": 5,
              "vent": { "rise_bar": 6, "minutes": 4 } },
            { "name": "base", "kelvin": 4, "kelvin_per_minute": 5 } ] } ] }
    `

  expected = """
      0h00m  alder  cooldown begins
      0h00m  alder  precool: set-point 77 K
      0h01m  north  tripped
      0h01m  north  warm-up command sent to alder
      0h01m  alder  warm-up: waiting for room temperature after north tripped
      0h11m  north  restarted
      0h12m  alder  warm-up: done, starting from the first stage
      0h12m  alder  precool: set-point 77 K
      0h34m  alder  precool: sensor confirms 77 K
      0h34m  alder  precool: holding for 0h05m
      0h39m  alder  precool: vent opens for 6 bar, tank at 0 bar
      0h43m  alder  precool: vent closes, tank at 4 bar
      0h43m  alder  base: set-point 4 K
      0h58m  alder  base: sensor confirms 4 K
      0h58m  alder  cold

    alder took 0h58m, from 0h00m to 0h58m, and waited for 0h11m of that
      warm-up: 0h11m from 0h01m, for room temperature after north tripped

    """

  expect_output(described, "--trip north@0h01m", expected)
}

test "a cryostat resumes with the stages that it still confirms, or starts over" with scenarios {
  described = `
    { "tank": { "limit_bar": 10, "recovery_bar_per_minute": 0.5 },
      "compressors": [{ "name": "north", "restart_minutes": 10 }],
      "cryostats": [
        { "name": "alder", "compressor": "north", "warm_kelvin_per_minute": 7,
          "resume_kelvin": 75,
          "stages": [
            { "name": "precool", "kelvin": 75, "kelvin_per_minute": 22,
              "vent": { "rise_bar": 2, "minutes": 2 } },
            { "name": "base", "kelvin": 5, "kelvin_per_minute": 7 } ] },
        { "name": "birch", "compressor": "north", "warm_kelvin_per_minute": 10,
          "resume_kelvin": 104.999,
          "stages": [
            { "name": "precool", "kelvin": 75, "kelvin_per_minute": 22,
              "vent": { "rise_bar": 2, "minutes": 2 } },
            { "name": "base", "kelvin": 5, "kelvin_per_minute": 7 } ] },
        { "name": "cedar", "compressor": "north", "warm_kelvin_per_minute": 10,
          "resume_kelvin": 105,
          "stages": [
            { "name": "precool", "kelvin": 75, "kelvin_per_minute": 22,
              "vent": { "rise_bar": 2, "minutes": 2 } },
            { "name": "base", "kelvin": 5, "kelvin_per_minute": 7 } ] } ] }
    `

  expected = """
      0h00m  alder  cooldown begins
      0h00m  alder  precool: set-point 75 K
      0h00m  birch  cooldown begins
      0h00m  birch  precool: set-point 75 K
      0h00m  cedar  cooldown begins
      0h00m  cedar  precool: set-point 75 K
      0h10m  alder  precool: sensor confirms 75 K
      0h10m  birch  precool: sensor confirms 75 K
      0h10m  cedar  precool: sensor confirms 75 K
      0h10m  alder  precool: vent opens for 2 bar, tank at 0 bar
      0h10m  birch  precool: waiting for alder to finish its vent
      0h10m  cedar  precool: waiting for its turn after birch
      0h12m  alder  precool: vent closes, tank at 1 bar
      0h12m  alder  base: set-point 5 K
      0h12m  birch  precool: vent opens for 2 bar, tank at 1 bar
      0h12m  cedar  precool: waiting for birch to finish its vent
      0h14m  birch  precool: vent closes, tank at 2 bar
      0h14m  birch  base: set-point 5 K
      0h14m  cedar  precool: vent opens for 2 bar, tank at 2 bar
      0h16m  cedar  precool: vent closes, tank at 3 bar
      0h16m  cedar  base: set-point 5 K
      0h22m  alder  base: sensor confirms 5 K
      0h22m  alder  cold
      0h24m  birch  base: sensor confirms 5 K
      0h24m  birch  cold
      0h26m  cedar  base: sensor confirms 5 K
      0h26m  cedar  cold
      1h00m  north  tripped
      1h00m  north  warm-up command sent to alder
      1h00m  north  warm-up command sent to birch
      1h00m  north  warm-up command sent to cedar
      1h00m  alder  cooldown begins
      1h00m  alder  warm-up: waiting for north to restart
      1h00m  birch  cooldown begins
      1h00m  birch  warm-up: waiting for north to restart
      1h00m  cedar  cooldown begins
      1h00m  cedar  warm-up: waiting for north to restart
      1h10m  north  restarted
      1h10m  alder  warm-up: done, resuming at 75 K
      1h10m  alder  base: set-point 5 K
      1h10m  birch  warm-up: waiting for room temperature after north tripped
      1h10m  cedar  warm-up: done, resuming at 105 K
      1h10m  cedar  precool: set-point 75 K
      1h12m  cedar  precool: sensor confirms 75 K
      1h12m  cedar  precool: vent opens for 2 bar, tank at 0 bar
      1h14m  cedar  precool: vent closes, tank at 1 bar
      1h14m  cedar  base: set-point 5 K
      1h20m  alder  base: sensor confirms 5 K
      1h20m  alder  cold
      1h24m  cedar  base: sensor confirms 5 K
      1h24m  cedar  cold
      1h29m  birch  warm-up: done, starting from the first stage
      1h29m  birch  precool: set-point 75 K
      1h39m  birch  precool: sensor confirms 75 K
      1h39m  birch  precool: vent opens for 2 bar, tank at 0 bar
      1h41m  birch  precool: vent closes, tank at 1 bar
      1h41m  birch  base: set-point 5 K
      1h51m  birch  base: sensor confirms 5 K
      1h51m  birch  cold

    alder took 0h22m, from 0h00m to 0h22m, and never waited
    birch took 0h24m, from 0h00m to 0h24m, and waited for 0h02m of that
      precool: 0h02m from 0h10m, for alder to finish its vent
    cedar took 0h26m, from 0h00m to 0h26m, and waited for 0h04m of that
      precool: 0h02m from 0h10m, for its turn after birch
      precool: 0h02m from 0h12m, for birch to finish its vent
    alder took 0h20m, from 1h00m to 1h20m, and waited for 0h10m of that
      warm-up: 0h10m from 1h00m, for north to restart
    birch took 0h51m, from 1h00m to 1h51m, and waited for 0h29m of that
      warm-up: 0h10m from 1h00m, for north to restart
      warm-up: 0h19m from 1h10m, for room temperature after north tripped
    cedar took 0h24m, from 1h00m to 1h24m, and waited for 0h10m of that
      warm-up: 0h10m from 1h00m, for north to restart

    """

  expect_output(described, "--trip north@1h00m", expected)
}

test "an instant restart keeps no stage that would end in the trip's minute" with scenarios {
  described = `
    { "tank": { "limit_bar": 10, "recovery_bar_per_minute": 0.5 },
      "compressors": [{ "name": "north", "restart_minutes": 0 }],
      "cryostats": [
        { "name": "alder", "compressor": "north", "warm_kelvin_per_minute": 1,
          "resume_kelvin": 100,
          "stages": [
            { "name": "base", "kelvin": 95, "kelvin_per_minute": 100 } ] },
        { "name": "birch", "compressor": "north", "warm_kelvin_per_minute": 1,
          "resume_kelvin": 100,
          "stages": [
            { "name": "precool", "kelvin": 195, "kelvin_per_minute": 100 },
            { "name": "base", "kelvin": 95, "kelvin_per_minute": 100, "hold_minutes": 6 } ] },
        { "name": "cedar", "compressor": "north", "warm_kelvin_per_minute": 1,
          "resume_kelvin": 100,
          "stages": [
            { "name": "precool", "kelvin": 195, "kelvin_per_minute": 100 },
            { "name": "base", "kelvin": 95, "kelvin_per_minute": 100,
              "vent": { "rise_bar": 3, "minutes": 3 } } ] } ] }
    `

  expected = """
      0h00m  alder  cooldown begins
      0h00m  alder  base: set-point 95 K
      0h00m  birch  cooldown begins
      0h00m  birch  precool: set-point 195 K
      0h00m  cedar  cooldown begins
      0h00m  cedar  precool: set-point 195 K
      0h01m  birch  precool: sensor confirms 195 K
      0h01m  birch  base: set-point 95 K
      0h01m  cedar  precool: sensor confirms 195 K
      0h01m  cedar  base: set-point 95 K
      0h02m  alder  base: sensor confirms 95 K
      0h02m  alder  cold
      0h02m  birch  base: sensor confirms 95 K
      0h02m  birch  base: holding for 0h06m
      0h02m  cedar  base: sensor confirms 95 K
      0h02m  cedar  base: vent opens for 3 bar, tank at 0 bar
      0h05m  north  tripped
      0h05m  north  warm-up command sent to alder
      0h05m  north  warm-up command sent to birch
      0h05m  north  warm-up command sent to cedar
      0h05m  north  restarted
      0h05m  alder  cooldown begins
      0h05m  alder  warm-up: done, resuming at 95 K
      0h05m  alder  cold
      0h05m  birch  warm-up: done, resuming at 95 K
      0h05m  birch  base: set-point 95 K
      0h05m  birch  base: sensor confirms 95 K
      0h05m  birch  base: holding for 0h06m
      0h05m  cedar  base: vent closes, tank at 1.5 bar
      0h05m  cedar  warm-up: done, resuming at 95 K
      0h05m  cedar  base: set-point 95 K
      0h05m  cedar  base: sensor confirms 95 K
      0h05m  cedar  base: vent opens for 3 bar, tank at 1.5 bar
      0h08m  cedar  base: vent closes, tank at 3 bar
      0h08m  cedar  cold
      0h11m  birch  cold

    alder took 0h02m, from 0h00m to 0h02m, and never waited
    birch took 0h11m, from 0h00m to 0h11m, and never waited
    cedar took 0h08m, from 0h00m to 0h08m, and never waited
    alder took 0h00m, from 0h05m to 0h05m, and never waited

    """

  expect_output(described, "--trip north@0h05m", expected)
}

test "a stage that it has warmed above stays unfinished at the next trip" with scenarios {
  described = `
    { "tank": { "limit_bar": 10, "recovery_bar_per_minute": 0.5 },
      "compressors": [{ "name": "north", "restart_minutes": 3 }],
      "cryostats": [
        { "name": "alder", "compressor": "north", "warm_kelvin_per_minute": 40,
          "resume_kelvin": 250, "boil_off": { "kelvin": 10, "rise_bar": 2, "minutes": 2 },
          "stages": [
            { "name": "shield", "kelvin": 200, "kelvin_per_minute": 95 },
            { "name": "precool", "kelvin": 100, "kelvin_per_minute": 10, "hold_minutes": 2 },
            { "name": "base", "kelvin": 4, "kelvin_per_minute": 48 } ] } ] }
    `

  expected = """
      0h00m  alder  cooldown begins
      0h00m  alder  shield: set-point 200 K
      0h01m  alder  shield: sensor confirms 200 K
      0h01m  alder  precool: set-point 100 K
      0h11m  alder  precool: sensor confirms 100 K
      0h11m  alder  precool: holding for 0h02m
      0h13m  alder  base: set-point 4 K
      0h15m  north  tripped
      0h15m  north  warm-up command sent to alder
      0h15m  alder  warm-up: waiting for north to restart
      0h16m  alder  boil-off: vent opens for 2 bar, tank at 0 bar
      0h18m  north  restarted
      0h18m  alder  boil-off: vent closes, tank at 1 bar
      0h18m  alder  warm-up: done, resuming at 124 K
      0h18m  alder  precool: set-point 100 K
      0h20m  north  tripped
      0h20m  north  warm-up command sent to alder
      0h20m  alder  warm-up: waiting for north to restart
      0h23m  north  restarted
      0h23m  alder  warm-up: done, resuming at 224 K
      0h23m  alder  shield: set-point 200 K
      0h24m  alder  shield: sensor confirms 200 K
      0h24m  alder  precool: set-point 100 K
      0h34m  alder  precool: sensor confirms 100 K
      0h34m  alder  precool: holding for 0h02m
      0h36m  alder  base: set-point 4 K
      0h38m  alder  base: sensor confirms 4 K
      0h38m  alder  cold

    alder took 0h38m, from 0h00m to 0h38m, and waited for 0h04m of that
      warm-up: 0h01m from 0h15m, for north to restart
      warm-up: 0h03m from 0h20m, for north to restart

    """

  expect_output(described, "--trip north@0h15m --trip north@0h20m", expected)
}

test "a resume runs a stage that was cut short, even if it's colder than the set-point"
    with scenarios {
  described = `
    { "tank": { "limit_bar": 10, "recovery_bar_per_minute": 0.5 },
      "compressors": [{ "name": "north", "restart_minutes": 10 }],
      "cryostats": [
        { "name": "alder", "compressor": "north", "start_kelvin": 4, "warm_kelvin_per_minute": 2,
          "resume_kelvin": 77, "boil_off": { "kelvin": 10, "rise_bar": 4, "minutes": 2 },
          "stages": [
            { "name": "precool", "kelvin": 77, "kelvin_per_minute": 10, "hold_minutes": 5,
              "vent": { "rise_bar": 6, "minutes": 4 } },
            { "name": "base", "kelvin": 4, "kelvin_per_minute": 5 } ] } ] }
    `

  expected = """
      0h00m  alder  cooldown begins
      0h00m  alder  precool: set-point 77 K
      0h00m  alder  precool: sensor confirms 4 K
      0h00m  alder  precool: holding for 0h05m
      0h03m  north  tripped
      0h03m  north  warm-up command sent to alder
      0h03m  alder  warm-up: waiting for north to restart
      0h07m  alder  boil-off: vent opens for 4 bar, tank at 0 bar
      0h09m  alder  boil-off: vent closes, tank at 3 bar
      0h09m  alder  warm-up: waiting for north to restart
      0h13m  north  restarted
      0h13m  alder  warm-up: done, resuming at 24 K
      0h13m  alder  precool: set-point 77 K
      0h13m  alder  precool: sensor confirms 24 K
      0h13m  alder  precool: holding for 0h05m
      0h18m  alder  precool: vent opens for 6 bar, tank at 0 bar
      0h22m  alder  precool: vent closes, tank at 4 bar
      0h22m  alder  base: set-point 4 K
      0h26m  alder  base: sensor confirms 4 K
      0h26m  alder  cold

    alder took 0h26m, from 0h00m to 0h26m, and waited for 0h08m of that
      warm-up: 0h04m from 0h03m, for north to restart
      warm-up: 0h04m from 0h09m, for north to restart

    """

  expect_output(described, "--trip north@0h03m", expected)
}

const resumable =
  lab_of([Cryostat { ..cryostat("a", [stage("base", 95)], "south"), resume_kelvin: 100 }])

const two_south_trips = [5, 9].map(minute => Trip { compressor: "south", minute })

test "a cryostat that keeps every stage stops warming, and notices the next trip"
    with Plant = Simulator.new(resumable, two_south_trips) {
  expect log_of(resumable).lines().filter(line => line.contains("  a  "))[4..].join("\n") == """
    0h05m  a  cooldown begins
    0h05m  a  warm-up: done, resuming at 95 K
    0h05m  a  cold
    0h09m  a  cooldown begins
    0h09m  a  warm-up: done, resuming at 95 K
    0h09m  a  cold
    """
  expect not Plant.is_warming("a")
}

// When north restarts, a has warmed from 2 K to 6 K, which is still colder than its only stage.
const below_base = lab_of([
  Cryostat {
    ..cryostat("a", [stage("base", 95)]),
    start_kelvin: 2,
    warm_kelvin_per_minute: 1,
    resume_kelvin: 100,
  },
])

test "a cryostat that keeps every stage isn't warmed to its last set-point"
    with Plant = Simulator.new(below_base, north_trips([1, 20])) {
  expect log_of(below_base).lines().filter(line => line.contains("done")).join("\n") == """
    0h05m  a  warm-up: done, resuming at 6 K
    0h24m  a  warm-up: done, resuming at 10 K
    """
}

test "a trip in the first minute warms a cryostat from its start_kelvin, with no stage finished"
    with Plant = Simulator.new(below_base, north_trips([0])) {
  expect log_of(below_base).lines().filter(line => line.contains("  a  ")).join("\n") == """
    0h00m  a  cooldown begins
    0h00m  a  warm-up: waiting for north to restart
    0h04m  a  warm-up: done, resuming at 6 K
    0h04m  a  base: set-point 95 K
    0h04m  a  base: sensor confirms 6 K
    0h04m  a  cold
    """
}

test "each trip of a cryostat that keeps every stage is a cooldown of its own" with scenarios {
  described = `
    { "tank": { "limit_bar": 10, "start_bar": 0, "recovery_bar_per_minute": 0.5 },
      "compressors": [{ "name": "north", "restart_minutes": 4 },
                      { "name": "south", "restart_minutes": 4 }],
      "cryostats": [
        { "name": "alder", "compressor": "north", "start_kelvin": 2,
          "resume_kelvin": 100,
          "stages": [
            { "name": "base", "kelvin": 95, "kelvin_per_minute": 100 } ] } ] }
    `

  expected = """
      0h00m  alder  cooldown begins
      0h00m  alder  base: set-point 95 K
      0h00m  alder  base: sensor confirms 2 K
      0h00m  alder  cold
      0h01m  north  tripped
      0h01m  north  warm-up command sent to alder
      0h01m  alder  cooldown begins
      0h01m  alder  warm-up: waiting for north to restart
      0h05m  north  restarted
      0h05m  alder  warm-up: done, resuming at 6 K
      0h05m  alder  cold
      0h20m  north  tripped
      0h20m  north  warm-up command sent to alder
      0h20m  alder  cooldown begins
      0h20m  alder  warm-up: waiting for north to restart
      0h24m  north  restarted
      0h24m  alder  warm-up: done, resuming at 10 K
      0h24m  alder  cold

    alder took 0h00m, from 0h00m to 0h00m, and never waited
    alder took 0h04m, from 0h01m to 0h05m, and waited for 0h04m of that
      warm-up: 0h04m from 0h01m, for north to restart
    alder took 0h04m, from 0h20m to 0h24m, and waited for 0h04m of that
      warm-up: 0h04m from 0h20m, for north to restart

    """

  expect_output(described, "--trip north@0h01m --trip north@0h20m", expected)
}
