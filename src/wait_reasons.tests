// Whole runs in which one cryostat waits behind another, and the reasons that it gives.
import server/scenarios
import ./control
import ./drawn { Drawn }
import ./logbook { Entry }
import ./plant { Plant, Simulator }
import ./runs { expect_output }
import ./samples { example }

test "a wait behind a cryostat that never gets to vent is for its turn" with scenarios {
  described = example.replace(
    `"kelvin_per_minute": 1.5`,
    `"kelvin_per_minute": 1.8, "vent": { "rise_bar": 1, "minutes": 2 }`,
  )

  expected = """
      0h00m  alder  cooldown begins
      0h00m  alder  precool: set-point 77 K
      0h00m  birch  cooldown begins
      0h00m  birch  precool: set-point 55 K
      0h00m  cedar  cooldown begins
      0h00m  cedar  precool: set-point 50 K
      1h49m  alder  precool: sensor confirms 77 K
      1h49m  alder  precool: holding for 0h15m
      2h00m  birch  precool: sensor confirms 55 K
      2h00m  birch  precool: holding for 0h10m
      2h04m  alder  precool: vent opens for 6 bar, tank at 0 bar
      2h10m  birch  precool: waiting for alder to finish its vent
      2h17m  cedar  precool: sensor confirms 50 K
      2h17m  cedar  precool: waiting for its turn after birch
      2h24m  alder  precool: vent closes, tank at 5 bar
      2h24m  alder  base: set-point 4.2 K
      2h24m  birch  precool: waiting for the tank to fall to 3 bar
      3h00m  north  tripped
      3h00m  north  warm-up command sent to alder
      3h00m  north  warm-up command sent to birch
      3h00m  alder  warm-up: waiting for room temperature after north tripped
      3h00m  birch  warm-up: waiting for room temperature after north tripped
      3h00m  cedar  precool: vent opens for 1 bar, tank at 3.2 bar
      3h02m  cedar  precool: vent closes, tank at 4.1 bar
      3h02m  cedar  condense: set-point 4 K
      3h30m  north  restarted
      3h48m  cedar  condense: sensor confirms 4 K
      3h48m  cedar  condense: vent opens for 5 bar, tank at 1.8 bar
      3h58m  cedar  condense: vent closes, tank at 6.3 bar
      3h58m  cedar  base: set-point 0.015 K
      5h00m  birch  warm-up: done, starting from the first stage
      5h00m  birch  precool: set-point 55 K
      5h18m  cedar  base: sensor confirms 0.015 K
      5h18m  cedar  base: holding for 0h30m
      5h48m  cedar  cold
      6h56m  alder  warm-up: done, starting from the first stage
      6h56m  alder  precool: set-point 77 K
      7h00m  birch  precool: sensor confirms 55 K
      7h00m  birch  precool: holding for 0h10m
      7h10m  birch  precool: vent opens for 7 bar, tank at 0 bar
      7h35m  birch  precool: vent closes, tank at 5.75 bar
      7h35m  birch  base: set-point 3 K
      8h45m  alder  precool: sensor confirms 77 K
      8h45m  alder  precool: holding for 0h15m
      9h00m  alder  precool: vent opens for 6 bar, tank at 1.5 bar
      9h20m  alder  precool: vent closes, tank at 6.5 bar
      9h20m  alder  base: set-point 4.2 K
      9h45m  birch  base: sensor confirms 3 K
      9h45m  birch  cold
     11h46m  alder  base: sensor confirms 4.2 K
     11h46m  alder  cold

    alder took 11h46m, from 0h00m to 11h46m, and waited for 3h56m of that
      warm-up: 3h56m from 3h00m, for room temperature after north tripped
    birch took 9h45m, from 0h00m to 9h45m, and waited for 2h50m of that
      precool: 0h14m from 2h10m, for alder to finish its vent
      precool: 0h36m from 2h24m, for the tank to fall to 3 bar
      warm-up: 2h00m from 3h00m, for room temperature after north tripped
    cedar took 5h48m, from 0h00m to 5h48m, and waited for 0h43m of that
      precool: 0h43m from 2h17m, for its turn after birch

    """

  expect_output(described, "--trip north@3h", expected)
}

test "a wait for its turn becomes one for a vent in the minute when that opens" with scenarios {
  described = `
    { "tank": { "limit_bar": 10, "start_bar": 0, "recovery_bar_per_minute": 0.5 },
      "compressors": [{ "name": "north", "restart_minutes": 5 }],
      "cryostats": [
        { "name": "alder", "compressor": "north",
          "stages": [
            { "name": "precool", "kelvin": 95, "kelvin_per_minute": 100,
              "vent": { "rise_bar": 8, "minutes": 4 } } ] },
        { "name": "birch", "compressor": "north",
          "stages": [
            { "name": "precool", "kelvin": 95, "kelvin_per_minute": 100,
              "vent": { "rise_bar": 8, "minutes": 4 } } ] },
        { "name": "cedar", "compressor": "north",
          "stages": [
            { "name": "precool", "kelvin": 95, "kelvin_per_minute": 100,
              "vent": { "rise_bar": 1, "minutes": 2 } } ] },
        { "name": "elm", "compressor": "north",
          "stages": [
            { "name": "precool", "kelvin": 95, "kelvin_per_minute": 100,
              "vent": { "rise_bar": 1, "minutes": 1 } } ] } ] }
    `

  expected = """
      0h00m  alder  cooldown begins
      0h00m  alder  precool: set-point 95 K
      0h00m  birch  cooldown begins
      0h00m  birch  precool: set-point 95 K
      0h00m  cedar  cooldown begins
      0h00m  cedar  precool: set-point 95 K
      0h00m  elm    cooldown begins
      0h00m  elm    precool: set-point 95 K
      0h02m  alder  precool: sensor confirms 95 K
      0h02m  birch  precool: sensor confirms 95 K
      0h02m  cedar  precool: sensor confirms 95 K
      0h02m  elm    precool: sensor confirms 95 K
      0h02m  alder  precool: vent opens for 8 bar, tank at 0 bar
      0h02m  birch  precool: waiting for alder to finish its vent
      0h02m  cedar  precool: waiting for its turn after birch
      0h02m  elm    precool: waiting for its turn after cedar
      0h06m  alder  precool: vent closes, tank at 6 bar
      0h06m  alder  cold
      0h06m  birch  precool: waiting for the tank to fall to 2 bar
      0h14m  birch  precool: vent opens for 8 bar, tank at 2 bar
      0h14m  cedar  precool: waiting for birch to finish its vent
      0h18m  birch  precool: vent closes, tank at 8 bar
      0h18m  birch  cold
      0h18m  cedar  precool: vent opens for 1 bar, tank at 8 bar
      0h18m  elm    precool: waiting for cedar to finish its vent
      0h20m  cedar  precool: vent closes, tank at 8 bar
      0h20m  cedar  cold
      0h20m  elm    precool: vent opens for 1 bar, tank at 8 bar
      0h21m  elm    precool: vent closes, tank at 8.5 bar
      0h21m  elm    cold

    alder took 0h06m, from 0h00m to 0h06m, and never waited
    birch took 0h18m, from 0h00m to 0h18m, and waited for 0h12m of that
      precool: 0h04m from 0h02m, for alder to finish its vent
      precool: 0h08m from 0h06m, for the tank to fall to 2 bar
    cedar took 0h20m, from 0h00m to 0h20m, and waited for 0h16m of that
      precool: 0h12m from 0h02m, for its turn after birch
      precool: 0h04m from 0h14m, for birch to finish its vent
    elm took 0h21m, from 0h00m to 0h21m, and waited for 0h18m of that
      precool: 0h16m from 0h02m, for its turn after cedar
      precool: 0h02m from 0h18m, for cedar to finish its vent

    """

  expect_output(described, "", expected)
}

// `latest` has each subject's latest line at the end of a minute, which says what it spent that
// minute doing.
fn expect_true_reasons(latest: Map<Text, Text>) {
  for _, line in latest {
    for other, others_line in latest {
      if line.ends_with("waiting for {other} to finish its vent") {
        expect others_line.contains("vent opens")
      }

      if line.ends_with("waiting for its turn after {other}") {
        expect is_waiting_for_tank(others_line)
      }
    }
  }
}

fn is_waiting_for_tank(line: Str) -> Bool {
  line.contains("waiting for") and not line.contains("warm-up")
}

test "in every minute, a vent that's waited for is open, and a turn is after one that's waiting" (
  drawn: Drawn,
) with Plant = Simulator.new(drawn.lab(), drawn.planned_trips()) {
  lab = drawn.lab()
  var entries = List<Entry>()
  simulate(() => control.run(lab, lab.select(drawn.started()), entry => entries.push(entry)))

  var latest = Map<Text, Text>()
  for minute in entries.chunks_by(entry => entry.minute) {
    for entry in minute { latest[entry.subject] = entry.line(1) }
    expect_true_reasons(latest)

    // The lines about the tank come last, one for each cryostat, in the declared order.
    about_tank = minute
      .filter(entry => entry.event is :vent_opened(_, _, _) or is_waiting_for_tank(entry.line(1)))
      .map(entry => entry.subject)
    expect about_tank == lab.names().filter(name => about_tank.has(name))
    expect about_tank == minute.last_items(about_tank.size).map(entry => entry.subject)
  }
}
