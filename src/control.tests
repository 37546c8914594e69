import ./lab { Vent }
import ./plant { Simulator }
import ./samples { cryostat, lab_of, stage }

// Starts every cryostat, and returns the log.
fn log_of(lab: Lab) -> Text {
  var lines = List<Text>()
  run(lab, lab.cryostats, entry => lines.push(entry.line(1).trim_start()))
  lines.join("\n")
}

const two_cryostats = lab_of([
  cryostat("b", [stage("precool", 100, hold: 2), stage("base", 4)]),
  cryostat("a", [stage("base", 95), stage("again", 95)]),
])

test "cooldowns run side by side, and are logged in the declared order"
    with Plant = Simulator.new(two_cryostats) {
  expect simulate(() => log_of(two_cryostats)) == """
    0h00m  b  cooldown begins
    0h00m  b  precool: set-point 100 K
    0h00m  a  cooldown begins
    0h00m  a  base: set-point 95 K
    0h02m  b  precool: sensor confirms 100 K
    0h02m  b  precool: holding for 0h02m
    0h02m  a  base: sensor confirms 95 K
    0h02m  a  again: set-point 95 K
    0h02m  a  again: sensor confirms 95 K
    0h02m  a  cold
    0h04m  b  base: set-point 4 K
    0h05m  b  base: sensor confirms 4 K
    0h05m  b  cold
    """
}

const one_cryostat = lab_of([cryostat("a", [stage("precool", 195), stage("base", 95)])])

test "a sensor that lags holds back the next set-point" with Plant = Simulator.new(one_cryostat) {
  for _ in 0..30 { Plant.temperature.answer_next(195.001) }
  expect log_of(one_cryostat).contains("0h30m  a  base: set-point 95 K")
  expect before Plant.cool_to(_, kelvin, _) { kelvin == 195 or Plant.temperature returned 195 }
}

fn is_tank_safe(lab: Lab) -> Bool {
  gauge = Plant.gauge()
  gauge.open_vents.size <= 1 and gauge.pressure <= lab.tank.limit_bar
}

// a and b ask at the same minute. c asks later, and would fit while b waits for room.
const three_vents = lab_of([
  cryostat("c", [stage("base", 95, vent: Vent { rise_bar: 1, minutes: 1 })]),
  cryostat("a", [stage("base", 195, vent: Vent { rise_bar: 8, minutes: 2 })]),
  cryostat("b", [stage("base", 195, vent: Vent { rise_bar: 7, minutes: 1 })]),
])

test "vents take turns, and wait for room in the tank" with Plant = Simulator.new(three_vents) {
  log = always(() => is_tank_safe(three_vents), () => simulate(() => log_of(three_vents)))
  expect log.lines().filter(line => line.contains("vent") or line.contains("wait")).join("\n")
    == """
      0h01m  a  base: vent opens for 8 bar, tank at 0 bar
      0h01m  b  base: waiting for a to finish its vent
      0h02m  c  base: waiting for a to finish its vent
      0h03m  a  base: vent closes, tank at 6 bar
      0h03m  c  base: waiting for b to finish its vent
      0h03m  b  base: waiting for the tank to fall to 3 bar
      0h06m  b  base: vent opens for 7 bar, tank at 3 bar
      0h07m  b  base: vent closes, tank at 9 bar
      0h07m  c  base: vent opens for 1 bar, tank at 9 bar
      0h08m  c  base: vent closes, tank at 9 bar
      """
}
