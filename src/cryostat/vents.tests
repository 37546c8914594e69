// How vents take turns, and what a trip does to a stage's vent.
import ../plant { Simulator }
import ../runs { is_tank_safe, log_of }
import ../samples { cryostat, lab_of, mid_vent, north_trips, stage }

// a and b ask at the same minute. c asks later, and would fit while b waits for room.
const three_vents = lab_of([
  cryostat("c", [stage("base", 95, vent: Vent { rise_bar: 1, minutes: 1 })]),
  cryostat("a", [stage("base", 195, vent: Vent { rise_bar: 8, minutes: 2 })]),
  cryostat("b", [stage("base", 195, vent: Vent { rise_bar: 7, minutes: 1 })]),
])

test "vents take turns, and wait for room in the tank" with Plant = Simulator.new(three_vents) {
  log = always(() => is_tank_safe(three_vents), () => simulate(() => log_of(three_vents)))
  expect log.lines().filter(line => line.contains("vent") or line.contains("wait")).join("\n")
    == """
      0h01m  a  base: vent opens for 8 bar, tank at 0 bar
      0h01m  b  base: waiting for a to finish its vent
      0h02m  c  base: waiting for its turn after b
      0h03m  a  base: vent closes, tank at 6 bar
      0h03m  b  base: waiting for the tank to fall to 3 bar
      0h06m  c  base: waiting for b to finish its vent
      0h06m  b  base: vent opens for 7 bar, tank at 3 bar
      0h07m  b  base: vent closes, tank at 9 bar
      0h07m  c  base: vent opens for 1 bar, tank at 9 bar
      0h08m  c  base: vent closes, tank at 9 bar
      """
}

test "a trip closes an open vent, and frees the line for others"
    with Plant = Simulator.new(mid_vent, north_trips([2])) {
  lines = simulate(() => log_of(mid_vent)).lines().filter(line => line.starts_with("0h02m"))
  expect lines.join("\n") == """
    0h02m  north  tripped
    0h02m  north  warm-up command sent to c
    0h02m  north  warm-up command sent to a
    0h02m  north  warm-up command sent to b
    0h02m  c  base: vent closes, tank at 1 bar
    0h02m  c  warm-up: waiting for room temperature after north tripped
    0h02m  a  warm-up: waiting for room temperature after north tripped
    0h02m  b  cooldown begins
    0h02m  b  warm-up: waiting for room temperature after north tripped
    0h02m  d  base: vent opens for 1 bar, tank at 1 bar
    """
}

const misleading_name = lab_of([
  cryostat("a", [stage("base", 195, vent: Vent { rise_bar: 1, minutes: 3 })], "south"),
  cryostat("b", [stage("base", 195, vent: Vent { rise_bar: 1, minutes: 1 })], "south"),
  cryostat("c", [stage("boil-off", 195, vent: Vent { rise_bar: 1, minutes: 9 })]),
])

test "a stage that's called boil-off waits its turn, and a trip closes its vent"
    with Plant = Simulator.new(misleading_name, north_trips([6])) {
  log = log_of(misleading_name)
  expect log.contains("0h01m  c  boil-off: waiting for its turn after b\n")
  expect log.contains("0h06m  c  boil-off: vent closes")
}
