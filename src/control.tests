// How the tasks run together. rules.tests checks them on generated labs.
import ./plant { Simulator }
import ./runs { log_of }
import ./samples { cryostat, lab_of, stage }

const two_cryostats = lab_of([
  cryostat("b", [stage("precool", 100, hold: 2), stage("base", 4)]),
  cryostat("a", [stage("base", 95), stage("again", 95)]),
])

test "cooldowns run side by side, and are logged in the declared order"
    with Plant = Simulator.new(two_cryostats) {
  expect simulate(() => log_of(two_cryostats)) == """
    0h00m  b  cooldown begins
    0h00m  b  precool: set-point 100 K
    0h00m  a  cooldown begins
    0h00m  a  base: set-point 95 K
    0h02m  b  precool: sensor confirms 100 K
    0h02m  b  precool: holding for 0h02m
    0h02m  a  base: sensor confirms 95 K
    0h02m  a  again: set-point 95 K
    0h02m  a  again: sensor confirms 95 K
    0h02m  a  cold
    0h04m  b  base: set-point 4 K
    0h05m  b  base: sensor confirms 4 K
    0h05m  b  cold
    """
}
