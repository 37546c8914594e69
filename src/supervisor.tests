// What a compressor does when it trips.
import ./plant { Simulator, Trip }
import ./runs { is_tank_safe, log_of }
import ./samples { mid_vent, north_trips }

test "a trip warms its dependents in their declared order before the restart"
    with Plant = Simulator.new(mid_vent, north_trips([each(0..12)])) {
  _ = always(() => is_tank_safe(mid_vent), () => simulate(() => log_of(mid_vent)))

  expect Plant.restart.calls.map(call => call.args.compressor) == ["north"]
  expect before Plant.restart(_) {
    Plant.warm_up.calls.map(call => call.args.cryostat) == ["c", "a", "b"]
  }

  expect mid_vent.cryostats.all(cooled => Plant.temperature(cooled.name) == 195)
}

test "a compressor that restarts at once still warms its dependents first"
    with Plant = Simulator.new(mid_vent, [Trip { compressor: "south", minute: 1 }]) {
  log = log_of(mid_vent)
  expect log.contains("0h01m  south  warm-up command sent to d\n0h01m  south  restarted\n")
  expect log.contains("0h02m  d  warm-up: done")
  expect before Plant.restart(_) { Plant.warm_up(cryostat: "d") called }
}
