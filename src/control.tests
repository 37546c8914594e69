import ./drawn { Drawn }
import ./lab { BoilOff, Vent }
import ./plant { Simulator, Trip }
import ./runs { is_tank_safe, log_of }
import ./samples { cryostat, lab_of, stage }
import ./units { Kelvin }

const two_cryostats = lab_of([
  cryostat("b", [stage("precool", 100, hold: 2), stage("base", 4)]),
  cryostat("a", [stage("base", 95), stage("again", 95)]),
])

test "cooldowns run side by side, and are logged in the declared order"
    with Plant = Simulator.new(two_cryostats) {
  expect simulate(() => log_of(two_cryostats)) == """
    0h00m  b  cooldown begins
    0h00m  b  precool: set-point 100 K
    0h00m  a  cooldown begins
    0h00m  a  base: set-point 95 K
    0h02m  b  precool: sensor confirms 100 K
    0h02m  b  precool: holding for 0h02m
    0h02m  a  base: sensor confirms 95 K
    0h02m  a  again: set-point 95 K
    0h02m  a  again: sensor confirms 95 K
    0h02m  a  cold
    0h04m  b  base: set-point 4 K
    0h05m  b  base: sensor confirms 4 K
    0h05m  b  cold
    """
}

const one_cryostat = lab_of([cryostat("a", [stage("precool", 195), stage("base", 95)])])

test "a sensor that lags holds back the next set-point" with Plant = Simulator.new(one_cryostat) {
  for _ in 0..30 { Plant.temperature.answer_next(195.001) }
  expect log_of(one_cryostat).contains("0h30m  a  base: set-point 95 K")
  expect before Plant.cool_to(_, kelvin, _) { kelvin == 195 or Plant.temperature returned 195 }
}

const late_vent = lab_of([
  cryostat("a", [stage("precool", 195), stage("base", 95, 1, Vent { rise_bar: 2.5, minutes: 2 })]),
])

test "each step is logged with its own stage, and with what the sensors read"
    with Plant = Simulator.new(late_vent) {
  Plant.temperature.answer_next(194.5)
  expect log_of(late_vent) == """
    0h00m  a  cooldown begins
    0h00m  a  precool: set-point 195 K
    0h00m  a  precool: sensor confirms 194.5 K
    0h00m  a  base: set-point 95 K
    0h02m  a  base: sensor confirms 95 K
    0h02m  a  base: holding for 0h01m
    0h03m  a  base: vent opens for 2.5 bar, tank at 0 bar
    0h05m  a  base: vent closes, tank at 0.5 bar
    0h05m  a  cold
    """
}

// a and b ask at the same minute. c asks later, and would fit while b waits for room.
const three_vents = lab_of([
  cryostat("c", [stage("base", 95, vent: Vent { rise_bar: 1, minutes: 1 })]),
  cryostat("a", [stage("base", 195, vent: Vent { rise_bar: 8, minutes: 2 })]),
  cryostat("b", [stage("base", 195, vent: Vent { rise_bar: 7, minutes: 1 })]),
])

test "vents take turns, and wait for room in the tank" with Plant = Simulator.new(three_vents) {
  log = always(() => is_tank_safe(three_vents), () => simulate(() => log_of(three_vents)))
  expect log.lines().filter(line => line.contains("vent") or line.contains("wait")).join("\n")
    == """
      0h01m  a  base: vent opens for 8 bar, tank at 0 bar
      0h01m  b  base: waiting for a to finish its vent
      0h02m  c  base: waiting for its turn after b
      0h03m  a  base: vent closes, tank at 6 bar
      0h03m  b  base: waiting for the tank to fall to 3 bar
      0h06m  c  base: waiting for b to finish its vent
      0h06m  b  base: vent opens for 7 bar, tank at 3 bar
      0h07m  b  base: vent closes, tank at 9 bar
      0h07m  c  base: vent opens for 1 bar, tank at 9 bar
      0h08m  c  base: vent closes, tank at 9 bar
      """
}

fn north_trips(minutes: [Int]) -> List<Trip> {
  minutes.map(minute => Trip { compressor: "north", minute })
}

// At minute 2, c is venting, a is waiting to, b is cold, and d is behind a on another compressor.
const mid_vent = lab_of([
  cryostat("c", [stage("base", 195, vent: Vent { rise_bar: 6, minutes: 3 })]),
  cryostat("a", [stage("base", 195, vent: Vent { rise_bar: 1, minutes: 1 })]),
  cryostat("d", [stage("base", 195, vent: Vent { rise_bar: 1, minutes: 1 })], "south"),
  cryostat("b", [stage("base", 195)]),
])

test "a trip warms its dependents in their declared order before the restart"
    with Plant = Simulator.new(mid_vent, north_trips([each(0..12)])) {
  _ = always(() => is_tank_safe(mid_vent), () => simulate(() => log_of(mid_vent)))

  expect Plant.restart.calls.map(call => call.args.compressor) == ["north"]
  expect before Plant.restart(_) {
    Plant.warm_up.calls.map(call => call.args.cryostat) == ["c", "a", "b"]
  }

  expect mid_vent.cryostats.all(cooled => Plant.temperature(cooled.name) == 195)
}

test "a trip closes an open vent, and frees the line for others"
    with Plant = Simulator.new(mid_vent, north_trips([2])) {
  lines = simulate(() => log_of(mid_vent)).lines().filter(line => line.starts_with("0h02m"))
  expect lines.join("\n") == """
    0h02m  north  tripped
    0h02m  north  warm-up command sent to c
    0h02m  north  warm-up command sent to a
    0h02m  north  warm-up command sent to b
    0h02m  c  base: vent closes, tank at 1 bar
    0h02m  c  warm-up: waiting for room temperature after north tripped
    0h02m  a  warm-up: waiting for room temperature after north tripped
    0h02m  b  cooldown begins
    0h02m  b  warm-up: waiting for room temperature after north tripped
    0h02m  d  base: vent opens for 1 bar, tank at 1 bar
    """
}

test "a cooldown starts over once it's warm and its compressor is running"
    with Plant = Simulator.new(one_cryostat, north_trips([2])) {
  expect log_of(one_cryostat).lines()[4..].join("\n") == """
    0h02m  north  tripped
    0h02m  north  warm-up command sent to a
    0h02m  a  warm-up: waiting for room temperature after north tripped
    0h04m  a  warm-up: waiting for north to restart
    0h06m  north  restarted
    0h06m  a  warm-up: done, starting from the first stage
    0h06m  a  precool: set-point 195 K
    0h07m  a  precool: sensor confirms 195 K
    0h07m  a  base: set-point 95 K
    0h08m  a  base: sensor confirms 95 K
    0h08m  a  cold
    """
}

// At minute 2 both are at 195 K. A minute later, a is a thousandth of a kelvin short of 295 K.
const two_rates = lab_of([
  Cryostat { ..cryostat("a", [stage("base", 195)], "south"), warm_kelvin_per_minute: 99.999 },
  Cryostat { ..cryostat("b", [stage("base", 195)], "south"), warm_kelvin_per_minute: 25 },
])

test "each cryostat warms at its own rate, and all the way to room temperature"
    with Plant = Simulator.new(two_rates, [Trip { compressor: "south", minute: 2 }]) {
  expect log_of(two_rates).lines().filter(line => line.contains("done")).join("\n") == """
    0h04m  a  warm-up: done, starting from the first stage
    0h06m  b  warm-up: done, starting from the first stage
    """
}

test "a compressor that restarts at once still warms its dependents first"
    with Plant = Simulator.new(mid_vent, [Trip { compressor: "south", minute: 1 }]) {
  log = log_of(mid_vent)
  expect log.contains("0h01m  south  warm-up command sent to d\n0h01m  south  restarted\n")
  expect log.contains("0h02m  d  warm-up: done")
  expect before Plant.restart(_) { Plant.warm_up(cryostat: "d") called }
}

test "a dependent that wasn't started is warmed too, and never cooled"
    with Plant = Simulator.new(mid_vent, north_trips([1])) {
  _ = log_of(mid_vent, ["a"])
  expect Plant.warm_up.calls.map(call => call.args.cryostat) == ["c", "a", "b"]
  expect before Plant.cool_to(name, _, _) { name == "a" }
}

// Warming by 10 K a minute, a passes its boil-off's kelvin five minutes after a trip.
const precooled = lab_of([
  Cryostat {
    ..cryostat("a", [stage("base", 4)]),
    start_kelvin: 10,
    warm_kelvin_per_minute: 10,
    resume_kelvin: 200,
    boil_off: BoilOff { kelvin: 50, rise_bar: 2, minutes: 2 },
  },
  cryostat("b", [stage("base", 195)], "south"),
])

test "a dependent that wasn't started boils off once, even if all else is over by then"
    with Plant = Simulator.new(precooled, north_trips(each([3], [3, 9], [3, 30]))) {
  expect log_of(precooled, ["b"]).lines().filter(line => line.contains("  a  ")).join("\n") == """
    0h08m  a  boil-off: vent opens for 2 bar, tank at 0 bar
    0h10m  a  boil-off: vent closes, tank at 0 bar
    """
}

const resumable =
  lab_of([Cryostat { ..cryostat("a", [stage("base", 95)], "south"), resume_kelvin: 100 }])

const two_south_trips = [5, 9].map(minute => Trip { compressor: "south", minute })

test "a cryostat that keeps every stage stops warming, and notices the next trip"
    with Plant = Simulator.new(resumable, two_south_trips) {
  expect log_of(resumable).lines().filter(line => line.contains("  a  "))[4..].join("\n") == """
    0h05m  a  cooldown begins
    0h05m  a  warm-up: done, resuming at 95 K
    0h05m  a  cold
    0h09m  a  cooldown begins
    0h09m  a  warm-up: done, resuming at 95 K
    0h09m  a  cold
    """
  expect not Plant.is_warming("a")
}

// When north restarts, a has warmed from 2 K to 6 K, which is still colder than its only stage.
const below_base = lab_of([
  Cryostat {
    ..cryostat("a", [stage("base", 95)]),
    start_kelvin: 2,
    warm_kelvin_per_minute: 1,
    resume_kelvin: 100,
  },
])

test "a cryostat that keeps every stage isn't warmed to its last set-point"
    with Plant = Simulator.new(below_base, north_trips([1, 20])) {
  expect log_of(below_base).lines().filter(line => line.contains("done")).join("\n") == """
    0h05m  a  warm-up: done, resuming at 6 K
    0h24m  a  warm-up: done, resuming at 10 K
    """
}

test "a trip in the first minute warms a cryostat from its start_kelvin, with no stage finished"
    with Plant = Simulator.new(below_base, north_trips([0])) {
  expect log_of(below_base).lines().filter(line => line.contains("  a  ")).join("\n") == """
    0h00m  a  cooldown begins
    0h00m  a  warm-up: waiting for north to restart
    0h04m  a  warm-up: done, resuming at 6 K
    0h04m  a  base: set-point 95 K
    0h04m  a  base: sensor confirms 6 K
    0h04m  a  cold
    """
}

// At minute 3, a has warmed past both its boil-off's kelvin and its resume_kelvin.
const sudden = lab_of([
  Cryostat {
    ..cryostat("a", [stage("base", 95)]),
    resume_kelvin: 100,
    boil_off: BoilOff { kelvin: 100, rise_bar: 2, minutes: 2 },
  },
])

test "a boil-off ends the warm-up wait, with no new reason in its own minute"
    with Plant = Simulator.new(sudden, north_trips([2])) {
  expect log_of(sudden).lines()[4..11].join("\n") == """
    0h02m  a  warm-up: waiting for north to restart
    0h03m  a  boil-off: vent opens for 2 bar, tank at 0 bar
    0h05m  a  boil-off: vent closes, tank at 0 bar
    0h05m  a  warm-up: waiting for north to restart
    0h06m  north  restarted
    0h06m  a  warm-up: done, starting from the first stage
    0h06m  a  base: set-point 95 K
    """
}

const misleading_name = lab_of([
  cryostat("a", [stage("base", 195, vent: Vent { rise_bar: 1, minutes: 3 })], "south"),
  cryostat("b", [stage("base", 195, vent: Vent { rise_bar: 1, minutes: 1 })], "south"),
  cryostat("c", [stage("boil-off", 195, vent: Vent { rise_bar: 1, minutes: 9 })]),
])

test "a stage that's called boil-off waits its turn, and a trip closes its vent"
    with Plant = Simulator.new(misleading_name, north_trips([6])) {
  log = log_of(misleading_name)
  expect log.contains("0h01m  c  boil-off: waiting for its turn after b\n")
  expect log.contains("0h06m  c  boil-off: vent closes")
}

// The cryostats that have had a warm-up command since the compressor last restarted, in order.
fn warmed_since_restart(lab: Lab, compressor: Str) -> List<Text> {
  restart = Plant.restart.calls.last_where(call => call.args.compressor == compressor)
  since = restart?.start_index else -1
  Plant.warm_up.calls
    .filter(call => call.start_index > since)
    .map(call => call.args.cryostat)
    .filter(name => dependents(lab, compressor).has(name))
}

fn dependents(lab: Lab, compressor: Str) -> List<Text> {
  lab.cryostats.filter(fed => fed.compressor == compressor).map(fed => Text(fed.name))
}

// Whether the cryostat's sensor has confirmed its latest set-point, if it has one. After a warm-up
// command, that's room temperature, unless it's cold enough to resume.
fn is_confirmed(lab: Lab, name: Str) -> Bool {
  set_point = Plant.cool_to.calls.last_where(call => call.args.cryostat == name) else return true
  warm_up = Plant.warm_up.calls.last_where(call => call.args.cryostat == name)
  sensed = Plant.temperature.calls.last_where(call => call.args.cryostat == name) else return false
  reading = sensed.result else return false
  if warm_up is some(command) and command.start_index > set_point.start_index {
    resume_kelvin = lab.select([name])[0].resume_kelvin
    return sensed.start_index > command.start_index
      and (reading == 295 or (resume_kelvin is some(warmest) and reading <= warmest))
  }

  sensed.start_index > set_point.start_index and reading <= set_point.args.kelvin
}

// Whether the cryostat has had a warm-up command, and its compressor hasn't restarted since.
fn is_awaiting_restart(lab: Lab, name: Str) -> Bool {
  lab.compressors.any(compressor => warmed_since_restart(lab, compressor.name).has(name))
}

// Whether that's the cryostat's boil-off, and it has opened no other vent since its last set-point,
// if it's had one, and the warm-up command that followed.
fn is_first_boil_off(lab: Lab, name: Str, vent: Vent) -> Bool {
  set_point = Plant.cool_to.calls.last_where(call => call.args.cryostat == name)
  warm_up = Plant.warm_up.calls.first_where(
    call => call.args.cryostat == name and call.start_index > (set_point?.start_index else -1)
  ) else return false
  lab.select([name])[0].boil_off?.vent() == vent
    and not Plant.open_vent.calls.any(
      call => call.args.cryostat == name and call.start_index > warm_up.start_index
    )
}

// Its last stage's set-point, unless it was already colder when its last cooldown set out.
fn final_kelvin(cooled: Cryostat) -> Kelvin {
  warm_up = Plant.warm_up.calls.last_where(call => call.args.cryostat == cooled.name)
  set_out = Plant.cool_to.calls.first_where(
    call => call.args.cryostat == cooled.name and call.start_index > (warm_up?.start_index else -1)
  ) else panic("it was cooled")
  sensed = Plant.temperature.calls.last_where(
    call => call.args.cryostat == cooled.name and call.start_index < set_out.start_index
  )
  min(cooled.stages[cooled.stages.size - 1].kelvin, sensed?.result else cooled.start_kelvin)
}

test "the rules hold in any lab, with any trips and any order of tasks" (drawn: Drawn)
    with Plant = Simulator.new(drawn.lab(), drawn.planned_trips()) {
  lab = drawn.lab()
  started = lab.select(drawn.started())
  always(() => is_tank_safe(lab), () => simulate(() => run(lab, started, _ => {})))

  expect Plant.restart.calls.size == drawn.trips.size
  expect before Plant.restart(name) { warmed_since_restart(lab, name) == dependents(lab, name) }
  expect before Plant.cool_to(name, _, _) {
    is_confirmed(lab, name) and not is_awaiting_restart(lab, name)
  }

  expect before Plant.open_vent(name, vent) {
    not is_awaiting_restart(lab, name) or is_first_boil_off(lab, name, vent)
  }

  expect started.all(cooled => Plant.temperature(cooled.name) == final_kelvin(cooled))
  expect Plant.gauge().open_vents.is_empty()

  for left_out in lab.cryostats.filter(one => not started.has(one)) {
    is_tripped = drawn.planned_trips().any(trip => trip.compressor == left_out.compressor)
    owed: List<Vent> = match left_out.boil_off {
      some(boil_off) if is_tripped and left_out.start_kelvin <= boil_off.kelvin => [boil_off.vent()]
      else => []
    }

    opened = Plant.open_vent.calls.filter(call => call.args.cryostat == left_out.name)
    expect opened.map(call => call.args.vent) == owed
    expect not Plant.cool_to.calls.any(call => call.args.cryostat == left_out.name)
    expect is_tripped or Plant.temperature(left_out.name) == left_out.start_kelvin
  }
}
