// The rules that must always hold, checked against the Plant's calls on generated labs.
import ./control
import ./drawn { Drawn }
import ./lab { Cryostat, Lab, Vent }
import ./plant { Plant, Simulator }
import ./runs { is_tank_safe }
import ./units { Kelvin }

test "the rules hold in any lab, with any trips and any order of tasks" (drawn: Drawn)
    with Plant = Simulator.new(drawn.lab(), drawn.planned_trips()) {
  lab = drawn.lab()
  started = lab.select(drawn.started())
  always(() => is_tank_safe(lab), () => simulate(() => control.run(lab, started, _ => {})))

  expect Plant.restart.calls.size == drawn.trips.size
  expect before Plant.restart(name) { warmed_since_restart(lab, name) == dependents(lab, name) }
  expect before Plant.cool_to(name, _, _) {
    is_confirmed(lab, name) and not is_awaiting_restart(lab, name)
  }

  expect before Plant.open_vent(name, vent) {
    not is_awaiting_restart(lab, name) or is_first_boil_off(lab, name, vent)
  }

  expect started.all(cooled => Plant.temperature(cooled.name) == final_kelvin(cooled))
  expect Plant.gauge().open_vents.is_empty()

  for left_out in lab.cryostats.filter(one => not started.has(one)) {
    is_tripped = drawn.planned_trips().any(trip => trip.compressor == left_out.compressor)
    owed: List<Vent> = match left_out.boil_off {
      some(boil_off) if is_tripped and left_out.start_kelvin <= boil_off.kelvin => [boil_off.vent()]
      else => []
    }

    opened = Plant.open_vent.calls.filter(call => call.args.cryostat == left_out.name)
    expect opened.map(call => call.args.vent) == owed
    expect not Plant.cool_to.calls.any(call => call.args.cryostat == left_out.name)
    expect is_tripped or Plant.temperature(left_out.name) == left_out.start_kelvin
  }
}

// The cryostats that have had a warm-up command since the compressor last restarted, in order.
fn warmed_since_restart(lab: Lab, compressor: Str) -> List<Text> {
  restart = Plant.restart.calls.last_where(call => call.args.compressor == compressor)
  since = restart?.start_index else -1
  Plant.warm_up.calls
    .filter(call => call.start_index > since)
    .map(call => call.args.cryostat)
    .filter(name => dependents(lab, compressor).has(name))
}

fn dependents(lab: Lab, compressor: Str) -> List<Text> {
  lab.cryostats.filter(fed => fed.compressor == compressor).map(fed => Text(fed.name))
}

// Whether the cryostat's sensor has confirmed its latest set-point, if it has one. After a warm-up
// command, that's room temperature, unless it's cold enough to resume.
fn is_confirmed(lab: Lab, name: Str) -> Bool {
  set_point = Plant.cool_to.calls.last_where(call => call.args.cryostat == name) else return true
  warm_up = Plant.warm_up.calls.last_where(call => call.args.cryostat == name)
  sensed = Plant.temperature.calls.last_where(call => call.args.cryostat == name) else return false
  reading = sensed.result else return false
  if warm_up is some(command) and command.start_index > set_point.start_index {
    resume_kelvin = lab.select([name])[0].resume_kelvin
    return sensed.start_index > command.start_index
      and (reading == 295 or (resume_kelvin is some(warmest) and reading <= warmest))
  }

  sensed.start_index > set_point.start_index and reading <= set_point.args.kelvin
}

// Whether the cryostat has had a warm-up command, and its compressor hasn't restarted since.
fn is_awaiting_restart(lab: Lab, name: Str) -> Bool {
  lab.compressors.any(compressor => warmed_since_restart(lab, compressor.name).has(name))
}

// Whether that's the cryostat's boil-off, and it has opened no other vent since its last set-point,
// if it's had one, and the warm-up command that followed.
fn is_first_boil_off(lab: Lab, name: Str, vent: Vent) -> Bool {
  set_point = Plant.cool_to.calls.last_where(call => call.args.cryostat == name)
  warm_up = Plant.warm_up.calls.first_where(
    call => call.args.cryostat == name and call.start_index > (set_point?.start_index else -1)
  ) else return false
  lab.select([name])[0].boil_off?.vent() == vent
    and not Plant.open_vent.calls.any(
      call => call.args.cryostat == name and call.start_index > warm_up.start_index
    )
}

// Its last stage's set-point, unless it was already colder when its last cooldown set out.
fn final_kelvin(cooled: Cryostat) -> Kelvin {
  warm_up = Plant.warm_up.calls.last_where(call => call.args.cryostat == cooled.name)
  set_out = Plant.cool_to.calls.first_where(
    call => call.args.cryostat == cooled.name and call.start_index > (warm_up?.start_index else -1)
  ) else panic("it was cooled")
  sensed = Plant.temperature.calls.last_where(
    call => call.args.cryostat == cooled.name and call.start_index < set_out.start_index
  )
  min(cooled.stages[cooled.stages.size - 1].kelvin, sensed?.result else cooled.start_kelvin)
}
