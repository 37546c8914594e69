// What a started cryostat does from its warm-up command until it may cool again.
import ../lab { Cryostat }
import ../logbook { Obstacle, note }
import ../plant { Plant }
import ../turns
import ../units { Kelvin, room_temperature }
import ./boil_off { has_vented_each_boil_off, owes_boil_off, watch_for_a_minute }
import ./terms {
  is_cleared, is_cold_enough_to_resume, is_in_line_to_boil_off, is_in_stages, is_ready_to_cool,
  may_cool_again, may_wait_for,
}

// Waits until it can resume or start over. Returns how many of its `finished` stages it keeps.
pub fn finish_warm_up(cryostat: Cryostat, finished: Size) -> Size {
  require finished <= cryostat.stages.size

  // It keeps no stage that it hadn't finished, or that its last reading is warmer than.
  claim result <= finished
  claim last Plant.temperature(sensed) returned reading
    and sensed == cryostat.name
    and every stage in cryostat.stages[..result] { reading <= stage.kelvin }

  // If it's cold enough to resume, it keeps all that it can. Otherwise it keeps none.
  claim last Plant.temperature(_) returned reading
    and if is_cold_enough_to_resume(cryostat, reading) {
      result == finished or reading > cryostat.stages[result].kelvin
    } else {
      result == 0
    }

  // It vents each boil-off that its own sensor shows it owes, and no other. That's done by the end,
  // and so before the next set-point.
  claim has_vented_each_boil_off(cryostat)
  claim before boil_off.run_boil_off(vented, owed) {
    vented == cryostat and owes_boil_off(cryostat, owed)
  }

  claim before Plant.temperature(sensed) { sensed == cryostat.name }

  // It gives no set-point, and takes no notice of a further trip's command.
  claim never uses Plant.cool_to
  claim Plant.is_warming never called

  // These carry the rules of `sequence.run` through a warm-up.
  claim before Plant.open_vent(_, _) { is_in_line_to_boil_off() }
  claim before turns.wait_for(phase) { may_wait_for(phase) }
  claim is_in_stages()
  claim is_cleared(cryostat) and may_cool_again(cryostat)

  var reading = Plant.temperature(cryostat.name), logged: Obstacle? = none
  while obstacle_to_cooling(cryostat, reading) is some(obstacle) {
    invariant last Plant.temperature(cryostat.name) returned reading
    invariant after turns.wait_for(_) returned _ {
      Plant.temperature(cryostat.name) returned reading
    }

    if logged != obstacle {
      note(cryostat.name, :waiting("warm-up", obstacle))
      logged = obstacle
    }

    has_boiled_off = watch_for_a_minute(cryostat, edit reading)
    if has_boiled_off {
      // It has gone on warming, and any further wait is a new one.
      reading = Plant.temperature(cryostat.name)
      logged = none
    }
  }

  if not can_resume(cryostat, reading) {
    note(cryostat.name, :starting_over)
    return 0
  }

  note(cryostat.name, :resuming(reading))

  // No stage is warmer than the one before, so those that the sensor still confirms come first.
  cryostat.stages[..finished].find_where(stage => reading > stage.kelvin) else finished
}

// Only a set-point ends a warm-up, so a cryostat with no stage left to run gets its last one again.
pub fn stop_warming(cryostat: Cryostat) {
  claim before Plant.cool_to(name, kelvin, _) {
    name == cryostat.name and kelvin == cryostat.stages.last()?.kelvin
  }

  stage = cryostat.stages[cryostat.stages.size - 1]
  Plant.cool_to(cryostat.name, stage.kelvin, stage.kelvin_per_minute)
}

fn obstacle_to_cooling(cryostat: Cryostat, reading: Kelvin) -> Obstacle? {
  claim (result is none)
    == (Plant.is_running(cryostat.compressor) returned true and is_ready_to_cool(cryostat, reading))

  if reading < room_temperature and not can_resume(cryostat, reading) {
    return :still_cold(cryostat.compressor)
  }

  if Plant.is_running(cryostat.compressor) { none } else { :stopped(cryostat.compressor) }
}

fn can_resume(cryostat: Cryostat, reading: Kelvin) -> Bool {
  cryostat.resume_kelvin is some(warmest) and reading <= warmest
}
