// One pass through a cryostat's stages, each with its set-point, its hold and its vent.
import ../lab { Cryostat, Stage }
import ../logbook { note }
import ../plant { Plant }
import ../turns
import ./terms { is_cleared, is_in_stages, is_tripped, may_wait_for }
import ./vents { run_vent }
import ./waits { Tripped, next_minute, wait_minutes }

// Runs the stages that follow the `kept` ones, until a trip. Returns how many are then finished.
pub fn run_stages(cryostat: Cryostat, kept: Size) -> Size {
  require kept <= cryostat.stages.size

  // Only a trip ends a pass, and the stage that it cuts short doesn't count as finished.
  claim kept <= result <= cryostat.stages.size
  claim (result < cryostat.stages.size) == is_tripped(cryostat)
  claim if result < cryostat.stages.size { result == kept + Plant.cool_to.calls.size - 1 }
  claim before Plant.cool_to(_, _, _) { not is_tripped(cryostat) }

  // Each earlier set-point has since been confirmed by this cryostat's own sensor.
  claim before Plant.cool_to(name, _, _) {
    name == cryostat.name
      and after Plant.cool_to(_, set_point, _) returned _ {
        any Plant.temperature(sensed) returned reading { sensed == name and reading <= set_point }
      }
  }

  // Even in a pass that a trip cuts short, each set-point and rate is the next stage's.
  claim before Plant.cool_to(_, kelvin, per_minute) {
    cryostat.stages.get(kept + Plant.cool_to.calls.size) is some(next)
      and kelvin == next.kelvin
      and per_minute == next.kelvin_per_minute
  }

  // Each stage has its own hold and then its own vent, before the next set-point or the end.
  claim before hold(_, held) {
    cryostat.stages.get(kept + Plant.cool_to.calls.size - 1) == held
  }

  claim before run_vent(vented, kind, _, vent) {
    vented == cryostat
      and kind is :stage
      and hold.calls.size == Plant.cool_to.calls.size
      and cryostat.stages.get(kept + Plant.cool_to.calls.size - 1)?.vent == vent
  }

  claim before Plant.cool_to(_, _, _) {
    has_finished(cryostat.stages[kept..kept + Plant.cool_to.calls.size])
  }

  claim if result == cryostat.stages.size { has_finished(cryostat.stages[kept..]) }

  // No stage is skipped, and the last one is confirmed too.
  claim if result == cryostat.stages.size {
    Plant.cool_to.calls.map(call => call.args.kelvin)
      == cryostat.stages[kept..].map(stage => stage.kelvin)
  }

  claim if result == cryostat.stages.size {
    after Plant.cool_to(name, set_point, _) returned _ {
      any Plant.temperature(sensed) returned reading { sensed == name and reading <= set_point }
    }
  }

  // These carry the rules of `sequence.run` through the stages.
  claim before run_vent(_, _, _, _) { Plant.cool_to called }
  claim before turns.wait_for(phase) { may_wait_for(phase) }
  claim is_in_stages()
  claim before Plant.cool_to(_, _, _) { is_cleared(cryostat) }
  claim before Plant.open_vent(_, _) { is_cleared(cryostat) }

  for finished in kept..cryostat.stages.size {
    run_stage(cryostat, cryostat.stages[finished]) catch Tripped(_) { return finished }
  }

  cryostat.stages.size
}

fn run_stage(cryostat: Cryostat, stage: Stage) {
  reach_set_point(cryostat, stage)
  hold(cryostat, stage)
  if stage.vent is some(vent) { run_vent(cryostat, :stage, stage.name, vent) }
}

// Only the sensor can end this wait. The stage's rate says nothing about where the cryostat is.
fn reach_set_point(cryostat: Cryostat, stage: Stage) {
  claim fails == is_tripped(cryostat)
  claim is_in_stages()
  claim before turns.wait_for(_) { is_cleared(cryostat) }
  claim if succeeds { is_cleared(cryostat) }

  Plant.cool_to(cryostat.name, stage.kelvin, stage.kelvin_per_minute)
  note(cryostat.name, :cooling(stage.name, stage.kelvin))
  loop {
    reading = Plant.temperature(cryostat.name)
    if reading <= stage.kelvin { return note(cryostat.name, :confirmed(stage.name, reading)) }
    next_minute(cryostat, :stop)
  }
}

fn hold(cryostat: Cryostat, stage: Stage) {
  claim if succeeds { turns.wait_for.calls.size == stage.hold_minutes }
  claim fails == is_tripped(cryostat)
  claim is_in_stages()
  claim if succeeds { is_cleared(cryostat) }

  if stage.hold_minutes > 0 {
    note(cryostat.name, :holding(stage.name, stage.hold_minutes))
  }

  wait_minutes(cryostat, stage.hold_minutes, :stop)
}

// There's been a hold for each of `stages`, and a vent for each that has one.
spec fn has_finished(stages: [Stage]) -> Bool {
  hold.calls.size == stages.size
    and run_vent.calls.size == stages.count(stage => stage.vent is not none)
}
