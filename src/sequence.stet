// The task that takes one cryostat through its stages.
import ./lab { Cryostat, Stage }
import ./logbook { note }
import ./plant { Plant }
import ./turns

pub fn run(cryostat: Cryostat) {
  turns.wait_for(:stages)
  note(cryostat.name, :began)
  run_stages(cryostat)
  note(cryostat.name, :cold)
}

fn run_stages(cryostat: Cryostat) {
  for stage in cryostat.stages {
    reach_set_point(cryostat, stage)
    hold(cryostat, stage)
  }
}

// Only the sensor can end this wait. The stage's rate says nothing about where the cryostat is.
fn reach_set_point(cryostat: Cryostat, stage: Stage) {
  Plant.cool_to(cryostat.name, stage.kelvin, stage.kelvin_per_minute)
  note(cryostat.name, :cooling(stage.name, stage.kelvin))
  loop {
    reading = Plant.temperature(cryostat.name)
    if reading <= stage.kelvin { return note(cryostat.name, :confirmed(stage.name, reading)) }
    turns.wait_for(:stages)
  }
}

fn hold(cryostat: Cryostat, stage: Stage) {
  if stage.hold_minutes > 0 {
    note(cryostat.name, :holding(stage.name, stage.hold_minutes))
  }

  for _ in 0..stage.hold_minutes { turns.wait_for(:stages) }
}
