// The task that takes one cryostat through its stages.
import ./lab { Cryostat, PositiveBar, Stage, Vent }
import ./logbook { Obstacle, note }
import ./plant { Plant }
import ./turns
import ./venting { VentLine }

pub fn run(cryostat: Cryostat, tank_limit: PositiveBar) {
  turns.wait_for(:stages)
  note(cryostat.name, :began)
  run_stages(cryostat, tank_limit)
  note(cryostat.name, :cold)
}

fn run_stages(cryostat: Cryostat, tank_limit: PositiveBar) {
  for stage in cryostat.stages {
    reach_set_point(cryostat, stage)
    hold(cryostat, stage)
    if stage.vent is some(vent) { run_vent(cryostat, stage, vent, tank_limit) }
  }
}

// Only the sensor can end this wait. The stage's rate says nothing about where the cryostat is.
fn reach_set_point(cryostat: Cryostat, stage: Stage) {
  Plant.cool_to(cryostat.name, stage.kelvin, stage.kelvin_per_minute)
  note(cryostat.name, :cooling(stage.name, stage.kelvin))
  loop {
    reading = Plant.temperature(cryostat.name)
    if reading <= stage.kelvin { return note(cryostat.name, :confirmed(stage.name, reading)) }
    turns.wait_for(:stages)
  }
}

fn hold(cryostat: Cryostat, stage: Stage) {
  if stage.hold_minutes > 0 {
    note(cryostat.name, :holding(stage.name, stage.hold_minutes))
  }

  for _ in 0..stage.hold_minutes { turns.wait_for(:stages) }
}

fn run_vent(cryostat: Cryostat, stage: Stage, vent: Vent, tank_limit: PositiveBar) {
  VentLine.join(cryostat.name, Plant.now())
  open_vent_when_clear(cryostat, stage, vent, tank_limit)
  for _ in 0..vent.minutes { turns.wait_for(:stages) }

  Plant.close_vent(cryostat.name)
  note(cryostat.name, :vent_closed(stage.name, Plant.gauge().pressure))
  VentLine.leave(cryostat.name)
}

fn open_vent_when_clear(cryostat: Cryostat, stage: Stage, vent: Vent, tank_limit: PositiveBar) {
  var logged: Obstacle? = none
  loop {
    turns.wait_for(:vents)
    obstacle = venting.try_open(cryostat.name, vent, tank_limit) else break
    if logged != obstacle { note(cryostat.name, :waiting(stage.name, obstacle)) }
    logged = obstacle
  }

  note(cryostat.name, :vent_opened(stage.name, vent.rise_bar, Plant.gauge().pressure))
}
