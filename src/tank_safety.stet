// Joins the controller's check on a vent to the simulated tank, for a run of any length. The
// program doesn't call this code: it's here to be proved.
//
// The prover knows nothing of a shared provider's state, so this takes the tasks' steps one after
// another. That covers every order of tasks, since `try_open` can't wait, and the claims of
// `control.run` leave no other way to open a vent.
part of plant

import ./vent_line { Place }

// What a task can do to the tank. Simulator's own claim covers its other commands.
type TankStep = try_open(Place) | close(cryostat: Text) | pass_minute

// The real Simulator, as a task sees it between two waits.
type Undisturbed { simulator: Simulator }

Undisturbed is Plant {
  fn gauge(self) -> Gauge { @simulator.gauge() }

  fn open_vent(edit self, cryostat: Str, vent: Vent) { @simulator.open_vent(cryostat, vent) }

  forward now, advance, temperature, cool_to, warm_up, is_warming, close_vent
  forward is_running, has_trips_ahead, restart
}

fn gauge_after(lab: Lab, trips: [Trip], steps: [TankStep]) -> Gauge {
  // Whatever the steps are, no two vents are open and the tank isn't over the lab's limit.
  claim result.open_vents.size <= 1 and result.pressure <= lab.tank.limit_bar

  var plant = Undisturbed { simulator: Simulator.new(lab, trips) }
  for step in steps {
    invariant plant.simulator.tank.is_safe_under(lab.tank.limit_bar)

    match step {
      :try_open(place) => plant.try_open(place)
      :close(cryostat) => plant.simulator.close_vent(cryostat)
      :pass_minute => plant.simulator.advance()
    }
  }

  plant.simulator.gauge()
}

fn Undisturbed.try_open(edit self, place: Place) {
  claim every limit: Bar {
    if (old @simulator.tank).is_safe_under(limit) { @simulator.tank.is_safe_under(limit) }
  }

  with Plant = edit self { _ = vent_line.try_open(place) }
}
