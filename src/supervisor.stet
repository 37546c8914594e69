// The task that watches one compressor for trips.
import ./lab { Compressor, Cryostat }
import ./logbook { note }
import ./plant { Plant }
import ./turns

// `cryostats` is all of the lab's, in their declared order, whether or not they were started.
pub fn run(compressor: Compressor, cryostats: [Cryostat]) {
  loop {
    if not Plant.is_running(compressor.name) { handle_trip(compressor, cryostats) }
    if not Plant.has_trips_ahead(compressor.name) { return }
    turns.wait_for(:trips)
  }
}

fn handle_trip(compressor: Compressor, cryostats: [Cryostat]) {
  claim before Plant.restart(restarted) {
    restarted == compressor.name
      and Plant.warm_up.calls.map(call => call.args.cryostat)
        == cryostats.filter(fed => fed.compressor == compressor.name).map(fed => fed.name)
  }

  claim Plant.restart.calls.size == 1

  note(compressor.name, :tripped)
  for cryostat in cryostats {
    if cryostat.compressor != compressor.name { continue }
    Plant.warm_up(cryostat.name, cryostat.warm_kelvin_per_minute)
    note(compressor.name, :warm_up_sent(cryostat.name))
  }

  for _ in 0..compressor.restart_minutes { turns.wait_for(:trips) }

  Plant.restart(compressor.name)
  note(compressor.name, :restarted)
}
