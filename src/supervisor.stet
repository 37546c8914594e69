// The task that watches one compressor for trips.
import ./lab { Compressor, Cryostat }
import ./logbook { note }
import ./plant { Plant }
import ./turns

// `cryostats` is all of the lab's, in their declared order, whether or not they were started.
pub fn run(compressor: Compressor, cryostats: [Cryostat]) {
  // It handles a trip when, and only when, it finds its own compressor stopped.
  claim before Plant.is_running(name) { name == compressor.name }
  claim before handle_trip(tripped, _) {
    tripped == compressor and last Plant.is_running returned false
  }

  claim after Plant.is_running(_) returned false { handle_trip called }

  // Unless a restart is still to come, it never lets a minute go by without looking.
  claim before turns.wait_for(_) { Plant.is_running called }
  claim before turns.wait_for(_) {
    (not after Plant.is_running(_) returned false { Plant.restart called })
      or after turns.wait_for(_) returned _ { Plant.is_running called or Plant.restart called }
  }

  // It only ends once no trip is to come.
  claim last Plant.has_trips_ahead(name) returned false and name == compressor.name

  // It only acts in a minute's first phase, before any cryostat does.
  claim before turns.wait_for(phase) { phase is :trips }
  claim never uses tasks except [turns.wait_for]
  claim never uses Timer except [turns.wait_for]
  claim never uses Plant.advance

  loop {
    if not Plant.is_running(compressor.name) { handle_trip(compressor, cryostats) }
    if not Plant.has_trips_ahead(compressor.name) { return }
    turns.wait_for(:trips)
  }
}

fn handle_trip(compressor: Compressor, cryostats: [Cryostat]) {
  claim before Plant.restart(restarted) {
    restarted == compressor.name
      and Plant.warm_up.calls.map(call => call.args.cryostat)
        == cryostats.filter(fed => fed.compressor == compressor.name).map(fed => fed.name)
  }

  claim Plant.restart.calls.size == 1

  // Each is told to warm at its own rate.
  claim Plant.warm_up.calls.map(call => call.args.per_minute)
    == cryostats
      .filter(fed => fed.compressor == compressor.name)
      .map(fed => fed.warm_kelvin_per_minute)

  // The commands all go out at once, and the restart comes `restart_minutes` later.
  claim before Plant.warm_up(_, _) { not turns.wait_for called and not Plant.restart called }
  claim before Plant.restart(_) { turns.wait_for.calls.size == compressor.restart_minutes }

  note(compressor.name, :tripped)
  for cryostat in cryostats {
    if cryostat.compressor != compressor.name { continue }
    Plant.warm_up(cryostat.name, cryostat.warm_kelvin_per_minute)
    note(compressor.name, :warm_up_sent(cryostat.name))
  }

  for _ in 0..compressor.restart_minutes { turns.wait_for(:trips) }

  Plant.restart(compressor.name)
  note(compressor.name, :restarted)
}
