// Runs the lab, with a task for each compressor and for each cryostat. The caller provides the
// Plant.
import ./cryostat/boil_off
import ./cryostat/sequence
import ./cryostat/stages
import ./cryostat/stand_by
import ./cryostat/vents
import ./cryostat/warm_up
import ./lab { Cryostat, Lab }
import ./logbook { Entry, Inbox, Logbook }
import ./plant { Plant }
import ./supervisor
import ./turns { Roster, Turns }
import ./vent_line { Line, VentLine }

// Returns once every trip has been handled, with the boil-offs that it leads to, and every cryostat
// in `started` is cold. `on_entry` gets each step as it happens.
pub fn run(lab: Lab, started: [Cryostat], on_entry: fn(Entry)) {
  // Each command is only reached through the functions that have the claims about it.
  claim never uses Plant.open_vent except [vent_line.try_open]
  claim never uses vent_line.try_open except [vents.run_vent]
  claim never uses Plant.close_vent except [vents.run_vent]
  claim never uses vents.run_vent except [stages.run_stages, boil_off.run_boil_off]
  claim never uses boil_off.run_boil_off except [boil_off.watch_for_a_minute]
  claim never uses boil_off.watch_for_a_minute except [warm_up.finish_warm_up, stand_by.run]
  claim never uses warm_up.finish_warm_up except [sequence.cool_down]
  claim never uses Plant.cool_to except [stages.run_stages, warm_up.stop_warming]
  claim never uses stages.run_stages except [sequence.cool_down]
  claim never uses warm_up.stop_warming except [sequence.cool_down]
  claim never uses sequence.cool_down except [sequence.run]
  claim never uses Plant.warm_up except [supervisor.handle_trip]
  claim never uses Plant.restart except [supervisor.handle_trip]
  claim never uses supervisor.handle_trip except [supervisor.run]

  // Only the cryostats that were asked for get a cooldown, however cold the others are.
  claim before sequence.run(cryostat) {
    any asked in started { asked.name == cryostat.name }
  }

  // A trip goes through all of the lab's cryostats, and not just those that were started.
  claim before supervisor.handle_trip(_, cryostats) { cryostats == lab.cryostats }

  started_names = Set.of(started.map(cryostat => Text(cryostat.name)))
  with Turns = Roster.new(), Logbook = Inbox.new(lab.ranks()), VentLine = Line.new(lab.ranks()) {
    turns.run(
      lab.compressors.size + lab.cryostats.size,
      index => if lab.compressors.get(index) is some(compressor) {
        supervisor.run(compressor, lab.cryostats)
      } else {
        cryostat = lab.cryostats[index - lab.compressors.size]
        if started_names.has(cryostat.name) {
          sequence.run(cryostat)
        } else {
          stand_by.run(cryostat)
        }
      },
      () => for entry in Logbook.take_all() { on_entry(entry) },
      () => Plant.advance(),
    )
  }
}
