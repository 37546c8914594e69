// The task of a cryostat that wasn't started. It may be cold all the same, and then a trip boils it
// off. Nothing cools it again, so that happens at most once.
import ../lab { Cryostat }
import ../plant { Plant }
import ../turns
import ./boil_off { has_vented_each_boil_off, owes_boil_off, watch_for_a_minute }
import ./terms { may_wait_for }

pub fn run(cryostat: Cryostat) {
  claim never uses Plant.cool_to

  // It vents the boil-off that its own sensor shows it owes, and no other.
  claim has_vented_each_boil_off(cryostat)
  claim before boil_off.run_boil_off(vented, owed) {
    vented == cryostat and owes_boil_off(cryostat, owed)
  }

  claim before Plant.temperature(sensed) { sensed == cryostat.name }
  claim boil_off.run_boil_off.calls.size <= 1

  // It doesn't end while a boil-off could still come.
  claim if cryostat.boil_off is some(owed) {
    (last Plant.temperature(_) returned reading and reading > owed.kelvin)
      or (last Plant.is_warming(cryostat.name) returned false
        and last Plant.has_trips_ahead(cryostat.compressor) returned false)
  }

  // It keeps to the phases as `sequence.run` does.
  claim before turns.wait_for(phase) { may_wait_for(phase) }
  claim never uses tasks except [turns.wait_for]
  claim never uses Timer except [turns.wait_for]
  claim never uses Plant.advance

  kelvin = cryostat.boil_off?.kelvin else return
  turns.wait_for(:stages)
  var reading = Plant.temperature(cryostat.name)
  while reading <= kelvin
      and (Plant.is_warming(cryostat.name) or Plant.has_trips_ahead(cryostat.compressor)) {
    invariant last Plant.temperature(cryostat.name) returned reading
    invariant reading > kelvin or boil_off.run_boil_off never called

    _ = watch_for_a_minute(cryostat, edit reading)
  }
}
