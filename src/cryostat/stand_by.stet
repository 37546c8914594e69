// The task of a cryostat that wasn't started. It may be cold all the same, and then a trip boils it
// off. Nothing cools it again, so that happens at most once.
import ../lab { Cryostat }
import ../plant { Plant }
import ../turns
import ./boil_off { has_read_at_most, run_boil_off }
import ./terms { may_wait_for }

pub fn run(cryostat: Cryostat) {
  claim never uses Plant.cool_to

  // If its sensor goes past the boil-off's kelvin, that's vented. No other vent is.
  claim if cryostat.boil_off is some(boil_off) {
    after Plant.temperature(_) returned earlier {
      earlier > boil_off.kelvin
        or run_boil_off returned _
        or every Plant.temperature(_) returned later { later <= boil_off.kelvin }
    }
  }

  claim run_boil_off.calls.size <= 1
  claim before run_boil_off(vented, boil_off) {
    vented == cryostat
      and cryostat.boil_off == boil_off
      and last Plant.temperature(_) returned reading
      and reading > boil_off.kelvin
      and has_read_at_most(boil_off.kelvin)
  }

  claim before Plant.temperature(sensed) { sensed == cryostat.name }

  // It doesn't end while a boil-off could still come.
  claim if cryostat.boil_off is some(boil_off) {
    (last Plant.temperature(_) returned reading and reading > boil_off.kelvin)
      or (last Plant.is_warming(cryostat.name) returned false
        and last Plant.has_trips_ahead(cryostat.compressor) returned false)
  }

  // It keeps to the phases as `sequence.run` does.
  claim before turns.wait_for(phase) { may_wait_for(phase) }
  claim never uses tasks except [turns.wait_for]
  claim never uses Timer except [turns.wait_for]
  claim never uses Plant.advance

  boil_off = cryostat.boil_off else return
  turns.wait_for(:stages)
  if Plant.temperature(cryostat.name) > boil_off.kelvin { return }

  while Plant.is_warming(cryostat.name) or Plant.has_trips_ahead(cryostat.compressor) {
    turns.wait_for(:stages)
    if Plant.temperature(cryostat.name) > boil_off.kelvin {
      return run_boil_off(cryostat, boil_off)
    }
  }
}
