// The vent that a cryostat owes when it warms past its boil-off's kelvin.
import ../lab { BoilOff, Cryostat }
import ../plant { Plant }
import ../turns
import ../units { Kelvin }
import ../vent_line { VentLine }
import ./terms { is_in_line_to_boil_off, is_in_stages, may_wait_for }
import ./vents { close_vent, open_vent_when_clear }
import ./waits { wait_through_trips }

// Unlike a stage's vent, this takes no notice of trips.
pub fn run_boil_off(cryostat: Cryostat, boil_off: BoilOff) {
  // It opens its own vent once, for all of the gas, and closes it after exactly its minutes.
  claim Plant.open_vent.calls.size == 1 and Plant.close_vent.calls.size == 1
  claim before Plant.open_vent(name, opened) {
    any VentLine.join(asker, _, _, asked) returned joined {
      asker == cryostat.name
        and asked.rise_bar == boil_off.rise_bar
        and asked.minutes == boil_off.minutes
        and name == joined.cryostat
        and opened == joined.vent
    }
  }

  claim before Plant.close_vent(name) {
    name == cryostat.name and wait_through_trips.calls.size == 1
  }

  claim before wait_through_trips(minutes) {
    minutes == boil_off.minutes
      and Plant.open_vent called
      and after Plant.open_vent(_, _) returned _ { not turns.wait_for called }
  }

  claim after wait_through_trips(_) returned _ { turns.wait_for never called }

  // It takes one place in the line, as a boil-off of the current minute, and keeps it until it
  // vents.
  claim VentLine.join.calls.size == 1
  claim before VentLine.join(_, kind, asked_at, _) {
    kind is :boil_off and last Plant.now returned asked_at and turns.wait_for never called
  }

  claim before VentLine.leave(_) { Plant.open_vent called }
  claim after VentLine.join(_, _, _, _) returned joined { VentLine.leave(joined) called }

  // These carry the rules of `sequence.run` through a boil-off.
  claim before Plant.open_vent(_, _) { is_in_line_to_boil_off() }
  claim before turns.wait_for(phase) { may_wait_for(phase) }
  claim is_in_stages()

  place = VentLine.join(cryostat.name, :boil_off, Plant.now(), boil_off.vent())
  open_vent_when_clear("boil-off", place, () => turns.wait_for(:stages))
  VentLine.leave(place)
  wait_through_trips(boil_off.minutes)
  close_vent(cryostat, "boil-off")
}

pub spec fn has_read_at_most(kelvin: Kelvin) -> Bool {
  any Plant.temperature(_) returned reading { reading <= kelvin }
}
