// The vent that a cryostat owes when it warms past its boil-off's kelvin.
import ../lab { BoilOff, Cryostat }
import ../plant { Plant }
import ../turns
import ../units { Kelvin }
import ../vent_line { VentLine }
import ./terms { is_in_stages }
import ./vents { run_vent }
import ./waits { Tripped }

// Waits for the next minute, and updates `reading` from the sensor. If that has gone past the
// boil-off's kelvin, it also vents the boil-off, and returns true once the vent has closed. It's
// inline because a long warm-up measured 3% slower otherwise.
pub inline fn watch_for_a_minute(cryostat: Cryostat, edit reading: Kelvin) -> Bool {
  turns.wait_for(:stages)
  previous = replace(edit reading, Plant.temperature(cryostat.name))
  if cryostat.boil_off is some(boil_off) and previous <= boil_off.kelvin < reading {
    run_boil_off(cryostat, boil_off)
    return true
  }

  false
}

fn run_boil_off(cryostat: Cryostat, boil_off: BoilOff) {
  // It's one vent that runs to its end, as a boil-off, for all of the gas and for its own minutes.
  claim run_vent.calls.size == 1 and run_vent returned _
  claim before run_vent(vented, kind, _, vent) {
    vented == cryostat
      and kind is :boil_off
      and vent.rise_bar == boil_off.rise_bar
      and vent.minutes == boil_off.minutes
  }

  // It joins the line in this minute, and returns in the minute when the vent closes.
  claim never uses turns.wait_for except [run_vent]
  claim never uses VentLine except [run_vent]
  claim is_in_stages()

  run_vent(cryostat, :boil_off, "boil-off", boil_off.vent()) catch Tripped(_) {
    panic("a trip doesn't end a boil-off")
  }
}

// Each time the sensor has gone past the boil-off's kelvin, a boil-off has been vented since.
pub spec fn has_vented_each_boil_off(cryostat: Cryostat) -> Bool {
  if cryostat.boil_off is some(boil_off) {
    after Plant.temperature(_) returned earlier {
      earlier > boil_off.kelvin
        or run_boil_off returned _
        or every Plant.temperature(_) returned later { later <= boil_off.kelvin }
    }
  }
}

// That's the cryostat's own boil-off, and the sensor has gone past its kelvin since any earlier
// one.
pub spec fn owes_boil_off(cryostat: Cryostat, boil_off: BoilOff) -> Bool {
  cryostat.boil_off == boil_off
    and last Plant.temperature(_) returned reading
    and reading > boil_off.kelvin
    and has_read_at_most(boil_off.kelvin)
    and after run_boil_off(_, _) returned _ { has_read_at_most(boil_off.kelvin) }
}

spec fn has_read_at_most(kelvin: Kelvin) -> Bool {
  any Plant.temperature(_) returned reading { reading <= kelvin }
}
