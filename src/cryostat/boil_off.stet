// The vent that a cryostat owes when it warms past its boil-off's kelvin.
import ../lab { BoilOff, Cryostat }
import ../plant { Plant }
import ../turns
import ../units { Kelvin }
import ../vent_line { VentLine }
import ./terms { is_in_stages }
import ./vents { run_vent }
import ./waits { Tripped }

pub fn run_boil_off(cryostat: Cryostat, boil_off: BoilOff) {
  // It's one vent that runs to its end, as a boil-off, for all of the gas and for its own minutes.
  claim run_vent.calls.size == 1 and run_vent returned _
  claim before run_vent(vented, kind, _, vent) {
    vented == cryostat
      and kind is :boil_off
      and vent.rise_bar == boil_off.rise_bar
      and vent.minutes == boil_off.minutes
  }

  // It joins the line in this minute, and returns in the minute when the vent closes.
  claim never uses turns.wait_for except [run_vent]
  claim never uses VentLine except [run_vent]
  claim is_in_stages()

  run_vent(cryostat, :boil_off, "boil-off", boil_off.vent()) catch Tripped(_) {
    panic("a trip doesn't end a boil-off")
  }
}

pub spec fn has_read_at_most(kelvin: Kelvin) -> Bool {
  any Plant.temperature(_) returned reading { reading <= kelvin }
}
