// The terms that the claims about a cryostat's task share. Each is about the calls that the task
// has made so far. None is built into the program, and none may call the code that it judges.
import ../lab { Cryostat }
import ../plant { Plant }
import ../turns
import ../vent_line { VentLine }

// Since this minute's stages began, it has found that it has no warm-up command, or that it may
// cool again. That's still so, as trips and their commands only come at the start of a minute.
pub spec fn is_cleared(cryostat: Cryostat) -> Bool {
  after turns.wait_for(phase) returned _ {
    phase is :vents or Plant.is_warming(cryostat.name) returned false or may_cool_again(cryostat)
  }
}

pub spec fn may_cool_again(cryostat: Cryostat) -> Bool {
  Plant.is_running(cryostat.compressor) returned true
    and any Plant.temperature(sensed) returned reading {
      sensed == cryostat.name
        and (reading >= 295 or (cryostat.resume_kelvin is some(warmest) and reading <= warmest))
    }
}

pub spec fn is_tripped(cryostat: Cryostat) -> Bool { Plant.is_warming(cryostat.name) returned true }

pub spec fn is_in_line_to_boil_off() -> Bool {
  last VentLine.join(_, kind, _, _) returned _ and kind is :boil_off
}

pub spec fn is_in_stages() -> Bool {
  after turns.wait_for(phase) returned _ { phase is :stages or turns.wait_for(:stages) called }
}
