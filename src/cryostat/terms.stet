// The terms that the claims about a cryostat's task share. Most are about the calls that the task
// has made so far. They mustn't call the code that they judge, or one slip would change both.
import ../lab { Cryostat }
import ../plant { Plant }
import ../turns { Phase }
import ../units { Kelvin }
import ../vent_line { VentLine }

// Since this minute's stages began, it has found that it has no warm-up command, or that it may
// cool again. That's still so, as trips and their commands only come at the start of a minute.
pub spec fn is_cleared(cryostat: Cryostat) -> Bool {
  after turns.wait_for(phase) returned _ {
    phase is :vents or Plant.is_warming(cryostat.name) returned false or may_cool_again(cryostat)
  }
}

pub spec fn may_cool_again(cryostat: Cryostat) -> Bool {
  Plant.is_running(cryostat.compressor) returned true
    and any Plant.temperature(sensed) returned reading {
      sensed == cryostat.name and is_ready_to_cool(cryostat, reading)
    }
}

// At that reading it could start over or resume, if its compressor were running.
pub spec fn is_ready_to_cool(cryostat: Cryostat, reading: Kelvin) -> Bool {
  reading >= 295 or is_cold_enough_to_resume(cryostat, reading)
}

pub spec fn is_cold_enough_to_resume(cryostat: Cryostat, reading: Kelvin) -> Bool {
  cryostat.resume_kelvin is some(warmest) and reading <= warmest
}

pub spec fn is_tripped(cryostat: Cryostat) -> Bool { Plant.is_warming(cryostat.name) returned true }

pub spec fn is_in_line_to_boil_off() -> Bool {
  last VentLine.join(_, kind, _, _) returned _ and kind is :boil_off
}

// A cryostat only waits for a minute's stages, or from there for the same minute's vents.
pub spec fn may_wait_for(phase: Phase) -> Bool {
  phase is :stages or (phase is :vents and is_in_stages())
}

// Its latest wait, if it has had one, was for a minute's stages.
pub spec fn is_in_stages() -> Bool {
  after turns.wait_for(phase) returned _ { phase is :stages or turns.wait_for(:stages) called }
}
