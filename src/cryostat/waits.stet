// How a cryostat's task lets minutes pass, and notices a trip.
import ../lab { Cryostat }
import ../plant { Plant }
import ../turns
import ../units { Minutes }
import ./terms { is_cleared, is_tripped }

// The compressor's task has sent this cryostat its warm-up command.
pub type Tripped {}

pub fn wait_minutes(cryostat: Cryostat, minutes: Minutes) {
  claim if succeeds { turns.wait_for.calls.size == minutes }
  claim fails == is_tripped(cryostat)
  claim turns.wait_for.calls.size <= minutes
  claim before turns.wait_for(_) { is_cleared(cryostat) }
  claim if succeeds { is_cleared(cryostat) }
  claim if minutes > 0 { turns.wait_for(:stages) called }
  claim every turns.wait_for(phase) returned _ { phase is :stages }

  for _ in 0..minutes { next_minute(cryostat) }
}

pub fn wait_through_trips(minutes: Minutes) {
  claim turns.wait_for.calls.size == minutes
  claim if minutes > 0 { turns.wait_for(:stages) called }
  claim every turns.wait_for(phase) returned _ { phase is :stages }

  for _ in 0..minutes { turns.wait_for(:stages) }
}

// Every new minute in a stage comes through here, so that nothing is commanded on top of a warm-up.
pub fn next_minute(cryostat: Cryostat) {
  turns.wait_for(:stages)
  if Plant.is_warming(cryostat.name) { fail Tripped {} }
}
