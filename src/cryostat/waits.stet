// How a cryostat's task lets minutes pass, and notices a trip.
import ../lab { Cryostat }
import ../plant { Plant }
import ../turns
import ../units { Minutes }
import ./terms { is_cleared, is_tripped }

// The compressor's task has sent this cryostat its warm-up command.
pub type Tripped {}

// Whether a wait fails with Tripped once the cryostat has a warm-up command.
pub type OnTrip = stop | carry_on

pub fn wait_minutes(cryostat: Cryostat, minutes: Minutes, on_trip: OnTrip) {
  // It waits for exactly that many minutes' stages, unless a trip stops it.
  claim if succeeds { turns.wait_for.calls.size == minutes }
  claim turns.wait_for.calls.size <= minutes
  claim if minutes > 0 { turns.wait_for(:stages) called }
  claim every turns.wait_for(phase) returned _ { phase is :stages }
  claim fails == is_tripped(cryostat)
  claim if on_trip is :carry_on { succeeds and Plant.is_warming never called }

  // If a trip stops it, it looks for one in every minute.
  claim before turns.wait_for(_) { on_trip is :carry_on or is_cleared(cryostat) }
  claim if succeeds and on_trip is :stop { is_cleared(cryostat) }

  for _ in 0..minutes { next_minute(cryostat, on_trip) }
}

// Every new minute in a stage comes through here, so that nothing is commanded on top of a warm-up.
// It's inline because a long line of boil-offs measured 3% slower otherwise.
pub inline fn next_minute(cryostat: Cryostat, on_trip: OnTrip) {
  turns.wait_for(:stages)
  if on_trip is :stop and Plant.is_warming(cryostat.name) { fail Tripped {} }
}
