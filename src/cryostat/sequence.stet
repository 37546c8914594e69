// The task of a cryostat that was started. It runs the stages, and after each trip it finishes the
// warm-up and runs them again. The other modules in this folder have each of those steps.
import ../lab { Cryostat }
import ../logbook { note }
import ../plant { Plant }
import ../turns
import ./stages { run_stages }
import ./terms { is_cleared, is_in_line_to_boil_off, may_wait_for }
import ./waits { Tripped, next_minute }
import ./warm_up { finish_warm_up, stop_warming }

pub fn run(cryostat: Cryostat) {
  // After a warm-up command, it gets no set-point and opens no stage's vent until its compressor
  // has restarted, and it's at room temperature or cold enough to resume.
  claim before Plant.cool_to(_, _, _) { is_cleared(cryostat) }
  claim before Plant.open_vent(_, _) { is_cleared(cryostat) or is_in_line_to_boil_off() }

  // Its first command, a set-point, isn't before the first minute's stages. It keeps to the
  // phases, and has no other way to wait or to move the clock.
  claim before Plant.cool_to(_, _, _) { turns.wait_for(:stages) called }
  claim before turns.wait_for(phase) { may_wait_for(phase) }
  claim never uses tasks except [turns.wait_for]
  claim never uses Timer except [turns.wait_for]
  claim never uses Plant.advance

  // Its first cooldown begins with no stage finished, and a later one with all of them.
  claim before cool_down(cooled, finished) {
    cooled == cryostat and finished == if cool_down called { cryostat.stages.size } else { 0 }
  }

  // It's only logged as cold once a pass has reached the end of its stages. It only ends once no
  // trip is to come, and it has made such a pass since the last one.
  claim before note(_, event) { event is not :cold or is_cold(cryostat) }
  claim is_cold(cryostat)
  claim last Plant.has_trips_ahead(compressor) returned false and compressor == cryostat.compressor

  turns.wait_for(:stages)
  var finished: Size = 0
  loop {
    note(cryostat.name, :began)
    cool_down(cryostat, finished)
    note(cryostat.name, :cold)
    finished = cryostat.stages.size

    // A trip warms a cold cryostat too, which then needs another cooldown.
    wait_for_trip(cryostat) catch Tripped(_) { continue }
    return
  }
}

// `already_finished` counts the stages that an earlier cooldown finished. It's inline because a
// long line for the tank measured 6% slower otherwise.
inline fn cool_down(cryostat: Cryostat, already_finished: Size) {
  // A warm-up is told how far the last pass got, and the next pass skips just what that kept.
  claim before finish_warm_up(warmed, finished) {
    warmed == cryostat and is_progress(finished, already_finished)
  }

  claim before run_stages(cooled, kept) {
    cooled == cryostat
      and if last Plant.is_warming returned true {
        last finish_warm_up returned kept
          and after run_stages(_, _) returned _ { finish_warm_up returned _ }
      } else {
        is_progress(kept, already_finished)
      }
  }

  claim before stop_warming(cold) {
    cold == cryostat and last finish_warm_up returned kept and kept == cryostat.stages.size
  }

  var finished = already_finished
  loop {
    invariant is_progress(finished, already_finished)

    if Plant.is_warming(cryostat.name) {
      finished = finish_warm_up(cryostat, finished)
      if finished == cryostat.stages.size { stop_warming(cryostat) }
    }

    finished = run_stages(cryostat, finished)
    if finished == cryostat.stages.size { return }
  }
}

// Fails at the next trip, or returns once none is to come.
fn wait_for_trip(cryostat: Cryostat) {
  claim if succeeds { is_cleared(cryostat) }

  while Plant.has_trips_ahead(cryostat.compressor) { next_minute(cryostat, :stop) }
}

// Its latest pass got through every stage, and no trip has been noticed since.
spec fn is_cold(cryostat: Cryostat) -> Bool {
  last run_stages returned finished
    and finished == cryostat.stages.size
    and after wait_for_trip(_) failed _ { run_stages returned _ }
}

// That many stages were finished when the latest pass ended, or before the first.
spec fn is_progress(finished: Size, at_first: Size) -> Bool {
  if run_stages called { last run_stages returned finished } else { finished == at_first }
}
