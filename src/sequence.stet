// The task that takes one cryostat through its stages, and recovers it after a trip. One that
// wasn't started has a task too, for its boil-off.
import ./lab { BoilOff, Cryostat, Stage, Vent }
import ./logbook { Obstacle, note }
import ./plant { Plant }
import ./turns
import ./units { Kelvin, Minutes, room_temperature }
import ./venting { Place, VentLine }

// The compressor's task has sent this cryostat its warm-up command.
type Tripped {}

pub fn run(cryostat: Cryostat) {
  // After a warm-up command, it gets no set-point and opens no stage's vent until its compressor
  // has restarted, and it's at room temperature or cold enough to resume.
  claim before Plant.cool_to(_, _, _) { is_cleared(cryostat) }
  claim before Plant.open_vent(_, _) { is_cleared(cryostat) or is_in_line_to_boil_off() }

  // Its first command, a set-point, isn't before the first minute's stages. It only waits for a
  // minute's stages, or from there for the same minute's vents.
  claim before Plant.cool_to(_, _, _) { turns.wait_for(:stages) called }
  claim before turns.wait_for(phase) { phase is :stages or (phase is :vents and is_in_stages()) }
  claim never uses tasks except [turns.wait_for]
  claim never uses Timer except [turns.wait_for]
  claim never uses Plant.advance

  // Its first cooldown begins with no stage finished, and a later one with all of them.
  claim before cool_down(cooled, finished) {
    cooled == cryostat and finished == if cool_down called { cryostat.stages.size } else { 0 }
  }

  // It's only logged as cold once a pass has reached the end of its stages. It only ends once no
  // trip is to come, and it has made such a pass since the last one.
  claim before note(_, event) { event is not :cold or is_cold(cryostat) }
  claim is_cold(cryostat)
  claim last Plant.has_trips_ahead(compressor) returned false and compressor == cryostat.compressor

  turns.wait_for(:stages)
  var finished: Size = 0
  loop {
    note(cryostat.name, :began)
    cool_down(cryostat, finished)
    note(cryostat.name, :cold)
    finished = cryostat.stages.size

    // A trip warms a cold cryostat too, which then needs another cooldown.
    stay_cold(cryostat) catch Tripped(_) { continue }
    return
  }
}

// A cryostat that wasn't started may be cold all the same, and then a trip boils it off. Nothing
// cools it again, so that happens at most once.
pub fn stand_by(cryostat: Cryostat) {
  claim never uses Plant.cool_to

  // If its sensor goes past the boil-off's kelvin, that's vented. No other vent is.
  claim if cryostat.boil_off is some(boil_off) {
    after Plant.temperature(_) returned earlier {
      earlier > boil_off.kelvin
        or run_boil_off returned _
        or every Plant.temperature(_) returned later { later <= boil_off.kelvin }
    }
  }

  claim run_boil_off.calls.size <= 1
  claim before run_boil_off(vented, boil_off) {
    vented == cryostat
      and cryostat.boil_off == boil_off
      and last Plant.temperature(_) returned reading
      and reading > boil_off.kelvin
      and has_read_at_most(boil_off.kelvin)
  }

  claim before Plant.temperature(sensed) { sensed == cryostat.name }

  // It doesn't end while a boil-off could still come.
  claim if cryostat.boil_off is some(boil_off) {
    (last Plant.temperature(_) returned reading and reading > boil_off.kelvin)
      or (last Plant.is_warming(cryostat.name) returned false
        and last Plant.has_trips_ahead(cryostat.compressor) returned false)
  }

  // It keeps to the phases as `run` does.
  claim before turns.wait_for(phase) { phase is :stages or (phase is :vents and is_in_stages()) }
  claim never uses tasks except [turns.wait_for]
  claim never uses Timer except [turns.wait_for]
  claim never uses Plant.advance

  boil_off = cryostat.boil_off else return
  turns.wait_for(:stages)
  if Plant.temperature(cryostat.name) > boil_off.kelvin { return }

  while Plant.is_warming(cryostat.name) or Plant.has_trips_ahead(cryostat.compressor) {
    turns.wait_for(:stages)
    if Plant.temperature(cryostat.name) > boil_off.kelvin {
      return run_boil_off(cryostat, boil_off)
    }
  }
}

// Since this minute's stages began, it has found that it has no warm-up command, or that it may
// cool again. That's still so, as trips and their commands only come at the start of a minute.
spec fn is_cleared(cryostat: Cryostat) -> Bool {
  after turns.wait_for(phase) returned _ {
    phase is :vents or Plant.is_warming(cryostat.name) returned false or may_cool_again(cryostat)
  }
}

// Its latest pass got through every stage, and no trip has been noticed since.
spec fn is_cold(cryostat: Cryostat) -> Bool {
  last run_stages returned finished
    and finished == cryostat.stages.size
    and after stay_cold(_) failed _ { run_stages returned _ }
}

spec fn is_tripped(cryostat: Cryostat) -> Bool { Plant.is_warming(cryostat.name) returned true }

spec fn is_in_line_to_boil_off() -> Bool {
  last VentLine.join(_, kind, _, _) returned _ and kind is :boil_off
}

spec fn is_in_stages() -> Bool {
  after turns.wait_for(phase) returned _ { phase is :stages or turns.wait_for(:stages) called }
}

spec fn may_cool_again(cryostat: Cryostat) -> Bool {
  Plant.is_running(cryostat.compressor) returned true
    and any Plant.temperature(sensed) returned reading {
      sensed == cryostat.name
        and (reading >= 295 or (cryostat.resume_kelvin is some(warmest) and reading <= warmest))
    }
}

// `already_finished` counts the stages that an earlier cooldown finished. It's inline because a
// long line for the tank measured 6% slower otherwise.
inline fn cool_down(cryostat: Cryostat, already_finished: Size) {
  // A warm-up is told how far the last pass got, and the next pass skips just what that kept.
  claim before finish_warm_up(warmed, finished) {
    warmed == cryostat and is_progress(finished, already_finished)
  }

  claim before run_stages(cooled, kept) {
    cooled == cryostat
      and if last Plant.is_warming returned true {
        last finish_warm_up returned kept
          and after run_stages(_, _) returned _ { finish_warm_up returned _ }
      } else {
        is_progress(kept, already_finished)
      }
  }

  claim before keep_cold(cold) {
    cold == cryostat and last finish_warm_up returned kept and kept == cryostat.stages.size
  }

  var finished = already_finished
  loop {
    invariant is_progress(finished, already_finished)

    if Plant.is_warming(cryostat.name) {
      finished = finish_warm_up(cryostat, finished)
      if finished == cryostat.stages.size { keep_cold(cryostat) }
    }

    finished = run_stages(cryostat, finished)
    if finished == cryostat.stages.size { return }
  }
}

// That many stages were finished when the latest pass ended, or before the first.
spec fn is_progress(finished: Size, at_first: Size) -> Bool {
  if run_stages called { last run_stages returned finished } else { finished == at_first }
}

// Only a set-point ends a warm-up, so a cryostat with no stage left to run gets its last one again.
fn keep_cold(cryostat: Cryostat) {
  claim before Plant.cool_to(name, kelvin, _) {
    name == cryostat.name and kelvin == cryostat.stages.last()?.kelvin
  }

  stage = cryostat.stages[cryostat.stages.size - 1]
  Plant.cool_to(cryostat.name, stage.kelvin, stage.kelvin_per_minute)
}

fn stay_cold(cryostat: Cryostat) {
  claim if succeeds { is_cleared(cryostat) }

  while Plant.has_trips_ahead(cryostat.compressor) { next_minute(cryostat) }
}

// Runs the stages that follow the `kept` ones, until a trip. Returns how many are then finished.
fn run_stages(cryostat: Cryostat, kept: Size) -> Size {
  require kept <= cryostat.stages.size

  // Only a trip ends a pass, and the stage that it cuts short doesn't count as finished.
  claim kept <= result <= cryostat.stages.size
  claim (result < cryostat.stages.size) == is_tripped(cryostat)
  claim if result < cryostat.stages.size { result == kept + Plant.cool_to.calls.size - 1 }
  claim before Plant.cool_to(_, _, _) { not is_tripped(cryostat) }

  // Each earlier set-point has since been confirmed by this cryostat's own sensor.
  claim before Plant.cool_to(name, _, _) {
    name == cryostat.name
      and after Plant.cool_to(_, set_point, _) returned _ {
        any Plant.temperature(sensed) returned reading { sensed == name and reading <= set_point }
      }
  }

  // Even in a pass that a trip cuts short, each set-point and rate is the next stage's.
  claim before Plant.cool_to(_, kelvin, per_minute) {
    cryostat.stages.get(kept + Plant.cool_to.calls.size) is some(next)
      and kelvin == next.kelvin
      and per_minute == next.kelvin_per_minute
  }

  // Each stage has its own hold and then its own vent, before the next set-point or the end.
  claim before hold(_, held) {
    cryostat.stages.get(kept + Plant.cool_to.calls.size - 1) == held
  }

  claim before run_vent(_, _, vent) {
    hold.calls.size == Plant.cool_to.calls.size
      and cryostat.stages.get(kept + Plant.cool_to.calls.size - 1)?.vent == vent
  }

  claim before Plant.cool_to(_, _, _) {
    has_finished(cryostat.stages[kept..kept + Plant.cool_to.calls.size])
  }

  claim if result == cryostat.stages.size { has_finished(cryostat.stages[kept..]) }

  // No stage is skipped, and the last one is confirmed too.
  claim if result == cryostat.stages.size {
    Plant.cool_to.calls.map(call => call.args.kelvin)
      == cryostat.stages[kept..].map(stage => stage.kelvin)
  }

  claim if result == cryostat.stages.size {
    after Plant.cool_to(name, set_point, _) returned _ {
      any Plant.temperature(sensed) returned reading { sensed == name and reading <= set_point }
    }
  }

  // These carry the rules of `run` through the stages.
  claim before run_vent(_, _, _) { Plant.cool_to called }
  claim is_in_stages()
  claim before Plant.cool_to(_, _, _) { is_cleared(cryostat) }
  claim before Plant.open_vent(_, _) { is_cleared(cryostat) }

  for finished in kept..cryostat.stages.size {
    run_stage(cryostat, cryostat.stages[finished]) catch Tripped(_) { return finished }
  }

  cryostat.stages.size
}

fn run_stage(cryostat: Cryostat, stage: Stage) {
  reach_set_point(cryostat, stage)
  hold(cryostat, stage)
  if stage.vent is some(vent) { run_vent(cryostat, stage, vent) }
}

// There's been a hold for each of `stages`, and a vent for each that has one.
spec fn has_finished(stages: [Stage]) -> Bool {
  hold.calls.size == stages.size
    and run_vent.calls.size == stages.count(stage => stage.vent is not none)
}

// Only the sensor can end this wait. The stage's rate says nothing about where the cryostat is.
fn reach_set_point(cryostat: Cryostat, stage: Stage) {
  claim fails == is_tripped(cryostat)
  claim is_in_stages()
  claim before turns.wait_for(_) { is_cleared(cryostat) }
  claim if succeeds { is_cleared(cryostat) }

  Plant.cool_to(cryostat.name, stage.kelvin, stage.kelvin_per_minute)
  note(cryostat.name, :cooling(stage.name, stage.kelvin))
  loop {
    reading = Plant.temperature(cryostat.name)
    if reading <= stage.kelvin { return note(cryostat.name, :confirmed(stage.name, reading)) }
    next_minute(cryostat)
  }
}

fn hold(cryostat: Cryostat, stage: Stage) {
  claim if succeeds { turns.wait_for.calls.size == stage.hold_minutes }
  claim fails == is_tripped(cryostat)
  claim is_in_stages()
  claim if succeeds { is_cleared(cryostat) }

  if stage.hold_minutes > 0 {
    note(cryostat.name, :holding(stage.name, stage.hold_minutes))
  }

  wait_minutes(cryostat, stage.hold_minutes)
}

fn run_vent(cryostat: Cryostat, stage: Stage, vent: Vent) {
  // A cryostat opens only its own vent, and closes only the one that it has just opened.
  claim before Plant.open_vent(name, opened) {
    not Plant.open_vent called
      and any VentLine.join(asker, _, _, asked) returned joined {
        asker == cryostat.name
          and name == joined.cryostat
          and asked == vent
          and opened == joined.vent
      }
  }

  claim before Plant.close_vent(name) {
    name == cryostat.name and Plant.open_vent called and not Plant.close_vent called
  }

  // Its place in the line is a stage's, by the current minute.
  claim before VentLine.join(_, kind, asked_at, _) {
    kind is :stage and last Plant.now returned asked_at and turns.wait_for never called
  }

  // Even after a trip, it leaves neither its vent open nor its place in the line taken.
  claim after Plant.open_vent(_, _) returned _ { Plant.close_vent called }
  claim after VentLine.join(_, _, _, _) returned joined { VentLine.leave(joined) called }

  // Otherwise the vent stays open for its own minutes.
  claim if succeeds { Plant.open_vent called }
  claim before wait_minutes(_, minutes) { minutes == vent.minutes and Plant.open_vent called }
  claim before Plant.close_vent(_) { wait_minutes.calls.size == 1 }

  // There's no other wait while it's open.
  claim before wait_minutes(_, _) {
    after Plant.open_vent(_, _) returned _ { not turns.wait_for called }
  }

  claim after wait_minutes(_, _) returned _ { turns.wait_for never called }

  // A trip ends the vent, or the wait for it, in that same minute.
  claim fails == is_tripped(cryostat)
  claim before turns.wait_for(_) { is_cleared(cryostat) }

  // These carry the rules of `run` through a vent.
  claim before Plant.open_vent(_, _) { is_cleared(cryostat) }
  claim is_in_stages()
  claim if succeeds { is_cleared(cryostat) }

  place = VentLine.join(cryostat.name, :stage, Plant.now(), vent)
  with_cleanup(
    () => VentLine.leave(place),
    () => open_vent_when_clear(stage.name, place, () => next_minute(cryostat)),
  )
  with_cleanup(() => close_vent(cryostat, stage.name), () => wait_minutes(cryostat, vent.minutes))
}

// Unlike a stage's vent, this takes no notice of trips.
fn run_boil_off(cryostat: Cryostat, boil_off: BoilOff) {
  // It opens its own vent once, for all of the gas, and closes it after exactly its minutes.
  claim Plant.open_vent.calls.size == 1 and Plant.close_vent.calls.size == 1
  claim before Plant.open_vent(name, opened) {
    any VentLine.join(asker, _, _, asked) returned joined {
      asker == cryostat.name
        and asked.rise_bar == boil_off.rise_bar
        and asked.minutes == boil_off.minutes
        and name == joined.cryostat
        and opened == joined.vent
    }
  }

  claim before Plant.close_vent(name) {
    name == cryostat.name and wait_through_trips.calls.size == 1
  }

  claim before wait_through_trips(minutes) {
    minutes == boil_off.minutes
      and Plant.open_vent called
      and after Plant.open_vent(_, _) returned _ { not turns.wait_for called }
  }

  claim after wait_through_trips(_) returned _ { turns.wait_for never called }

  // It takes one place in the line, as a boil-off of the current minute, and keeps it until it
  // vents.
  claim VentLine.join.calls.size == 1
  claim before VentLine.join(_, kind, asked_at, _) {
    kind is :boil_off and last Plant.now returned asked_at and turns.wait_for never called
  }

  claim before VentLine.leave(_) { Plant.open_vent called }
  claim after VentLine.join(_, _, _, _) returned joined { VentLine.leave(joined) called }

  // These carry the rules of `run` through a boil-off.
  claim before Plant.open_vent(_, _) { is_in_line_to_boil_off() }
  claim before turns.wait_for(phase) { phase is :stages or (phase is :vents and is_in_stages()) }
  claim is_in_stages()

  place = VentLine.join(cryostat.name, :boil_off, Plant.now(), boil_off.vent())
  open_vent_when_clear("boil-off", place, () => turns.wait_for(:stages))
  VentLine.leave(place)
  wait_through_trips(boil_off.minutes)
  close_vent(cryostat, "boil-off")
}

// `label` is what the log calls the vent, and `pass_minute` waits for the next minute's stages.
fn open_vent_when_clear<E>(label: Str, place: Place, pass_minute: fn() fails E) {
  var logged: Obstacle? = none
  loop {
    turns.wait_for(:vents)
    obstacle = venting.try_open(place) else break
    if logged != obstacle { note(place.cryostat, :waiting(label, obstacle)) }
    logged = obstacle

    // After a trip, a stage's vent leaves the line here, before anyone looks at who's in it.
    pass_minute()
  }

  note(place.cryostat, :vent_opened(label, place.vent.rise_bar, Plant.gauge().pressure))
}

fn close_vent(cryostat: Cryostat, label: Str) {
  Plant.close_vent(cryostat.name)
  note(cryostat.name, :vent_closed(label, Plant.gauge().pressure))
}

// Waits until it can resume or start over. Returns how many of its `finished` stages it keeps.
fn finish_warm_up(cryostat: Cryostat, finished: Size) -> Size {
  require finished <= cryostat.stages.size

  // It keeps no stage that it hadn't finished, or that its last reading is warmer than.
  claim result <= finished
  claim last Plant.temperature(sensed) returned reading
    and sensed == cryostat.name
    and every stage in cryostat.stages[..result] { reading <= stage.kelvin }

  // If it's cold enough to resume, it keeps all that it can. Otherwise it keeps none.
  claim last Plant.temperature(_) returned reading
    and if cryostat.resume_kelvin is some(warmest) and reading <= warmest {
      result == finished or reading > cryostat.stages[result].kelvin
    } else {
      result == 0
    }

  // Each time the sensor goes past the boil-off's kelvin, a boil-off has been vented by the end,
  // and so before the next set-point.
  claim if cryostat.boil_off is some(boil_off) {
    after Plant.temperature(_) returned earlier {
      earlier > boil_off.kelvin
        or run_boil_off returned _
        or every Plant.temperature(_) returned later { later <= boil_off.kelvin }
    }
  }

  claim never uses Plant.cool_to

  // No other is vented: each one follows a crossing of its own.
  claim before run_boil_off(vented, boil_off) {
    vented == cryostat
      and cryostat.boil_off == boil_off
      and last Plant.temperature(_) returned reading
      and reading > boil_off.kelvin
      and has_read_at_most(boil_off.kelvin)
      and after run_boil_off(_, _) returned _ { has_read_at_most(boil_off.kelvin) }
  }

  claim before Plant.temperature(sensed) { sensed == cryostat.name }

  // These carry the rules of `run` through a warm-up.
  claim before Plant.open_vent(_, _) { is_in_line_to_boil_off() }
  claim before turns.wait_for(phase) { phase is :stages or (phase is :vents and is_in_stages()) }
  claim is_in_stages()
  claim is_cleared(cryostat) and may_cool_again(cryostat)

  var reading = Plant.temperature(cryostat.name), logged: Obstacle? = none
  while obstacle_to_cooling(cryostat, reading) is some(obstacle) {
    invariant last Plant.temperature(cryostat.name) returned reading
    invariant after turns.wait_for(_) returned _ {
      Plant.temperature(cryostat.name) returned reading
    }

    if logged != obstacle { note(cryostat.name, :waiting("warm-up", obstacle)) }
    logged = obstacle
    turns.wait_for(:stages)
    previous = replace(edit reading, Plant.temperature(cryostat.name))
    if cryostat.boil_off is some(boil_off) and previous <= boil_off.kelvin < reading {
      run_boil_off(cryostat, boil_off)

      // It has gone on warming, and any further wait is a new one.
      reading = Plant.temperature(cryostat.name)
      logged = none
    }
  }

  if not can_resume(cryostat, reading) {
    note(cryostat.name, :starting_over)
    return 0
  }

  note(cryostat.name, :resuming(reading))

  // No stage is warmer than the one before, so those that the sensor still confirms come first.
  cryostat.stages[..finished].find_where(stage => reading > stage.kelvin) else finished
}

spec fn has_read_at_most(kelvin: Kelvin) -> Bool {
  any Plant.temperature(_) returned reading { reading <= kelvin }
}

fn obstacle_to_cooling(cryostat: Cryostat, reading: Kelvin) -> Obstacle? {
  claim (result is none)
    == (Plant.is_running(cryostat.compressor) returned true
      and (reading >= 295 or (cryostat.resume_kelvin is some(warmest) and reading <= warmest)))

  if reading < room_temperature and not can_resume(cryostat, reading) {
    return :still_cold(cryostat.compressor)
  }

  if Plant.is_running(cryostat.compressor) { none } else { :stopped(cryostat.compressor) }
}

fn can_resume(cryostat: Cryostat, reading: Kelvin) -> Bool {
  cryostat.resume_kelvin is some(warmest) and reading <= warmest
}

fn wait_minutes(cryostat: Cryostat, minutes: Minutes) {
  claim if succeeds { turns.wait_for.calls.size == minutes }
  claim fails == is_tripped(cryostat)
  claim turns.wait_for.calls.size <= minutes
  claim before turns.wait_for(_) { is_cleared(cryostat) }
  claim if succeeds { is_cleared(cryostat) }
  claim if minutes > 0 { turns.wait_for(:stages) called }
  claim every turns.wait_for(phase) returned _ { phase is :stages }

  for _ in 0..minutes { next_minute(cryostat) }
}

fn wait_through_trips(minutes: Minutes) {
  claim turns.wait_for.calls.size == minutes
  claim if minutes > 0 { turns.wait_for(:stages) called }
  claim every turns.wait_for(phase) returned _ { phase is :stages }

  for _ in 0..minutes { turns.wait_for(:stages) }
}

// Every new minute in a stage comes through here, so that nothing is commanded on top of a warm-up.
fn next_minute(cryostat: Cryostat) {
  turns.wait_for(:stages)
  if Plant.is_warming(cryostat.name) { fail Tripped {} }
}

// Runs `cleanup` after `work`, even if a trip cuts that short.
fn with_cleanup(cleanup: fn(), work: fn() fails Tripped) {
  work() catch tripped {
    cleanup()
    fail tripped
  }

  cleanup()
}
