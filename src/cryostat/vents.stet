// Takes a cryostat through one vent, from joining the line for the tank to closing it.
import ../lab { Cryostat, Stage, Vent }
import ../logbook { Obstacle, note }
import ../plant { Plant }
import ../turns
import ../vent_line { Place, VentLine }
import ./terms { is_cleared, is_in_stages, is_tripped }
import ./waits { Tripped, next_minute, wait_minutes }

pub fn run_vent(cryostat: Cryostat, stage: Stage, vent: Vent) {
  // A cryostat opens only its own vent, and closes only the one that it has just opened.
  claim before Plant.open_vent(name, opened) {
    not Plant.open_vent called
      and any VentLine.join(asker, _, _, asked) returned joined {
        asker == cryostat.name
          and name == joined.cryostat
          and asked == vent
          and opened == joined.vent
      }
  }

  claim before Plant.close_vent(name) {
    name == cryostat.name and Plant.open_vent called and not Plant.close_vent called
  }

  // Its place in the line is a stage's, by the current minute.
  claim before VentLine.join(_, kind, asked_at, _) {
    kind is :stage and last Plant.now returned asked_at and turns.wait_for never called
  }

  // Even after a trip, it leaves neither its vent open nor its place in the line taken.
  claim after Plant.open_vent(_, _) returned _ { Plant.close_vent called }
  claim after VentLine.join(_, _, _, _) returned joined { VentLine.leave(joined) called }

  // Otherwise the vent stays open for its own minutes.
  claim if succeeds { Plant.open_vent called }
  claim before wait_minutes(_, minutes) { minutes == vent.minutes and Plant.open_vent called }
  claim before Plant.close_vent(_) { wait_minutes.calls.size == 1 }

  // There's no other wait while it's open.
  claim before wait_minutes(_, _) {
    after Plant.open_vent(_, _) returned _ { not turns.wait_for called }
  }

  claim after wait_minutes(_, _) returned _ { turns.wait_for never called }

  // A trip ends the vent, or the wait for it, in that same minute.
  claim fails == is_tripped(cryostat)
  claim before turns.wait_for(_) { is_cleared(cryostat) }

  // These carry the rules of `sequence.run` through a vent.
  claim before Plant.open_vent(_, _) { is_cleared(cryostat) }
  claim is_in_stages()
  claim if succeeds { is_cleared(cryostat) }

  place = VentLine.join(cryostat.name, :stage, Plant.now(), vent)
  with_cleanup(
    () => VentLine.leave(place),
    () => open_vent_when_clear(stage.name, place, () => next_minute(cryostat)),
  )
  with_cleanup(() => close_vent(cryostat, stage.name), () => wait_minutes(cryostat, vent.minutes))
}

// `label` is what the log calls the vent, and `pass_minute` waits for the next minute's stages.
pub fn open_vent_when_clear<E>(label: Str, place: Place, pass_minute: fn() fails E) {
  var logged: Obstacle? = none
  loop {
    turns.wait_for(:vents)
    obstacle = vent_line.try_open(place) else break
    if logged != obstacle { note(place.cryostat, :waiting(label, obstacle)) }
    logged = obstacle

    // After a trip, a stage's vent leaves the line here, before anyone looks at who's in it.
    pass_minute()
  }

  note(place.cryostat, :vent_opened(label, place.vent.rise_bar, Plant.gauge().pressure))
}

pub fn close_vent(cryostat: Cryostat, label: Str) {
  Plant.close_vent(cryostat.name)
  note(cryostat.name, :vent_closed(label, Plant.gauge().pressure))
}

// Runs `cleanup` after `work`, even if a trip cuts that short.
fn with_cleanup(cleanup: fn(), work: fn() fails Tripped) {
  work() catch tripped {
    cleanup()
    fail tripped
  }

  cleanup()
}
