// Takes a cryostat through one vent, from joining the line for the tank to closing it. A stage's
// vent and a boil-off differ in just two ways: a boil-off goes ahead in the line, and a trip
// doesn't end it.
import ../lab { Cryostat, Vent }
import ../logbook { Obstacle, note }
import ../plant { Plant }
import ../turns
import ../vent_line { Place, VentKind, VentLine }
import ./terms { is_cleared, is_in_line_to_boil_off, is_in_stages, is_tripped, may_wait_for }
import ./waits { OnTrip, Tripped, next_minute, wait_minutes }

table on_trip_for(kind: VentKind) -> OnTrip {
  :stage    => :stop
  :boil_off => :carry_on
}

// `label` is what the log calls the vent.
pub fn run_vent(cryostat: Cryostat, kind: VentKind, label: Str, vent: Vent) {
  // A cryostat opens only its own vent, and closes only the one that it has just opened.
  claim before Plant.open_vent(name, opened) {
    not Plant.open_vent called
      and any VentLine.join(asker, _, _, asked) returned joined {
        asker == cryostat.name
          and name == joined.cryostat
          and asked == vent
          and opened == joined.vent
      }
  }

  claim before Plant.close_vent(name) {
    name == cryostat.name and Plant.open_vent called and not Plant.close_vent called
  }

  // It takes one place in the line, by its kind and the current minute, and keeps that until it
  // vents or a trip ends it.
  claim VentLine.join.calls.size == 1
  claim before VentLine.join(_, joined_as, asked_at, _) {
    joined_as == kind and last Plant.now returned asked_at and turns.wait_for never called
  }

  claim before VentLine.leave(_) {
    Plant.open_vent called or (kind is :stage and is_tripped(cryostat))
  }

  // Even after a trip, it leaves neither its vent open nor its place in the line taken.
  claim after Plant.open_vent(_, _) returned _ { Plant.close_vent called }
  claim after VentLine.join(_, _, _, _) returned joined { VentLine.leave(joined) called }

  // Otherwise the vent opens once, and stays open for its own minutes.
  claim if succeeds {
    Plant.open_vent.calls.size == 1 and Plant.close_vent.calls.size == 1
  }

  claim before wait_minutes(_, minutes, _) { minutes == vent.minutes and Plant.open_vent called }
  claim before Plant.close_vent(_) { wait_minutes.calls.size == 1 }

  // There's no other wait while it's open.
  claim before wait_minutes(_, _, _) {
    after Plant.open_vent(_, _) returned _ { not turns.wait_for called }
  }

  claim after wait_minutes(_, _, _) returned _ { turns.wait_for never called }

  // A trip ends a stage's vent, or the wait for it, in that same minute. A boil-off never even
  // looks for one.
  claim fails == is_tripped(cryostat)
  claim before turns.wait_for(_) { kind is :boil_off or is_cleared(cryostat) }
  claim if kind is :boil_off { succeeds and Plant.is_warming never called }

  // These carry the rules of `sequence.run` through a vent.
  claim before Plant.open_vent(_, _) {
    if kind is :stage { is_cleared(cryostat) } else { is_in_line_to_boil_off() }
  }

  claim before turns.wait_for(phase) { may_wait_for(phase) }
  claim is_in_stages()
  claim if succeeds and kind is :stage { is_cleared(cryostat) }

  on_trip = on_trip_for(kind)
  place = VentLine.join(cryostat.name, kind, Plant.now(), vent)
  with_cleanup(
    () => VentLine.leave(place),
    () => open_vent_when_clear(cryostat, label, place, on_trip),
  )
  with_cleanup(
    () => close_vent(cryostat, label),
    () => wait_minutes(cryostat, vent.minutes, on_trip),
  )
}

fn open_vent_when_clear(cryostat: Cryostat, label: Str, place: Place, on_trip: OnTrip) {
  var logged: Obstacle? = none
  loop {
    turns.wait_for(:vents)
    obstacle = vent_line.try_open(place) else break
    if logged != obstacle {
      note(cryostat.name, :waiting(label, obstacle))
      logged = obstacle
    }

    // After a trip, a stage's vent leaves the line here, before anyone looks at who's in it.
    next_minute(cryostat, on_trip)
  }

  note(cryostat.name, :vent_opened(label, place.vent.rise_bar, Plant.gauge().pressure))
}

fn close_vent(cryostat: Cryostat, label: Str) {
  Plant.close_vent(cryostat.name)
  note(cryostat.name, :vent_closed(label, Plant.gauge().pressure))
}

// Runs `cleanup` after `work`, even if a trip cuts that short.
fn with_cleanup(cleanup: fn(), work: fn() fails Tripped) {
  work() catch tripped {
    cleanup()
    fail tripped
  }

  cleanup()
}
