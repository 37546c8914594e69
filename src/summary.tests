import ./control
import ./drawn { Drawn }
import ./lab { BoilOff, Cryostat, Lab, Stage, TankRating, Vent }
import ./logbook { Event }
import ./model
import ./plant { Plant, Simulator, Trip }
import ./samples { cryostat, lab_of, stage }
import ./units { Kelvin }

fn summary_of(entries: [(Minutes, Str, Event)]) -> Text {
  var summary = Summary.new()
  for (minute, subject, event) in entries { summary.add(Entry { minute, subject, event }) }
  summary.lines().join("\n")
}

test "each wait lasts until that cryostat's next entry" {
  expect summary_of([
    (0, "b", :began),
    (0, "a", :began),
    (10, "b", :waiting("precool", :venting("a"))),
    (12, "south", :tripped),
    (15, "a", :cold),
    (15, "b", :waiting("precool", :tank_above(3))),
    (75, "b", :vent_opened("precool", 7, 3)),
    (90, "b", :cold),
  ]) == """
    b took 1h30m, from 0h00m to 1h30m, and waited for 1h05m of that
      precool: 0h05m from 0h10m, for a to finish its vent
      precool: 1h00m from 0h15m, for the tank to fall to 3 bar
    a took 0h15m, from 0h00m to 0h15m, and never waited
    """
}

test "a trip after the end makes a second cooldown, and the time spent cold is in neither" {
  expect summary_of([
    (0, "a", :began),
    (5, "a", :cold),
    (60, "a", :began),
    (60, "a", :waiting("warm-up", :still_cold("north"))),
    (63, "a", :waiting("warm-up", :stopped("north"))),
    (64, "a", :starting_over),
    (69, "a", :cold),
  ]) == """
    a took 0h05m, from 0h00m to 0h05m, and never waited
    a took 0h09m, from 1h00m to 1h09m, and waited for 0h04m of that
      warm-up: 0h03m from 1h00m, for room temperature after north tripped
      warm-up: 0h01m from 1h03m, for north to restart
    """
}

test "every time and wait agrees with a plain model, in any order of tasks" (drawn: Drawn)
    with Plant = Simulator.new(drawn.lab(), drawn.planned_trips()) {
  lab = drawn.lab()
  started = lab.select(drawn.started())
  var summary = Summary.new()
  simulate(() => control.run(lab, started, entry => summary.add(entry)))
  expect summary.lines() == model.summary(lab, started, drawn.planned_trips())
}

// Starts every cryostat.
fn summary_with(lab: Lab, trips: [Trip]) -> List<Text> {
  var summary = Summary.new()
  with Plant = Simulator.new(lab, trips) {
    control.run(lab, lab.cryostats, entry => summary.add(entry))
  }

  summary.lines()
}

// Generated labs seldom have more than three cryostats in line. Here all six ask at minute 1.
const crowded = lab_of(List.filled_by(6, index => {
  vent = Vent { rise_bar: 6, minutes: 2 }
  stages: List<Stage> = [
    stage("first", 195, vent: vent),
    stage("second", 95),
    stage("last", 4, 1, vent),
  ]
  cryostat("c{6 - index}", stages, if index % 2 == 0 { "north" } else { "south" })
}))

test "a long line for the tank agrees with the model, whenever a trip thins it out" {
  trips = [Trip { compressor: each("north", "south"), minute: each(0..40) }]
  expect summary_with(crowded, trips) == model.summary(crowded, crowded.cryostats, trips)
}

// They warm at different rates, so boil-offs join the line at different minutes, and some miss
// their chance to resume.
const crowded_with_boil_offs = Lab {
  ..crowded,
  cryostats: List.filled_by(6, index => Cryostat {
    ..crowded.cryostats[index],
    warm_kelvin_per_minute: Kelvin.units(5000 + 4000 * (index % 3)),
    resume_kelvin: if index == 5 { none } else { 220 },
    boil_off: BoilOff {
      kelvin: if index < 3 { 195 } else { 10 },
      rise_bar: 3,
      minutes: 1 + index % 3,
    },
  }),
}

test "a long line with boil-offs agrees with the model, through a second trip" {
  minute = each(0..70)
  trips = [
    Trip { compressor: each("north", "south"), minute },
    Trip { compressor: each("north", "south"), minute: minute + each(5, 9) },
  ]

  lab = crowded_with_boil_offs
  expect summary_with(lab, trips) == model.summary(lab, lab.cryostats, trips)
}

// Its vent comes at room temperature, so after a trip with no delay it asks again in that minute.
const warm_vent = Lab {
  ..lab_of([cryostat("a", [stage("purge", 295, vent: Vent { rise_bar: 4, minutes: 1 })], "south")]),
  tank: TankRating { limit_bar: 10, start_bar: 9, recovery_bar_per_minute: 1 },
}

test "a trip ends a wait, even if the same one begins again at once" {
  trips = [Trip { compressor: "south", minute: 1 }]
  expect summary_with(warm_vent, trips) == model.summary(warm_vent, warm_vent.cryostats, trips)
  expect summary_with(warm_vent, trips).join("\n") == """
    a took 0h04m, from 0h00m to 0h04m, and waited for 0h03m of that
      purge: 0h01m from 0h00m, for the tank to fall to 6 bar
      purge: 0h02m from 0h01m, for the tank to fall to 6 bar
    """
}
