// A plain version of the whole lab, to compare the program with. It's one loop over the minutes,
// with no tasks, and shares only the lab's types with the program.
import ./lab { Cryostat, Lab, Vent }
import ./plant { Trip }
import ./units { Bar, Kelvin }

type Timing { cryostat: Text, start: Int, end: Int = 0, waited: List<IdleMinute> = [] }

// One minute that a cryostat spent waiting. `asked_at` is when it joined the line, if it's in that.
type IdleMinute { minute: Int, label: Text, reason: Text, asked_at: Int? = none }

type Activity =
  | left_alone
  | cooling
  | holding(until: Int)
  | queued(since: Int)
  | venting(until: Int, gas_left: Bar)
  | warming
  | cold

// `timing` is the index of its latest cooldown, if it was started, and `finished` has the indexes
// of stages. While it owes a boil-off, that's what it's queued for or venting.
type Unit {
  cryostat: Cryostat,
  timing: Int?,
  kelvin: Kelvin,
  stage: Int = 0,
  finished: List<Int> = [],
  owes_boil_off: Bool = false,
  activity: Activity = :cooling,
}

// The lines that the program should print after its log.
pub fn summary(lab: Lab, started: [Cryostat], trips: [Trip]) -> List<Text> {
  timings(lab, started, trips).flat_map(timing => timing.lines())
}

// Returns each cooldown, in the order they began.
fn timings(lab: Lab, started: [Cryostat], trips: [Trip]) -> List<Timing> {
  var units = List<Unit>(), found = List<Timing>()
  for cryostat in lab.cryostats {
    if started.has(cryostat) {
      units.push(Unit { cryostat, timing: found.size, kelvin: cryostat.start_kelvin })
      found.push(Timing { cryostat: cryostat.name, start: 0 })
    } else {
      units.push(Unit {
        cryostat,
        timing: none,
        kelvin: cryostat.start_kelvin,
        activity: :left_alone,
      })
    }
  }

  var pressure: Bar = lab.tank.start_bar, now = 0
  while units.any(unit => unit.is_under_way()) or trips.any(trip => trip.minute >= now) {
    for edit unit in units {
      if trips.has(Trip { compressor: unit.cryostat.compressor, minute: now }) {
        if unit.activity is :cold {
          unit.timing = found.size
          found.push(Timing { cryostat: unit.cryostat.name, start: now })
        }

        if not unit.owes_boil_off { unit.activity = :warming }
      }

      if unit.activity is :cold { continue }
      unit.step(now, is_stopped(lab, trips, unit.cryostat.compressor, now))
      if unit.timing is some(timing) { found[timing].end = now }
    }

    open_next_vent(edit units, lab.tank.limit_bar - pressure, now)
    for index, unit in units {
      timing = unit.timing else continue
      if idle_minute(lab, units, index, now) is some(idle) { found[timing].waited.push(idle) }
    }

    for edit unit in units { pressure += unit.pass_minute(now) }
    pressure = max(pressure - lab.tank.recovery_bar_per_minute, 0)
    now += 1
  }

  found
}

fn is_stopped(lab: Lab, trips: [Trip], name: Str, now: Int) -> Bool {
  lab.compressors.any(
    compressor => compressor.name == name and trips.any(trip => {
      trip.compressor == name and trip.minute <= now < trip.minute + compressor.restart_minutes
    })
  )
}

fn Unit.is_under_way(self) -> Bool { @timing is not none and @activity is not :cold }

// Does all that takes no time.
fn Unit.step(edit self, now: Int, is_stopped: Bool) {
  loop {
    stage = @cryostat.stages[@stage]
    match @activity {
      :warming if @owes_boil_off => @activity = :queued(now)
      :venting(until, _) if until == now and @owes_boil_off => {
        @owes_boil_off = false
        @activity = :warming
      }
      :warming if @timing is none => return
      :warming if @kelvin == 295 and not is_stopped => {
        @finished = []
        @begin_next_stage()
      }
      :warming if @is_cold_enough() and not is_stopped => {
        @finished = @finished.filter(index => @kelvin <= @cryostat.stages[index].kelvin)
        @begin_next_stage()
      }
      :cooling if @kelvin <= stage.kelvin => @activity = :holding(now + stage.hold_minutes)
      :holding(until) if until == now and stage.vent is not none => @activity = :queued(now)
      :holding(until) | :venting(until, _) if until == now => {
        @finished.push(@stage)
        @begin_next_stage()
      }
      else => return
    }
  }
}

fn Unit.is_cold_enough(self) -> Bool {
  if @cryostat.resume_kelvin is some(resume_kelvin) { @kelvin <= resume_kelvin } else { false }
}

fn Unit.begin_next_stage(edit self) {
  for index in 0..@cryostat.stages.size {
    if @finished.has(index) { continue }
    @stage = index
    @activity = :cooling
    return
  }

  @activity = :cold
}

fn open_next_vent(edit units: [Unit], room: Bar, now: Int) {
  if units.any(unit => unit.activity is :venting(_, _)) { return }
  first = line_for_tank(units, now).first() else return
  (_, vent) = units[first].wanted_vent()
  if vent.rise_bar <= room {
    units[first].activity = :venting(now + vent.minutes, vent.rise_bar)
  }
}

// The indexes of the units that are queued, in the order that they'll vent.
fn line_for_tank(units: [Unit], now: Int) -> List<Int> {
  var line = List<Int>()
  for is_boil_off in [true, false] {
    for minute in 0..=now {
      for index, unit in units {
        if unit.activity == :queued(minute) and unit.owes_boil_off == is_boil_off {
          line.push(index)
        }
      }
    }
  }

  line
}

// The vent that it's queued for, and its label in the summary.
fn Unit.wanted_vent(self) -> (Text, Vent) {
  if @owes_boil_off and @cryostat.boil_off is some(boil_off) {
    return ("boil-off", Vent { rise_bar: boil_off.rise_bar, minutes: boil_off.minutes })
  }

  stage = @cryostat.stages[@stage]
  (stage.name, stage.vent else panic("it's queued for a vent"))
}

// Why the unit at `index` spends this minute waiting, if it does.
fn idle_minute(lab: Lab, units: [Unit], index: Int, now: Int) -> IdleMinute? {
  unit = units[index]
  if unit.activity is :warming {
    reason = if unit.kelvin == 295 or unit.is_cold_enough() {
      "{unit.cryostat.compressor} to restart"
    } else {
      "room temperature after {unit.cryostat.compressor} tripped"
    }

    return IdleMinute { minute: now, label: "warm-up", reason }
  }

  :queued(since) = unit.activity else return none
  (label, vent) = unit.wanted_vent()
  reason = if just_ahead(units, index, now) is some(ahead) {
    name = units[ahead].cryostat.name
    if units[ahead].activity is :venting(_, _) {
      "{name} to finish its vent"
    } else {
      "its turn after {name}"
    }
  } else {
    "the tank to fall to {(lab.tank.limit_bar - vent.rise_bar).text().without_trailing_zeros()} bar"
  }

  IdleMinute { minute: now, label, reason, asked_at: since }
}

// The index of whoever vents last before the unit at `index`, which is queued.
fn just_ahead(units: [Unit], index: Int, now: Int) -> Int? {
  var ahead: Int? = units.find_where(unit => unit.activity is :venting(_, _))
  for at in line_for_tank(units, now) {
    if at == index { return ahead }
    ahead = at
  }

  panic("it's in the line")
}

// Returns the gas that it sent to the tank.
fn Unit.pass_minute(edit self, now: Int) -> Bar {
  stage = @cryostat.stages[@stage]
  was = @kelvin
  if @activity is :cooling {
    @kelvin = max(@kelvin - stage.kelvin_per_minute, stage.kelvin)
  }

  if @activity is :warming or @owes_boil_off {
    @kelvin = min(@kelvin + @cryostat.warm_kelvin_per_minute, 295)
  }

  if @cryostat.boil_off is some(boil_off) and was <= boil_off.kelvin and @kelvin > boil_off.kelvin {
    @owes_boil_off = true
  }

  :venting(until, gas_left) = @activity else return 0
  gas = gas_left.div(until - now, :down)
  @activity = :venting(until, gas_left - gas)
  gas
}

fn Timing.lines(self) -> List<Text> {
  waiting = if @waited.is_empty() {
    "never waited"
  } else {
    "waited for {time(@waited.size)} of that"
  }

  var lines: List<Text> = [
    "{@cryostat} took {time(@end - @start)}, from {time(@start)} to {time(@end)}, and {waiting}",
  ]

  // A wait is an unbroken run of minutes with the same label, reason and place in the line.
  var length = 0
  for at, idle in @waited {
    length += 1
    if @waited.get(at + 1) == IdleMinute { ..idle, minute: idle.minute + 1 } { continue }
    lines.push(
      "  {idle.label}: {time(length)} from {time(idle.minute + 1 - length)}, for {idle.reason}"
    )
    length = 0
  }

  lines
}

fn time(minutes: Int) -> Text { "{minutes / 60}h{(minutes % 60).zero_pad(2)}m" }
