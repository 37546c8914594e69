// The technician's description of the lab, and the checks that it passes before anything runs.
import json { Json }
import ./names { Directory, Name, first_repeat, is_same_name }
import ./units { Bar, Kelvin, Minutes, room_temperature, show_bar, show_kelvin }

pub type PositiveKelvin = Kelvin where it > 0, "must be above 0"
pub type ColdKelvin = Kelvin where 0 < it < room_temperature, "must be above 0 and below 295"
pub type StartKelvin = Kelvin where 0 < it <= room_temperature, "must be above 0 and at most 295"
pub type PositiveBar = Bar where it > 0, "must be above 0"
pub type Pressure = Bar where it >= 0, "can't be negative"
pub type VentMinutes = Int where it >= 1, "must be at least 1"
pub type Stages = List<Stage> where not it.is_empty(), "needs at least one stage"
pub type Cryostats = List<Cryostat> where not it.is_empty(), "needs at least one cryostat"

// The order of `cryostats` is the declared order.
pub data Lab { tank: TankRating, compressors: List<Compressor>, cryostats: Cryostats }

pub data TankRating {
  limit_bar: PositiveBar,
  start_bar: Pressure = 0,
  recovery_bar_per_minute: PositiveBar,
} where start_bar <= limit_bar, "start_bar is over limit_bar"

pub data Compressor { name: Name, restart_minutes: Minutes }

pub data Cryostat {
  name: Name,
  compressor: Name,
  start_kelvin: StartKelvin = room_temperature,
  warm_kelvin_per_minute: PositiveKelvin = 1,
  // After a trip, it needn't start over if it's still this cold.
  resume_kelvin: ColdKelvin? = none,
  boil_off: BoilOff? = none,
  stages: Stages,
}

// A stage cools to its set-point, holds it, and then vents.
pub data Stage {
  name: Name,
  kelvin: PositiveKelvin,
  kelvin_per_minute: PositiveKelvin,
  hold_minutes: Minutes = 0,
  vent: Vent?,
}

// `rise_bar` is how far the gas would raise the tank's pressure if none were recovered meanwhile.
pub data Vent { rise_bar: PositiveBar, minutes: VentMinutes }

// The vent that a cryostat owes each time it goes from `kelvin` or colder to warmer.
pub data BoilOff { kelvin: ColdKelvin, rise_bar: PositiveBar, minutes: VentMinutes }

pub fn BoilOff.vent(self) -> Vent { Vent { rise_bar: @rise_bar, minutes: @minutes } }

Lab is Json

// Something that the technician has to mend, in the lab's file or on the command line.
pub data Mistake { message: Text }

// Each cryostat's `compressor` comes back in its declared spelling.
pub fn read(source: [u8]) -> Lab {
  claim if succeeds {
    every cryostat in result.cryostats { result.can_cool(cryostat) }
  }

  var lab = json.decode_strict<Lab>(source) catch e { fail Mistake { message: "{e}" } }

  // The log tells equipment apart only by name, so a cryostat can't share a compressor's either.
  if first_repeat(lab.names()) is some(name) {
    fail Mistake { message: "the name {name} is used twice" }
  }

  lab.check_cryostats()
  lab
}

// The names of all the equipment: the compressors, and then the cryostats in their declared order.
pub fn Lab.names(self) -> List<Text> {
  @compressors.map(compressor => Text(compressor.name))
    + @cryostats.map(cryostat => Text(cryostat.name))
}

// Each name's place in `names`.
pub fn Lab.ranks(self) -> Map<Text, Int> {
  var ranks = Map<Text, Int>()
  for rank, name in @names() { ranks[name] = rank }
  ranks
}

// The named cryostats in their declared order, or all of them if there are no names.
pub fn Lab.select(self, names: [Text]) -> List<Cryostat> {
  if names.is_empty() { return @cryostats }

  directory = Directory.new(@cryostats.map(cryostat => cryostat.name))
  var selected = Set<Text>()
  for name in names {
    position = directory.find(name)
      else fail Mistake { message: "there's no cryostat named {name}" }
    selected.add(@cryostats[position].name)
  }

  @cryostats.filter(cryostat => selected.has(cryostat.name))
}

pub fn Lab.compressor_directory(self) -> Directory {
  Directory.new(@compressors.map(compressor => compressor.name))
}

// Refuses the first cryostat that can't be cooled, and gives each `compressor` its declared
// spelling.
fn Lab.check_cryostats(edit self) {
  claim succeeds == every cryostat in old @cryostats {
    (any compressor in @compressors { is_same_name(compressor.name, cryostat.compressor) })
      and is_workable(cryostat, @tank)
  }

  // Each cryostat gets the exact name of the compressor that its own looks like, and nothing else
  // changes.
  claim if succeeds {
    every cryostat in @cryostats { @can_cool(cryostat) }
  }

  claim self == Lab { ..old self, cryostats: @cryostats }
    and @cryostats.size == (old @cryostats).size
  claim every at, cryostat in @cryostats {
    was = (old @cryostats)[at]
    cryostat == Cryostat { ..was, compressor: cryostat.compressor }
      and is_same_name(cryostat.compressor, was.compressor)
  }

  directory = @compressor_directory()
  for edit cryostat in @cryostats {
    position = directory.find(cryostat.compressor) else fail Mistake {
      message: "{cryostat.name}: there's no compressor named {cryostat.compressor}",
    }

    cryostat.compressor = @compressors[position].name
    check_stages_and_vents(cryostat, @tank)
  }
}

spec fn Lab.can_cool(self, cryostat: Cryostat) -> Bool {
  (any compressor in @compressors { compressor.name == cryostat.compressor })
    and is_workable(cryostat, @tank)
}

// No stage is warmer than the last or the room, and each vent fits the empty tank.
spec fn is_workable(cryostat: Cryostat, tank: TankRating) -> Bool {
  (if cryostat.boil_off is some(boil_off) { boil_off.rise_bar <= tank.limit_bar })
    and every at, stage in cryostat.stages {
      stage.kelvin <= (if at == 0 { 295 } else { cryostat.stages[at - 1].kelvin })
        and if stage.vent is some(vent) { vent.rise_bar <= tank.limit_bar }
    }
}

fn check_stages_and_vents(cryostat: Cryostat, tank: TankRating) {
  claim succeeds == is_workable(cryostat, tank)

  if cryostat.boil_off is some(boil_off) {
    check_vent("{cryostat.name}, boil_off", boil_off.vent(), tank)
  }

  var previous = room_temperature
  for stage in cryostat.stages {
    place = "{cryostat.name}, stage {stage.name}"
    if stage.kelvin > previous {
      fail Mistake {
        message: "{place}: {show_kelvin(stage.kelvin)} is warmer than the "
          + "{show_kelvin(previous)} that it starts from",
      }
    }

    if stage.vent is some(vent) { check_vent(place, vent, tank) }
    previous = stage.kelvin
  }
}

// A vent that can't fit would wait forever, and so would every vent behind it.
fn check_vent(place: Str, vent: Vent, tank: TankRating) {
  if vent.rise_bar > tank.limit_bar {
    fail Mistake {
      message: "{place}: a vent of {show_bar(vent.rise_bar)} can never fit under the tank's "
        + "limit of {show_bar(tank.limit_bar)}",
    }
  }
}
