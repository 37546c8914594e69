// The technician's description of the lab, and the checks that it passes before anything runs.
import json { Json }
import unicode
import ./units { Bar, Kelvin, Minutes, room_temperature, show_bar, show_kelvin }

pub type Name = Text where is_name(it), "must be one line of text that isn't blank"
pub type PositiveKelvin = Kelvin where it > 0, "must be above 0"
pub type ColdKelvin = Kelvin where 0 < it < room_temperature, "must be above 0 and below 295"
pub type StartKelvin = Kelvin where 0 < it <= room_temperature, "must be above 0 and at most 295"
pub type PositiveBar = Bar where it > 0, "must be above 0"
pub type Pressure = Bar where it >= 0, "can't be negative"
pub type VentMinutes = Int where it >= 1, "must be at least 1"
pub type Stages = List<Stage> where not it.is_empty(), "needs at least one stage"
pub type Cryostats = List<Cryostat> where not it.is_empty(), "needs at least one cryostat"

// The order of `cryostats` is the declared order.
pub data Lab { tank: TankRating, compressors: List<Compressor>, cryostats: Cryostats }

pub data TankRating {
  limit_bar: PositiveBar,
  start_bar: Pressure = 0,
  recovery_bar_per_minute: PositiveBar,
} where start_bar <= limit_bar, "start_bar is over limit_bar"

pub data Compressor { name: Name, restart_minutes: Minutes }

pub data Cryostat {
  name: Name,
  compressor: Name,
  start_kelvin: StartKelvin = room_temperature,
  warm_kelvin_per_minute: PositiveKelvin = 1,
  // After a trip, it needn't start over if it's still this cold.
  resume_kelvin: ColdKelvin? = none,
  boil_off: BoilOff? = none,
  stages: Stages,
}

// A stage cools to its set-point, holds it, and then vents.
pub data Stage {
  name: Name,
  kelvin: PositiveKelvin,
  kelvin_per_minute: PositiveKelvin,
  hold_minutes: Minutes = 0,
  vent: Vent?,
}

// `rise_bar` is how far the gas would raise the tank's pressure if none were recovered meanwhile.
pub data Vent { rise_bar: PositiveBar, minutes: VentMinutes }

// The vent that a cryostat owes each time it goes from `kelvin` or colder to warmer.
pub data BoilOff { kelvin: ColdKelvin, rise_bar: PositiveBar, minutes: VentMinutes }

pub fn BoilOff.vent(self) -> Vent { Vent { rise_bar: @rise_bar, minutes: @minutes } }

Lab is Json

// Something that the technician has to mend, in the lab's file or on the command line.
pub data Mistake { message: Text }

// Each cryostat's `compressor` comes back in its declared spelling.
pub fn read(source: [u8]) -> Lab {
  claim if succeeds {
    every cryostat in result.cryostats { result.can_cool(cryostat) }
  }

  var lab = json.decode_strict<Lab>(source) catch e { fail Mistake { message: "{e}" } }
  lab.check_names()
  lab.respell_compressors()
  for cryostat in lab.cryostats { lab.check_cryostat(cryostat) }
  lab
}

// The names of all the equipment: the compressors, and then the cryostats in their declared order.
pub fn Lab.names(self) -> List<Text> {
  @compressors.map(compressor => Text(compressor.name))
    + @cryostats.map(cryostat => Text(cryostat.name))
}

// Each name's place in `names`.
pub fn Lab.ranks(self) -> Map<Text, Int> {
  var ranks = Map<Text, Int>()
  for rank, name in @names() { ranks[name] = rank }
  ranks
}

// The named cryostats in their declared order, or all of them if there are no names.
pub fn Lab.select(self, names: [Text]) -> List<Cryostat> {
  if names.is_empty() { return @cryostats }

  spellings = Spellings.new(@cryostats.map(cryostat => cryostat.name))
  var selected = Set<Text>()
  for name in names {
    declared = spellings.declared(name)
      else fail Mistake { message: "there's no cryostat named {name}" }
    selected.add(declared)
  }

  @cryostats.filter(cryostat => selected.has(cryostat.name))
}

// Finds how a name was declared. Each reference goes through this as it's read, so the rest of the
// program only meets declared spellings, and can compare them with `==`.
pub type Spellings { by_appearance: Map<Text, Name> }

fn Spellings.new(names: [Name]) -> Spellings {
  Spellings { by_appearance: Map.of(names, name => (appearance(name), name)) }
}

pub fn Spellings.declared(self, typed: Str) -> Name? { @by_appearance.get(appearance(typed)) }

pub fn Lab.compressor_spellings(self) -> Spellings {
  Spellings.new(@compressors.map(compressor => compressor.name))
}

// A name that's no compressor's is left for `check_cryostat` to refuse.
fn Lab.respell_compressors(edit self) {
  // Each cryostat gets the exact name of the compressor that its own looks like, and nothing else
  // changes.
  claim self == Lab { ..old self, cryostats: @cryostats }
    and @cryostats.size == (old @cryostats).size
  claim every at, cryostat in @cryostats {
    was = (old @cryostats)[at]
    cryostat == Cryostat { ..was, compressor: cryostat.compressor }
      and appearance(cryostat.compressor) == appearance(was.compressor)
      and if any compressor in @compressors {
        appearance(compressor.name) == appearance(was.compressor)
      } {
        any compressor in @compressors { compressor.name == cryostat.compressor }
      }
  }

  spellings = @compressor_spellings()
  for edit cryostat in @cryostats {
    if spellings.declared(cryostat.compressor) is some(name) { cryostat.compressor = name }
  }
}

fn is_name(text: Str) -> Bool {
  not appearance(text).is_empty()
    and text.char_list().all(c => c >= ' ' and not c.is_unsafe_to_print())
}

// What a reader sees of a name: no invisible characters, one form of each accent, and single spaces
// between its words.
fn appearance(name: Str) -> Text {
  var visible = ""
  for c in name.chars {
    if not unicode.is_default_ignorable(c) { visible.push_char(c) }
  }

  unicode.words(unicode.nfc(visible)).join(" ")
}

// The log tells equipment apart only by name, so a cryostat can't share a compressor's either.
fn Lab.check_names(self) {
  var seen = Set<Text>()
  for name in @names().map(typed => appearance(typed)) {
    if not seen.add(name) { fail Mistake { message: "the name {name} is used twice" } }
  }
}

// It has a compressor, no stage is warmer than the last or the room, and each vent fits the empty
// tank.
spec fn Lab.can_cool(self, cryostat: Cryostat) -> Bool {
  (any compressor in @compressors { compressor.name == cryostat.compressor })
    and (if cryostat.boil_off is some(boil_off) { boil_off.rise_bar <= @tank.limit_bar })
    and every at, stage in cryostat.stages {
      stage.kelvin <= (if at == 0 { 295 } else { cryostat.stages[at - 1].kelvin })
        and if stage.vent is some(vent) { vent.rise_bar <= @tank.limit_bar }
    }
}

fn Lab.check_cryostat(self, cryostat: Cryostat) {
  claim succeeds == @can_cool(cryostat)

  if not @compressors.any(compressor => compressor.name == cryostat.compressor) {
    fail Mistake { message: "{cryostat.name}: there's no compressor named {cryostat.compressor}" }
  }

  if cryostat.boil_off is some(boil_off) {
    @check_vent("{cryostat.name}, boil_off", boil_off.vent())
  }

  var previous = room_temperature
  for stage in cryostat.stages {
    place = "{cryostat.name}, stage {stage.name}"
    if stage.kelvin > previous {
      fail Mistake {
        message: "{place}: {show_kelvin(stage.kelvin)} is warmer than the "
          + "{show_kelvin(previous)} that it starts from",
      }
    }

    if stage.vent is some(vent) { @check_vent(place, vent) }
    previous = stage.kelvin
  }
}

// A vent that can't fit would wait forever, and so would every vent behind it.
fn Lab.check_vent(self, place: Str, vent: Vent) {
  if vent.rise_bar > @tank.limit_bar {
    fail Mistake {
      message: "{place}: a vent of {show_bar(vent.rise_bar)} can never fit under the tank's "
        + "limit of {show_bar(@tank.limit_bar)}",
    }
  }
}
