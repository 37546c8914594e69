// Generated labs. Their numbers are few and small, so that vents and trips often coincide.
import ./lab { BoilOff, ColdKelvin, Compressor, Cryostat, Lab, Stage, TankRating, Vent }
import ./plant { Trip }
import ./units { Bar, Kelvin }

pub data Drawn {
  tank: DrawnTank,
  north_restart: UpToFive,
  south_restart: UpToFive,
  cryostats: DrawnCryostats,
  trips: DrawnTrips,
}

type UpToThree = Int where 0 <= it <= 3
type UpToFive = Int where 0 <= it <= 5
type UpToTen = Int where 0 <= it <= 10
type OneToThree = Int where 1 <= it <= 3
type OneToTen = Int where 1 <= it <= 10
type DrawnCryostats = List<DrawnCryostat> where 1 <= it.size <= 4
type DrawnStages = List<DrawnStage> where 1 <= it.size <= 3
type DrawnTrips = List<DrawnTrip> where it.size <= 3

data DrawnTank { start_bar: UpToTen, limit_extra: Fraction, recovery: Recovery }

data DrawnCryostat {
  is_on_south: Bool,
  is_left_out: Bool,
  start: DrawnKelvin?,
  warm_rate: Rate,
  resume: DrawnKelvin?,
  boil_off: (DrawnKelvin, DrawnVent)?,
  stages: DrawnStages,
}

// A temperature that's at or near those of the stages.
data DrawnKelvin { drop: UpToFive, extra: Fraction }

data DrawnStage { drop: UpToThree, extra: Fraction, rate: Rate, hold: UpToThree, vent: DrawnVent? }
data DrawnVent { rise_bar: OneToTen, less: Fraction, minutes: OneToThree }

// `gap` counts from the first minute in which that compressor can trip.
data DrawnTrip { is_on_south: Bool, gap: UpToTen }

// Stages are about 60 K apart, so the rates near 60 often leave a sensor just short of its target.
table Rate   | per_minute: Kelvin {
  fast       | 100
  even       | 60
  hair_short | 59.999
  half_short | 59.5
  slow       | 30
}

table Recovery | per_minute: Bar {
  brisk        | 1.5
  even         | 1
  hair_short   | 0.999
}

// A part of a kelvin or of a bar.
table Fraction | thousandths: Int {
  nothing      | 0
  hair         | 1
  half         | 500
}

// The declared order isn't the alphabet's.
const names: List<Text> = ["c", "a", "d", "b"]

pub fn Drawn.lab(self) -> Lab {
  Lab {
    tank: TankRating {
      limit_bar: Bar.units(10_000 + @tank.limit_extra.thousandths),
      start_bar: Bar.units(@tank.start_bar * 1000),
      recovery_bar_per_minute: @tank.recovery.per_minute,
    },
    compressors: [
      Compressor { name: "north", restart_minutes: @north_restart },
      Compressor { name: "south", restart_minutes: @south_restart },
    ],
    cryostats: List.filled_by(@cryostats.size, index => {
      drawn = @cryostats[index]
      Cryostat {
        name: names[index],
        compressor: compressor_name(drawn.is_on_south),
        start_kelvin: drawn.start.map(at => at.kelvin()) else 295,
        warm_kelvin_per_minute: drawn.warm_rate.per_minute,
        resume_kelvin: drawn.resume.map(warmest => warmest.kelvin()),
        boil_off: drawn.boil_off.map(((at, gas)) => boil_off_of(at, gas.vent())),
        stages: stages_of(drawn),
      }
    }),
  }
}

// The names to give on the command line. If that's none of them, they're all started.
pub fn Drawn.started(self) -> List<Text> {
  var started = List<Text>()
  for index, drawn in @cryostats {
    if not drawn.is_left_out { started.push(names[index]) }
  }

  started
}

pub fn Drawn.planned_trips(self) -> List<Trip> {
  var trips = List<Trip>()
  for compressor in @lab().compressors {
    var earliest = 0
    for drawn in @trips {
      if compressor_name(drawn.is_on_south) != compressor.name { continue }
      trips.push(Trip { compressor: compressor.name, minute: earliest + drawn.gap })
      earliest += drawn.gap + compressor.restart_minutes + 1
    }
  }

  trips
}

fn compressor_name(is_on_south: Bool) -> Text {
  if is_on_south { "south" } else { "north" }
}

fn DrawnKelvin.kelvin(self) -> ColdKelvin {
  Kelvin.units(295_000 - 60_000 * @drop - @extra.thousandths).clamp(4, 294.999)
}

fn DrawnVent.vent(self) -> Vent {
  Vent { rise_bar: Bar.units(@rise_bar * 1000 - @less.thousandths), minutes: @minutes }
}

fn boil_off_of(at: DrawnKelvin, vent: Vent) -> BoilOff {
  BoilOff { kelvin: at.kelvin(), rise_bar: vent.rise_bar, minutes: vent.minutes }
}

fn stages_of(drawn: DrawnCryostat) -> List<Stage> {
  var kelvin: Kelvin = 295
  List.filled_by(drawn.stages.size, index => {
    step = drawn.stages[index]
    kelvin = max(kelvin - Kelvin.units(60_000 * step.drop + step.extra.thousandths), 4)
    Stage {
      name: "stage {index + 1}",
      kelvin,
      kelvin_per_minute: step.rate.per_minute,
      hold_minutes: step.hold,
      vent: step.vent.map(gas => gas.vent()),
    }
  })
}
