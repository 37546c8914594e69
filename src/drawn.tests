// Generated labs. Their numbers are few and small, so that vents and trips often coincide.
import ./lab { Lab, Stage, TankRating, Vent }
import ./plant { Trip }
import ./samples { cryostat, lab_of, stage }
import ./units { Bar, Kelvin }

pub data Drawn { start_bar: UpToTen, cryostats: DrawnCryostats, trips: DrawnTrips }

type UpToThree = Int where 0 <= it <= 3
type UpToTen = Int where 0 <= it <= 10
type OneToThree = Int where 1 <= it <= 3
type OneToTen = Int where 1 <= it <= 10
type DrawnCryostats = List<DrawnCryostat> where 1 <= it.size <= 4
type DrawnStages = List<DrawnStage> where 1 <= it.size <= 3
type DrawnTrips = List<DrawnTrip> where it.size <= 3

data DrawnCryostat { is_on_south: Bool, is_left_out: Bool, stages: DrawnStages }
data DrawnStage { drop: UpToThree, hold: UpToThree, vent: DrawnVent? }
data DrawnVent { rise_bar: OneToTen, minutes: OneToThree }

// `gap` counts from the first minute in which that compressor can trip.
data DrawnTrip { is_on_south: Bool, gap: UpToTen }

// The declared order isn't the alphabet's.
const names: List<Text> = ["c", "a", "d", "b"]

pub fn Drawn.lab(self) -> Lab {
  Lab {
    ..lab_of(List.filled_by(@cryostats.size, index => {
      drawn = @cryostats[index]
      cryostat(names[index], stages_of(drawn), compressor_name(drawn.is_on_south))
    })),
    tank: TankRating {
      limit_bar: 10,
      start_bar: Bar.units(@start_bar * 1000),
      recovery_bar_per_minute: 1.5,
    },
  }
}

// The names to give on the command line. If that's none of them, they're all started.
pub fn Drawn.started(self) -> List<Text> {
  var started = List<Text>()
  for index, drawn in @cryostats {
    if not drawn.is_left_out { started.push(names[index]) }
  }

  started
}

pub fn Drawn.planned_trips(self) -> List<Trip> {
  var trips = List<Trip>()
  for compressor in @lab().compressors {
    var earliest = 0
    for drawn in @trips {
      if compressor_name(drawn.is_on_south) != compressor.name { continue }
      trips.push(Trip { compressor: compressor.name, minute: earliest + drawn.gap })
      earliest += drawn.gap + compressor.restart_minutes + 1
    }
  }

  trips
}

fn compressor_name(is_on_south: Bool) -> Text {
  if is_on_south { "south" } else { "north" }
}

fn stages_of(drawn: DrawnCryostat) -> List<Stage> {
  var kelvin = 295
  drawn.stages.map(step => {
    kelvin = max(kelvin - 60 * step.drop, 4)
    vent =
      step.vent.map(gas => Vent { rise_bar: Bar.units(gas.rise_bar * 1000), minutes: gas.minutes })
    stage("to {kelvin}", Kelvin.units(kelvin * 1000), step.hold, vent)
  })
}
