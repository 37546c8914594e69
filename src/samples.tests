// Labs for the tests: README.md's example, and small ones whose cooldowns take only a few minutes.
import ./lab { Compressor, Cryostat, Lab, PositiveKelvin, Stage, TankRating, Vent }
import ./names { Name }
import ./plant { Trip }
import ./units { Minutes }

pub const example: Str = embed "../examples/lab.json"

// The file of a lab whose only cryostat, alder, is on north.
pub const small_file = `
  { "tank": { "limit_bar": 10, "start_bar": 0, "recovery_bar_per_minute": 0.5 },
    "compressors": [{ "name": "north", "restart_minutes": 4 },
                    { "name": "south", "restart_minutes": 4 }],
    "cryostats": [
      { "name": "alder", "compressor": "north",
        "stages": [
          { "name": "base", "kelvin": 195, "kelvin_per_minute": 100 } ] } ] }
  `

// Cools by 100 K a minute.
pub fn stage(name: Name, kelvin: PositiveKelvin, hold: Minutes = 0, vent: Vent? = none) -> Stage {
  Stage { name, kelvin, kelvin_per_minute: 100, hold_minutes: hold, vent }
}

// Warms by 100 K a minute.
pub fn cryostat(name: Name, stages: List<Stage>, compressor: Name = "north") -> Cryostat {
  Cryostat { name, compressor, warm_kelvin_per_minute: 100, stages }
}

// The tank is empty, holds 10 bar and recovers 1 bar a minute.
pub fn lab_of(cryostats: List<Cryostat>) -> Lab {
  Lab {
    tank: TankRating { limit_bar: 10, recovery_bar_per_minute: 1 },
    compressors: [
      Compressor { name: "north", restart_minutes: 4 },
      Compressor { name: "south", restart_minutes: 0 },
    ],
    cryostats,
  }
}

pub fn north_trips(minutes: [Int]) -> List<Trip> {
  minutes.map(minute => Trip { compressor: "north", minute })
}

pub const one_cryostat = lab_of([cryostat("a", [stage("precool", 195), stage("base", 95)])])

// At minute 2, c is venting, a is waiting to, b is cold, and d is behind a on another compressor.
pub const mid_vent = lab_of([
  cryostat("c", [stage("base", 195, vent: Vent { rise_bar: 6, minutes: 3 })]),
  cryostat("a", [stage("base", 195, vent: Vent { rise_bar: 1, minutes: 1 })]),
  cryostat("d", [stage("base", 195, vent: Vent { rise_bar: 1, minutes: 1 })], "south"),
  cryostat("b", [stage("base", 195)]),
])
