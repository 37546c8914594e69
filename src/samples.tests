// Labs for the tests: README.md's example, and small ones whose cooldowns take only a few minutes.
import ./lab { Compressor, Cryostat, Lab, Name, PositiveKelvin, Stage, TankRating, Vent }
import ./units { Minutes }

pub const example: Str = embed "../examples/lab.json"

// Cools by 100 K a minute.
pub fn stage(name: Name, kelvin: PositiveKelvin, hold: Minutes = 0, vent: Vent? = none) -> Stage {
  Stage { name, kelvin, kelvin_per_minute: 100, hold_minutes: hold, vent }
}

// Warms by 100 K a minute.
pub fn cryostat(name: Name, stages: List<Stage>, compressor: Name = "north") -> Cryostat {
  Cryostat { name, compressor, warm_kelvin_per_minute: 100, stages }
}

// The tank is empty, holds 10 bar and recovers 1 bar a minute.
pub fn lab_of(cryostats: List<Cryostat>) -> Lab {
  Lab {
    tank: TankRating { limit_bar: 10, recovery_bar_per_minute: 1 },
    compressors: [
      Compressor { name: "north", restart_minutes: 4 },
      Compressor { name: "south", restart_minutes: 0 },
    ],
    cryostats,
  }
}
