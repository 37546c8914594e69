// The simulated hardware. It obeys every command, safe or not: keeping the lab's rules is the
// controller's job, and a test couldn't tell if the hardware kept them for it. But a set-point only
// drives a cooler, which can't add heat.
part tank_safety

import ./lab { Lab, PositiveKelvin, Vent }
import ./tank { Gauge, Tank }
import ./units { Bar, Kelvin, Minutes, room_temperature }

pub shared port Plant = Simulator {
  now,
  advance,
  temperature,
  cool_to,
  warm_up,
  is_warming,
  gauge,
  open_vent,
  close_vent,
  is_running,
  has_trips_ahead,
  restart,
}

// A compressor is to trip this many minutes after the start.
pub data Trip { compressor: Text, minute: Minutes }

pub type Simulator {
  minute: Minutes = 0,
  cryostats: Map<Text, Ramp>,
  compressors: Map<Text, Motor>,
  tank: Tank,
}
  // Only opening a vent can make the tank unsafe. `motor` and `ramp` lend other fields.
  claim every method except [open_vent, motor, ramp] {
    every limit: Bar {
      if (old @tank).is_safe_under(limit) { @tank.is_safe_under(limit) }
    }
  }
  // A vent opens and closes only when it's told to.
  claim every method except [open_vent, close_vent, motor, ramp] {
    @tank.open_vents() == (old @tank).open_vents()
  }
  // Only a set-point ends a warm-up, and only a restart starts a compressor.
  claim every method except [cool_to, motor, ramp] {
    every name: Text {
      if (old self).has_warm_up(name) { @has_warm_up(name) }
    }
  }
  claim every method except [restart, motor, ramp] {
    every name: Text {
      if (old self).is_stopped(name) { @is_stopped(name) }
    }
  }
  // Only a warm-up command begins a warm-up.
  claim every method except [warm_up, motor, ramp] {
    every name: Text {
      if @has_warm_up(name) { (old self).has_warm_up(name) }
    }
  }
  // Only a minute's passing changes a temperature, and without a warm-up command it never rises.
  claim every method except [advance, motor, ramp] {
    every name: Text { @kelvin_of(name) == (old self).kelvin_of(name) }
  }
  claim every method except [motor, ramp] {
    every name: Text {
      if (old self).kelvin_of(name) is some(was) and not (old self).has_warm_up(name) {
        @kelvin_of(name) is some(kelvin) and kelvin <= was
      }
    }
  }

// A cryostat's temperature moves toward its target at a steady rate.
type Ramp { kelvin: Kelvin, target: Kelvin, per_minute: Kelvin = 0, is_warming: Bool = false }
  claim @per_minute >= 0 and (@is_warming or @target <= @kelvin)

type Motor { is_running: Bool = true, trips_ahead: Set<Minutes> = Set() }

spec fn Simulator.kelvin_of(self, cryostat: Str) -> Kelvin? { @cryostats.get(cryostat)?.kelvin }

spec fn Simulator.has_warm_up(self, cryostat: Str) -> Bool {
  @cryostats.get(cryostat) is some(ramp) and ramp.is_warming
}

spec fn Simulator.is_stopped(self, compressor: Str) -> Bool {
  @compressors.get(compressor) is some(motor) and not motor.is_running
}

pub fn Simulator.new(lab: Lab, trips: [Trip] = []) -> Simulator {
  // Each cryostat starts at its `start_kelvin`, as long as no other has its name.
  claim every cryostat in lab.cryostats {
    any named in lab.cryostats {
      named.name == cryostat.name and result.kelvin_of(cryostat.name) == named.start_kelvin
    }
  }

  claim every name: Text { not result.has_warm_up(name) }

  var simulator = Simulator {
    cryostats: Map.of(
      lab.cryostats,
      cryostat => (Text(cryostat.name), Ramp.at(cryostat.start_kelvin)),
    ),
    compressors: Map.of(lab.compressors, compressor => (Text(compressor.name), Motor {})),
    tank: Tank.new(lab.tank),
  }

  for trip in trips {
    simulator.motor(trip.compressor).trips_ahead.add(trip.minute)
  }

  simulator.trip_compressors()
  simulator
}

fn Simulator.now(self) -> Minutes { @minute }

// Lets one minute pass.
fn Simulator.advance(edit self) {
  @minute += 1
  @tank.advance()
  for _, edit ramp in @cryostats { ramp.advance() }
  @trip_compressors()
}

fn Simulator.trip_compressors(edit self) {
  for _, edit motor in @compressors {
    if motor.trips_ahead.swap_remove(@minute) { motor.is_running = false }
  }
}

fn Simulator.temperature(self, cryostat: Str) -> Kelvin {
  claim @kelvin_of(cryostat) == result

  @ramp(cryostat).kelvin
}

fn Simulator.cool_to(edit self, cryostat: Str, kelvin: PositiveKelvin, per_minute: PositiveKelvin) {
  claim not @has_warm_up(cryostat)
  claim every name: Text {
    name == cryostat or @has_warm_up(name) == (old self).has_warm_up(name)
  }

  edit ramp = @ramp(cryostat)
  ramp = Ramp { ..ramp, target: min(kelvin, ramp.kelvin), per_minute, is_warming: false }
}

fn Simulator.warm_up(edit self, cryostat: Str, per_minute: PositiveKelvin) {
  claim @has_warm_up(cryostat)
  claim every name: Text {
    name == cryostat or @has_warm_up(name) == (old self).has_warm_up(name)
  }

  edit ramp = @ramp(cryostat)
  ramp = Ramp { ..ramp, target: room_temperature, per_minute, is_warming: true }
}

// True from a warm-up command until the next set-point, even at room temperature.
fn Simulator.is_warming(self, cryostat: Str) -> Bool {
  claim result == @has_warm_up(cryostat)

  @ramp(cryostat).is_warming
}

fn Simulator.gauge(self) -> Gauge { @tank.gauge() }

fn Simulator.open_vent(edit self, cryostat: Str, vent: Vent) {
  claim @tank.open_vents() == (old @tank).open_vents() + [cryostat]

  @tank.open_vent(cryostat, vent)
}

fn Simulator.close_vent(edit self, cryostat: Str) {
  claim @tank.open_vents() == (old @tank).open_vents().filter(name => name != cryostat)

  @tank.close_vent(cryostat)
}

fn Simulator.is_running(self, compressor: Str) -> Bool {
  claim result == not @is_stopped(compressor)

  @motor(compressor).is_running
}

// This only tells a task when there's nothing left to watch for.
fn Simulator.has_trips_ahead(self, compressor: Str) -> Bool {
  not @motor(compressor).trips_ahead.is_empty()
}

fn Simulator.restart(edit self, compressor: Str) {
  claim every name: Text {
    @is_stopped(name) == (name != compressor and (old self).is_stopped(name))
  }

  @motor(compressor).is_running = true
}

fn Simulator.motor(self, compressor: Str) -> edit Motor {
  @compressors.get(compressor) else panic("the compressor is one of the lab's")
}

fn Simulator.ramp(self, cryostat: Str) -> edit Ramp {
  @cryostats.get(cryostat) else panic("the cryostat is one of the lab's")
}

fn Ramp.at(kelvin: Kelvin) -> Ramp { Ramp { kelvin, target: kelvin } }

fn Ramp.advance(edit self) {
  // It moves toward its target, and never past it.
  claim min(old @kelvin, @target) <= @kelvin <= max(old @kelvin, @target)

  @kelvin += (@target - @kelvin).clamp(-@per_minute, @per_minute)
}

test "a ramp stops at its target, from either side" {
  var ramp = Ramp { kelvin: each(7, 13), target: 10, per_minute: 2 }
  ramp.advance()
  expect (ramp.kelvin - 10).abs() == 1
  for _ in 0..2 {
    ramp.advance()
    expect ramp.kelvin == 10
  }
}
