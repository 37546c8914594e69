// The simulated hardware. It obeys every command, safe or not: keeping the lab's rules is the
// controller's job, and a test couldn't tell if the hardware kept them for it.
import ./lab { Lab, PositiveKelvin, Vent }
import ./tank { Gauge, Tank }
import ./units { Kelvin, Minutes, room_temperature }

pub shared port Plant = Simulator {
  now,
  advance,
  temperature,
  cool_to,
  gauge,
  open_vent,
  close_vent,
}

pub type Simulator { minute: Minutes = 0, cryostats: Map<Text, Ramp>, tank: Tank }

// A cryostat's temperature moves toward its target at a steady rate.
type Ramp {
  kelvin: Kelvin = room_temperature,
  target: Kelvin = room_temperature,
  per_minute: Kelvin = 0,
}

pub fn Simulator.new(lab: Lab) -> Simulator {
  Simulator {
    cryostats: Map.of(lab.cryostats, cryostat => (Text(cryostat.name), Ramp {})),
    tank: Tank.new(lab.tank),
  }
}

fn Simulator.now(self) -> Minutes { @minute }

// Lets one minute pass.
fn Simulator.advance(edit self) {
  @minute += 1
  @tank.advance()
  for _, edit ramp in @cryostats { ramp.advance() }
}

fn Simulator.temperature(self, cryostat: Str) -> Kelvin { @ramp(cryostat).kelvin }

fn Simulator.cool_to(edit self, cryostat: Str, kelvin: PositiveKelvin, per_minute: PositiveKelvin) {
  edit ramp = @ramp(cryostat)
  ramp.target = kelvin
  ramp.per_minute = per_minute
}

fn Simulator.gauge(self) -> Gauge { @tank.gauge() }

fn Simulator.open_vent(edit self, cryostat: Str, vent: Vent) { @tank.open_vent(cryostat, vent) }

fn Simulator.close_vent(edit self, cryostat: Str) { @tank.close_vent(cryostat) }

fn Simulator.ramp(self, cryostat: Str) -> edit Ramp {
  @cryostats.get(cryostat) else panic("the cryostat is one of the lab's")
}

fn Ramp.advance(edit self) {
  @kelvin += (@target - @kelvin).clamp(-@per_minute, @per_minute)
}

test "a ramp stops at its target, from either side" {
  var ramp = Ramp { kelvin: each(7, 13), target: 10, per_minute: 2 }
  ramp.advance()
  expect (ramp.kelvin - 10).abs() == 1
  for _ in 0..2 {
    ramp.advance()
    expect ramp.kelvin == 10
  }
}
