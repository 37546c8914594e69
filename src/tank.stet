// The simulated recovery tank. Like the real one, it takes whatever it's sent.
import ./lab { PositiveBar, Pressure, TankRating, Vent }
import ./units { Bar, Minutes }

// The tank's state and its limit. `open_vents` has the names of the cryostats that are venting.
pub data Gauge { pressure: Pressure, limit: PositiveBar, open_vents: List<Text> }

pub type Tank { rating: TankRating, pressure: Pressure, inflows: List<Inflow> = [] }

// An open vent, and the part of its gas that's still to come.
type Inflow { cryostat: Text, gas_left: Pressure, minutes_left: Minutes }

pub fn Tank.new(rating: TankRating) -> Tank { Tank { rating, pressure: rating.start_bar } }

pub fn Tank.gauge(self) -> Gauge {
  Gauge {
    pressure: @pressure,
    limit: @rating.limit_bar,
    open_vents: @inflows.map(inflow => inflow.cryostat),
  }
}

pub fn Tank.open_vent(edit self, cryostat: Str, vent: Vent) {
  @inflows.push(Inflow { cryostat, gas_left: vent.rise_bar, minutes_left: vent.minutes })
}

// Any gas that hasn't flowed yet stays in the cryostat.
pub fn Tank.close_vent(edit self, cryostat: Str) {
  @inflows.retain(inflow => inflow.cryostat != cryostat)
}

// Lets one minute pass, in which gas flows in and some is recovered.
pub fn Tank.advance(edit self) {
  for edit inflow in @inflows { @pressure += inflow.release() }
  @pressure -= min(@pressure, @rating.recovery_bar_per_minute)
}

// Returns one minute's share of the gas.
fn Inflow.release(edit self) -> Bar {
  if @minutes_left == 0 { return 0 }
  gas = Bar.units(@gas_left.units / @minutes_left)
  @gas_left -= gas
  @minutes_left -= 1
  gas
}
