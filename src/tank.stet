// The simulated recovery tank. Like the real one, it takes whatever it's sent.
import ./lab { PositiveBar, Pressure, TankRating, Vent }
import ./units { Bar, Minutes }

// The tank's state and its limit. `open_vents` has the names of the cryostats that are venting.
pub data Gauge { pressure: Pressure, limit: PositiveBar, open_vents: List<Text> }

pub type Tank { rating: TankRating, pressure: Pressure, inflows: List<Inflow> = [] }

// An open vent, and the part of its gas that's still to come.
type Inflow { cryostat: Text, gas_left: Pressure, minutes_left: Minutes }

// The pressure if all the gas that's still to come arrived, and none were recovered. Only opening a
// vent raises this, so a vent that fits when it opens can't overfill the tank later.
spec fn Tank.peak(self) -> Bar { @pressure + @inflows.sum(inflow => inflow.gas_left) }

pub spec fn Tank.open_vents(self) -> [Text] { @inflows.map(inflow => inflow.cryostat) }

// At most one vent is open, and the rest of its gas would fit even if none were recovered.
pub spec fn Tank.is_safe_under(self, limit: Bar) -> Bool {
  @rating.limit_bar == limit and @inflows.size <= 1 and @peak() <= limit
}

pub fn Tank.new(rating: TankRating) -> Tank {
  claim result.rating == rating and result.is_safe_under(rating.limit_bar)

  Tank { rating, pressure: rating.start_bar }
}

pub fn Tank.gauge(self) -> Gauge {
  claim result.limit == @rating.limit_bar and result.open_vents == @open_vents()
  claim result.pressure == @pressure <= @peak()
  claim if result.open_vents.is_empty() { result.pressure == @peak() }

  Gauge {
    pressure: @pressure,
    limit: @rating.limit_bar,
    open_vents: @inflows.map(inflow => inflow.cryostat),
  }
}

pub fn Tank.open_vent(edit self, cryostat: Str, vent: Vent) {
  claim @peak() == (old self).peak() + vent.rise_bar
  claim @inflows.size == (old @inflows).size + 1
  claim @open_vents() == (old self).open_vents() + [cryostat]

  @inflows.push(Inflow { cryostat, gas_left: vent.rise_bar, minutes_left: vent.minutes })
}

// Any gas that hasn't flowed yet stays in the cryostat.
pub fn Tank.close_vent(edit self, cryostat: Str) {
  claim @peak() <= (old self).peak()

  // It closes that cryostat's vent, and leaves any other as it was.
  claim @inflows == (old @inflows).filter(inflow => inflow.cryostat != cryostat)
  claim @pressure == old @pressure

  @inflows.retain(inflow => inflow.cryostat != cryostat)
}

// Lets one minute pass, in which gas flows in and some is recovered.
pub fn Tank.advance(edit self) {
  claim @peak() <= (old self).peak()
  claim @open_vents() == (old self).open_vents()

  // Gas only leaves by being recovered, so the tank isn't safe merely because some was lost.
  claim @peak() >= (old self).peak() - @rating.recovery_bar_per_minute

  for edit inflow in @inflows { @pressure += inflow.release() }
  @pressure -= min(@pressure, @rating.recovery_bar_per_minute)
}

// Returns one minute's share of the gas.
fn Inflow.release(edit self) -> Bar {
  if @minutes_left == 0 { return 0 }
  gas = Bar.units(@gas_left.units / @minutes_left)
  @gas_left -= gas
  @minutes_left -= 1
  gas
}
