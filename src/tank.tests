fn Tank.pressures(edit self, minutes: Int) -> List<Bar> {
  var seen = List<Bar>()
  for _ in 0..minutes {
    @advance()
    seen.push(@gauge().pressure)
  }

  seen
}

fn tank_at(start_bar: Pressure) -> Tank {
  Tank.new(TankRating { limit_bar: 10, start_bar, recovery_bar_per_minute: 0.1 })
}

test "the tank is recovered until it's empty" {
  var tank = tank_at(0.25)
  expect tank.pressures(4) == [0.15, 0.05, 0, 0]
}

test "a vent's gas all arrives within its minutes, though it doesn't divide evenly" {
  var tank = tank_at(1)
  tank.open_vent("a", Vent { rise_bar: 1, minutes: 3 })
  expect tank.pressures(4) == [1.233, 1.466, 1.7, 1.6]
}

test "closing a vent stops only that cryostat's gas" {
  var tank = tank_at(0)
  for name in ["a", "b"] { tank.open_vent(name, Vent { rise_bar: 2, minutes: 2 }) }
  expect tank.pressures(1) == [1.9]

  tank.close_vent("a")
  expect tank.gauge().open_vents == ["b"]
  expect tank.pressures(1) == [2.8]
}
