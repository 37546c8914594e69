import ./plant { Simulator }
import ./samples { cryostat, lab_of, stage }

const six_bar = Vent { rise_bar: 6, minutes: 2 }
const trio = lab_of(["a", "b", "c"].map(name => cryostat(name, [stage("base", 4)])))

with Plant = Simulator.new(trio), VentLine = Line.new(trio.ranks())

test "a vent may fill the tank exactly to its limit, and no further" {
  expect obstacle_to(six_bar, Gauge { pressure: 4, limit: 10, open_vents: [] }) is none
  expect obstacle_to(six_bar, Gauge { pressure: 4.001, limit: 10, open_vents: [] })
    == :tank_above(4)
}

test "the line goes by who asked first, and then by the declared order" {
  b = VentLine.join("b", :stage, 5, six_bar)
  tied = VentLine.join("a", :stage, 5, six_bar)
  expect VentLine.ahead_of(tied) is none and VentLine.ahead_of(b)?.cryostat == "a"

  VentLine.leave(tied)
  later = VentLine.join("a", :stage, 6, six_bar)
  expect VentLine.ahead_of(b) is none and VentLine.ahead_of(later)?.cryostat == "b"
}

test "a boil-off goes ahead of a stage's vent, and behind an earlier boil-off" {
  waiting = VentLine.join("a", :stage, 0, six_bar)
  first = VentLine.join("b", :boil_off, 5, six_bar)
  expect VentLine.ahead_of(first) is none and VentLine.ahead_of(waiting)?.cryostat == "b"

  VentLine.leave(waiting)
  second = VentLine.join("a", :boil_off, 6, six_bar)
  expect VentLine.ahead_of(first) is none and VentLine.ahead_of(second)?.cryostat == "b"
}

test "an open vent holds back even the first in line" {
  Plant.open_vent("b", Vent { rise_bar: 1, minutes: 1 })
  place = VentLine.join("a", :stage, 0, six_bar)
  expect try_open(place) == :venting("b")

  Plant.close_vent("b")
  expect try_open(place) is none
  expect Plant.gauge().open_vents == ["a"]
}

test "a vent counts as open from its minute, whether or not its own task has run yet" {
  first = VentLine.join("a", :stage, 0, six_bar)
  second = VentLine.join("b", :stage, 0, six_bar)
  third = VentLine.join("c", :stage, 0, six_bar)
  expect try_open(second) == :venting("a") and try_open(third) == :behind("b")

  expect try_open(first) is none
  VentLine.leave(first)
  expect try_open(second) == :venting("a") and try_open(third) == :behind("b")
}
