import ./plant { Simulator }
import ./samples { cryostat, lab_of, stage }

const six_bar = Vent { rise_bar: 6, minutes: 2 }
const pair = lab_of([cryostat("a", [stage("base", 4)]), cryostat("b", [stage("base", 4)])])

with Plant = Simulator.new(pair), VentLine = Line.new(pair.ranks())

test "a vent may fill the tank exactly to its limit, and no further" {
  expect obstacle_to(six_bar, Gauge { pressure: 4, limit: 10, open_vents: [] }) is none
  expect obstacle_to(six_bar, Gauge { pressure: 4.001, limit: 10, open_vents: [] })
    == :tank_above(4)
}

test "the line goes by who asked first, and then by the declared order" {
  b = VentLine.join("b", :stage, 5)
  tied = VentLine.join("a", :stage, 5)
  expect VentLine.ahead_of(tied) is none and VentLine.ahead_of(b) == "a"

  VentLine.leave(tied)
  later = VentLine.join("a", :stage, 6)
  expect VentLine.ahead_of(b) is none and VentLine.ahead_of(later) == "b"
}

test "a boil-off goes ahead of a stage's vent, and behind an earlier boil-off" {
  waiting = VentLine.join("a", :stage, 0)
  first = VentLine.join("b", :boil_off, 5)
  expect VentLine.ahead_of(first) is none and VentLine.ahead_of(waiting) == "b"

  VentLine.leave(waiting)
  second = VentLine.join("a", :boil_off, 6)
  expect VentLine.ahead_of(first) is none and VentLine.ahead_of(second) == "b"
}

test "an open vent holds back even the first in line" {
  Plant.open_vent("b", Vent { rise_bar: 1, minutes: 1 })
  place = VentLine.join("a", :stage, 0)
  expect try_open(place, six_bar) == :behind("b")

  Plant.close_vent("b")
  expect try_open(place, six_bar) is none
  expect Plant.gauge().open_vents == ["a"]
}
