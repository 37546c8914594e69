import ./samples { cryostat, lab_of, stage }
import ./vent_line { Line, VentLine }

const pair = lab_of([cryostat("a", [stage("base", 4)]), cryostat("b", [stage("base", 4)])])

// The claim on `gauge_after` would also hold if its steps did nothing.
test "the steps in the tank's proof do open, fill and close"
    with Plant = Simulator.new(pair), VentLine = Line.new(pair.ranks()) {
  open = TankStep.try_open(VentLine.join("a", :stage, 0, Vent { rise_bar: 6, minutes: 1 }))
  expect gauge_after(pair, [], [open, open, :pass_minute])
    == Gauge { pressure: 5, limit: 10, open_vents: ["a"] }
  expect gauge_after(pair, [], [open, :pass_minute, :close("a"), open])
    == Gauge { pressure: 5, limit: 10, open_vents: [] }
}
