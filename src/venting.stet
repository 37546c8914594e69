// Shares the recovery tank among the cryostats' tasks.
import ./lab { PositiveBar, Vent }
import ./logbook { Obstacle }
import ./plant { Plant }
import ./tank { Gauge }
import ./units { Minutes }

pub shared port VentLine = Line { join, leave, first }

// The cryostats that have asked to vent and haven't finished. Nobody may pass, or a stream of small
// vents could keep the tank too full for a large one. `ranks` has the declared order, for ties.
pub type Line { ranks: Map<Text, Int>, places: List<Place> = [] }

type Place { cryostat: Text, asked_at: Minutes, rank: Int }

pub fn Line.new(take ranks: Map<Text, Int>) -> Line { Line { ranks } }

// Opens the vent of a cryostat that's in the line, or returns what it has to wait for.
pub fn try_open(cryostat: Str, vent: Vent, limit: PositiveBar) -> Obstacle? {
  first = VentLine.first() else panic("the cryostat has joined the line")
  if first != cryostat { return :behind(first) }

  // The line is only for fairness. Safety rests on the tank's own sensors, and on no other task
  // running between reading them and opening the vent.
  atomic Plant {
    obstacle = obstacle_to(vent, Plant.gauge(), limit)
    if obstacle is none { Plant.open_vent(cryostat, vent) }
    obstacle
  }
}

// All of the gas has to fit now. Nothing is counted on being recovered while the vent is open.
fn obstacle_to(vent: Vent, gauge: Gauge, limit: PositiveBar) -> Obstacle? {
  if gauge.open_vents.first() is some(other) { return :behind(other) }
  highest_start = limit - vent.rise_bar
  if gauge.pressure > highest_start { :tank_above(highest_start) } else { none }
}

fn Line.join(edit self, cryostat: Str, asked_at: Minutes) {
  rank = @ranks.get(cryostat) else panic("the cryostat is one of the lab's")
  ahead = @places.partition_point(place => (place.asked_at, place.rank) < (asked_at, rank))
  @places.insert(ahead, Place { cryostat, asked_at, rank })
}

fn Line.leave(edit self, cryostat: Str) { @places.retain(place => place.cryostat != cryostat) }

fn Line.first(self) -> Text? { @places.first()?.cryostat }
