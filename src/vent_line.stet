// Shares the recovery tank among the cryostats' tasks.
import ./lab { Vent }
import ./logbook { Obstacle }
import ./plant { Plant }
import ./tank { Gauge }
import ./units { Minutes }

pub shared port VentLine = Line { join, leave, ahead_of }

// The cryostats that are waiting to vent. Nobody may pass, or a stream of small vents could keep
// the tank too full for a large one. `ranks` has the declared order, for ties.
//
// A cryostat leaves as its vent opens, so that a boil-off can't get between it and those behind it.
pub type Line { ranks: Map<Text, Int>, places: List<Place> = [] }
  claim every j in 0..@places.size {
    every i in 0..j { not @places[j].is_ahead_of(@places[i]) }
  }

// A boil-off goes ahead of every stage's vent in the line.
pub type VentKind = boil_off | stage

pub type Place {
  pub readonly cryostat: Text,
  pub readonly vent: Vent,
  kind: VentKind,
  asked_at: Minutes,
  rank: Int,
}

// The cryostat that's just ahead of a place, and the vent that it has asked for.
pub type Ahead { cryostat: Text, vent: Vent, is_first: Bool }

spec fn Place.is_ahead_of(self, other: Place) -> Bool {
  if @kind != other.kind { return @kind is :boil_off }
  @asked_at < other.asked_at or (@asked_at == other.asked_at and @rank < other.rank)
}

pub fn Line.new(take ranks: Map<Text, Int>) -> Line { Line { ranks } }

// Opens the vent of a cryostat that's in the line, or returns what it has to wait for. Neither of
// the ports that it may use can wait, so its reading of the gauge isn't stale.
pub fn try_open(place: Place) -> Obstacle? uses VentLine, Plant {
  claim before Plant.open_vent(_, opened) {
    last Plant.gauge returned gauge and is_safe_to_open(opened, gauge)
  }

  claim never uses tasks
  claim never uses Plant except [Plant.gauge, Plant.open_vent]
  claim before Plant.open_vent(name, opened) { name == place.cryostat and opened == place.vent }
  claim Plant.open_vent.calls.size == if result is none { 1 } else { 0 }

  // Nobody passes in the line.
  claim before Plant.open_vent(_, _) { VentLine.ahead_of(place) returned none }

  // The first in line is never held back without cause.
  claim after VentLine.ahead_of(_) returned none {
    any Plant.gauge returned gauge { (result is none) == is_safe_to_open(place.vent, gauge) }
  }

  // It only waits for a vent that's open or about to be, and for its turn after one that's held
  // back.
  claim if result is :venting(other) {
    (any Plant.gauge returned gauge { gauge.open_vents.has(other) })
      or (last VentLine.ahead_of returned some(ahead)
        and ahead.cryostat == other
        and may_open(ahead))
  }

  claim if result is :behind(other) {
    last VentLine.ahead_of returned some(ahead) and ahead.cryostat == other and not may_open(ahead)
  }

  if VentLine.ahead_of(place) is some(ahead) { return ahead.obstacle() }

  // The line is only for fairness. Safety rests on the tank's own sensors, and on no other task
  // running between reading them and opening the vent.
  atomic Plant {
    obstacle = obstacle_to(place.vent, Plant.gauge())
    if obstacle is none { Plant.open_vent(place.cryostat, place.vent) }
    obstacle
  }
}

// If nothing holds back the first in line, its vent opens in this phase, and its task just hasn't
// run yet. Counting that vent as open gives the same answer whichever task runs first.
fn Ahead.obstacle(take self) -> Obstacle {
  is_opening = @is_first and obstacle_to(@vent, Plant.gauge()) is none
  if is_opening { :venting(@cryostat) } else { :behind(@cryostat) }
}

spec fn may_open(ahead: Ahead) -> Bool {
  ahead.is_first and any Plant.gauge returned gauge { is_safe_to_open(ahead.vent, gauge) }
}

spec fn is_safe_to_open(vent: Vent, gauge: Gauge) -> Bool {
  gauge.open_vents.size == 0 and gauge.pressure + vent.rise_bar <= gauge.limit
}

// All of the gas has to fit now. Nothing is counted on being recovered while the vent is open.
fn obstacle_to(vent: Vent, gauge: Gauge) -> Obstacle? {
  if gauge.open_vents.first() is some(other) { return :venting(other) }
  highest_start = gauge.limit - vent.rise_bar
  if gauge.pressure > highest_start { :tank_above(highest_start) } else { none }
}

fn Line.join(edit self, cryostat: Str, kind: VentKind, asked_at: Minutes, vent: Vent) -> Place {
  claim result.cryostat == cryostat and result.kind == kind and result.asked_at == asked_at
  claim result.vent == vent
  claim @ranks.get(cryostat) == result.rank
  claim is_permutation(@places, old @places + [result])

  rank = @ranks.get(cryostat) else panic("the cryostat is one of the lab's")
  place = Place { cryostat, vent, kind, asked_at, rank }
  @places.insert(@count_ahead(place), place)
  place
}

fn Line.leave(edit self, place: Place) {
  claim @places == (old @places).filter(other => other != place)

  @places.retain(other => other != place)
}

// The cryostat that's just ahead. Naming the first in line would have every waiting cryostat log a
// new wait for each vent.
fn Line.ahead_of(self, place: Place) -> Ahead? {
  claim (result is none) == every other in @places { not other.is_ahead_of(place) }
  claim if result is some(ahead) {
    any at, other in @places {
      other.is_ahead_of(place)
        and ahead == Ahead { cryostat: other.cryostat, vent: other.vent, is_first: at == 0 }
        and every later in @places[at + 1..] { not later.is_ahead_of(place) }
    }
  }

  count = @count_ahead(place)
  other = try @places.get(count - 1)
  Ahead { cryostat: other.cryostat, vent: other.vent, is_first: count == 1 }
}

fn Line.count_ahead(self, place: Place) -> Size {
  @places.partition_point(other => if other.kind == place.kind {
    (other.asked_at, other.rank) < (place.asked_at, place.rank)
  } else {
    other.kind is :boil_off
  })
}
