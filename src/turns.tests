shared port Trail = Footprints { add, all }

type Footprints { steps: List<Text> = [] }

fn Footprints.add(edit self, step: Str) { @steps.push(step) }

fn Footprints.all(self) -> List<Text> { @steps }

type Plan = List<Phase> where it.size <= 5
type Plans = List<Plan> where it.size <= 4

with Turns = Roster.new(), Trail = Footprints {}

// Runs a task for each plan, which waits for each of the plan's phases in turn.
fn follow(plans: [Plan]) -> Text {
  run(
    plans.size,
    index => for phase in plans[index] {
      wait_for(phase)
      Trail.add(phase.name)
    },
    () => {},
    () => Trail.add("|"),
  )
  Trail.all().join(" ")
}

test "phases come in order, however the tasks are scheduled" {
  trail = simulate(only: [], () => follow([
    [:vents, :vents],
    [:stages, :stages, :vents],
    [:trips, :trips],
    [],
  ]))
  expect trail == "stages vents | trips stages vents vents | trips"
}

test "a run with nothing to wait for takes no time" { expect follow(each([], [[], []])) == "" }

// The claims in cryostat/ and supervisor.stet rest on this order, which isn't proved.
test "each wait ends when its phase next comes round, for any tasks in any order" (plans: Plans) {
  var expected = List<(Int, Int)>()
  for plan in plans {
    var minute = 0, current = 0
    for phase in plan {
      if Int(phase) <= current { minute += 1 }
      current = Int(phase)
      expected.push((minute, current))
    }
  }

  var seen = List<(Int, Int)>(), now = 0
  for step in simulate(only: [], () => follow(plans)).words() {
    if Phase.from_name(step) is some(phase) { seen.push((now, Int(phase))) } else { now += 1 }
  }

  expect seen == expected.sorted()
}
