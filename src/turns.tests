shared port Trail = Footprints { add, all }

type Footprints { steps: List<Text> = [] }

fn Footprints.add(edit self, step: Str) { @steps.push(step) }

fn Footprints.all(self) -> List<Text> { @steps }

with Turns = Roster.new(), Trail = Footprints {}

// Runs a task for each plan, which waits for each of the plan's phases in turn.
fn follow(plans: [List<Phase>]) -> Text {
  run(
    plans.size,
    index => for phase in plans[index] {
      wait_for(phase)
      Trail.add(phase.name)
    },
    () => {},
    () => Trail.add("|"),
  )
  Trail.all().join(" ")
}

test "phases come in order, however the tasks are scheduled" {
  trail = simulate(only: [], () => follow([
    [:vents, :vents],
    [:stages, :stages, :vents],
    [:trips, :trips],
    [],
  ]))
  expect trail == "stages vents | trips stages vents vents | trips"
}

test "a run with nothing to wait for takes no time" { expect follow(each([], [[], []])) == "" }
