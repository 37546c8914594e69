// Keeps concurrent tasks in step with simulated time, so that a run of days takes no real time.
//
// Each simulated minute has the same phases, and the next phase begins once every task is waiting.
// Tasks in one phase run in any order. So for a run to be repeatable, a task mustn't act on what
// another does in that same phase.
import tasks

pub type Phase =
  | trips   // Compressors respond to trips, and restart.
  | stages  // Cryostats read their sensors, end their vents and ask for new ones.
  | vents   // Everyone has asked, so the next vent can begin.

const all_waiting = tasks.Notify.new()
const phase_began = tasks.Notify.new()

pub shared port Turns = Roster { enter, leave, sleep, begin, times_begun, is_idle, is_empty }

// `sleepers` and `begun` have an item for each phase.
pub type Roster { awake: Size = 0, sleepers: [Size; 3] = [0; 3], begun: [Size; 3] = [0; 3] }

pub fn Roster.new() -> Roster { Roster {} }

// Runs `work` in `count` tasks, until they've all ended. They start in the first phase of the first
// minute. No task is running while `after_phase` or `next_minute` is.
pub fn run(count: Size, work: concurrent fn(Int), after_phase: fn(), next_minute: fn()) {
  Turns.enter(count)
  _ = tasks.all(
    () => keep_time(after_phase, next_minute),
    () => tasks.each_index(count, index => {
      work(index)
      Turns.leave()
    }),
  )
}

// Waits for the next time that `phase` begins, which is in this minute if it's still to come.
pub fn wait_for(phase: Phase) {
  seen = Turns.sleep(phase)
  wait_until(notify_for(phase), () => Turns.times_begun(phase) > seen)
}

fn keep_time(after_phase: fn(), next_minute: fn()) {
  loop {
    for next in [Phase.stages, :vents, :trips] {
      wait_until(all_waiting, () => Turns.is_idle())
      after_phase()
      if Turns.is_empty() { return }
      if next is :trips { next_minute() }
      Turns.begin(next)
    }
  }
}

fn wait_until(notify: tasks.Notify, is_ready: nonblocking fn() -> Bool) {
  if not notify.wait_until(forever, is_ready) { panic("nothing cancels a run") }
}

fn notify_for(phase: Phase) -> tasks.Notify { phase_began.derive(Int(phase)) }

fn Roster.enter(edit self, count: Size) { @awake += count }

fn Roster.leave(edit self) {
  @awake -= 1
  if @awake == 0 { all_waiting.wake_all() }
}

// Returns how many times the phase has begun so far.
fn Roster.sleep(edit self, phase: Phase) -> Size {
  @sleepers[Int(phase)] += 1
  @leave()
  @times_begun(phase)
}

// The sleepers count as awake from here, so that the phase can't end before they've had their turn.
fn Roster.begin(edit self, phase: Phase) {
  @begun[Int(phase)] += 1
  @awake = replace(edit @sleepers[Int(phase)], 0)
  if @awake > 0 { notify_for(phase).wake_all() }
}

fn Roster.times_begun(self, phase: Phase) -> Size { @begun[Int(phase)] }

fn Roster.is_idle(self) -> Bool { @awake == 0 }

fn Roster.is_empty(self) -> Bool { @awake == 0 and @sleepers.all(count => count == 0) }
