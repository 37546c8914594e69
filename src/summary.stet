// How long each cooldown took and where it waited. It's worked out from the log's entries alone, so
// that there's no second record to disagree with them.
import ./logbook { Entry, Obstacle }
import ./units { Minutes, show_time }

// `cooldowns` is in the order they began, and `under_way` has each unfinished one's index in it.
pub type Summary { cooldowns: List<Cooldown> = [], under_way: Map<Text, Size> = Map() }

// `last_entry` is the minute of its latest entry, which is its end once the cryostat is cold.
type Cooldown { cryostat: Text, start: Minutes, last_entry: Minutes, waits: List<Wait> = [] }

type Wait { label: Text, obstacle: Obstacle, start: Minutes, length: Minutes? = none }

pub fn Summary.new() -> Summary { Summary {} }

pub fn Summary.add(edit self, entry: Entry) {
  if entry.event is :began {
    @under_way[entry.subject] = @cooldowns.size
    @cooldowns.push(Cooldown {
      cryostat: entry.subject,
      start: entry.minute,
      last_entry: entry.minute,
    })
  }

  // A compressor has no cooldown, and nor has a cryostat that wasn't started.
  index = @under_way.get(entry.subject) else return
  @cooldowns[index].add(entry)
  if entry.event is :cold { @under_way.swap_remove(entry.subject) }
}

pub fn Summary.lines(self) -> List<Text> {
  require @under_way.is_empty()

  @cooldowns.flat_map(cooldown => [cooldown.heading()] + cooldown.waits.map(wait => wait.line()))
}

// A wait lasts until the cryostat's next entry, since it logs nothing else while it waits.
fn Cooldown.add(edit self, entry: Entry) {
  if edit @waits.last() is some(wait) and wait.length is none {
    wait.length = entry.minute - wait.start
  }

  if entry.event is :waiting(label, obstacle) {
    @waits.push(Wait { label, obstacle, start: entry.minute })
  }

  @last_entry = entry.minute
}

fn Cooldown.heading(self) -> Text {
  waited = @waits.sum(wait => wait.minutes())
  waiting = if @waits.is_empty() {
    "never waited"
  } else {
    "waited for {show_time(waited)} of that"
  }

  "{@cryostat} took {show_time(@last_entry - @start)}, from {show_time(@start)} to "
    + "{show_time(@last_entry)}, and {waiting}"
}

fn Wait.line(self) -> Text {
  "  {@label}: {show_time(@minutes())} from {show_time(@start)}, for {@obstacle.describe()}"
}

fn Wait.minutes(self) -> Minutes { @length else panic("a cryostat that's cold isn't waiting") }
