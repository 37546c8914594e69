// What happened in a run, and how the log words it.
import unicode
import ./plant { Plant }
import ./units { Bar, Kelvin, Minutes, show_bar, show_kelvin, show_time }

// `subject` is the name of a cryostat or a compressor.
pub data Entry { minute: Minutes, subject: Text, event: Event }

// A `label` is what the log calls a wait or a vent: its stage's name, "warm-up" or "boil-off".
pub type Event =
  | began
  | cooling(stage: Text, set_point: Kelvin)
  | confirmed(stage: Text, reading: Kelvin)
  | holding(stage: Text, Minutes)
  | waiting(label: Text, Obstacle)
  | vent_opened(label: Text, rise: Bar, pressure: Bar)
  | vent_closed(label: Text, pressure: Bar)
  | cold
  | starting_over
  | resuming(reading: Kelvin)
  | tripped
  | warm_up_sent(cryostat: Text)
  | restarted

// What a cryostat has to wait for, before a vent or after a trip.
pub type Obstacle =
  | behind(cryostat: Text)   // That one is just ahead in the line for the tank, and waiting too.
  | venting(cryostat: Text)  // That one's vent is open.
  | tank_above(Bar)          // The gas would only fit at this pressure or less.
  | still_cold(compressor: Text)
  | stopped(compressor: Text)

pub shared port Logbook = Inbox { add, take_all }

// Holds the entries of the current phase. `ranks` has each subject's place in the lab's file.
pub type Inbox { ranks: Map<Text, Int>, entries: List<Entry> = [] }

pub fn Inbox.new(take ranks: Map<Text, Int>) -> Inbox { Inbox { ranks } }

pub fn note(subject: Str, take event: Event) {
  Logbook.add(Entry { minute: Plant.now(), subject, event })
}

pub fn Entry.line(self, subject_width: Int) -> Text {
  time = show_time(@minute).pad_start(7)
  "{time}  {unicode.pad_end(@subject, subject_width)}  {@event.describe()}"
}

fn Event.describe(self) -> Text {
  match self {
    :began => "cooldown begins"
    :cooling(stage, set_point) => "{stage}: set-point {show_kelvin(set_point)}"
    :confirmed(stage, reading) => "{stage}: sensor confirms {show_kelvin(reading)}"
    :holding(stage, minutes) => "{stage}: holding for {show_time(minutes)}"
    :waiting(label, obstacle) => "{label}: waiting for {obstacle.describe()}"
    :vent_opened(label, rise, pressure) =>
      "{label}: vent opens for {show_bar(rise)}, tank at {show_bar(pressure)}"
    :vent_closed(label, pressure) => "{label}: vent closes, tank at {show_bar(pressure)}"
    :cold => "cold"
    :starting_over => "warm-up: done, starting from the first stage"
    :resuming(reading) => "warm-up: done, resuming at {show_kelvin(reading)}"
    :tripped => "tripped"
    :warm_up_sent(cryostat) => "warm-up command sent to {cryostat}"
    :restarted => "restarted"
  }
}

// Completes the words "waiting for".
pub fn Obstacle.describe(self) -> Text {
  match self {
    :behind(cryostat) => "its turn after {cryostat}"
    :venting(cryostat) => "{cryostat} to finish its vent"
    :tank_above(pressure) => "the tank to fall to {show_bar(pressure)}"
    :still_cold(compressor) => "room temperature after {compressor} tripped"
    :stopped(compressor) => "{compressor} to restart"
  }
}

fn Inbox.add(edit self, take entry: Entry) { @entries.push(entry) }

// Sorting by subject keeps the log the same, whichever order the tasks ran in.
fn Inbox.take_all(edit self) -> List<Entry> {
  var entries = replace(edit @entries, [])
  entries.sort_by_int(entry => @ranks.get(entry.subject) else panic("the subject is the lab's"))
  entries
}
