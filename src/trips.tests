import ./samples { cryostat, lab_of, stage }

const small_lab = lab_of([cryostat("a", [stage("base", 4)])])

fn mistake_in(arguments: List<Text>) -> Text {
  _ = read(arguments, small_lab) catch e { return e.message }
  "nothing"
}

test "trips may be given in any order" {
  expect read(["north@1h30m", "south@0m", "north@5m"], small_lab) == [
    Trip { compressor: "south", minute: 0 },
    Trip { compressor: "north", minute: 5 },
    Trip { compressor: "north", minute: 90 },
  ]
}

test "a time from the log can be given as a trip's" (minute: u32) {
  expect parse("a@b@{show_time(minute)}") == Trip { compressor: "a@b", minute }
}

test "a trip needs a time in whole minutes" {
  argument = each("north", "north@", "north@90", "north@90s", "north@-1m", "north@soon")
  expect mistake_in([argument])
    == "--trip {argument}: expected a compressor and a time in whole minutes, as in north@1h30m"
}

test "only a compressor that's running can trip" {
  expect mistake_in(["a@1m"]) == "--trip: there's no compressor named a"
  expect mistake_in(["north@5m", "north@1m"])
    == "--trip: at 0h05m, north is still stopped from its trip at 0h01m"
  expect mistake_in(["north@0m", "north@5m", "north@9m"])
    == "--trip: at 0h09m, north is still stopped from its trip at 0h05m"
  expect mistake_in(["south@1m", "south@1m"]).contains("still stopped")
  expect mistake_in(["north@1m", "south@1m", "south@2m", "north@6m"]) == "nothing"
}

test "a malformed trip is reported first, and then the earliest trip's mistake" {
  expect mistake_in(["west@1m", "north"]).starts_with("--trip north: expected")
  expect mistake_in(["west@3m", "north@2m", "north@1m"]).contains("north is still stopped")
  expect mistake_in(["north@3m", "north@2m", "west @1m"])
    == "--trip: there's no compressor named west "
}

type EarlyMinute = Int where 0 <= it <= 15
type Asked = List<(Bool, EarlyMinute)> where it.size <= 5

// A trip that came while its compressor was stopped would get no warm-up commands of its own.
test "trips are accepted exactly when no two overlap" (asked: Asked) {
  var overlap = false
  for at, (is_north, minute) in asked {
    stopped_for = if is_north { 4 } else { 0 }
    for (other_is_north, other_minute) in asked[..at] {
      if other_is_north == is_north and (minute - other_minute).abs() <= stopped_for {
        overlap = true
      }
    }
  }

  mistake = mistake_in(asked.map(((is_north, minute)) => {
    "{if is_north { "north" } else { "south" }}@{minute}m"
  }))

  expect if overlap { mistake.contains("still stopped") } else { mistake == "nothing" }
}
