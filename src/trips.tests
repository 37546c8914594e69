import ./samples { cryostat, lab_of, stage }

const small_lab = lab_of([cryostat("a", [stage("base", 4)])])

fn mistake_in(arguments: List<Text>) -> Text {
  _ = read(arguments, small_lab) catch e { return e.message }
  "nothing"
}

test "trips may be given in any order" {
  expect read(["north@1h30m", "south@0m", "north@5m"], small_lab) == [
    Trip { compressor: "south", minute: 0 },
    Trip { compressor: "north", minute: 5 },
    Trip { compressor: "north", minute: 90 },
  ]
}

test "a time from the log can be given as a trip's" (minute: u32) {
  expect parse("a@b@{show_time(minute)}") == Trip { compressor: "a@b", minute }
}

test "a trip needs a time in whole minutes" {
  argument = each("north", "north@", "north@90", "north@90s", "north@-1m", "north@soon")
  expect mistake_in([argument])
    == "--trip {argument}: expected a compressor and a time in whole minutes, as in north@1h30m"
}

test "only a compressor that's running can trip" {
  expect mistake_in(["a@1m"]) == "--trip: there's no compressor named a"
  expect mistake_in(["north@5m", "north@1m"])
    == "--trip: at 0h05m, north is still stopped from its trip at 0h01m"
  expect mistake_in(["south@1m", "south@1m"]).contains("still stopped")
  expect mistake_in(["north@1m", "south@1m", "south@2m", "north@6m"]) == "nothing"
}
