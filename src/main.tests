// These tests run the real main on a simulated machine.
import json
import server/scenarios { run_command }
import ./drawn { Drawn }
import ./model
import ./runs { expect_refusal, with_lab }
import ./samples { example, small_file }

test "only the named cryostats are cooled, or all if none is named" with scenarios {
  with_lab(example, () => {
    expect run_command("lab.json").stdout.count("  cold\n") == 3

    log = run_command("lab.json cedar alder cedar").stdout
    expect log.starts_with("  0h00m  alder  cooldown begins\n")
    expect log.count("  cold\n") == 2 and not log.contains("birch")
  })
}

test "a name that's no cryostat's is refused" with scenarios {
  (names, unknown) = each(("north", "north"), ("alder oak", "oak"))
  expect_refusal(example, names, "there's no cryostat named {unknown}")
}

test "the log's steps line up after the widest name" with scenarios {
  renamed = example.replace("alder", "ash").replace("birch", "björkträd")
  with_lab(renamed, () => {
    log = run_command("lab.json").stdout
    expect log.contains("  0h00m  ash        cooldown begins\n")
    expect log.contains("  0h00m  björkträd  cooldown begins\n")
  })
}

test "a lab that can't be read is refused" with scenarios {
  expect_refusal(`{}`, "", `"tank": is needed`)
}

test "a lab that's missing is refused" with scenarios {
  expect_refusal(example, "", `"missing.json": no such file or folder`, file: "missing.json")
}

test "a resume_kelvin or a boil-off that can't be used is refused" with scenarios {
  (field, message) = each(
    (`"resume_kelvin": 295`, `"cryostats[0].resume_kelvin": must be above 0 and below 295`),
    (
      `"boil_off": { "kelvin": 9, "rise_bar": 10.001, "minutes": 4 }`,
      "alder, boil_off: a vent of 10.001 bar can never fit under the tank's limit of 10 bar",
    ),
  )

  described = example.replace(`"alder",`, `"alder", ` + field + ",")
  expect_refusal(described, "", message)
}

test "a start_kelvin that's out of range is refused" with scenarios {
  described = example.replace(`"alder",`, `"alder", "start_kelvin": ` + each("0,", "295.001,"))
  expect_refusal(described, "", `"cryostats[0].start_kelvin": must be above 0 and at most 295`)
}

test "--trip trips a compressor" with scenarios {
  with_lab(example, () => {
    log = run_command("lab.json --trip south@1h --trip north@90m").stdout
    expect log.contains("  1h00m  south  tripped\n") and log.contains("  1h45m  south  restarted\n")
    expect log.contains("  1h30m  north  tripped\n") and log.contains("  2h00m  north  restarted\n")
  })
}

test "a trip in the minute of the restart is refused" with scenarios {
  expect_refusal(
    small_file,
    "--trip north@0h01m --trip north@0h05m",
    "--trip: at 0h05m, north is still stopped from its trip at 0h01m",
  )
}

test "a cryostat can't be tripped" with scenarios {
  expect_refusal(small_file, "--trip alder@0h01m", "--trip: there's no compressor named alder")
}

test "a trip of an unknown compressor is refused" with scenarios {
  expect_refusal(example, "--trip west@1h", "--trip: there's no compressor named west")
}

test "the example's summary follows its log" with scenarios {
  with_lab(example, () => {
    outcome = run_command("lab.json")
    expect outcome.exit_code == 0 and outcome.stderr == ""
    expect outcome.stdout.cut_text("  6h44m  cedar  cold\n\n").1 == """
      alder took 4h50m, from 0h00m to 4h50m, and never waited
      birch took 5h39m, from 0h00m to 5h39m, and waited for 0h54m of that
        precool: 0h14m from 2h10m, for alder to finish its vent
        precool: 0h40m from 2h24m, for the tank to fall to 3 bar
      cedar took 6h44m, from 0h00m to 6h44m, and waited for 1h14m of that
        condense: 1h14m from 3h30m, for the tank to fall to 5 bar

      """
  })
}

test "if the example's alder starts at 80 K, nobody waits" with scenarios {
  precooled = example.replace(`"alder",`, `"alder", "start_kelvin": 80,`)
  with_lab(precooled, () => {
    (_, some(summary)) = run_command("lab.json").stdout.cut_text("\n\n") else panic("it ends")
    expect summary.starts_with("alder took 3h03m, ") and summary.count("never waited\n") == 3
  })
}

const recovery: Str = embed "../examples/recovery.json"
const readme: Str = embed "../README.md"

test "README.md shows the first example's lab, and all that it prints" with scenarios {
  shown = readme.replace("\n    ", "\n")
  expect shown.contains(example)
  with_lab(example, () => {
    printed = run_command("lab.json").stdout
    expect printed.contains("cedar took") and shown.contains("\n\n{printed}\n")
  })
}

test "README.md shows the example of a recovery, and what it prints" with scenarios {
  shown = readme.replace("\n    ", "\n")
  expect shown.contains(recovery)
  with_lab(recovery, () => {
    printed = run_command("lab.json --trip north@8h").stdout
    (_, some(after_trip)) = printed.cut_text("north  tripped\n") else panic("it trips")
    expect after_trip.contains("resuming at 34.2 K") and shown.contains(after_trip)
  })
}

test "any lab, given as a file and a command line, gets the model's summary" (drawn: Drawn)
    with scenarios {
  described = drawn.lab()
  planned = drawn.planned_trips()
  started = drawn.started()
  options = planned.map(trip => "--trip {trip.compressor}@{trip.minute}m")
  cooled = described.cryostats.filter(one => started.is_empty() or started.has(one.name))
  with_lab(json.encode(described), () => {
    outcome = run_command((["lab.json"] + started + options).join(" "))
    expect outcome.exit_code == 0 and outcome.stderr == ""
    expect outcome.stdout.cut_text("\n\n").1
      == model.summary(described, cooled, planned).join("\n") + "\n"
  })
}

test "the lab's file has to be named" with scenarios {
  with_lab(example, () => {
    expect run_command("").exit_code == 2
    expect run_command("--help").stdout.starts_with("usage: cooldown")
  })
}
