import ./runs { mistake_after, mistake_in }
import ./samples { example }

test "the example is read, with its defaults" {
  lab = read(example)
  expect lab.names() == ["north", "south", "alder", "birch", "cedar"]
  expect lab.cryostats[0].start_kelvin == 295
  expect lab.cryostats[0].warm_kelvin_per_minute == 1
  expect lab.cryostats[0].stages[1]
    == Stage { name: "base", kelvin: 4.2, kelvin_per_minute: 0.5, hold_minutes: 0, vent: none }
}

test "a cryostat needs a compressor that exists" {
  expect mistake_after(`"compressor": "south"`, `"compressor": "west"`)
    == "cedar: there's no compressor named west"
}

test "a stage may be as cold as the one before it, but not warmer" {
  expect mistake_after("4.2", "77") == "nothing"
  expect mistake_after("4.2", "77.001")
    == "alder, stage base: 77.001 K is warmer than the 77 K that it starts from"
  expect mistake_after("77", "300")
    == "alder, stage precool: 300 K is warmer than the 295 K that it starts from"
}

test "a vent has to fit in the empty tank" {
  expect mistake_after(`"rise_bar": 7`, `"rise_bar": 10`) == "nothing"
  expect mistake_after(`"rise_bar": 7`, `"rise_bar": 10.001`)
    == "birch, stage precool: a vent of 10.001 bar can never fit under the tank's limit of 10 bar"
}

test "a number that would stall or overfill the lab is refused" {
  expect mistake_after("0.05 ", "0 ") == `"tank.recovery_bar_per_minute": must be above 0`
  expect mistake_after("0.4", "0") == `"cryostats[1].stages[1].kelvin_per_minute": must be above 0`
  expect mistake_after("45", "-1") == `"compressors[1].restart_minutes": can't be negative`
  expect mistake_after("25", "0") == `"cryostats[1].stages[0].vent.minutes": must be at least 1`
  expect mistake_after(`"start_bar": 2`, `"start_bar": 11`) == `"tank": start_bar is over limit_bar`
}

// What's wrong with the example once birch has this field too.
fn mistake_with(field: Str) -> Text { mistake_after(`"birch",`, `"birch", ` + field + ",") }

test "resume_kelvin has to be above 0 and below room temperature" {
  expect mistake_with(`"resume_kelvin": ` + each("0.001", "294.999")) == "nothing"
  expect mistake_with(`"resume_kelvin": ` + each("-1", "0", "295", "300"))
    == `"cryostats[1].resume_kelvin": must be above 0 and below 295`
}

test "start_kelvin has to be above 0 and at most room temperature, whatever the stages are" {
  expect mistake_with(`"start_kelvin": ` + each("0.001", "34.5", "295")) == "nothing"
  expect mistake_with(`"start_kelvin": ` + each("-1", "0", "295.001"))
    == `"cryostats[1].start_kelvin": must be above 0 and at most 295`
}

test "start_kelvin has to be a number with at most three decimal places" {
  value = each("0.0001", "80.0005", "295.0001", "1e30", `"cold"`, `"300"`, "null", "true", "[80]")
  expect mistake_with(`"start_kelvin": ` + value).starts_with(`"cryostats[1].start_kelvin": `)

  // Like any other temperature, it may be in quotes.
  expect mistake_with(`"start_kelvin": "80"`) == "nothing"
}

fn mistake_in_boil_off(kelvin: Str = "9", rise_bar: Str = "4", minutes: Str = "3") -> Text {
  mistake_with(
    "\"boil_off\": \{ \"kelvin\": {kelvin}, \"rise_bar\": {rise_bar}, \"minutes\": {minutes} }"
  )
}

test "a boil-off's kelvin has to be above 0 and below room temperature" {
  expect mistake_in_boil_off(kelvin: each("0.001", "294.999")) == "nothing"
  expect mistake_in_boil_off(kelvin: each("-1", "0", "295"))
    == `"cryostats[1].boil_off.kelvin": must be above 0 and below 295`
}

test "a boil-off has a vent's limits" {
  expect mistake_in_boil_off(rise_bar: "10", minutes: "1") == "nothing"
  expect mistake_in_boil_off(rise_bar: "10.001")
    == "birch, boil_off: a vent of 10.001 bar can never fit under the tank's limit of 10 bar"
  expect mistake_in_boil_off(rise_bar: "0") == `"cryostats[1].boil_off.rise_bar": must be above 0`
  expect mistake_in_boil_off(minutes: "0") == `"cryostats[1].boil_off.minutes": must be at least 1`
}

test "a misspelled field is refused, and not skipped" {
  expect mistake_after("hold_minutes", "hold_mins").ends_with("Did you mean hold_minutes?")
}

test "a lab with several mistakes reports the first, going through one cryostat at a time" {
  // Each is a replacement in the example and its mistake, in the order that they're reported.
  mistakes: List<(Text, Text, Text)> = [
    (`"alder"`, `"north"`, "the name north is used twice"),
    ("4.2", "78", "alder, stage base: 78 K is warmer"),
    (`"rise_bar": 7`, `"rise_bar": 11`, "birch, stage precool: a vent of 11 bar"),
    (`"compressor": "south"`, `"compressor": "west "`, "cedar: there's no compressor named west "),
    (
      `"cedar",`,
      `"cedar", "boil_off": { "kelvin": 9, "rise_bar": 11, "minutes": 1 },`,
      "cedar, boil_off: a vent of 11 bar",
    ),
    (`"kelvin": 50`, `"kelvin": 296`, "cedar, stage precool: 296 K is warmer"),
  ]

  first = each(0..mistakes.size)
  var source = Text(example)
  for (from, to, _) in mistakes[first..] { source = source.replace(from, to) }
  expect mistake_in(source).starts_with(mistakes[first].2)
}
