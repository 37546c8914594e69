// What counts as one name, in the lab's file and on the command line.
import json
import shlex
import server/scenarios { run_command }
import ./drawn { Drawn }
import ./lab { Lab }
import ./runs { expect_output, expect_refusal, mistake_after, mistake_in, with_files }
import ./samples { example, small_file }
import ./units { show_time }

test "equipment needs names of its own" {
  expect mistake_after("birch", "alder") == "the name alder is used twice"
  expect mistake_after("birch", "south") == "the name south is used twice"
  expect mistake_after("south", "north") == "the name north is used twice"
  expect mistake_after("birch", each("", " ", `a\nb`, `a\tb`, `\u001b[2J`))
    == `"cryostats[1].name": must be one line of text that isn't blank`
}

test "a name can't look like another, or like none" {
  expect mistake_after("birch", each("alder ", `al\u200bder`)) == "the name alder is used twice"
  expect mistake_after("birch", `\u00ad`)
    == `"cryostats[1].name": must be one line of text that isn't blank`
}

test "a cryostat can't have a compressor's name under another spelling" with scenarios {
  expect_refusal(small_file.replace("alder", "south "), "", "the name south is used twice")
}

test "a cryostat is found by any spelling, cooled once, and logged as declared" with scenarios {
  described = `
    { "tank": { "limit_bar": 10, "start_bar": 0, "recovery_bar_per_minute": 0.5 },
      "compressors": [{ "name": "north", "restart_minutes": 5 }],
      "cryostats": [
        { "name": "Ne\u0301el", "compressor": "north",
          "stages": [
            { "name": "precool", "kelvin": 95, "kelvin_per_minute": 100 } ] },
        { "name": "alder ", "compressor": "north",
          "stages": [
            { "name": "precool", "kelvin": 95, "kelvin_per_minute": 100 } ] },
        { "name": "birch", "compressor": "north",
          "stages": [
            { "name": "precool", "kelvin": 95, "kelvin_per_minute": 100 } ] } ] }
    `

  expected = """
      0h00m  Ne\u{301}el    cooldown begins
      0h00m  Ne\u{301}el    precool: set-point 95 K
      0h00m  alder   cooldown begins
      0h00m  alder   precool: set-point 95 K
      0h02m  Ne\u{301}el    precool: sensor confirms 95 K
      0h02m  Ne\u{301}el    cold
      0h02m  alder   precool: sensor confirms 95 K
      0h02m  alder   cold

    Ne\u{301}el took 0h02m, from 0h00m to 0h02m, and never waited
    alder  took 0h02m, from 0h00m to 0h02m, and never waited

    """

  expect_output(described, "N\u{e9}el alder 'alder '", expected)
}

test "a compressor is found by any spelling, in a trip and by its cryostats" with scenarios {
  described = `
    { "tank": { "limit_bar": 10, "start_bar": 0, "recovery_bar_per_minute": 0.5 },
      "compressors": [{ "name": "north hall", "restart_minutes": 5 }],
      "cryostats": [
        { "name": "alder", "compressor": "north hall ", "warm_kelvin_per_minute": 100,
          "stages": [
            { "name": "precool", "kelvin": 95, "kelvin_per_minute": 100 } ] },
        { "name": "birch", "compressor": "north\u00a0hall", "warm_kelvin_per_minute": 100,
          "stages": [
            { "name": "precool", "kelvin": 95, "kelvin_per_minute": 100 } ] } ] }
    `

  expected = """
      0h00m  alder       cooldown begins
      0h00m  alder       precool: set-point 95 K
      0h00m  birch       cooldown begins
      0h00m  birch       precool: set-point 95 K
      0h01m  north hall  tripped
      0h01m  north hall  warm-up command sent to alder
      0h01m  north hall  warm-up command sent to birch
      0h01m  alder       warm-up: waiting for room temperature after north hall tripped
      0h01m  birch       warm-up: waiting for room temperature after north hall tripped
      0h02m  alder       warm-up: waiting for north hall to restart
      0h02m  birch       warm-up: waiting for north hall to restart
      0h06m  north hall  restarted
      0h06m  alder       warm-up: done, starting from the first stage
      0h06m  alder       precool: set-point 95 K
      0h06m  birch       warm-up: done, starting from the first stage
      0h06m  birch       precool: set-point 95 K
      0h08m  alder       precool: sensor confirms 95 K
      0h08m  alder       cold
      0h08m  birch       precool: sensor confirms 95 K
      0h08m  birch       cold

    alder took 0h08m, from 0h00m to 0h08m, and waited for 0h05m of that
      warm-up: 0h01m from 0h01m, for room temperature after north hall tripped
      warm-up: 0h04m from 0h02m, for north hall to restart
    birch took 0h08m, from 0h00m to 0h08m, and waited for 0h05m of that
      warm-up: 0h01m from 0h01m, for room temperature after north hall tripped
      warm-up: 0h04m from 0h02m, for north hall to restart

    """

  expect_output(described, "--trip 'north  hall@0h01m'", expected)
}

test "a stopped compressor can't be tripped under another spelling" with scenarios {
  expect_refusal(
    small_file,
    "--trip north@0h01m --trip 'north @0h03m'",
    "--trip: at 0h03m, north is still stopped from its trip at 0h01m",
  )
}

test "a tab, a line break or a direction mark is ignored only on the command line" with scenarios {
  (typed, escaped) = each(("\t", `\t`), ("\r", `\r`), ("\u{200e}", `\u200e`))
  in_file = example.replace(`"compressor": "south"`, `"compressor": "south` + escaped + `"`)
  with_files([("lab.json", example), ("odd.json", in_file)], () => {
    expect run_command("lab.json 'alder{typed}'") == run_command("lab.json alder")
    expect run_command("odd.json").stderr.contains("must be one line of text")
  })
}

test "a name that a reader can tell apart, or can't see, isn't found" with scenarios {
  name = each("Alder", "al der", "alder\u{2800}", "", "\u{200b}")
  expect_refusal(small_file, "'{name}'", "there's no cryostat named {name}")
}

test "case tells a cryostat's compressor from the declared one" with scenarios {
  described = small_file.replace(`"compressor": "north"`, `"compressor": "North"`)
  expect_refusal(described, "", "alder: there's no compressor named North")
}

// One of the ways to type a name such as "north é", which all look the same.
data Spelling { before: Margin, gap: Gap, accent: Accent, after: Margin }

// What can be put at either end of a name without showing.
table Margin | typed: Str {
  nothing    | ""
  space      | " "
  wide_space | "\u{3000}"
  zero_width | "\u{200b}"
  filler     | "\u{3164}"
  padded     | "\u{2060} \u{feff}"
  mixed      | "\u{2060}\u{3000}\u{feff}"
}

table Gap     | typed: Str {
  space       | " "
  two_spaces  | "  "
  no_break    | "\u{a0}"
  soft_hyphen | " \u{ad} "
}

table Accent | typed: Str {
  composed   | "\u{e9}"
  separate   | "e\u{301}"
  held_apart | "e\u{200d}\u{301}"
}

fn Spelling.spell(self, word: Str) -> Text { @with_margins("{word}{@gap.typed}{@accent.typed}") }

fn Spelling.with_margins(self, name: Str) -> Text { "{@before.typed}{name}{@after.typed}" }

// Names that are easily confused. `seen` is what a reader of the log makes of each.
table Lookalike | seen: Str {
  plain         | "bjork é"
  soft_hyphen   | "bjork é"
  capital       | "Bjork é"
  joined        | "bjorké"
  unaccented    | "bjork e"
  blank         | ""
}

fn Lookalike.typed(self, spelling: Spelling) -> Text {
  match self {
    :plain => spelling.spell("bjork")
    :soft_hyphen => spelling.spell("bj\u{ad}ork")
    :capital => spelling.spell("Bjork")
    :joined => spelling.with_margins("bjork{spelling.accent.typed}")
    :unaccented => spelling.with_margins("bjork{spelling.gap.typed}e")
    :blank => spelling.with_margins("")
  }
}

test "names are accepted exactly when a reader can see them and tell them apart" (
  a: Lookalike,
  a_spelling: Spelling,
  b: Lookalike,
  b_spelling: Spelling,
) {
  source = example
    .replace(each("south", "alder"), a.typed(a_spelling))
    .replace("birch", b.typed(b_spelling))
  if a is :blank or b is :blank {
    expect mistake_in(source).ends_with("isn't blank")
  } else if a.seen == b.seen {
    expect mistake_in(source) == "the name {a.seen} is used twice"
  } else {
    expect mistake_in(source) == "nothing"
  }
}

// Successive references take these in turn.
type References = List<Spelling> where 1 <= it.size <= 8

fn References.spell(self, index: Int, word: Str) -> Text { self[index % @size].spell(word) }

fn spelled_lab(drawn: Drawn, declared: Spelling, references: References) -> Lab {
  var described = drawn.lab()
  for edit compressor in described.compressors { compressor.name = declared.spell(compressor.name) }
  for index, edit cryostat in described.cryostats {
    cryostat.name = declared.spell(cryostat.name)
    cryostat.compressor = references.spell(index, cryostat.compressor)
  }

  described
}

// With `repeats_trips`, each trip is asked for twice.
fn spelled_arguments(drawn: Drawn, references: References, repeats_trips: Bool) -> Text {
  var arguments = List<Text>()
  for name in drawn.started() { arguments.push(references.spell(arguments.size, name)) }
  for trip in drawn.planned_trips() {
    for _ in 0..(if repeats_trips { 2 } else { 1 }) {
      arguments.push("--trip={references.spell(arguments.size, trip.compressor)}@{trip.minute}m")
    }
  }

  shlex.join(arguments)
}

test "respelling the references to names changes nothing that a run prints" (
  drawn: Drawn,
  declared: Spelling,
  references: References,
) with scenarios {
  exact_lab = json.encode(spelled_lab(drawn, declared, [declared]))
  respelled_lab = json.encode(spelled_lab(drawn, declared, references))
  with_files([("exact.json", exact_lab), ("respelled.json", respelled_lab)], () => {
    exact = run_command("exact.json {spelled_arguments(drawn, [declared], false)}")
    arguments = spelled_arguments(drawn, references, false)
    respelled = run_command("respelled.json {arguments}")
    expect respelled.exit_code == 0 and respelled == exact

    if drawn.started().first() is some(name) {
      expect run_command("respelled.json {arguments} '{declared.spell(name)}'") == exact
    }

    // Each trip warms all that its compressor feeds, in order and under their declared names.
    for trip in drawn.planned_trips() {
      command =
        "{show_time(trip.minute)}  {declared.spell(trip.compressor)}  warm-up command sent to "
      warmed = respelled.stdout.lines()
        .filter_map(line => line.cut_text(command).1.map(name => Text(name)))
      expect warmed
        == drawn.lab().cryostats
          .filter(cryostat => cryostat.compressor == trip.compressor)
          .map(cryostat => declared.spell(cryostat.name))
    }

    if not drawn.trips.is_empty() {
      refused = run_command("respelled.json {spelled_arguments(drawn, references, true)}")
      expect refused.exit_code == 2 and refused.stderr.contains("is still stopped")
      expect refused == run_command("exact.json {spelled_arguments(drawn, [declared], true)}")
    }
  })
}
