// Ways for a test to try a lab: through the real main on a simulated machine, through the
// controller alone, or just by reading it.
import server/scenarios { CommandResult, run_command }
import ./control
import ./lab { Lab }
import ./main
import ./plant { Plant }
import ./samples { example }

// In `scene`, `run_command` runs main on a machine that has these files.
pub fn with_files(files: [(Str, [u8])], scene: fn()) {
  scenarios.run(main.main, autostart: false, files: files, scene)
}

pub fn with_lab(described: [u8], scene: fn()) { with_files([("lab.json", described)], scene) }

pub fn expect_output(described: Str, options: Str, stdout: Str) {
  with_lab(described, () => {
    expect run_command("lab.json {options}") == CommandResult { exit_code: 0, stdout }
  })
}

pub fn expect_refusal(described: Str, options: Str, message: Str, file: Str = "lab.json") {
  with_lab(described, () => {
    expect run_command("{file} {options}")
      == CommandResult { exit_code: 2, stderr: "cooldown: {message}\n" }
  })
}

// Starts the named cryostats, or all of them, on the test's own Plant, and returns the log.
pub fn log_of(lab: Lab, started: [Text] = []) -> Text {
  var lines = List<Text>()
  control.run(lab, lab.select(started), entry => lines.push(entry.line(1).trim_start()))
  lines.join("\n")
}

pub fn is_tank_safe(lab: Lab) -> Bool {
  gauge = Plant.gauge()
  gauge.open_vents.size <= 1 and gauge.pressure <= lab.tank.limit_bar
}

pub fn mistake_in(source: [u8]) -> Text {
  _ = lab.read(source) catch e { return e.message }
  "nothing"
}

// What's wrong with the example once `from` is replaced by `to`.
pub fn mistake_after(from: Str, to: Str) -> Text { mistake_in(example.replace(from, to)) }
