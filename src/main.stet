// cooldown LAB [CRYOSTAT...] [--trip COMPRESSOR@TIME]...
import cli
import io
import system
import unicode
import ./control
import ./lab { Mistake }
import ./plant { Plant, Simulator }
import ./summary { Summary }
import ./trips

// The rules are claimed of `control.run`, so nothing else may command the plant.
claim never uses Plant except [control.run]

// Cools a lab's simulated cryostats at the same time. Logs each step, and then prints how long each
// cooldown took and where it had to wait.
data Options {
  lab_file: cli.File,     // the lab's description, in JSON
  cryostats: List<Text>,  // the cryostats to cool; all of them if none is named
  trips: List<Text>,      // trip a compressor this long after the start, as in north@1h30m
}

Options is cli.Cli {
  lab_file as "LAB", cryostats as "CRYOSTAT", trips as "--trip WHEN"
}

fn run(options: Options) {
  // The simulator and the tasks both get the whole lab, as it was read and checked.
  claim before Simulator.new(simulated, _) {
    last lab.read returned checked and simulated == checked
  }

  claim before control.run(controlled, _, _) {
    last lab.read returned checked and controlled == checked
  }

  source = io.read(options.lab_file.path()) catch e { fail Mistake { message: "{e}" } }
  described = lab.read(source)
  started = described.select(options.cryostats)
  planned = trips.read(options.trips, described)

  width = described.names().map(name => unicode.display_width(name)).max()
    else panic("a lab has a cryostat")
  var summary = Summary.new()
  with Plant = Simulator.new(described, planned) {
    control.run(described, started, entry => {
      Console.print(entry.line(width))
      summary.add(entry)
    })
  }

  Console.print("")
  for line in summary.lines() { Console.print(line) }
}

fn main() -> u8 {
  options = cli.read<Options>("cooldown") catch e { return cli.report(e) }
  run(options) catch e {
    return io.report(2, "cooldown: {system.unquoted_line(e.message)}")
  }

  0
}
