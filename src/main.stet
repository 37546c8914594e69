// cooldown LAB
import cli
import io
import system
import ./lab { Mistake }

// Checks the description of a lab, and lists its equipment.
data Options {
  lab_file: cli.File,  // the lab's description, in JSON
}

Options is cli.Cli { lab_file as "LAB" }

fn run(options: Options) {
  source = io.read(options.lab_file.path()) catch e { fail Mistake { message: "{e}" } }
  for name in lab.read(source).names() { Console.print(name) }
}

fn main() -> u8 {
  options = cli.read<Options>("cooldown") catch e { return cli.report(e) }
  run(options) catch e {
    return io.report(2, "cooldown: {system.unquoted_line(e.message)}")
  }

  0
}
