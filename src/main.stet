// stagger [FILE]
//
// Reads an academy's fleet and timetable, and lists the old module's plan for it.
import cli
import io
import system
import ./input
import ./old_module
import ./replay { replay }
import ./report

// Assigns training aircraft to lessons so that their inspections fall due at different times.
data Options {
  file: cli.File?,  // the academy, as JSON; without it, standard input is read
}

Options is cli.Cli { file as "FILE" }

data Failure { exit_code: u8, message: Text }

fn run(options: Options) {
  source = io.reader_or_stdin(options.file?.path()).read_all() catch e {
    fail Failure { exit_code: 2, message: "{e}" }
  }

  academy = input.parse(source) catch e { fail Failure { exit_code: 2, message: e.message } }
  matches = old_module.matches(academy) catch e {
    fail Failure { exit_code: 1, message: "the old module's matching failed: {e.reason}" }
  }

  old_plan = replay(academy, matches, old_module.least_flown_plan(academy)) catch _ {
    fail Failure { exit_code: 1, message: "the old module didn't give a valid plan" }
  }

  output = report.listing("Old plan", academy, matches, old_plan)
  io.write_stdout(output) catch e {
    fail Failure { exit_code: 3, message: "the output is incomplete: {e}" }
  }
}

fn main() -> u8 {
  options = cli.read<Options>("stagger") catch e { return cli.report(e) }
  run(options) catch failure {
    return io.report(failure.exit_code, "stagger: {system.unquoted_line(failure.message)}")
  }

  0
}
