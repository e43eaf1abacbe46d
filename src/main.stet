// stagger [--beam-width N] [FILE]
//
// Reads an academy's fleet and timetable, and lists a staggered plan beside the old module's.
import cli
import io
import system
import ./academy { Academy }
import ./comparison { OldAnswer, compare }
import ./input { Input }
import ./old_module { OldModule }
import ./planner { give_first_call, plan_without_marks }
import ./report
import ./rules
import ./search
import ./strategy { Width }

// Assigns training aircraft to lessons so that their inspections fall due at different times.
data Options {
  file: cli.File?,  // the academy, as JSON; without it, standard input is read
  beam_width: Width = search.default_width,  // how many drafts the search keeps each day
}

Options is cli.Cli { file as "FILE", beam_width as "--beam-width N" }

data Failure { exit_code: u8, message: Text }

fn ask_old_module(academy: Academy) -> OldAnswer {
  steps = old_module.least_flown_plan(academy) catch e { return :failed(e.reason) }
  :planned(steps)
}

fn run(options: Options) {
  // The matches and the old plan are the old module's answers for this academy, unchanged.
  claim before compare(academy, matches, _, _) {
    last OldModule.match_equipment(fleet, lessons) returned :ok(rows)
      and fleet == academy.fleet
      and lessons == academy.lessons
      and rows == matches
  }

  claim before compare(academy, _, old_answer, _) {
    last OldModule.least_flown_plan(hangar, fleet, lessons) returned answer
      and hangar == academy.hangar
      and fleet == academy.fleet
      and lessons == academy.lessons
      and if answer is :ok(steps) {
        old_answer == :planned(steps)
      } else {
        old_answer is :failed(_)
      }
  }

  // What's printed is the report on how that plan compares with a valid new one.
  claim before report.write(academy, matches, _, reported) {
    last ask_old_module returned old_answer and reported.is_sound(academy, matches, old_answer)
  }

  claim before report.write(_, _, _, reported) {
    last compare returned compared and compared == reported
  }

  // Marks never leave more of their lessons canceled, and with none, the plan is as it was.
  claim before report.write(academy, _, marks, reported) {
    last input.parse returned given
      and given.academy == academy
      and given.marks == marks
      and last plan_without_marks returned unmarked
      and rules.priority_cancellations(marks, reported.new_plan.steps)
        <= rules.priority_cancellations(marks, unmarked.new_plan.steps)
      and if marks.is_empty() { reported == unmarked }
  }

  claim before io.write_stdout(printed) {
    last report.write returned text and text.bytes == printed
  }

  source = io.reader_or_stdin(options.file?.path()).read_all() catch e {
    fail Failure { exit_code: 2, message: "{e}" }
  }

  Input { academy, marks } = input.parse(source) catch e {
    fail Failure { exit_code: 2, message: e.message }
  }

  matches = old_module.matches(academy) catch e {
    fail Failure { exit_code: 1, message: "the old module's matching failed: {e.reason}" }
  }

  old_answer = ask_old_module(academy)
  width = options.beam_width
  unmarked = plan_without_marks(academy, matches, old_answer, width)
  comparison = give_first_call(academy, matches, marks, old_answer, unmarked, width)
  output = report.write(academy, matches, marks, comparison)
  io.write_stdout(output) catch e {
    fail Failure { exit_code: 3, message: "the output is incomplete: {e}" }
  }
}

fn main() -> u8 {
  options = cli.read<Options>("stagger") catch e { return cli.report(e) }
  with OldModule = old_module.Isolated {} {
    run(options) catch failure {
      return io.report(failure.exit_code, "stagger: {system.unquoted_line(failure.message)}")
    }
  }

  0
}
