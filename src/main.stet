// The command itself: it reads the arguments and the sheet, and prints what the other modules make
// of them.
import cli
import io
import system
import ./luck { Trial }
import ./plan
import ./replay
import ./syntax

// Evaluates a sheet of formulas whose inputs are ranges.
data Options {
  sheet: cli.FileOrDash,  // the sheet, or - for standard input
  seed: u64 = 1,          // another seed gives other trials
  replay: Trial = 1,      // run just this trial, and print every value in it
}

Options is cli.Cli {
  sheet as "SHEET", seed as "--seed N", replay as "--replay TRIAL"
}

const exit_no_answer: u8 = 1
const exit_unreadable: u8 = 2
const exit_output_lost: u8 = 3

fn complain(exit_code: u8, message: Str) -> u8 {
  io.report(exit_code, "estimate: {system.unquoted_line(message)}")
}

fn main() -> u8 {
  options = cli.read<Options>("estimate") catch e { return cli.report(e) }
  bytes = io.reader_or_stdin(options.sheet.path()).read_all() catch e {
    return complain(exit_unreadable, "{e}")
  }

  text = bytes.utf8() else return complain(exit_unreadable, "the sheet isn't UTF-8 text")
  planned = plan.build(syntax.parse(text)) catch mistake {
    return complain(exit_no_answer, "line {mistake.line}: {mistake.message}")
  }

  output = replay.replay(planned, options.seed, options.replay)
  io.with_stdout(print => print(output)) catch e {
    return complain(exit_output_lost, "the output is incomplete: {e.text()}")
  }

  0
}
