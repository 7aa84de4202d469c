// The command itself: it reads the arguments and the sheet, and prints what the other modules make
// of them.
import cli
import io
import system
import ./luck { Trial }
import ./plan { Plan }
import ./replay
import ./report

type TrialCount = Int where it >= 1

// Evaluates a sheet of formulas whose inputs are ranges.
data Options {
  sheet: cli.FileOrDash,         // the sheet, or - for standard input
  trials: TrialCount = 100_000,  // how many trials to run
  seed: u64 = 1,                 // another seed gives other trials
  replay: Trial?,                // run just this trial, and print every value in it
}

Options is cli.Cli {
  sheet as "SHEET", trials as "-n --trials N", seed as "--seed N", replay as "--replay TRIAL"
}

const exit_no_answer: u8 = 1
const exit_unreadable: u8 = 2
const exit_output_lost: u8 = 3

fn complain(exit_code: u8, message: Str) -> u8 {
  io.report(exit_code, "estimate: {system.unquoted_line(message)}")
}

fn main() -> u8 {
  options = cli.read<Options>("estimate") catch e { return cli.report(e) }
  bytes = io.reader_or_stdin(options.sheet.path()).read_all() catch e {
    return complain(exit_unreadable, "{e}")
  }

  text = bytes.utf8() else return complain(exit_unreadable, "the sheet isn't UTF-8 text")
  planned = Plan.of(text) catch mistake {
    return complain(exit_no_answer, "line {mistake.line}: {mistake.message}")
  }

  if options.replay is some(trial) { return print(replay.replay(planned, options.seed, trial)) }
  trial_count = Size.of(options.trials)
    else return cli.report(cli.invalid("estimate", "--trials is more than any memory could hold"))

  written = report.write(planned, options.seed, trial_count)
  exit_code = print(written.text)
  if exit_code == 0 and written.lacks_an_answer { exit_no_answer } else { exit_code }
}

fn print(text: Str) -> u8 {
  io.with_stdout(add => add(text)) catch e {
    return complain(exit_output_lost, "the output is incomplete: {e.text()}")
  }

  0
}
