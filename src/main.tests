// These tests run the real main on a simulated machine.
import server/scenarios { CommandResult, run_command, start_command }

const bakery: [u8] = embed "../examples/bakery.sheet"

fn with_sheet(sheet: Str, scene: fn()) {
  scenarios.run(main, autostart: false, files: [("sheet", sheet)], scene)
}

test "a replay lists each name's values together, in the sheet's order" with scenarios {
  sheet = """
    months = 2
    x[m] = x[m - 1] - 1
    share[m] = 1 / x[m]
    x[0] = 2
    nothing = -0
    """
  expected = """
    Trial 7, seed 3
      months = 2
      x[0] = 2
      x[1] = 1
      x[2] = 0
      share[1] = 1
      share[2] = invalid, from line 3, share[m]: division by zero
      nothing = 0

    """
  with_sheet(sheet, () => {
    expect run_command("sheet --replay 7 --seed 3") == CommandResult { stdout: expected }
    expect run_command("- --replay 7 --seed 3", input: sheet) == CommandResult { stdout: expected }
  })
}

test "the bakery example can be replayed" with scenarios {
  with_sheet(bakery.utf8_lossy(), () => {
    run = run_command("sheet --replay 1")
    expect run.exit_code == 0 and run.stdout.contains("\n  runs_out = 1\n")
  })
}

test "what can't be run says why, with its exit code" with scenarios {
  with_sheet("a = b\nb = a\n", () => {
    circular = "estimate: line 1: circular definition: a -> b -> a\n"
    expect run_command("sheet") == CommandResult { exit_code: 1, stderr: circular }
    missing = "estimate: \"x\": no such file or folder\n"
    expect run_command("x") == CommandResult { exit_code: 2, stderr: missing }
    expect run_command("-", input: [0xff])
      == CommandResult { exit_code: 2, stderr: "estimate: the sheet isn't UTF-8 text\n" }
    expect run_command(each("", "sheet --replay 0", "sheet -n 0", "sheet --seed -1")).exit_code == 2
  })
}

test "over 12,000 months are refused, for a report or a replay" with scenarios {
  (sheet, line) = each(
    ("x[m] = m\nmonths = 12_001\ntotal = sum(x)\n", 2),
    ("months = 12M\nx[m] = 1 to 2\ntotal = sum(x)\n", 1),
  )

  with_sheet(sheet, () => {
    refusal = "estimate: line {line}: `months` can't be over 12,000\n"
    expect run_command(each("sheet", "sheet --replay 1"))
      == CommandResult { exit_code: 1, stderr: refusal }
  })
}

test "12,000 months are allowed" with scenarios {
  with_sheet("months = 12_000\nx[m] = m\ntotal = sum(x)\n", () => {
    expected = "100,000 trials, seed 1\n\ntotal\n  72.006M in every valid trial\n"
    expect run_command("sheet") == CommandResult { stdout: expected }
  })
}

test "an answer with no valid trial is reported, and the exit code is 1" with scenarios {
  expected = """
    10 trials, seed 1

    a
      Invalid in 10 trials (100.0%):
        10  line 1, a: a range whose low is above its high (first in trial 1)

    """
  with_sheet("a = 9 to 1", () => {
    expect run_command("sheet --trials 10") == CommandResult { exit_code: 1, stdout: expected }
  })
}

test "a count of trials that no list could hold is refused" with scenarios {
  with_sheet("a = 1", () => {
    expect run_command("sheet -n {Int.max_value()}").exit_code == 2
  })
}

test "a reader that goes away ends the tool with 141" with scenarios {
  with_sheet("a = 1", () => {
    process = start_command("sheet -n 10")
    process.close_output()
    expect process.wait_for_exit(1m) == 141
  })
}
