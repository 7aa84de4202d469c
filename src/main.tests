// These tests run the real main on a simulated machine.
import server/scenarios { CommandResult, run_command, start_command }

const bakery: [u8] = embed "../examples/bakery.sheet"

fn with_sheet(sheet: Str, scene: fn()) {
  scenarios.run(main, autostart: false, files: [("sheet", sheet)], scene)
}

fn expect_run(sheet: Str, options: Str, expected: CommandResult) {
  with_sheet(sheet, () => { expect run_command("sheet {options}".trim()) == expected })
}

// The report has just these answers, each of which comes to one value in every trial.
fn expect_constants(sheet: Str, answers: [(Str, Str)], trial_count: Int? = none) {
  var stdout = "{(trial_count else 100_000).with_commas()} trials, seed 1\n"
  for (name, value) in answers { stdout.add("\n{name}\n  {value} in every valid trial\n") }
  options = if trial_count is some(count) { "-n {count}" } else { "" }
  expect_run(sheet, options, CommandResult { stdout })
}

// A report and a replay are refused alike.
fn expect_refusal(sheet: Str, message: Str) {
  stderr = "estimate: {message}\n"
  expect_run(sheet, each("", "--replay 1"), CommandResult { exit_code: 1, stderr })
}

test "a replay lists each name's values together, in the sheet's order" with scenarios {
  sheet = """
    months = 2
    x[m] = x[m - 1] - 1
    share[m] = 1 / x[m]
    x[0] = 2
    nothing = -0
    """
  expected = """
    Trial 7, seed 3
      months = 2
      x[0] = 2
      x[1] = 1
      x[2] = 0
      share[1] = 1
      share[2] = invalid, from line 3, share[m]: division by zero
      nothing = 0

    """
  with_sheet(sheet, () => {
    expect run_command("sheet --replay 7 --seed 3") == CommandResult { stdout: expected }
    expect run_command("- --replay 7 --seed 3", input: sheet) == CommandResult { stdout: expected }
  })
}

test "a sheet can have CR LF, comments, continued lines and suffixes" with scenarios {
  lines = [
    "total = a + b   # in any order",
    "  + c",
    "a = -2 ^ 2",
    "b = 2 ^ 3 ^ 2",
    "c = mod(-1, 12) + round(-2.5)",
    "fee = 25% * 1_200 + 1.5k",
    "",
  ]
  stdout = "Trial 3, seed 2\n  total = 516\n  a = -4\n  b = 512\n  c = 8\n  fee = 1800\n"
  expect_run(lines.join("\r\n"), "--replay 3 --seed 2", CommandResult { stdout })
}

test "a replay blames an invalid month, even for a total that's multiplied by zero" with scenarios {
  sheet = """
    months = 3
    left[0] = 2
    left[m] = left[m - 1] - 1
    share[m] = 6 / left[m]
    hidden = 0 * sum(share)
    lagged[m] = if m > 2 then left[m - 3] else 0
    """
  expected = """
    Trial 1, seed 1
      months = 3
      left[0] = 2
      left[1] = 1
      left[2] = 0
      left[3] = -1
      share[1] = 6
      share[2] = invalid, from line 4, share[m]: division by zero
      share[3] = -6
      hidden = invalid, from line 4, share[m]: division by zero
      lagged[1] = 0
      lagged[2] = 0
      lagged[3] = 2

    """
  expect_run(sheet, "--replay 1", CommandResult { stdout: expected })
}

test "a name less itself is zero, and what a trial doesn't reach can't spoil it" with scenarios {
  sheet = """
    x = -1 to 1
    zero = x - x
    masked = (if x >= 0 then sqrt(x) else sqrt(-x)) >= 0
    settled = x > 100 and 1 / 0
    show zero, masked, settled
    """
  expect_constants(sheet, [("zero", "0"), ("masked", "1"), ("settled", "0")])
}

test "a circle through a branch that's never taken is refused" with scenarios {
  sheet = "price = 10 to 20\ncost = if 1 then price else margin\nmargin = 2 * cost\n"
  expect_refusal(sheet, "line 2: circular definition: cost -> margin -> cost")
}

test "a comma between thousands is refused" with scenarios {
  advice = "write thousands as in 1_500 or 1.5k, or put a space after a comma between two numbers"
  expect_refusal("rent = 900 to 2k\npaid = max(1,500, rent)\n", "line 2: {advice}")
}

test "the bakery example can be replayed" with scenarios {
  with_sheet(bakery.utf8_lossy(), () => {
    run = run_command("sheet --replay 1")
    expect run.exit_code == 0 and run.stdout.contains("\n  runs_out = 1\n")
  })
}

test "what can't be run says why, with its exit code" with scenarios {
  with_sheet("a = b\nb = a\n", () => {
    circular = "estimate: line 1: circular definition: a -> b -> a\n"
    expect run_command("sheet") == CommandResult { exit_code: 1, stderr: circular }
    missing = "estimate: \"x\": no such file or folder\n"
    expect run_command("x") == CommandResult { exit_code: 2, stderr: missing }
    expect run_command("-", input: [0xff])
      == CommandResult { exit_code: 2, stderr: "estimate: the sheet isn't UTF-8 text\n" }
    expect run_command(each("", "sheet --replay 0", "sheet -n 0", "sheet --seed -1")).exit_code == 2
  })
}

test "over 12,000 months are refused, for a report or a replay" with scenarios {
  (sheet, line) = each(
    ("x[m] = m\nmonths = 12_001\ntotal = sum(x)\n", 2),
    ("months = 12M\nx[m] = 1 to 2\ntotal = sum(x)\n", 1),
  )

  expect_refusal(sheet, "line {line}: `months` can't be over 12,000")
}

test "12,000 months are allowed" with scenarios {
  expect_constants("months = 12_000\nx[m] = m\ntotal = sum(x)\n", [("total", "72.006M")])
}

test "an answer with no valid trial is reported, and the exit code is 1" with scenarios {
  expected = """
    10 trials, seed 1

    a
      Invalid in 10 trials (100.0%):
        10  line 1, a: a range whose low is above its high (first in trial 1)

    """
  expect_run("a = 9 to 1", "--trials 10", CommandResult { exit_code: 1, stdout: expected })
}

test "a count of trials that no list could hold is refused" with scenarios {
  with_sheet("a = 1", () => {
    expect run_command("sheet -n {Int.max_value()}").exit_code == 2
  })
}

test "a reader that goes away ends the tool with 141" with scenarios {
  with_sheet("a = 1", () => {
    process = start_command("sheet -n 10")
    process.close_output()
    expect process.wait_for_exit(1m) == 141
  })
}

test "at 100%, members are at the link's percentile" with scenarios {
  sheet = """
    steel = 10 to 20 with market
    copper = 10 to 20 with market
    up = uniform(0 to 1) with market
    down = uniform(0 to 1) against market
    market = link(100%)
    gap = steel - copper
    both = round(1000 * (up + down))
    apart = round(1000 * (up - market))
    show gap, both, apart
    """
  expect_constants(sheet, [("gap", "0"), ("both", "1000"), ("apart", "0")])
}

test "a linked chance is yes when its link is high, or low" with scenarios {
  sheet = """
    market = link(100%)
    strike = chance(30%) with market
    rebate = chance(30%) against market
    high = if strike then market > 69.9% else market < 70.1%
    low = if rebate then market < 30.1% else market > 29.9%
    show high, low
    """
  expect_constants(sheet, [("high", "1"), ("low", "1")])
}

test "`link`, `with` and `against` are still names, and 0% changes nothing" with scenarios {
  sheet = """
    link = link(0%)
    with = 10 to 20 with link
    against = uniform(1 to 3) against link
    strike = chance(50%) with link
    cost = with * against + strike + link
    """
  expected = """
    Trial 7, seed 1
      link = 0.6832304704512956
      with = 12.964329688048437
      against = 2.175782073924009
      strike = 0
      cost = 28.890786606147927

    """
  expect_run(sheet, "--replay 7", CommandResult { stdout: expected })
}

test "a monthly link is drawn afresh each month" with scenarios {
  sheet = """
    months = 3
    weather[m] = link(100%)
    ices[m] = 80 to 120 with weather[m]
    drinks[m] = 80 to 120 with weather[m]
    gap[m] = abs(ices[m] - drinks[m])
    same = sum(gap) == 0
    afresh = ices[1] != ices[2]
    show same, afresh
    """
  expect_constants(sheet, [("same", "1"), ("afresh", "1")])
}

test "over 12,000 months, members have their correlation, range and odds" with scenarios {
  sheet = """
    months = 12_000
    w[m] = link(60%)
    a[m] = normal(-1.645 to 1.645) with w[m]
    b[m] = normal(-1.645 to 1.645) against w[m]
    price[m] = 10 to 20 with w[m]
    late[m] = chance(20%) with w[m]
    ab[m] = a[m] * b[m]
    under[m] = price[m] < 10
    correlation = round(10 * mean(ab)) / 10
    below = round(40 * mean(under)) / 40
    odds = round(20 * mean(late)) / 20
    show correlation, below, odds
    """
  expect_constants(
    sheet,
    [("correlation", "-0.6"), ("below", "0.05"), ("odds", "0.2")],
    trial_count: 10,
  )
}

test "a range whose end uses its own link is accepted, and follows that link" with scenarios {
  sheet = """
    k = link(100%)
    a = uniform(1 to 2) with k
    b = uniform(a to 3) with k
    follows = abs(b - (a + (3 - a) * k)) < 1e-9
    """
  expect_constants(sheet, [("follows", "1")])
}

test "a wrong link is refused, with its line" with scenarios {
  (sheet, refusal) = each(
    (
      "steel = 10 to 20 with market\nmarket = link(120%)\ncost = steel * 2\n",
      "line 2: a link's strength has to be a plain number from 0% to 100%, as in `link(50%)`",
    ),
    (
      "months = 3\nmarket = link(50%)\nsales[m] = 80 to 120 with market\ntotal = sum(sales)\n",
      "line 3: an input for every month needs a monthly link in the same month, as in `market[m]`",
    ),
    (
      "market = uniform(0 to 1)\nsteel = 10 to 20 with market\ncost = steel * 2\n",
      "line 2: `market` isn't a link, such as `link(50%)`",
    ),
  )

  expect_refusal(sheet, refusal)
}

test "a linked chance whose odds use its link is refused, for a report or a replay" with scenarios {
  (sheet, refusal) = each(
    (
      """
        market = link(90%)
        odds = uniform(60% to 90%) with market
        win = chance(odds) with market
        """,
      "line 3: `win` can't follow `market`, since its odds use that link's member `odds`",
    ),
    (
      """
        months = 3
        weather[m] = link(50%)
        rain[m] = 10 to 20 with weather[m]
        odds[m] = if rain[m] > 15 then 60% else 10%
        late[m] = chance(odds[m]) against weather[m]
        delays = sum(late)
        """,
      "line 5: `late[1]` can't follow `weather[1]`, since its odds use that link's member `rain[1]`",
    ),
    (
      "market = link(90%)\nwin = chance(market) against market",
      "line 2: `win` can't follow `market`, since its odds use that link",
    ),
  )

  expect_refusal(sheet, "{refusal}, so it might not be yes as often as they say")
}

test "a linked chance's odds can use last month's members, and a link at 0%" with scenarios {
  sheet = """
    months = 2
    weather[m] = link(50%)
    wet[0] = 20%
    wet[m] = uniform(10% to 60%) with weather[m]
    late[m] = chance(wet[m - 1]) with weather[m]
    off = link(0%)
    market = link(70%)
    odds = uniform(60% to 90%) with off
    win = chance(odds) with off
    bid = chance(odds) with market
    """
  expected = """
    Trial 7, seed 1
      months = 2
      weather[1] = 0.2962338784655433
      weather[2] = 0.43695065630582774
      wet[0] = 0.2
      wet[1] = 0.30704945807217576
      wet[2] = 0.22347995999275982
      late[1] = 0
      late[2] = 0
      off = 0.30712723674314646
      market = 0.41886209875635616
      odds = 0.6788962131235281
      win = 1
      bid = 0

    """
  expect_run(sheet, "--replay 7", CommandResult { stdout: expected })
}

test "a limit keeps a chance and a root valid" with scenarios {
  sheet = """
    yield = 60% to 95% at most 100%
    delay = normal(2 to 20) at least 0
    passes = chance(yield)
    under = yield < 100%
    later = delay > 0
    nothing = passes * 0 + sqrt(delay) * 0
    show under, later, nothing
    """
  expect_constants(sheet, [("under", "1"), ("later", "1"), ("nothing", "0")])
}

test "limits go on a monthly member, and on a range whose end is a formula" with scenarios {
  sheet = """
    months = 24
    season[m] = 0.8 to 1.2 at least 0.75 at most 1.3 with weather[m]
    weather[m] = link(70%)
    top = uniform(-12 to -10)
    loss = -20 to top at least -22
    inside = min(season) > 0.75 and max(season) < 1.3 and loss > -22
    afresh = season[1] != season[2]
    show inside, afresh
    """
  expect_constants(sheet, [("inside", "1"), ("afresh", "1")])
}

test "at 100%, members with the same limits are equal, and stay near their ends" with scenarios {
  sheet = """
    k = link(100%)
    free = 60% to 95% with k
    a = 60% to 95% at most 100% with k
    b = 60% to 95% at most 100% with k
    gap = a - b
    kept = a < 100% and (free < 100% or a > 90%)
    show gap, kept
    """
  expect_constants(sheet, [("gap", "0"), ("kept", "1")])
}

test "`at`, `least` and `most` are still names, and equal ends are one value" with scenarios {
  sheet = """
    at = 1 to 2
    least = at to 3
    fixed = 5 to 5 at least 0 at most 10
    most = least + fixed
    """
  expected = """
    Trial 7, seed 1
      at = 1.364029899556815
      least = 1.7007975653878136
      fixed = 5
      most = 6.700797565387814

    """
  expect_run(sheet, "--replay 7", CommandResult { stdout: expected })
}

test "a limit changes no other input's luck" with scenarios {
  sheet = """
    price = 10 to 20
    yield = 60% to 95% at most 100%
    dear = price > 15
    show dear
    """
  expected = """
    100,000 trials, seed 1

    dear
      outcome  share  as in trial
      yes (1)  38.9%            3  ███████████████▋
       no (0)  61.1%            1  ████████████████████████▌

      Pinning down one input would typically narrow the standard deviation by:
        price  100%  ████████████████████████████████████████

    """
  expect_run(sheet, "", CommandResult { stdout: expected })
}

test "a wrong limit is refused, with its line" with scenarios {
  (sheet, refusal) = each(
    (
      "price = 10 to 20\nshare = uniform(10% to 30%) at most 50%\nincome = price * share\n",
      "line 2: only a range can have a limit, and not a `uniform` one",
    ),
    (
      "cap = 30\nunits = 5 to 8\nprice = 10 to 20 at most cap\nincome = price * units\n",
      "line 3: a limit has to be a plain number, as in `at most 100`",
    ),
    (
      "units = 5 to 8\nprice = 10 to 20 at most 30 at least 5\nincome = price * units\n",
      "line 2: a range can have one `at least` and then one `at most`, which go before any link",
    ),
  )

  expect_refusal(sheet, refusal)
}

test "a limit that leaves no room for 5% of the trials gives no answer" with scenarios {
  expected = """
    10 trials, seed 1

    a
      Invalid in 10 trials (100.0%):
        10  line 1, a: a range whose low or high isn't strictly inside its limits (first in trial 1)

    """
  expect_run(
    each("a = 0 to 10 at least 0", "a = 10 to 20 at most 15"),
    "--trials 10",
    CommandResult { exit_code: 1, stdout: expected },
  )
}

test "an end that's on its limit spoils only the answers that use it" with scenarios {
  sheet = """
    parts = 5k
    yield = 60% to 100% at most 100%
    good = parts * yield
    show good, parts
    """
  expected = """
    50 trials, seed 1

    good
      Invalid in 50 trials (100.0%):
        50  line 2, yield: a range whose low or high isn't strictly inside its limits (first in trial 1)

    parts
      5000 in every valid trial

    """
  expect_run(sheet, "-n 50", CommandResult { exit_code: 1, stdout: expected })
}
