// These tests are about how a report is written. Those of a ranking's order, percents and measure
// are in ranking.tests.
import ./value { Finite, Value }

fn report(sheet: Str, trial_count: Size = 1000) -> Text {
  write(Plan.of(sheet), 1, trial_count).text
}

// The last cell's value in one trial that's run alone.
fn alone(sheet: Plan, trial: Int) -> Value {
  sheet.steps.evaluate(1, trial)[sheet.cell_steps[sheet.cell_steps.size - 1]]
}

test "a name less itself is zero in every trial" {
  expect report("x = 1 to 1M\nzero = x - x")
    == "1,000 trials, seed 1\n\nzero\n  0 in every valid trial\n"
}

const flawed = "x = uniform(-1 to 9)\nroot = sqrt(x)\ny = root / floor(x / 2)"

test "each percentile names a trial that has its value, even among invalid ones" {
  var checked = 0
  for line in report(flawed).lines() {
    [percent, shown, trial] = line.words().list() else continue
    if not percent.ends_with("%") { continue }
    expect alone(Plan.of(flawed), trial.to_int() else panic("a trial")) is :number(x)
      and figures.rounded(x, 3) == shown
    checked += 1
  }

  expect checked == summary.shown_percents.size
}

test "invalid trials are counted under the formula where each went wrong" {
  sheet = Plan.of(flawed)
  var by_line = List.filled(4, List<Int>())
  for trial in 1..=1000 {
    if alone(sheet, trial) is :invalid(fault) { by_line[fault.line].push(trial) }
  }

  (roots, divisions) = (by_line[2], by_line[3])
  count = roots.size + divisions.size
  expect 70 < roots.size < 130 and 160 < divisions.size < 240

  text = report(flawed)
  expect text.contains("Invalid in {count} trials ({count / 10}.{count % 10}%):\n")
  expect text.contains(
    " {divisions.size}  line 3, y: division by zero (first in trial {divisions[0]})\n"
  )
  expect text.contains(
    " {roots.size}  line 2, root: a root of a negative number (first in trial {roots[0]})\n"
  )
}

test "a branch that's masked makes no trial invalid" {
  expect not report("x = -1 to 1\nroot = sqrt(x)\ny = if x >= 0 then root else ln(-x)")
    .contains("Invalid")
}

test "a monthly answer has a line for each month, and then its last month in full" {
  expected = """
    10 trials, seed 1

    x, month by month
      month    5%   50%   95%  mean  invalid
          1  -0.5  -0.5  -0.5  -0.5        0           ●
          2    -1    -1    -1    -1        0  ●
          3     -     -     -     -       10
          4     1     1     1     1        0                                     ●

      Where each kind of invalid trial starts:
        10 trials in month 3, from line 2, x[m]: division by zero (first in trial 1)

    x[4]
      1 in every valid trial

    """
  expect write(Plan.of("months = 4\nx[m] = 1 / (m - 3)"), 1, 10)
    == Report { text: expected, lacks_an_answer: true }
}

test "a month's line has its percentiles, and the size of a batch makes no difference" {
  sheet = Plan.of("months = 5\nx[m] = uniform(0 to (100 * m))")
  survey = Survey { steps: sheet.steps, seed: 1, trial_count: 4000 }
  months = survey.findings(subjects_of(sheet))
  expect Survey { ..survey, numbers_at_once: 8000 }.findings(subjects_of(sheet)) == months
  for i, month in months[..5] {
    band = month.band else panic("every trial is valid")
    for (found, share) in [
      (band.p5, 5.0),
      (band.p25, 25.0),
      (band.p50, 50.0),
      (band.p75, 75.0),
      (band.p95, 95.0),
      (band.mean, 50.0),
    ] {
      expect (found / F64(i + 1) - share).abs() < 3.0
    }
  }
}

test "the report ends with the inputs, best first" {
  expected = """
      Pinning down one input would typically narrow the 90% range by:
        b  100%  {"█".repeat(40)}
        a    0%

    """
  expect report("a = 1 to 9\nb = 1 to 2\ny = a / a * b").ends_with(expected)
  expect report("wins = chance(30%)").contains("narrow the standard deviation by:\n    wins  100%")
  expect report("a = uniform(-100 to 1)\ny = sqrt(a)").ends_with("for the inputs to be ranked.\n")
}

// A comparison with it mustn't be taken for a chance.
test "a link is reported and ranked as `uniform(0 to 1)` is" {
  sheet = "months = 2\nk = ?\nw[m] = ?\ny = k < 30% and w[2] < 90%\nshow k, w, y"
  expect report(sheet.replace("?", "link(60%)")) == report(sheet.replace("?", "uniform(0 to 1)"))
}

test "a condition is shown as its odds" {
  sheet = "wins = chance(30%)"
  wins = List.filled_by(1000, i => alone(Plan.of(sheet), i + 1) == :number(1.0))
  lines = report(sheet).lines().map(line => line.words().list().join(" "))
  for (line, label, outcome) in [(4, "yes (1)", true), (5, "no (0)", false)] {
    (count, first) =
      (wins.count(won => won == outcome), wins.find(outcome) else panic("both occur"))
    expect lines[line].starts_with("{label} {count / 10}.{count % 10}% {first + 1} █")
  }
}

test "a fault that lasts for months is traced once, to the month where it starts" {
  text = report("months = 3\nx[0] = 1\nx[m] = x[m - 1] / (2 - m)", 1)
  expect text.contains(
    "starts:\n    1 trial in month 2, from line 3, x[m]: division by zero (first in trial 1)\n\n"
  )
}

test "any range at all gets a report" (a: Finite, b: Finite, is_uniform: Bool) {
  range = "{min(a, b)} to {max(a, b)}"
  text = report("months = 2\nx[m] = {if is_uniform { "uniform({range})" } else { range }}", 50)
  expect text.contains("\nx[2]\n") and not text.contains("NaN") and not text.contains("inf")
}

test "a whole report of a rare yes or no has its odds, and an input at 0%" {
  sheet = """
    pump = chance(0.8%)
    backup = chance(2%)
    flood = pump + backup * 0
    """
  expected = """
    100,000 trials, seed 1

    flood
      outcome  share  as in trial
      yes (1)   0.8%          120  ▍
       no (0)  99.2%            1  ███████████████████████████████████████▊

      Pinning down one input would typically narrow the standard deviation by:
        pump    100%  ████████████████████████████████████████
        backup    0%

    """
  expect report(sheet, 100_000) == expected
}

test "a whole report of two answers has each one's own measure in its heading" {
  sheet = """
    luck = uniform(0 to 1)
    loss = 100k to 5M
    cost = if luck < 6% then loss else 0
    show cost, loss
    """
  expected = """
    100,000 trials, seed 1

    cost
      percentile  value  as in trial
              1%      0            1
              5%      0            1
             25%      0            1
             50%      0            1
             75%      0            1
             95%   197k        16565
             99%  2.15M        39032
            mean  82.4k

         0 to 200k  95.0%  ████████████████████████████████████████
      200k to 400k   1.0%  ▌
      400k to 600k   0.8%  ▍
      600k to 800k   0.6%  ▎
      800k to   1M   0.4%  ▎
        1M to 1.2M   0.4%  ▎
      1.2M to 1.4M   0.3%  ▏
      1.4M to 1.6M   0.2%  ▏
      1.6M to 1.8M   0.2%  ▏
      1.8M to   2M   0.1%  ▏
        2M to 2.2M   0.1%  ▏
         from 2.2M   1.0%  ▌

      Pinning down one input would typically narrow the standard deviation by:
        luck  75%  ██████████████████████████████
        loss  48%  ███████████████████▎

    loss
      percentile  value  as in trial
              1%  43.7k        65481
              5%   100k         7191
             25%   319k        87832
             50%   712k        29262
             75%  1.58M        45520
             95%  4.99M        39617
             99%  11.4M        50115
            mean  1.44M

        below  40k   0.8%  ██▏
       40k to  63k   1.3%  ███▌
       63k to 100k   2.8%  ███████▌
      100k to 160k   5.5%  ██████████████▍
      160k to 250k   8.5%  ██████████████████████▎
      250k to 400k  12.5%  ████████████████████████████████▋
      400k to 630k  14.6%  ██████████████████████████████████████▏
      630k to   1M  15.3%  ████████████████████████████████████████
        1M to 1.6M  13.9%  ████████████████████████████████████▎
      1.6M to 2.5M  10.2%  ██████████████████████████▋
      2.5M to   4M   7.3%  ███████████████████
        4M to 6.3M   4.0%  ██████████▌
      6.3M to  10M   1.9%  █████▏
       10M to  16M   0.9%  ██▎
         from  16M   0.5%  █▎

      Pinning down one input would typically narrow the 90% range by:
        loss  100%  ████████████████████████████████████████

    """
  expect report(sheet, 100_000) == expected
}

test "a whole report of a common risk has an open last bin, and a ranking by the 90% range" {
  sheet = """
    risk = chance(15%)
    loss = 100k to 5M
    cost = if risk then loss else 0
    """
  expected = """
    100,000 trials, seed 1

    cost
      percentile  value  as in trial
              1%      0            3
              5%      0            3
             25%      0            3
             50%      0            3
             75%      0            3
             95%  1.19M        63738
             99%  4.21M        99434
            mean   221k

         0 to 500k  90.7%  ████████████████████████████████████████
      500k to   1M   3.5%  █▋
        1M to 1.5M   1.8%  ▉
      1.5M to   2M   1.1%  ▌
        2M to 2.5M   0.7%  ▍
      2.5M to   3M   0.5%  ▎
        3M to 3.5M   0.4%  ▎
      3.5M to   4M   0.3%  ▏
        4M to 4.5M   0.2%  ▏
         from 4.5M   0.9%  ▌

      Pinning down one input would typically narrow the 90% range by:
        risk  100%  ████████████████████████████████████████
        loss   34%  █████████████▋

    """
  expect report(sheet, 100_000) == expected
}

test "a closing value is in the table, but month `months` is the one that's reported in full" {
  sheet = """
    months = 3
    profit[m] = 10 to 20
    worth[months + 1] = 0
    worth[m] = worth[m + 1] / 1.01 + profit[m]
    show worth
    """
  expected = """
    100,000 trials, seed 1

    worth, month by month
      month    5%   50%   95%  mean
          1  34.9  42.7  52.2    43                          ───━━●━━────
          2  22.3  28.5  36.4  28.8                 ──━━●━━────
          3    10  14.2    20  14.5        ──━●━━──
          4     0     0     0     0  ●

    worth[3]
      percentile  value  as in trial
              1%   8.71         5067
              5%     10        10376
             25%   12.3        61127
             50%   14.2        29839
             75%   16.3        47784
             95%     20        33407
             99%   23.1        63414
            mean   14.5

      below  8   0.3%  █
       8 to  9   1.2%  ███▊
       9 to 10   3.4%  ██████████▏
      10 to 11   6.6%  ███████████████████▌
      11 to 12  10.0%  █████████████████████████████▊
      12 to 13  12.5%  █████████████████████████████████████
      13 to 14  13.5%  ████████████████████████████████████████
      14 to 15  13.0%  ██████████████████████████████████████▋
      15 to 16  11.3%  █████████████████████████████████▌
      16 to 17   8.9%  ██████████████████████████▎
      17 to 18   6.6%  ███████████████████▊
      18 to 19   4.5%  █████████████▍
      19 to 20   3.1%  █████████▏
      20 to 21   2.0%  ██████
      21 to 22   1.3%  ███▉
      22 to 23   0.7%  ██▎
      23 to 24   0.4%  █▍
       from 24   0.6%  █▉

      Pinning down one input would typically narrow the 90% range by:
        profit[m]  100%  ████████████████████████████████████████

    """
  expect report(sheet, 100_000) == expected
}

test "without a value for month `months`, the latest is reported in full" {
  sheet = """
    months = 3
    x[0] = 1
    x[5] = 2
    show x
    """
  expected = """
    100,000 trials, seed 1

    x, month by month
      month  5%  50%  95%  mean
          0   1    1    1     1  ●
          5   2    2    2     2                                     ●

    x[5]
      2 in every valid trial

    """
  expect report(sheet, 100_000) == expected
}

test "whichever months have values, all are listed, and the right one is reported in full" {
  months = [-1, 1, 2, 3, 20_270].filter(_ => each(true, false))
  latest = months.last() else return
  has_count = each(true, false)
  var sheet = if has_count { "months = 2\n" } else { "" }
  for month in reverse months { sheet.add("x[{month}] = {month} / 10\n") }

  text = report(sheet + each("", "show x"), 1)
  in_full = if has_count and months.has(2) { 2 } else { latest }
  expect text.ends_with("\nx[{in_full}]\n  {F64(in_full) / 10.0} in every valid trial\n")
  listed =
    text.lines().filter(line => line.ends_with("●")).map(line => line.words().first()?.to_int())
  if months.size > 1 { expect listed == months.map(month => some(month)) }
  expect report("{sheet}show x[{latest}]", 1).contains("\nx[{latest}]\n")
}

test "no figure is rounded past a range's limits" {
  (sheet, trial_count, least, most) = each(
    ("x = 50.04 to 99.97 at least 50.02 at most 99.99", 1000, 50.02, 99.99),
    ("x = 50.04 to 99.97 at least 50.02 at most 99.99\nsame = x", 1000, 50.02, 99.99),
    ("months = 3\nx[m] = 50.04 to 99.97 at least 50.02 at most 99.99", 1000, 50.02, 99.99),
    ("x = 0.9999999999999 to 0.9999999999999 at most 0.9999999999999", 10, 0.0, 0.9999999999999),
  )

  shown = report(sheet, trial_count).lines().flat_map(line => values_shown(line.words().list()))
  expect not shown.is_empty() and shown.all(x => least <= x <= most)
}

// A percentile, a mean, a month's figures, a bar for one value, or the only value.
fn values_shown(words: [Str]) -> List<F64> {
  numbers = words.filter_map(word => word.to_float())
  match words {
    [percent, _, _] if percent.ends_with("%") => copy numbers.first_items(1)
    ["mean", _] | [_, "in", "every", "valid", "trial"] => numbers
    [_, _, _, _, _, ..] if numbers.size == 5 => copy numbers[1..]
    [_, share, _] if share.ends_with("%") => numbers
    else => []
  }
}
