// The tests of which input comes first, by what percent and by which measure. `ranked` tries a
// ranking by a given measure, and `reported` reads the one that a whole report shows. Comparisons
// with the slow models are in survey.tests and leaning.tests.
import math
import random
import ./measures
import ./plan { Plan }
import ./report
import ./sheets { samples_of }
import ./passes { finish, group_size_for }
import ./pins

// Ranks the inputs of the first formula. By default, it's with the fewest trials that a ranking
// runs.
fn ranked(sheet: Str, measure: Measure = :range, trial_count: Size = 1) -> List<(Text, F64)> {
  planned = Plan.of(sheet)
  answer = planned.cell_steps[0]
  var rankings = [Ranking.by_measure(planned.steps, answer, measure, 0.0)]
  finish(edit rankings, planned.steps, 1, group_size_for(trial_count))
  gains = rankings[0].gains() else return []
  gains.map(gain => (planned.title(gain.line), gain.narrowing))
}

// What the last ranking in a full-size report is by, and each input's percent, in order.
fn reported(sheet: Str, seed: u64 = 1, trial_count: Size = 100_000) -> (Text, List<(Text, Int)>) {
  lines = report.write(Plan.of(sheet), seed, trial_count).text.lines().map(line => "{line.trim()}")
  at = lines.find_last_where(line => line.starts_with("Pinning")) else panic("it's ranked")
  percents: List<(Text, Int)> = lines[at + 1..].map(line => {
    [name, percent, ..] = line.words().list() else panic("a row of the ranking")
    ("{name}", percent.trim_suffix("%").to_int() else panic("a percent"))
  })

  measure = lines[at].trim_prefix("Pinning down one input would typically narrow the ")
  ("{measure.trim_suffix(" by:")}", percents)
}

fn is_close(found: [(Text, F64)], expected: [(Str, F64)]) -> Bool {
  for i, (name, narrowing) in found {
    if name != expected[i].0 or (narrowing - expected[i].1).abs() > 0.025 { return false }
  }

  found.size == expected.size
}

// Plain ranges

// Normal spreads add as squares, and 3, 4 and 12 make 13.
test "a sum narrows as the algebra says" {
  found = ranked("y = a + b - c\na = -3 to 3\nb = -12 to 12\nc = -4 to 4", each(Measure.all))
  expect is_close(found, [
    ("b", 1.0 - 5.0 / 13.0),
    ("c", 1.0 - 153.0.sqrt() / 13.0),
    ("a", 1.0 - 160.0.sqrt() / 13.0),
  ])
}

test "an input that cancels out narrows nothing, and the only one that's left narrows it all" {
  expect ranked("y = (big - big) + small\nbig = 1 to 1B\nsmall = 1 to 2\nunused = 1 to 9")
    == [("small", 1.0), ("big", 0.0)]
}

// Pinned at the highest percentile without its limit, `a` would be 11.1, and `y` would vary with
// `b`.
test "a range is ranked under its own name, and is never pinned beyond its limits" {
  membership = each("", "with k")
  sheet =
    "y = c + (a > 10) * b\na = 1 to 7 at most 10 {membership}\nb = 1 to 1M\nc = 0 to 1 at least -1"
  found = ranked("{sheet}\nk = link(50%)", :deviation)
  expect found[0] == ("c", 1.0) and found[1..].all(gain => gain.1 == 0.0)
  expect found.any(gain => gain.0 == "a")
}

test "the widest of several orders of magnitude comes first" {
  found = ranked("y = a * b * c\na = 1 to 30\nb = 1 to 20k\nc = 1 to 700")
  expect found.map(gain => gain.0) == ["b", "c", "a"] and found[2].1 > 0.0
}

// Pinned at its middle, the factor would be 0, and seem to remove all doubt.
test "an input gets no credit for one lucky value" {
  expect ranked("y = a * b\na = -1 to 1\nb = -1 to 1").all(gain => 0.2 < gain.1 < 0.4)
}

// Given a, the answer is yes with chance a, and the mean of sqrt(a (1 - a)) is pi / 8.
test "a yes or a no is ranked by its deviation" {
  found = ranked("y = b < a\na = uniform(0 to 1)\nb = uniform(0 to 1)", :deviation)
  expect found.size == 2 and found.all(gain => (gain.1 - (1.0 - math.pi / 4.0)).abs() < 0.02)
}

test "inputs beyond the first program are ranked too" {
  var sheet = "y = 0", inputs = ""
  for i in 1..=pins.most_pins + 2 {
    sheet.add(" + x{i}")
    inputs.add("\nx{i} = uniform(0 to {if i == pins.most_pins + 1 { 10_000 } else { 1 }})")
  }

  found = ranked(sheet + inputs)
  expect found.size == pins.most_pins + 2 and found[0].0 == "x{pins.most_pins + 1}"
  expect found[0].1 > 0.99 and found[1].1 < 0.01
}

test "invalid trials are left out, and with too few others there's no ranking" {
  expect ranked("y = sqrt(a)\na = -1 to 1") == [("a", 1.0)]
  expect ranked("y = sqrt(a)\na = uniform(-1000 to 1)").is_empty()
}

test "an answer that never varies has no ranking" {
  expect ranked("y = a - a\na = 1 to 2", each(Measure.all)).is_empty()
}

test "a spread too wide for a float is still measured" {
  expect ranked("y = 1.7e308 * a\na = uniform(-1 to 1)", each(Measure.all)) == [("a", 1.0)]
}

// Monthly inputs

test "a monthly input is pinned in all its months" {
  found = ranked("y = sum(x) + z\nmonths = 16\nx[m] = -1 to 1\nz = -3 to 3")
  expect is_close(found, [("x[m]", 1.0 - 3.0 / 5.0), ("z", 1.0 - 4.0 / 5.0)])
}

// Each uses the months in its own way. The first limit makes it rare, and the second common.
const monthly_events = [
  ("sum(?) < !", "920", "1060"),
  ("max(?) > !", "215", "155"),
  ("min(cash) < !", "-185", "-50"),
  ("sum(is_low) > !", "5", "3"),
  ("?[1] + ?[2] - ?[11] - ?[12] > !", "110", "15"),
]

// Knowing the months settles the event, so what's left follows from its odds alone.
test "a monthly input narrows an answer by about what it really would, whatever its name" {
  set_time_limit(120s)
  ((event, rare, common), measure) = (each(monthly_events), each(Measure.all))
  name = "x{each(0..5)}"
  sheet = """
    y = {if measure == :range { "if event then 10 * z else z" } else { "event and z < -0.8" }}
    event = {event.replace("!", if measure == :range { common } else { rare })}
    z = uniform(-1 to 1)
    months = 12
    ?[m] = 50 to 150 {each("", "with k[m]")}
    k[m] = link(50%)
    cash[0] = 0
    cash[m] = cash[m - 1] + ?[m] - 90
    is_low[m] = ?[m] < 70
    """.replace("?", name)
  planned = Plan.of(sheet)
  events = samples_of(planned.steps, [planned.cell_steps[1]], 20_000, seed: 2)[0].numbers
  odds = math.sum(events) / 20_000.0
  left = if measure == :range {
    0.9 * (1.0 + 9.0 * (2.0 * odds - 0.5).clamp(0.0, 1.0)) / (10.0 - 1.0 / odds)
  } else {
    0.3 * odds / (0.1 * odds * (1.0 - 0.1 * odds)).sqrt()
  }

  found = ranked(sheet, measure, 100_000).first_where(gain => gain.0 == "{name}[m]")
  expect found is some(gain) and (gain.1 - (1.0 - left)).abs() < 0.08
}

// Seven trials in ten have a quake, so knowing the quakes leaves most of the doubt.
test "a monthly chance that's rare in any one month still happens when it's pinned" {
  found =
    ranked("y = max(quake) * damage\nmonths = 240\nquake[m] = chance(0.5%)\ndamage = 1k to 1M")
  expect found.map(gain => gain.0) == ["damage", "quake[m]"] and found[1].1 < 0.25
}

test "a rare monthly chance stays rare for an answer that uses only one month" {
  sheet = "y = quake[10] * damage\nmonths = 24\nquake[m] = chance(0.1%)\ndamage = 1k to 1M"
  found = ranked(sheet, :deviation)
  expect found[0].0 == "quake[m]" and found[0].1 > 0.9
}

// A month has the same luck whether or not it has a line of its own.
test "one month is ranked as a lone input is, whatever else is ranked with it" {
  (month, input) = (each(1..=6), each("chance(0.5%)", "1 to 100"))
  narrowings = ["m", "{month}"].map(scope => {
    total = if scope == "m" { "sum(x)" } else { "z" }
    sheet = "all = {total}\ny = x[{month}] * z\nmonths = 6\nx[{scope}] = {input}\nz = 1 to 9"
    planned = Plan.of(sheet)
    var rankings = planned.cell_steps[..2].map(answer => {
      Ranking.by_measure(planned.steps, answer, :deviation, 0.0)
    })

    finish(edit rankings, planned.steps, 1, group_size_for(1))
    rankings[1].gains() else panic("it varies")
  })

  expect narrowings[0] == narrowings[1]
}

test "a monthly input that settles a rare answer comes first, whatever its name" {
  set_time_limit(120s)
  name = each("demand", "units", "snow")
  sheet = """
    months = 12
    {name}[m] = 50 to 150
    refused = chance(10%)
    bust = sum({name}) < 920 and refused
    """
  (_, found) = reported(sheet, u64(each(1..=20)))
  expect found[0].0 == "{name}[m]" and (found[0].1 - 81).abs() <= 8
}

test "a monthly input that makes no difference is shown at 0%" {
  sheet = """
    months = 12
    idle[m] = 1 to 2
    demand[m] = 50 to 150
    slump = sum(demand) + 0 * sum(idle) < 920
    """
  expect reported(sheet) == ("standard deviation", [("demand[m]", 100), ("idle[m]", 0)])
}

test "monthly inputs beyond the first program are ranked too, though each takes two versions" {
  set_time_limit(120s)
  count = pins.most_pins / 2 + 2
  var sheet = "y = 0", inputs = "\nmonths = 2"
  for i in 1..=count {
    sheet.add(" + sum(x{i})")
    inputs.add("\nx{i}[m] = uniform(0 to {if i == count - 1 { 10_000 } else { 1 }})")
  }

  found = ranked(sheet + inputs)
  expect found.size == count and found[0].0 == "x{count - 1}[m]"
  expect found[0].1 > 0.99 and found[1].1 < 0.01
}

// Chances

test "the rarer of two safeguards comes first, by about the right percent, for any seed" {
  set_time_limit(120s)
  (rare, rare_odds, common, common_odds, percent) = each(
    ("pump", "0.8%", "backup", "2%", 91),
    ("pump", "1%", "backup", "2.3%", 90),
    ("pump", "0.7%", "backup", "30%", 93),
    ("a", "1%", "b", "2.3%", 90),
    ("a", "0.7%", "b", "30%", 93),
  )

  sheet = """
    {rare} = chance({rare_odds})
    {common} = chance({common_odds})
    flood = {rare} and {common}
    """
  (measure, found) = reported(sheet, u64(each(1..=20)))
  expect measure == "standard deviation"
    and found[0].0 == rare
    and (found[0].1 - percent).abs() <= 2
}

// What knowing one of two chances really gains. `y` is the answer for each outcome of it, and then
// of the other.
fn real_narrowing(own: F64, other: F64, y: [[F64; 2]; 2]) -> F64 {
  var mean = 0.0, square = 0.0, left = 0.0
  for i, share in [1.0 - own, own] {
    mean += share * ((1.0 - other) * y[i][0] + other * y[i][1])
    square += share * ((1.0 - other) * y[i][0].powi(2) + other * y[i][1].powi(2))
    left += share * (y[i][1] - y[i][0]).abs() * (other * (1.0 - other)).sqrt()
  }

  1.0 - left / (square - mean * mean).sqrt()
}

// In 100,000 trials, the rarest still comes out each way about a hundred times.
type PerMille = Int where 1 <= it <= 999

test "any two chances narrow any answer by about what they really would" (
  a: PerMille,
  b: PerMille,
  y: [i8; 4],
) {
  if y.all(each => each == y[0]) { return }
  sheet = """
    y = if a then (if b then {y[3]} else {y[2]}) else (if b then {y[1]} else {y[0]})
    a = chance({a} / 1k)
    b = chance({b} / 1k)
    """
  (p, q, outcomes) = (F64(a) / 1000.0, F64(b) / 1000.0, y.map(each => F64(each)))
  by_a = real_narrowing(p, q, [[outcomes[0], outcomes[1]], [outcomes[2], outcomes[3]]])
  by_b = real_narrowing(q, p, [[outcomes[0], outcomes[2]], [outcomes[1], outcomes[3]]])

  found = ranked(sheet, :deviation, 100_000)
  expect found.size == 2
  for (name, narrowing) in found {
    expect (narrowing - if name == "a" { by_a } else { by_b }).abs() < 0.04
  }

  if (by_a - by_b).abs() > 0.05 {
    expect found[0].0 == if by_a > by_b { "a" } else { "b" }
  }
}

// Most groups never see `a`, so their mean deviation would make too little of it.
test "a rare and costly risk comes before a common one that matters less" {
  found = ranked("y = 1M * a + 100k * b\na = chance(0.05%)\nb = chance(3%)", :deviation, 100_000)
  expect is_close(found, [("a", 0.39), ("b", 0.21)])
}

test "a chance that can't change the answer narrows it by exactly nothing" {
  (formula, odds) = each(
    ("x + 0 * a", "0.3%"),
    ("x + (a - a)", "37%"),
    ("if a then x else x", "99.9%"),
    ("if a then 1 / 0 else x", "37%"),
    ("if a then x else 1 / 0", "37%"),
    ("x + a", "0%"),
    ("x + a", "100%"),
  )

  sheet = "y = {formula}\na = chance({odds})\nx = {each("1 to 9", "chance(1%)")}"
  expect ranked(sheet, :deviation) == [("x", 1.0), ("a", 0.0)]
}

test "a chance is ranked at any size, but not with no spread or too few valid trials" {
  expect ranked("y = if a then 1.7e308 else -1.7e308\na = chance(1%)", :deviation) == [("a", 1.0)]
  formula = each("a - a", "a / 0", "if b and c then a else 1 / 0")
  sheet = "y = {formula}\na = chance(50%)\nb = chance(1%)\nc = chance(1%)"
  expect ranked(sheet, :deviation).is_empty()
}

test "chances beyond the first program are weighed too" {
  set_time_limit(120s)
  var sheet = "y = 0", inputs = ""
  for i in 1..=pins.most_pins + 2 {
    sheet.add(" + x{i}")
    inputs.add("\nx{i} = chance({if i == pins.most_pins + 1 { "1%" } else { "0%" }})")
  }

  found = ranked(sheet + inputs, :deviation)
  expect found.size == pins.most_pins + 2 and found[0] == ("x{pins.most_pins + 1}", 1.0)
  expect found[1..].all(gain => gain.1 == 0.0)
}

// The choice of measure

test "a rare event is ranked, though the 90% range doesn't show it" {
  (measure, found) =
    reported("fire = chance(2%)\ndamage = 100 to 110\nloss = if fire then damage else 0", 1, 1000)
  expect measure == "standard deviation" and found[0].0 == "fire"
}

test "the size of a loss is worth pinning down when its risk is just over 5%" {
  (measure, found) = reported("risk = chance(6%)\nloss = 100k to 5M\ny = if risk then loss else 0")
  expect measure == "standard deviation" and found.map(each => each.0) == ["risk", "loss"]
  expect (found[0].1 - 78).abs() <= 2 and (found[1].1 - 54).abs() <= 2
}

// At the first of these odds, the loss narrows the 90% range by a share that only rounds to -10%.
test "the measure changes at -10% as it's shown, and not at -9%" {
  sheet = "loss = 100k to 5M\ny = if risk then loss else 0"
  expect reported("risk = chance(10.14%)\n{sheet}").0 == "standard deviation"
  expect reported("risk = chance(10.17%)\n{sheet}") == ("90% range", [("risk", 100), ("loss", -9)])
}

test "a large risk just under 5% doesn't lead a ranking by the 90% range" {
  set_time_limit(120s)
  (risk, trial_count) = each(
    ("risk = chance(4.8%)\ncost = base + risk * 5M", 100_000),
    ("risk = chance(4.5%)\ncost = base + risk * 5M", 16_384),
    ("months = 12\nrisk[m] = chance(0.4%)\ncost = base + sum(risk) * 5M", 100_000),
  )

  (measure, found) = reported("base = 100k to 200k\n{risk}", u64(each(1..=20)), trial_count)
  expect (found[0].0 == "base") == (measure == "90% range")
}

test "a large risk at 2% hardly counts in the 90% range, and one at 4.8% changes the measure" {
  sheet = "base = 100k to 200k\nrisk = chance(?)\ncost = base + risk * 5M"
  expect reported(sheet.replace("?", "2%")) == ("90% range", [("base", 100), ("risk", 9)])
  expect reported(sheet.replace("?", "4.8%")) == ("standard deviation", [("risk", 97), ("base", 0)])
}

test "a jump that's clear of the ends, or a long tail, is still ranked by the 90% range" {
  (formula, trial_count) = each(
    ("base + (luck < 4%) * 5M", 100_000),
    ("base + (luck < 6%) * 5M", 100_000),
    ("base - (luck < 3%) * 5M", 1000),
    ("base + (luck < 4.8%) * 20k", 100_000),
    ("base * wide", 1000),
  )

  sheet = "base = 100k to 200k\nluck = uniform(0 to 1)\nwide = 1 to 1B\ny = {formula}"
  expect reported(sheet, u64(each(1..=5)), trial_count).0 == "90% range"
}

test "a small count is ranked by standard deviation" {
  expect reported("pump = chance(6%)\ngrid = chance(40%)\noutages = pump + grid")
    == ("standard deviation", [("grid", 56), ("pump", 10)])

  sheet = "idle = 1 to 2\npump = chance(6%)\ngrid = chance(40%)\noutages = pump + grid + 0 * idle"
  expect reported(sheet, 1, each(10_000, 100_000))
    == ("standard deviation", [("grid", 56), ("pump", 10), ("idle", 0)])
}

// Variances add, so the input with the largest is the one that's most worth pinning.
test "any answer that gets a bar for each value is led by the input that varies it most" {
  var rng = random.new(u64(each(0..60))), sheet = "idle = 1 to 2\n", formula = "0 * idle"
  var variances = Map<Text, F64>()
  for name in ["a", "b", "c", "d"] {
    (odds, weight) = (F64(1 + rng.below(99)) / 100.0, F64(1 + rng.below(3)))
    sheet.add("{name} = chance({odds})\n")
    formula.add(" + {weight} * {name}")
    variances[name] = weight * weight * odds * (1.0 - odds)
  }

  (measure, found) = reported("{sheet}y = {formula}")
  top = variances.get(found[0].0) else 0.0
  expect variances.all((_, variance) => variance < 1.05 * top) and measure == "standard deviation"
}

test "twenty values are ranked by standard deviation, and twenty-one by the 90% range" {
  (count, measure) = each((20, "standard deviation"), (21, "90% range"))
  (by, found) = reported("u = uniform(0 to 1)\ny = floor({count} * u)")
  expect by == measure and found == [("u", 100)]
}

data Risk { odds: F64, loss: F64 }

// The real spread of `uniform(0 to size)` plus these risks, from their odds and not from trials.
fn real_spread(size: F64, risks: [Risk], measure: Measure) -> F64 {
  if measure == :range {
    return real_quantile(size, risks, 0.95) - real_quantile(size, risks, 0.05)
  }

  (size * size / 12.0 + math.sum_of(risks, r => r.odds * (1.0 - r.odds) * r.loss * r.loss)).sqrt()
}

fn real_quantile(size: F64, risks: [Risk], share: F64) -> F64 {
  var low = -1e6, high = 1e6
  for _ in 0..60 {
    middle = (low + high) / 2.0
    if real_share_below(middle, size, risks) < share { low = middle } else { high = middle }
  }

  low
}

fn real_share_below(y: F64, size: F64, risks: [Risk]) -> F64 {
  risk = risks.first() else return if y >= size { 1.0 } else if y <= 0.0 { 0.0 } else { y / size }
  (1.0 - risk.odds) * real_share_below(y, size, risks[1..])
    + risk.odds * real_share_below(y - risk.loss, size, risks[1..])
}

// From half as large as the base to 64 times, and either a loss or a gain.
fn any_risk(edit rng: random.Rng, odds: F64) -> Risk {
  Risk { odds, loss: [50.0, -50.0][rng.below(2)] * (7.0 * rng.float()).exp2() }
}

// The answer may jump near either end of its range, or only do so once another input is pinned.
test "the top input is the one most worth pinning by the heading's measure, wherever it jumps" {
  set_time_limit(120s)
  seed = u64(each(0..400))
  var rng = random.new(seed)
  (near, other) = (0.04 + 0.015 * rng.float(), 0.5 * rng.float().powi(3))
  (a, b) = (any_risk(edit rng, near), any_risk(edit rng, other))
  sheet = """
    y = base + {a.loss} * a + {b.loss} * b
    base = uniform(0 to 100)
    a = chance({a.odds})
    b = chance({b.odds})
    """
  planned = Plan.of(sheet)
  by_range = Ranking.by_measure(planned.steps, planned.cell_steps[0], :range, 0.0)
  group_size = group_size_for(each(16_384, 100_000))
  [some(shown)] =
    measures.conclude([by_range], planned.steps, seed, group_size) else panic("it varies")

  whole = real_spread(100.0, [a, b], shown.measure)
  left = [(0.0, [a, b][..]), (100.0, [b][..]), (100.0, [a][..])].map(((size, risks)) => {
    real_spread(size, risks, shown.measure) / whole
  })

  expect left.all(share => left[shown.gains[0].line - 2] < share + 0.1)
}

// Links

const two_members = "a = normal(0 to 10) with k\nb = normal(0 to 10) with k"

fn is_close_by_name(found: [(Text, F64)], expected: [(Str, F64)]) -> Bool {
  found.size == expected.size and is_close(found.sorted_by(gain => gain.0[..]), expected)
}

// The variance of the sum is 2 + 2s. Knowing `a` leaves 1 - s^2, and knowing `k` leaves 2 - 2s.
test "a link and its members narrow a sum as the algebra says" {
  (strength, sign) = (each(0.0, 0.2, 0.6, 0.95), each(1.0, -1.0))
  sheet = """
    y = a + b
    k = link({strength})
    a = normal(0 to 10) with k
    b = normal(0 to 10) {if sign > 0.0 { "with" } else { "against" }} k
    """
  found = ranked(sheet, each(Measure.all))
  whole = 2.0 + 2.0 * sign * strength
  by_member = 1.0 - ((1.0 - strength * strength) / whole).sqrt()
  by_link = 1.0 - ((2.0 - 2.0 * strength) / whole).sqrt()
  expect is_close_by_name(found, [("a", by_member), ("b", by_member), ("k", by_link)])
}

test "at 100%, a quote settles everything, and a chance says which half it's in" {
  found = ranked("y = a + c * 0\nk = link(100%)\nc = chance(50%) with k\n{two_members}")
  expect found[..2] == [("k", 1.0), ("a", 1.0)] and is_close(found[2..], [("c", 0.42)])
}

test "members that are alike at 100% stay exactly equal when one is pinned" {
  (input, word) = (each("1 to 9", "uniform(1 to 9)", "chance(30%)"), each("with", "against"))
  sheet = """
    y = z + sum(gap)
    months = 3
    k[m] = link(100%)
    a[m] = {input} {word} k[m]
    b[m] = {input} {word} k[m]
    gap[m] = a[m] != b[m]
    z = 1 to 2
    """
  expect ranked(sheet) == [("z", 1.0), ("k[m]", 0.0), ("a[m]", 0.0), ("b[m]", 0.0)]
}

test "a link at 0% is listed, and leaves the ranking as it is unlinked" {
  sheet = "y = a * b + 9 * c\nk = link(0%)\na = 1 to 9 ?\nb = uniform(1 to 2) ?\nc = chance(30%) ?"
  expect ranked(sheet.replace("?", "with k")) == ranked(sheet.replace("?", "")) + [("k", 0.0)]
}

test "what can't change the answer, and shares no link with what can, narrows it by nothing" {
  sheet = """
    y = x + 0 * (a + b + c)
    x = 1 to 9 with j
    j = link(50%)
    k = link({each("40%", "100%")})
    {two_members}
    c = chance(30%) against k
    unused = 1 to 9 with j
    """
  found = ranked(sheet, each(Measure.all))
  expect found.size == 6 and found[0] == ("x", 1.0) and found[1].0 == "j"
  expect found[2..] == [("k", 0.0), ("a", 0.0), ("b", 0.0), ("c", 0.0)]
}

test "a monthly link only leans in the months of a member that the answer uses" {
  sheet = """
    y = w[2] + 0 * x[1]
    other = x[2]
    months = 2
    w[m] = link(90%)
    x[m] = 1 to 9 with w[m]
    """
  planned = Plan.of(sheet)
  var rankings = planned.cell_steps[..2].map(answer => {
    Ranking.by_measure(planned.steps, answer, :range, 0.0)
  })

  finish(edit rankings, planned.steps, 1, group_size_for(1))
  expect rankings[0].gains() == [Gain { line: 4, narrowing: 1.0 }, Gain { line: 5, narrowing: 0.0 }]
}

test "a monthly member and its link are pinned in all their months" {
  sheet = """
    y = sum(a) + sum(b)
    months = 12
    k[m] = link(60%)
    a[m] = normal(0 to 10) with k[m]
    b[m] = normal(0 to 10) with k[m]
    """
  expect is_close_by_name(ranked(sheet), [("a[m]", 0.553), ("b[m]", 0.553), ("k[m]", 0.5)])
}

// At 100%, `a` is only yes when `b` is. The 64 pins would never make `a` yes.
test "a linked chance is weighed by its odds" {
  sheet = "y = 3 * a + b\nk = link(100%)\na = chance(0.5%) with k\nb = chance(2%) with k"
  whole = (0.005 * 16.0 + 0.015 - 0.035.powi(2)).sqrt()
  by_a = 1.0 - (0.015 * 0.98).sqrt() / whole
  by_b = 1.0 - 0.02 * 3.0 * (0.25 * 0.75).sqrt() / whole
  found = ranked(sheet, :deviation, 100_000)
  expect is_close(found, [("k", 1.0), ("b", by_b), ("a", by_a)])
}

test "a linked chance that's certain tells nothing" {
  sheet = "y = a + c\nk = link(80%)\nc = chance({each("0%", "100%")}) with k\n{two_members}"
  expect ranked(sheet, :deviation).last() == ("c", 0.0)
  expect ranked(sheet).last() is some(("c", narrowing)) and narrowing.abs() < 1e-6
}

// It has the same value either way, so there's nothing for a ranking to tell apart.
test "a member whose value is certain is ranked as it is unlinked, and so is all else" {
  input = each(
    "7 to 7",
    "-0 to 0",
    "normal(-m to (0 - m))",
    "uniform(quote to (2 * 3))",
    "7 to 7 at least 7 at most 9",
    "(if m > 0 then 6 else z) to quote",
    "chance(100%)",
    "chance(0%)",
  )

  sheet = """
    y = x[1] + {each("0", "x[2]")} + sum(other) + z
    months = 2
    k[m] = link({each("60%", "100%")})
    x[m] = {input} ?
    other[m] = 1 to 9 with k[m]
    z = 1 to 5
    quote = 6
    """
  measure = each(Measure.all)
  linked = ranked(sheet.replace("?", each("with k[m]", "against k[m]")), measure)
  unlinked = ranked(sheet.replace("?", ""), measure)
  expect linked.size == 4 and linked[3].0 == "x[m]"
  for i, (name, narrowing) in linked {
    expect name == unlinked[i].0 and (narrowing - unlinked[i].1).abs() < 1e-6
  }
}

test "a member that's already been quoted is listed at 0%, and the others keep their percents" {
  sheet = """
    market = link(80%)
    steel = 600k to 600k with market
    concrete = 300k to 500k with market
    permits = 50k to 150k
    cost = steel + concrete + permits
    """
  expect reported(sheet).1 == [("concrete", 56), ("market", 40), ("permits", 11), ("steel", 0)]

  by_formula = """
    market = link(100%)
    quote = 600k
    steel = quote to quote with market
    concrete = 300k to 500k with market
    cost = steel + concrete
    """
  expect reported(by_formula).1 == [("market", 100), ("concrete", 100), ("steel", 0)]
}

test "a monthly member tells nothing of a month in which its ends are equal" {
  sheet = "y = k[?] + 0 * sum(x)\nmonths = 2\nk[m] = link(100%)\nx[m] = 1 to m with k[m]"
  expect ranked(sheet.replace("?", "1")) == [("k[m]", 1.0), ("x[m]", 0.0)]
  expect ranked(sheet.replace("?", "2")) == [("k[m]", 1.0), ("x[m]", 1.0)]
}

// Given the percentile of `x`, `a` has 1 - 0.8^2 of its variance left.
test "a member with uncertain ends or odds has its percentile pinned, and its link leans by that" {
  member = each("z to 9", "z to z", "uniform(z to 9)", "chance(z)")
  sheet = """
    y = a + 0 * x
    k = link(80%)
    a = normal(0 to 10) with k
    x = {member} against k
    z = uniform(0 to 1)
    """
  found = ranked(sheet, each(Measure.all))
  expect is_close(found, [("a", 1.0), ("k", 0.553), ("x", 0.4), ("z", 0.0)])
}
