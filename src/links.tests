import math
import random
import ./luck { Draw }
import ./sheets { Values, first_values, has_share_below }

fn correlation(xs: [F64], ys: [F64]) -> F64 {
  (x_mean, y_mean) = (math.sum(xs) / F64(xs.size), math.sum(ys) / F64(ys.size))
  products = List.filled_by(xs.size, i => (xs[i] - x_mean) * (ys[i] - y_mean))
  math.sum(products)
    / (
      math.sum_of(xs, x => (x - x_mean).powi(2)) * math.sum_of(ys, y => (y - y_mean).powi(2))
    ).sqrt()
}

// The margins here and below are four standard errors.
test "the strength is the correlation between normal members, and others are independent" {
  strength = each(0.0, 0.1, 0.5, 0.9, 1.0)
  sheet = """
    months = 2
    k = link({strength})
    w[m] = link({strength})
    a = normal(0 to 10) with k
    b = -7 to 1 with k
    c = normal(5 to 6) against k
    d[2] = -1 to 1 against k
    x[m] = -1 to 1 with w[m]
    y[m] = -1 to 1 with w[m]
    alone = -1 to 1
    """
  values = Values.of(sheet, 40_000)
  for (first, second, sign) in [
    ("a", "b", 1.0),
    ("a", "c", -1.0),
    ("c", "d[2]", 1.0),
    ("x[2]", "y[2]", 1.0),
    ("x[1]", "y[2]", 0.0),
    ("x[1]", "x[2]", 0.0),
    ("a", "x[1]", 0.0),
    ("a", "alone", 0.0),
  ] {
    expect (correlation(values.named(first), values.named(second)) - sign * strength).abs() < 0.02
  }
}

test "a member keeps its own range or odds" {
  (input, limits) = each(
    ("1 to 100", [(1.0, 0.05), (10.0, 0.5), (100.0, 0.95)]),
    ("-100 to -1", [(-100.0, 0.05), (-10.0, 0.5), (-1.0, 0.95)]),
    ("1 to 100 at least 0.9 at most 150", [(0.9, 0.0), (1.0, 0.05), (100.0, 0.95), (150.0, 1.0)]),
    ("normal(1 to 99)", [(1.0, 0.05), (50.0, 0.5), (99.0, 0.95)]),
    ("uniform(2 to 6)", [(2.0, 0.0), (3.0, 0.25), (6.0, 1.0)]),
    ("chance(0.5%)", [(0.0, 0.0), (0.5, 0.995), (1.5, 1.0)]),
    ("chance(100%)", [(0.0, 0.0), (0.5, 0.0), (1.5, 1.0)]),
  )

  sheet = "x = {input} {each("with", "against")} k\nk = link({each("30%", "99%", "100%")})"
  xs = first_values(sheet)
  for (limit, share) in limits { expect has_share_below(xs, limit, share) }
}

// Each name is between 0 and 1, and is made from the last few, so there are long ways to a link.
fn any_sheet_of_odds(edit rng: random.Rng) -> Text {
  var sheet = "months = 2\nj[m] = link(90%)\nk[m] = link({["0%", "90%"][rng.below(2)]})\n"
  var names: List<Text> = ["j", "k"]
  for i in 0..5 {
    [a, b] = List.filled_by(2, _ => {
      "{names[max(names.size - 1 - rng.below(4), 0)]}[{["m", "m", "1", "2"][rng.below(4)]}]"
    }) else panic("there are two")

    membership = ["", "with j[m]", "against j[m]", "with k[m]"][rng.below(4)]
    formula = [
      "uniform(0 to 1) {membership}",
      "uniform(0 to {a}) {membership}",
      "max({a}, {b})",
      "1 - {a}",
    ]
    sheet.add("x{i}[m] = {formula[rng.below(4)]}\n")
    names.push("x{i}")
  }

  sheet + "odds[m] = x4[m]\nwin[m] = chance(odds[m]) {["with", "against"][rng.below(2)]} k[m]"
}

// A chance can be yes too often at high odds and too seldom at low ones, so each half is measured.
test "in any sheet that's accepted, a linked chance is yes as often as its odds say" {
  var accepted = 0
  for seed in 0..200 {
    var rng = random.new(u64(seed))
    values = Values.of(any_sheet_of_odds(edit rng), 4000) catch _ { continue }
    accepted += 1
    for (month, is_high) in [(1, false), (1, true), (2, false), (2, true)] {
      (odds, wins) = (values.named("odds[{month}]"), values.named("win[{month}]"))
      var surplus = 0.0
      for i, own in odds {
        if (own > 0.5) == is_high { surplus += wins[i] - own }
      }

      expect surplus.abs() < 4.0 * (0.25 * 4000.0).sqrt()
    }
  }

  expect accepted > 100
}

fn share_below(z: F64) -> F64 { (-z / 2.0.sqrt()).erfc() / 2.0 }

fn normal_quantile(share: F64) -> F64 {
  var low = -9.0, high = 9.0
  for _ in 0..60 {
    middle = (low + high) / 2.0
    if share_below(middle) < share { low = middle } else { high = middle }
  }

  low
}

type Percent = Int where 0 <= it <= 100

// The model gets nothing from the program but each name's own luck.
test "every shape falls at the percentile that a normal range would" (
  seed: u64,
  percent: Percent,
  is_against: Bool,
) {
  (sign, strength) = (if is_against { -1.0 } else { 1.0 }, F64(percent) / 100.0)
  membership = "{if is_against { "against" } else { "with" }} k\nk = link({percent}%)"
  found = ["normal(-1 to 1)", "1 to 100", "-100 to -1", "uniform(2 to 6)", "chance(30%)"].map(
    input => first_values("x = {input} {membership}", 20, seed)
  )
  for i in 0..20 {
    key = luck.trial_key(seed, u64(i + 1))
    link = sign * strength.sqrt() * normal_quantile(Draw.of("k", :flat, 0).in_trial(key))
    own = (1.0 - strength).sqrt() * normal_quantile(Draw.of("x", :flat, 0).in_trial(key))
    in_range = (link + own) / normal_quantile(0.95)
    expect (found[0][i] - in_range).abs() < 1e-7
    expect (found[1][i].log10() - (1.0 + in_range)).abs() < 1e-7
    expect ((-found[2][i]).log10() - (1.0 - in_range)).abs() < 1e-7
    expect (found[3][i] - (2.0 + 4.0 * share_below(link + own))).abs() < 1e-7

    // Unlinked, a chance is yes when its own luck is low.
    expect (found[4][i] == 1.0) == (share_below(link - own) > 0.7)
  }
}

const inputs = [
  "1 to 9",
  "-1 to 9",
  "uniform(1 to 9)",
  "chance(30%)",
  "z to 9",
  "chance(z)",
  "z to 9 at least 0 at most 10",
]

test "at 0%, a member has exactly the values that it has unlinked" (seed: u64) {
  for input in inputs {
    sheet = "k = link(0%)\nz = uniform(0 to 1)\nx = {input}"
    for word in ["with", "against"] {
      expect Values.of("{sheet} {word} k", 300, seed) == Values.of(sheet, 300, seed)
    }
  }
}

test "at 100%, members are exactly at the link's percentile, or the opposite one" (seed: u64) {
  sheet = "k = link(100%)\nup = uniform(0 to 1) with k\ndown = uniform(0 to 1) against k"
  ends = Values.of("{sheet}\nopposite = 1 - k", 300, seed)
  expect ends.named("up") == ends.named("k") and ends.named("down") == ends.named("opposite")
  for input in inputs {
    for word in ["with", "against"] {
      members = "x = {input} {word} k\ny = {input} {word} k"
      values = Values.of("k = link(100%)\nz = uniform(0 to 1)\n{members}", 300, seed)
      expect values.named("x") == values.named("y")
    }
  }
}

test "no other input changes when one is linked, unlinked or invalid" (percent: Percent) {
  others = """
    k = link({percent}%)
    z = uniform(0 to 1)
    a = 1 to 9 with k
    b = chance(40%) against k
    """
  expected = Values.of(others, 100)
  for input in inputs[..] + ["9 to 1", "0.5 to z", "chance(2 * z)", "1 to (1 / 0)"] {
    values = Values.of("x = {input} with k\n{others}", 100)
    expect expected.by_name.all(
      (name, numbers) => numbers.size == 100 and values.named(name) == numbers
    )
  }
}

test "no other input changes when one gains, changes or loses a limit" (seed: u64) {
  others = "k = link(60%)\nz = uniform(2 to 9)\na = 1 to 9 at most 10 with k\nb = chance(40%)"
  expected = Values.of(others, 100, seed)
  for limits in ["", "at least 0.5", "at most 5", "at least 0.9 at most 20", "at least 30"] {
    for membership in ["", "with k"] {
      values = Values.of("x = 1 to z {limits} {membership}\n{others}", 100, seed)
      expect expected.by_name.all((name, numbers) => values.named(name) == numbers)
    }
  }
}
