import ./sheets { first_values, has_share_below, outcome }
import ./plan { Plan }

// The ends, and then the limits. Some of those are very near, and some are out of reach.
const limited_ranges = [
  (0.6, 0.95, 0.5, 1.0),
  (2.0, 20.0, 0.0, 45.0),
  (2.0, 20.0, -3.0, 1e308),
  (0.0, 10.0, -1.0, 11.0),
  (-10.0, 30.0, -10.000001, 30.000001),
  (-100.0, -1.0, -150.0, -0.5),
  (-100.0, -1.0, -100.0001, 7.0),
  (1e-9, 1e9, 1e-10, 1e10),
  (-1e9, 0.0, -2e9, 1e-30),
  (1e-300, 2e-300, -1e300, 1e300),
]

test "a range stays inside its limits, and still has 5% beyond each end" {
  (low, high, least, most) = each(limited_ranges)
  range = each("{low} to {high}", "normal({low} to {high})")
  xs = first_values("x = {range} at least {least} at most {most}")
  expect xs.all(x => least < x < most)
  expect has_share_below(xs, low, 0.05) and has_share_below(xs, high, 0.95)
}

test "trials keep their order, and only those in a limit's own tail move" {
  (low, high, least, most) = each(limited_ranges)
  range = each("{low} to {high}", "normal({low} to {high})")
  free = first_values("x = {range}")
  raised = first_values("x = {range} at least {least}")
  lowered = first_values("x = {range} at most {most}")
  both = first_values("x = {range} at least {least} at most {most}")
  for i, x in free {
    expect if x < low { x <= raised[i] < low } else { raised[i] == x }
    expect if x > high { high < lowered[i] <= x } else { lowered[i] == x }
    expect both[i] == if x < low { raised[i] } else { lowered[i] }
  }

  expect List.filled_by(free.size, i => i).sorted_by(i => free[i]).map(i => both[i]).is_sorted()
}

// The model throws away the trials that pass the limit. Sampling alone leaves gaps of up to 5%.
test "a tail is spread much as the trials that never passed the limit are" {
  (range, end, word, limit) = each(
    ("60% to 95%", 0.95, "most", 1.0),
    ("normal(2 to 20)", 2.0, "least", 0.0),
    ("1 to 100", 100.0, "most", 400.0),
    ("1 to 100", 1.0, "least", 0.5),
    ("-100 to -1", -1.0, "most", -0.5),
    ("-100 to -1", -100.0, "least", -200.0),
  )

  (free, limited) =
    (first_values("x = {range}", 100_000), first_values("x = {range} at {word} {limit}", 100_000))
  for tenths in 1..10 {
    part = F64(tenths) / 10.0
    expect (share_of_tail(limited, end, limit, part) - share_of_tail(free, end, limit, part)).abs()
      < 0.08
  }
}

// Of the values between the end and the limit, the share that's within this part of the way.
fn share_of_tail(xs: [F64], end: F64, limit: F64, part: F64) -> F64 {
  ways = xs.map(x => (x - end) / (limit - end)).filter(way => 0.0 < way <= 1.0)
  F64(ways.count(way => way <= part)) / F64(ways.size)
}

test "a tail thins out toward its limit, however little room it has" {
  limit = 20.0 + each(5.0, 0.1, 1e-5, 1e-10)
  xs = first_values("x = {each("10 to 20", "normal(10 to 20)")} at most {limit}")
  expect 0.9 < share_of_tail(xs, 20.0, limit, 0.9) < 1.0
  expect share_of_tail(xs, 20.0, limit, 0.99) > 0.99
}

test "rounding never carries a value past a limit that's next to its end" (a: i16, b: u16) {
  (low, high) = (F64(a) / 7.0, (F64(a) + F64(b) + 1.0) / 7.0)
  (least, most) = (low.nextafter(-1e9), high.nextafter(1e9))
  for range in ["{low} to {high}", "normal({low} to {high})"] {
    expect first_values("x = {range} at least {least} at most {most}", 200)
      .all(x => least <= x <= most)
  }
}

test "a limit that no trial could reach changes nothing" {
  (range, limit) = each(
    ("10 to 20", "at least 0"),
    ("10 to 20", "at least -5 at most 1M"),
    ("-20 to -10", "at most 15"),
    ("normal(10 to 20)", "at least -100"),
  )

  expect first_values("x = {range} {limit}") == first_values("x = {range}")
}

test "ends that are formulas are limited as the same numbers would be" {
  (low, high, least, most) = each(limited_ranges)
  limits = "at least {least} at most {most}"
  ends = "a = {low} * sure\nb = {high} * sure\nsure = chance(100%)"
  expect first_values("x = a to b {limits}\n{ends}", 500)
    == first_values("x = {low} to {high} {limits}", 500)
}

test outcome {
  "x = 5 to 5 at least 0 at most 10"         => "x=5"
  "x = normal(5 to 5) at least 5"            => "x=5"
  "x = -5 to -5 at most -5"                  => "x=-5"
  "x = 0 to 0 at least 0"                    => "x=0"
  "x = 5 to 5 at most 3"                     => "x=no_room@1"
  "x = 0 to 10 at least 0"                   => "x=no_room@1"
  "x = 10 to 20 at least 0 at most 20"       => "x=no_room@1"
  "x = 10 to 20 at least 15"                 => "x=no_room@1"
  "x = 10 to 20 at most -1"                  => "x=no_room@1"
  "x = normal(10 to 20) at least 30"         => "x=no_room@1"
  "x = 20 to 10 at least 25"                 => "x=backward_range@1"
  "x = a to (1 / 0) at most 1\na = sqrt(-1)" => "x=negative_root@2 a=negative_root@2"
}

test "just the trials in which an end reaches its limit are invalid" {
  planned = Plan.of("x = 1 to top at most 4\ntop = floor(u)\nu = uniform(1 to 6)")
  for trial in 1..=500 {
    values = planned.steps.evaluate(1, trial)
    :number(top) = values[planned.cell_steps[1]] else panic("it's always valid")
    match values[planned.cell_steps[0]] {
      :number(x) => expect top < 4.0 and x < 4.0 and (x == 1.0) == (top == 1.0)
      :invalid(fault) => expect top >= 4.0 and fault == Fault { line: 1, reason: :no_room }
    }
  }
}
