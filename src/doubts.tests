import ./luck { group_count }
import ./passes { Pass }
import ./plan { Plan }

// Returns the ranking of a long sum with more terms after it, and how many passes it took.
fn long_sum_as_shown(more: Str, may_estimate: Bool) -> (List<(Size, F64)>, Int) {
  var sheet = "rate = 1 to 2\na = 1 to 2\nb = 1 to 2\ny = rate * (x1"
  for i in 2..=40 { sheet.add(" + x{i}") }
  sheet.add(" {more})")
  for i in 1..=40 { sheet.add("\nx{i} = uniform(0 to {i})") }
  planned = Plan.of("{sheet}\nmonths = 3\nc[m] = 1 to 20")
  answer = planned.cell_steps[3]
  by_range = Ranking.by_measure(planned.steps, answer, :range, 0.0)

  var rankings = [Ranking { ..by_range, may_estimate }], passes = 0
  while Pass.next(rankings, planned.steps, [], 1, 256) is some(pass) {
    pass.record(
      edit rankings,
      List.filled_by(group_count, group => pass.run(group, (_, _, _) => {})),
    )
    passes += 1
  }

  expect (rankings[0].error > 0.0) == may_estimate
  gains = rankings[0].gains() else panic("it varies")
  (gains.map(gain => (gain.line, gain.percent())), passes)
}

test "a long sum is ranked as it would be exactly, and only what's in doubt is run again" {
  (more, passes) = each(
    ("", 1),
    ("+ 0 * a - 0 * b", 2),          // These two tie.
    ("+ 1e-14 * a + 1e-14 * b", 2),  // Rounding decides their order.
    ("+ 1e16 + a - 1e16 + b", 2),    // Rounding swamps the answer.
    ("+ sum(c) * a", 1),             // This one is pinned by cluster too.
  )

  expect long_sum_as_shown(more, true) == (long_sum_as_shown(more, false).0, passes)
}

expect has_one_percent(0.9, 1.0, 1e-3) and not has_one_percent(0.9049, 1.0, 1e-3)
