import ./plan { Plan }
import ./ranking { Gain }

test "answers beyond the first pass are ranked too" {
  planned = Plan.of("months = {rankings_in_a_pass + 1}\nx[m] = 1 to 2")
  var rankings =
    planned.cell_steps[1..].map(step => Ranking.by_measure(planned.steps, step, :range, 0.0))
  finish(edit rankings, planned.steps, 1, group_size_for(1))
  expect rankings.all(ranking => ranking.gains() == [Gain { line: 2, narrowing: 1.0 }])
}

test "a group whose gauges trim too much is run again, and is only watched once" {
  planned = Plan.of("x = 1 to 2")
  answer = planned.cell_steps[0]
  rankings = [Ranking.by_measure(planned.steps, answer, :range, 0.0)]
  pass = Pass.next(rankings, planned.steps, [answer], 1, 2048) else panic("it isn't finished")

  // This meter expects a tiny group, so it leaves almost no margin.
  var hasty = copy pass
  hasty.entries[0].meter = meter_for(rankings[0], pass.lineup, group_size: 1)
  var reruns = 0
  for group in 0..group_count {
    var rows_watched = 0
    expect hasty.run(group, (_, _, _) => { rows_watched += 1 }) == pass.run(group, (_, _, _) => {})
    expect rows_watched == 2048 / width
    _ = hasty.measure(group, is_trimmed: true, (_, _, _) => {}) catch _ { reruns += 1 }
  }

  expect reruns > 0
}
