test "a lane draws what its trial does alone" (seed: u64, first: u32, draws: List<Draw>) {
  batch = List.filled_by(min(draws.size, batch_size), i => {
    lognormal = if i % 3 == 0 { Lognormal { low: -2.5, log_ratio: F64(i) } } else { none }
    DrawInto { input: Input { draw: draws[i], lognormal }, row: u32(batch_size - 1 - i) }
  })

  var keys: Keys = [0; width], rows = new_rows(batch_size), tails = Leftovers.new()
  trial_keys(edit keys, seed, first)
  draw(edit rows, batch, keys, edit tails)
  for target in batch {
    for lane, x in rows[target.row] {
      drawn = target.input.draw.in_trial(luck.trial_key(seed, u64(first + lane)))
      expect x == (target.input.lognormal.map(r => r.low * (r.log_ratio * drawn).exp()) else drawn)
    }
  }
}

test "a batch may have no tails, or nothing else" {
  (bell, is_in_tail) = (Draw.of("x", :bell, 1), each(false, true))
  var key: u64 = 0
  while luck.is_in_tail(luck.fraction(key, bell.stream)) != is_in_tail { key += 1 }

  var rows = new_rows(batch_size), tails = Leftovers.new()
  batch = List.filled_by(batch_size, i => DrawInto { input: Input { draw: bell }, row: u32(i) })
  draw(edit rows, batch, [key; width], edit tails)
  expect rows.all(row => row.all(x => x == bell.in_trial(key)))
}
