// A long sum is ranked on an estimate of it, which is quicker. This finds the inputs for which that
// could change the report, so that the next pass measures them exactly.
part of ranking

pub fn Ranking.accepts_an_estimate(self) -> Bool { @may_estimate and @measure == :range }

// How far its spreads may be from the real ones, if they're measured on this estimate.
pub fn Ranking.error_from(self, estimate: Estimate) -> F64 {
  // No percentile moves by more than the numbers do, so neither does half a range, or a mean of
  // those. The second term is for the rounding in them, and in the gains.
  error = estimate.error + 100.0 * F64.epsilon() * (estimate.size + estimate.error)

  // A monthly input's spread is made of three such means.
  if @inputs.any((_, input) => input.method is :pins_and_clusters) { 3.0 * error } else { error }
}

// An input's spread, as it was measured on the estimate.
data Estimated { line: Size, typical: Typical }

const always_valid = "an answer that has an estimate is always valid"

// Forgets the spreads that might be in another order, show another percent or be judged otherwise
// for a jump, without their error.
fn Ranking.drop_doubtful(edit self) {
  @may_estimate = false
  if @error == 0.0 { return }
  (whole, error) = (@unpinned else panic(always_valid), @error)
  var ordered = @inputs.map((line, input) => {
    :pinned(typical) = input.status else panic(always_valid)
    Estimated { line, typical }
  })

  ordered.sort_by(each => each.typical.spread)
  for i, each in ordered {
    is_sure = is_apart(each, ordered[max(i - 1, 0)..min(i + 2, ordered.size)], error)
      and is_clear_about_jumps(whole, error)
      and is_clear_about_jumps(each.typical, error)
      and has_one_percent(each.typical.spread, whole.spread, error)
    if not is_sure { @set_status(each.line, :to_do) }
  }
}

fn is_apart(own: Estimated, neighbors: [Estimated], error: F64) -> Bool {
  neighbors.all(other => {
    other.line == own.line or (other.typical.spread - own.typical.spread).abs() > 2.0 * error
  })
}

fn is_clear_about_jumps(typical: Typical, error: F64) -> Bool {
  typical.jump_excess.abs() > 2.0 * error
}

fn has_one_percent(pinned: F64, whole: F64, error: F64) -> Bool {
  if whole <= 2.0 * error { return false }
  least = Gain { line: 0, narrowing: 1.0 - (pinned + error) / (whole - error) }
  most = Gain { line: 0, narrowing: 1.0 - (pinned - error) / (whole + error) }
  least.percent() == most.percent()
}
