// The ranking done plainly, for other tests to compare with. For each pin and group it writes the
// sheet out again, runs it on the machine that keeps track of faults, and sorts every result.
import math
import ./distribution { Distribution }
import ./gauge { Measure }
import ./jumps { Gaps }
import ./luck { Draw, Group, Trial, group_count }
import ./moments { Moments }
import ./ranking { Gain }
import ./steps { StepId, Steps }
import ./tracing_machine

// Returns steps in which the input on this line is a constant, and the answer's step among them.
pub fn with_pin(free: Steps, answer: StepId, line: Size?, group: Group) -> (Steps, StepId) {
  with_draws(free, answer, line, draw => draw.pinned_in(group))
}

fn with_draws(free: Steps, answer: StepId, line: Size?, fixed: fn(Draw) -> F64) -> (Steps, StepId) {
  var pinned = Steps.new(), new_ids = List<StepId>()
  for step in free.list[..answer + 1] {
    new_ids.push(pinned.add(match step {
      :draw(draw) if line == draw.line => steps.constant(:number(fixed(draw)))
      other => other.renumbered(operand => new_ids[operand])
    }))
  }

  (pinned, new_ids[answer])
}

pub fn spread(take valid: List<F64>, measure: Measure) -> F64? {
  if valid.size < 21 { return none }
  group = try Distribution.of(valid)
  if measure == :range {
    return group.percentile(95) / 2.0 - group.percentile(5) / 2.0
  }

  scale = group.greatest() / 2.0 - group.least() / 2.0
  if scale == 0.0 { return 0.0 }
  half_mean = group.mean() / 2.0
  squares = math.sum_of(group.ascending, x => ((x / 2.0 - half_mean) / scale).powi(2))
  scale * (squares / F64(group.ascending.size)).sqrt()
}

// The widest gaps between neighbors that are within half the root of their count of an end.
pub fn gaps(valid: [F64]) -> Gaps {
  (ascending, near) = (valid.sorted(), valid.size.isqrt() / 2)
  (low, high) = ((5 * valid.size).ceil_div(100), (95 * valid.size).ceil_div(100))
  var found = Gaps {}
  for below in 1..valid.size {
    if not (low - near <= below < low + near or high - near <= below < high + near) { continue }
    edit widest = if low <= below < high { found.inside } else { found.outside }
    widest = max(widest, ascending[below] / 2.0 - ascending[below - 1] / 2.0)
  }

  found
}

// What knowing the chance on this line would gain, over the first `count` trials.
pub fn weigh(free: Steps, answer: StepId, line: Size, odds: F64, seed: u64, count: Size) -> F64 {
  trials: List<Trial> = List.filled_by(count, i => i + 1)
  var left = 0.0, weight = 0.0, sum = 0.0, squares = 0.0
  for (position, share) in [(0.0, odds), (1.0, 1.0 - odds)] {
    (pinned, id) = with_draws(free, answer, line, _ => position)
    valid = tracing_machine.compile(pinned, [id]).run(seed, trials).remove(0).numbers
    left += share * 2.0 * (spread(valid, :deviation) else panic("each outcome has valid trials"))
    weight += share * F64(valid.size)
    sum += share * math.sum(valid)
    squares += share * math.sum_of(valid, x => x * x)
  }

  1.0 - left / (squares / weight - (sum / weight).powi(2)).sqrt()
}

// The valid results of each group that has enough, with nothing pinned and then with each input.
fn by_pin(planned: Steps, answer: StepId, seed: u64, trial_count: Size) -> List<List<List<F64>>> {
  group_size = group_size_for(trial_count)
  free = planned.with_turns(planned.turns_for(answer))
  var pins: List<Size?> = [none]
  for line in free.inputs_of(answer) { pins.push(line) }
  pins.map(pin => {
    groups = List.filled_by(group_count, group => {
      (pinned, id) = with_pin(free, answer, pin, group)
      trials: List<Trial> = List.filled_by(group_size, i => group * group_size + i + 1)
      tracing_machine.compile(pinned, [id]).run(seed, trials).remove(0).numbers
    })

    groups.filter(valid => valid.size >= 21)
  })
}

fn typical(groups: [List<F64>], measure: Measure) -> F64? {
  middle_of(groups.filter_map(valid => spread(valid, measure)), measure)
}

fn middle_of(spreads: [F64], measure: Measure) -> F64? {
  trimmed = if measure == :range { spreads.size / 4 } else { 0 }
  Distribution.of(copy spreads.sorted()[trimmed..spreads.size - trimmed])?.mean()
}

// Returns steps in which the input on this line is pinned for the cluster that has this trial.
pub fn with_cluster_pin(
  free: Steps,
  answer: StepId,
  line: Size,
  seed: u64,
  trial: Trial,
) -> (Steps, StepId) {
  key = luck.cluster_key(luck.trial_key(seed, u64(trial - (trial - 1) % 32)))
  with_draws(free, answer, line, draw => draw.in_trial(key))
}

// How much more spread 32 trials typically have with months of their own than with their group's.
fn shift(
  planned: Steps,
  answer: StepId,
  line: Size,
  measure: Measure,
  seed: u64,
  group_size: Size,
) -> F64 {
  free = planned.with_turns(planned.turns_for(answer))
  var before = List<F64>(), after = List<F64>()
  for done in 0..group_count * group_size by 32 {
    trials: List<Trial> = List.filled_by(32, i => done + i + 1)
    for is_afresh in [false, true] {
      (pinned, id) = if is_afresh {
        with_cluster_pin(free, answer, line, seed, done + 1)
      } else {
        with_pin(free, answer, line, done / group_size)
      }

      valid = tracing_machine.compile(pinned, [id]).run(seed, trials).remove(0).numbers
      if valid.size < 9 { continue }
      (ascending, rank) = (valid.sorted(), valid.size.ceil_div(8))
      edit spreads = if is_afresh { after } else { before }
      spreads.push(match measure {
        :range => ascending[valid.size - rank] / 2.0 - ascending[rank - 1] / 2.0
        :deviation => Moments.of_valid(valid).half_deviation
      })
    }
  }

  if before.size <= 64 or after.size <= 64 { return 0.0 }
  (middle_of(after, measure) else panic("there are some"))
    - (middle_of(before, measure) else panic("there are some"))
}

fn group_size_for(trial_count: Size) -> Size {
  min(trial_count.ceil_div(group_count).round_up(256), 2048)
}

// It pins every input at percentiles, even a chance.
pub fn rank(
  planned: Steps,
  answer: StepId,
  measure: Measure,
  seed: u64,
  trial_count: Size,
) -> List<Gain>? {
  pins = by_pin(planned, answer, seed, trial_count)
  whole = try typical(pins[0], measure)
  if whole == 0.0 { return none }
  var gains = List<Gain>()
  for i, line in planned.inputs_of(answer) {
    var left = try typical(pins[i + 1], measure)
    months = planned.needed_for([answer])
      .count(id => planned.list[id] is :draw(draw) and draw.line == line)
    if months > 1 {
      left =
        max(left + shift(planned, answer, line, measure, seed, group_size_for(trial_count)), 0.0)
    }

    gains.push(Gain { line, narrowing: 1.0 - left / whole })
  }

  gains.sorted_by(gain => -gain.narrowing)
}

pub fn is_near_a_jump(planned: Steps, answer: StepId, seed: u64, trial_count: Size) -> Bool {
  pins = by_pin(planned, answer, seed, trial_count)
  whole = typical(pins[0], :range) else panic("it's ranked")
  pins.any(groups => {
    var inside = 0, outside = 0
    for valid in groups {
      range = max(whole, spread(valid, :range) else panic("there are enough"))
      found = gaps(valid)
      inside += Int(found.inside > range / 2.0)
      outside += Int(found.outside > range / 2.0)
    }

    5 * min(inside, outside) >= groups.size
  })
}
