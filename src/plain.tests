// The ranking done plainly, for other tests to compare with. For each pin and group it writes the
// sheet out again, runs it on the machine that keeps track of faults, and sorts every result.
import math
import ./distribution { Distribution }
import ./gauge { Measure }
import ./luck { Draw, Group, Trial, group_count }
import ./machine
import ./ranking { Gain }
import ./steps { StepId, Steps }

// Returns steps in which the input on this line is a constant, and the answer's step among them.
pub fn with_pin(free: Steps, answer: StepId, line: Size?, group: Group) -> (Steps, StepId) {
  with_draws(free, answer, line, draw => draw.pinned_in(group))
}

fn with_draws(free: Steps, answer: StepId, line: Size?, fixed: fn(Draw) -> F64) -> (Steps, StepId) {
  var pinned = Steps.new(), new_ids = List<StepId>()
  for step in free.list[..answer + 1] {
    new_ids.push(pinned.add(match step {
      :draw(draw) if line == draw.line => steps.constant(:number(fixed(draw)))
      other => other.renumbered(operand => new_ids[operand])
    }))
  }

  (pinned, new_ids[answer])
}

pub fn spread(take valid: List<F64>, measure: Measure) -> F64? {
  if valid.size < 21 { return none }
  group = try Distribution.of(valid)
  if measure == :range {
    return group.percentile(95) / 2.0 - group.percentile(5) / 2.0
  }

  scale = group.greatest() / 2.0 - group.least() / 2.0
  if scale == 0.0 { return 0.0 }
  half_mean = group.mean() / 2.0
  squares = math.sum_of(group.ascending, x => ((x / 2.0 - half_mean) / scale).powi(2))
  scale * (squares / F64(group.ascending.size)).sqrt()
}

// What knowing the chance on this line would gain, over the first `count` trials.
pub fn weigh(free: Steps, answer: StepId, line: Size, odds: F64, seed: u64, count: Size) -> F64 {
  trials: List<Trial> = List.filled_by(count, i => i + 1)
  var left = 0.0, weight = 0.0, sum = 0.0, squares = 0.0
  for (position, share) in [(0.0, odds), (1.0, 1.0 - odds)] {
    (pinned, id) = with_draws(free, answer, line, _ => position)
    valid = machine.compile(pinned, [id]).run(seed, trials).remove(0).numbers
    left += share * 2.0 * (spread(valid, :deviation) else panic("each outcome has valid trials"))
    weight += share * F64(valid.size)
    sum += share * math.sum(valid)
    squares += share * math.sum_of(valid, x => x * x)
  }

  1.0 - left / (squares / weight - (sum / weight).powi(2)).sqrt()
}

// It pins every input at percentiles, even a chance.
pub fn rank(
  planned: Steps,
  answer: StepId,
  measure: Measure,
  seed: u64,
  trial_count: Size,
) -> List<Gain>? {
  group_size = min(trial_count.ceil_div(group_count).round_up(256), 2048)
  free = planned.with_turns(planned.turns_for(answer))
  inputs = free.inputs_of(answer)
  var pins: List<Size?> = [none], typical = List<F64>()
  for line in inputs { pins.push(line) }
  for pin in pins {
    var spreads = List<F64>()
    for group in 0..group_count {
      (pinned, id) = with_pin(free, answer, pin, group)
      trials: List<Trial> = List.filled_by(group_size, i => group * group_size + i + 1)
      sample = machine.compile(pinned, [id]).run(seed, trials).remove(0)
      if spread(sample.numbers, measure) is some(width) { spreads.push(width) }
    }

    trimmed = if measure == :range { spreads.size / 4 } else { 0 }
    middle = try Distribution.of(copy spreads.sorted()[trimmed..spreads.size - trimmed])
    typical.push(middle.mean())
  }

  if typical[0] == 0.0 { return none }
  gains = List.filled_by(inputs.size, i => {
    Gain { line: inputs[i], narrowing: 1.0 - typical[i + 1] / typical[0] }
  })

  gains.sorted_by(gain => -gain.narrowing)
}
