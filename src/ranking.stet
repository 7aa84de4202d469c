// Ranks the inputs by how much pinning each one down would narrow an answer.
//
// Nobody knows yet what an input will turn out to be, so each group of trials pins it at a
// different percentile. The answer's spread within the groups is compared with its spread in the
// very same trials with nothing pinned, so an input that makes no difference narrows it by exactly
// nothing.
import math
import parallel
import ./compiler { Output }
import ./distribution { Distribution }
import ./engine { Engine }
import ./lanes
import ./luck { group_count }
import ./pins
import ./steps { StepId, Steps }
import ./summary { Summary }

pub table Measure | title: Str {
  range           | "90% range"
  deviation       | "standard deviation"
}

// `narrowing` is the share of the spread that would go. It's negative if the spread would grow.
pub data Gain { line: Size, narrowing: F64 }

// The 90% range says little about a yes or a no, and nothing about a rare event.
pub fn measure_for(answer: Summary) -> Measure {
  has_no_range = answer.percentile(5) == answer.percentile(95)
  if has_no_range or answer.has_only_its_ends() { :deviation } else { :range }
}

// More trials than this wouldn't move a ranking that's shown in whole percents.
const largest_group = 2048
const group_size_step = 256

// Returns the greatest gain first, or none if the groups have too few valid trials, or no spread,
// to measure.
pub fn rank(
  steps: Steps,
  answer: StepId,
  measure: Measure,
  seed: u64,
  trial_count: Size,
) -> List<Gain>? {
  require trial_count > 0

  group_size = min(trial_count.ceil_div(group_count).round_up(group_size_step), largest_group)
  inputs = steps.inputs_of(answer)
  var spreads = List<F64>()
  for batch in inputs.chunks(pins.most_pins) {
    program = compiler.compile(steps, [Output { step: answer, is_ranked: true }], batch)
    by_group = parallel.filled_by(group_count, group => {
      var engine = Engine.new(program, seed, group)
      var valid = List.filled(batch.size + 1, List<F64>())
      for done in 0..group_size by lanes.width {
        engine.run(group * group_size + done + 1, (_, version, row) => {
          for x in row {
            if x.is_finite() { valid[version].push(x) }
          }
        })
      }

      valid.map(numbers => measure.within(numbers))
    })

    for version in Int(not spreads.is_empty())..=batch.size {
      spreads.push(try measure.typical(by_group.filter_map(group => group[version])))
    }
  }

  if inputs.is_empty() or spreads[0] == 0.0 { return none }
  var gains = List<Gain>()
  for i, line in inputs {
    gains.push(Gain { line, narrowing: 1.0 - spreads[i + 1] / spreads[0] })
  }

  gains.sort_by(gain => -gain.narrowing)
  gains
}

// With fewer, the 5th and 95th percentiles are just the ends.
const fewest_valid = 21

// Only ratios of spreads are used, so both measures are halved, which keeps them finite.
fn Measure.within(self, take group: List<F64>) -> F64? {
  if group.size < fewest_valid { return none }
  spread = try Distribution.of(group)
  match self {
    :range => spread.percentile(95) / 2.0 - spread.percentile(5) / 2.0
    :deviation => half_deviation(spread)
  }
}

fn half_deviation(spread: Distribution) -> F64 {
  scale = spread.greatest() / 2.0 - spread.least() / 2.0
  if scale == 0.0 { return 0.0 }
  half_mean = spread.mean() / 2.0
  squares = math.sum_of(spread.ascending, x => ((x / 2.0 - half_mean) / scale).powi(2))
  scale * (squares / F64(spread.ascending.size)).sqrt()
}

// For ranges, this is the mean of the middle half. When inputs span orders of magnitude, the plain
// mean is swamped by the few groups that were pinned high, and puts the widest input last.
fn Measure.typical(self, take spreads: List<F64>) -> F64? {
  spreads.sort()
  trimmed = if self == :range { spreads.size / 4 } else { 0 }
  Distribution.of(copy spreads[trimmed..spreads.size - trimmed])?.mean()
}
