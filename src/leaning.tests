import math
import ./gauge { Measure }
import ./luck { group_count }
import ./plain
import ./plan { Plan }
import ./sheets { samples_of }
import ./survey { Subject, Survey }

// The model pins nothing. It sorts ordinary trials by how an input came out, and measures the
// answer in each of 64 equal shares of them, or for a chance, in those with each outcome.
fn narrowing_in_trials(input: [F64], answer: [F64], measure: Measure) -> F64 {
  trials = List.filled_by(input.size, i => i).sorted_by(i => input[i])
  is_chance = input.all(x => x == 0.0 or x == 1.0)
  shares = if is_chance {
    trials.chunks_by(i => input[i] == 1.0).list()
  } else {
    trials.chunks(trials.size / group_count).list()
  }

  // Each trial gets the spread that's left in its share.
  var left = List<F64>()
  for share in shares {
    left.grow_by(share.size, spread(share.map(i => answer[i]), measure))
  }

  left.sort()
  typical = if measure == :range { left[left.size / 4..left.size * 3 / 4] } else { left[..] }
  1.0 - math.sum(typical) / F64(typical.size) / spread(answer, measure)
}

fn spread(numbers: [F64], measure: Measure) -> F64 {
  plain.spread(numbers, measure) else panic("there are enough")
}

const trial_count = 65_536

test "a pin narrows an answer as much as picking out the trials where it came out so" {
  set_time_limit(120s)
  (formula, measure) = each(
    ("a + 2 * b + 9 * c - 4 * d", Measure.range),
    ("a * (1 + k) - 3 * b + 0 * (c + d) + e", :range),
    ("a + 2 * b + 5 * c + 0 * d > 12", :deviation),
    ("d and c and k > 50%", :deviation),
  )

  sheet = """
    y = {formula}
    k = link({each("30%", "85%")})
    a = 2 to 9 with k
    b = uniform(1 to 4) against k
    c = chance(37.5%) with k
    d = chance(75%) against k
    e = 0 to 5
    """
  planned = Plan.of(sheet)
  samples = samples_of(planned.steps, planned.cell_steps, trial_count, seed: 2)
  subject = Subject { step: planned.cell_steps[0], detail: :summary }
  findings = Survey { steps: planned.steps, seed: 1, trial_count }.findings([subject])
  ranked = findings[0].ranked else panic("it varies")
  expect ranked.measure == measure
  for gain in ranked.gains {
    real = narrowing_in_trials(samples[gain.line - 1].numbers, samples[0].numbers, measure)
    expect (gain.narrowing - real).abs() < 0.025
  }
}

const odd_members = """
  y = a + b + sum(c) + d + k + (if d then 0 else e)
  months = 2
  k = link(?)
  w[m] = link(?)
  a = 1 to 9 with k
  b = uniform(a to 5) against k
  c[m] = chance(m * 30%) with w[m]
  d = chance(w[1]) against k
  e = 9 to 1 with k
  """

type Percent = Int where 0 <= it <= 100

test "with nothing pinned, every value and fault is the one in the replay" (
  seed: u64,
  percent: Percent,
) {
  planned = Plan.of(odd_members.replace("?", "{percent}%"))
  var outputs = planned.cell_steps.map(step => Output { step, is_ranked: true })
  pinnable = for_pins(planned.steps, edit outputs, planned.steps.inputs_of(planned.cell_steps[0]))
  for trial in 1..=10 {
    (found, alone) = (pinnable.evaluate(seed, trial), planned.steps.evaluate(seed, trial))
    expect outputs.map(output => found[output.step]) == planned.cell_steps.map(step => alone[step])
  }
}
