import ./figures
import ./gauge
import ./plain
import ./plan { Plan }
import ./sheets { samples_of }

// The plain way: the machine that keeps track of faults runs every trial, and all are kept.
fn Survey.plain_findings(self, subjects: [Subject]) -> List<Finding> {
  outputs = subjects.map(subject => subject.step)
  var findings = List<Finding>()
  for i, sample in samples_of(@steps, outputs, @trial_count, @seed) {
    var results = copy sample.numbers
    for each in sample.invalid { results.insert(each.trial - 1, F64.nan()) }
    findings.push(match subjects[i].detail {
      :band => Finding { causes: sample.causes(), band: Band.of(sample.numbers) }
      :summary => Finding { causes: sample.causes(), summary: Summary.of(results) }
    })
  }

  findings
}

// A mean only has to be right as far as it's shown.
fn as_shown(take finding: Finding) -> (Finding, Text) {
  var mean = ""
  if edit finding.band is some(band) {
    mean = figures.rounded(replace(edit band.mean, 0.0), band.digits())
  }

  if edit finding.summary is some(found) {
    number = replace(edit found.mean, 0.0)
    if not found.is_yes_or_no() { mean = figures.rounded(number, found.digits()) }
  }

  (finding, mean)
}

fn check_survey(survey: Survey, cell_steps: [StepId]) {
  subjects = cell_steps.flat_map(step => Detail.all.map(detail => Subject { step, detail }))
  expected = survey.plain_findings(subjects)
  found = survey.findings(subjects)
  expect found.size == expected.size
  for i in 0..expected.size {
    expect as_shown(Finding { ..found[i], ranked: none }) == as_shown(expected[i])
  }
}

// The means of `narrow` and `huge` are beyond a tally.
const sheet = """
  months = 2
  x = -1 to 4
  wins = chance(40%)
  never = 1 / 0
  masked = if x > 0 then sqrt(x) else if wins then never else ln(x + 1)
  growth[m] = 0.9 to (1.5 + x)
  size[0] = uniform(1 to 2)
  size[m] = size[m - 1] * growth[m] ^ 2 + masked
  steps = floor(x)
  rare = max(x - 5, 0)
  narrow = 1 + x * 1e-14
  huge = 1.7e308 / (1 + abs(x))
  seldom_valid = sqrt(x - 5.5)
  """

test "a survey finds what keeping every trial does, wherever rows, parts and rounds end" {
  planned = Plan.of(sheet)
  trial_count = each(1, width - 1, width, width + 1, 1025, 5000)
  check_survey(
    Survey { steps: planned.steps, seed: 5, trial_count, pilot_size: 256 },
    planned.cell_steps,
  )
}

test "the sizes of the pilot and of a batch make no difference" {
  planned = Plan.of(sheet)
  (pilot_size, numbers_at_once) = each((1, 1 << 24), (700, 1), (100, 4000))
  survey = Survey { steps: planned.steps, seed: 2, trial_count: 900, pilot_size, numbers_at_once }
  check_survey(survey, planned.cell_steps)
}

// In a pilot of ten trials, `rare` and `seldom_high` seem to need other measures than they do.
const ranked_sheet = """
  months = 3
  rate = -5% to 20%
  noise[m] = 0.5 to 2
  x[0] = uniform(0 to 1)
  x[m] = x[m - 1] * noise[m] + (1 + rate) ^ m
  root = sqrt(rate) * x[1]
  is_high = x[3] > 4
  rare = max(rate - 0.17, 0) * x[0]
  seldom_high = if x[0] > 0.93 then rate else 0
  often_invalid = sqrt(x[3] - 5)
  show x[3], root, is_high, rare, seldom_high, often_invalid
  """

test "the gains are those of running the whole sheet again for each pin" {
  set_time_limit(120s)
  planned = Plan.of(ranked_sheet)
  subjects =
    planned.answers.map(cells => Subject { step: planned.cell_steps[cells[0]], detail: :summary })
  (trial_count, pilot_size) = each((1000, 10), (20_000, 2048))
  findings = Survey { steps: planned.steps, seed: 3, trial_count, pilot_size }.findings(subjects)
  for i, finding in findings {
    check_ranking(planned.steps, subjects[i].step, finding, 3, trial_count)
  }
}

// It's by standard deviation if an input would be shown to narrow the 90% range by -10% or less, or
// if that range ends too near a jump.
fn check_ranking(steps: Steps, answer: StepId, finding: Finding, seed: u64, trial_count: Size) {
  var measure = measures.first_choice(finding.summary else panic("some trials are valid"))
  var gains = plain.rank(steps, answer, measure, seed, trial_count) else panic("it varies")
  is_widened = gains.any(gain => (100.0 * gain.narrowing).round() <= -10.0)
  if measure == :range and (is_widened or plain.is_near_a_jump(steps, answer, seed, trial_count)) {
    measure = :deviation
    gains = plain.rank(steps, answer, measure, seed, trial_count) else panic("it varies")
  }

  expect finding.ranked is some(ranked) and ranked.measure == measure and ranked.gains == gains
}

// The loss's narrowing of the range passes -10% among these risks.
test "a risk's ranking is by standard deviation just when the 90% range would mislead" (
  seed: u64,
  per_mille: u8,
) {
  text = """
    y = if luck < {55 + per_mille % 64} / 1k then loss else 0
    luck = uniform(0 to 1)
    loss = 100k to 5M
    """
  planned = Plan.of(text)
  subject = Subject { step: planned.cell_steps[0], detail: :summary }
  findings = Survey { steps: planned.steps, seed, trial_count: 4000 }.findings([subject])
  check_ranking(planned.steps, subject.step, findings[0], seed, 4000)
}

test "a ranking is by standard deviation just when its range ends too near a jump" {
  set_time_limit(120s)
  text = """
    y = base + (luck < {each(3, 4, 5, 6, 7)}%) * {each(-5000, 50, 150)}
    base = 100 to 200
    luck = uniform(0 to 1)
    """
  planned = Plan.of(text)
  subject = Subject { step: planned.cell_steps[0], detail: :summary }
  findings = Survey { steps: planned.steps, seed: 1, trial_count: 4000 }.findings([subject])
  check_ranking(planned.steps, subject.step, findings[0], 1, 4000)
}

const sheet_of_chances = """
  months = 3
  fixed = chance(3 * share)
  monthly[m] = chance(m * 4%)
  unsure = chance(luck)
  luck = uniform(0 to 1)
  share = 2%
  one_month = fixed and monthly[2] or unsure and luck < 10%
  all_months = max(monthly) and not fixed
  flawed = (if fixed then sqrt(luck - 0.5) else 1) * monthly[1] * monthly[1]
  by_range = fixed + monthly[2] + 9 * luck
  show one_month, all_months, flawed, by_range
  """

test "only a lone draw with fixed odds is weighed by them, and only for a standard deviation" {
  set_time_limit(120s)
  planned = Plan.of(sheet_of_chances)
  subjects =
    planned.answers.map(cells => Subject { step: planned.cell_steps[cells[0]], detail: :summary })
  findings = Survey { steps: planned.steps, seed: 3, trial_count: 1000 }.findings(subjects)

  cases: List<(gauge.Measure, List<(Size, F64)>)> = [
    (:deviation, [(2, 0.06), (3, 0.08)]),
    (:deviation, [(2, 0.06)]),
    (:deviation, [(2, 0.06), (3, 0.04)]),
    (:range, []),
  ]
  for i, (measure, odds_by_line) in cases {
    answer = subjects[i].step
    gains = findings[i].ranked?.gains else panic("it varies")
    pinned = plain.rank(planned.steps, answer, measure, 3, 1000) else panic("it varies")
    expect gains.size == pinned.size
    for gain in gains {
      if Map.of_pairs(odds_by_line).get(gain.line) is some(odds) {
        weighed = plain.weigh(planned.steps, answer, gain.line, odds, 3, 16_384)
        expect (gain.narrowing - weighed).abs() < 1e-9
      } else {
        expect pinned.has(gain)
      }
    }
  }
}
