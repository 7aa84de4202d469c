// Runs the trials for each of a sheet's answers, and writes up what they came to.
import unicode
import ./cells { CellId }
import ./figures
import ./histogram
import ./measures { Ranked }
import ./plan { Plan }
import ./sample { Cause }
import ./summary { Summary }
import ./survey { Finding, Subject, Survey }
import ./timeline
import ./value { Fault }

pub data Report { text: Text, lacks_an_answer: Bool }

pub fn write(plan: Plan, seed: u64, trial_count: Size) -> Report {
  require trial_count > 0

  findings = Survey { steps: plan.steps, seed, trial_count }.findings(subjects_of(plan))
  var writer = Writer { plan, trial_count }, rest = findings[..]
  writer.text.add("{trials(trial_count)}, seed {seed}\n")
  for answer in plan.answers {
    if answer.size > 1 {
      writer.add_months(answer, rest[..answer.size])
      rest = rest[answer.size..]
    }

    writer.add_cell(plan.layout.reported_in_full(answer), rest[0])
    rest = rest[1..]
  }

  Report { text: writer.text, lacks_an_answer: writer.lacks_an_answer }
}

// A monthly answer has a band for each month, and then a summary of one.
fn subjects_of(plan: Plan) -> List<Subject> {
  var subjects = List<Subject>()
  for answer in plan.answers {
    if answer.size > 1 {
      subjects += answer.map(cell => Subject { step: plan.cell_steps[cell], detail: :band })
    }

    subjects.push(Subject {
      step: plan.cell_steps[plan.layout.reported_in_full(answer)],
      detail: :summary,
    })
  }

  subjects
}

type Writer { plan: read Plan, trial_count: Size, text: Text = "", lacks_an_answer: Bool = false }

fn Writer.add_months(edit self, cells: [CellId], findings: [Finding]) {
  months = List.filled_by(cells.size, i => timeline.Month {
    number: @plan.layout.cells[cells[i]].month else panic("the name is monthly"),
    band: findings[i].band,
    causes: findings[i].causes,
    limits: @plan.limits_of(cells[i]),
  })

  var traces = "", seen = Set<Fault>()
  for month in months {
    if month.band is none { @lacks_an_answer = true }
    for cause in month.causes {
      if seen.has(cause.fault) { continue }
      seen.add(cause.fault)
      traces.add("{trials(cause.count)} in month {month.number}, from {@describe(cause)}\n")
    }
  }

  var paragraphs: List<Text> = [timeline.draw(months)]
  if not traces.is_empty() {
    paragraphs.push("Where each kind of invalid trial starts:\n{indented(traces)}")
  }

  @add_section("{@plan.layout.cells[cells[0]].name}, month by month", paragraphs)
}

fn Writer.add_cell(edit self, cell: CellId, finding: Finding) {
  limits = @plan.limits_of(cell)
  var paragraphs = List<Text>()
  if not finding.causes.is_empty() { paragraphs.push(@invalid_trials(finding.causes)) }
  match finding.summary {
    none => @lacks_an_answer = true
    some(summary) if summary.least == summary.greatest => {
      paragraphs.push("{figures.rounded(summary.least, 12, limits)} in every valid trial\n")
    }
    some(summary) => {
      if summary.is_yes_or_no() {
        paragraphs.push(odds(summary))
      } else {
        paragraphs += [percentiles(summary, limits), histogram.draw(summary.counts, limits)]
      }

      paragraphs.push(@ranked_inputs(finding.ranked))
    }
  }

  @add_section(@plan.layout.cells[cell].title(), paragraphs)
}

fn Writer.add_section(edit self, title: Str, paragraphs: [Text]) {
  @text.add("\n{title}\n{indented(paragraphs.join("\n"))}")
}

fn Writer.ranked_inputs(self, found: Ranked?) -> Text {
  ranked = found else return "Too few valid trials differ for the inputs to be ranked.\n"

  rows: List<List<Text>> = ranked.gains.map(gain => {
    [@plan.title(gain.line), "{gain.percent()}%", histogram.bar(gain.percent() / 100.0)]
  })

  heading = "Pinning down one input would typically narrow the {ranked.measure.title} by:\n"
  heading + indented(unicode.format_table(rows, [:left, :right]))
}

fn Writer.invalid_trials(self, causes: [Cause]) -> Text {
  count = causes.sum(cause => cause.count)
  rows: List<List<Text>> = causes.map(cause => [cause.count.with_commas(), @describe(cause)])
  heading = "Invalid in {trials(count)} ({figures.share(count, @trial_count)}):\n"
  heading + indented(unicode.format_table(rows, [:right]))
}

fn Writer.describe(self, cause: Cause) -> Text {
  "{@plan.describe(cause.fault)} (first in trial {cause.first_trial})"
}

// For a condition that came out both ways.
fn odds(summary: Summary) -> Text {
  :each_value([no, yes]) = summary.counts else panic("it came out both ways")
  valid = no.count + yes.count
  var rows: List<List<Text>> = [["outcome", "share", "as in trial"]]
  for (label, outcome) in [("yes (1)", yes), ("no (0)", no)] {
    rows.push([
      label,
      figures.share(outcome.count, valid),
      "{outcome.first_trial}",
      histogram.bar(F64(outcome.count) / F64(valid)),
    ])
  }

  unicode.format_table(rows, [:right, :right, :right])
}

fn percentiles(summary: Summary, limits: [F64]) -> Text {
  digits = summary.digits()
  var rows: List<List<Text>> = [["percentile", "value", "as in trial"]]
  for each in summary.percentiles {
    rows.push(["{each.percent}%", figures.rounded(each.number, digits, limits), "{each.trial}"])
  }

  rows.push(["mean", figures.rounded(summary.mean, digits, limits)])
  unicode.format_table(rows, [:right, :right, :right])
}

fn trials(count: Size) -> Text {
  "{count.with_commas()} {if count == 1 { "trial" } else { "trials" }}"
}

fn indented(text: Str) -> Text {
  text.lines().map(line => if line.is_empty() { "\n" } else { "  {line}\n" }).join("")
}
