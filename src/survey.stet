// Runs the trials once for all that a report shows, on all cores.
import parallel
import ./compiler { Output }
import ./distribution { Distribution }
import ./engine { Engine, Program }
import ./lanes { Lanes, width }
import ./luck { Trial, group_count }
import ./measures { Ranked }
import ./passes { Pass }
import ./ranking { Ranking }
import ./ranks { valid_among }
import ./readings { Readings }
import ./sample { Cause }
import ./steps { StepId, Steps }
import ./summary { Summary }
import ./tally { Detail, Tally }
import ./timeline { Band }
import ./tracer { Tracer }

pub data Subject { step: StepId, detail: Detail }

// It has the detail that was asked for, unless no trial was valid. Causes come commonest first.
pub data Finding {
  causes: List<Cause>,
  band: Band? = none,
  summary: Summary? = none,
  ranked: Ranked? = none,  // if it has a summary, and its inputs could be ranked
}

// To bound the memory, the trials are run again for each batch of subjects that needs about
// `numbers_at_once` numbers to be kept.
pub data Survey {
  steps: read Steps,
  seed: u64,
  trial_count: Size,
  pilot_size: Size = 2048,
  numbers_at_once: Size = 1 << 24,
} where trial_count > 0, pilot_size > 0, numbers_at_once > 0

pub fn Survey.findings(self, subjects: [Subject]) -> List<Finding> {
  kept_by_a_tally = min(@trial_count, 4 * @pilot_size + 16 * @trial_count.isqrt())
  subjects.chunks(@numbers_at_once.ceil_div(kept_by_a_tally)).list().flat_map(batch => @run(batch))
}

fn Survey.run(self, subjects: [Subject]) -> List<Finding> {
  program = @compile(subjects)
  var progress = @pilot(program, subjects)
  @run_groups(edit progress, subjects)

  // The tallies narrow after each round, so each can be longer than the last.
  while progress.done < @trial_count {
    start = progress.done
    end = min(start + max(start / 4, 4 * @pilot_size), @trial_count)
    part_size = (end - start).ceil_div(parts_in_a_round).round_up(width)
    parts = parallel.filled_by((end - start).ceil_div(part_size), i => {
      done = start + i * part_size
      var part = Part.new(progress.tallies, done + 1, min(done + part_size, end))
      var engine = Engine.new(program, @seed)
      for first in part.first..=part.last by width {
        engine.run(first, (output, _, row) => part.add_row(output, row, first))
      }

      part
    })

    @finish_round(edit progress, parts, end)
  }

  var findings = @conclude(subjects, progress)
  @rank(edit findings, subjects, progress.rankings)
  findings
}

// The groups at which rounds end.
const rounds_of_groups = [8, 20, 40, group_count]

// A ranking's groups are the run's first trials, so its pass feeds the tallies too.
fn Survey.run_groups(self, edit progress: Progress, subjects: [Subject]) {
  group_size = passes.group_size_for(@trial_count)
  watched = subjects.map(subject => subject.step)
  pass = Pass.next(progress.rankings, @steps, watched, @seed, group_size) else return
  var by_group = List<List<Readings>>()
  for end in rounds_of_groups {
    start = by_group.size
    ran = parallel.filled_by(end - start, i => {
      done = (start + i) * group_size
      var part = Part.new(progress.tallies, done + 1, min(done + group_size, @trial_count))
      readings = pass.run(start + i, (output, row, first) => part.add_row(output, row, first))
      (part, readings)
    })

    var parts = List<Part>()
    for (part, readings) in take ran {
      parts.push(part)
      by_group.push(readings)
    }

    @finish_round(edit progress, parts, min(end * group_size, @trial_count))
  }

  pass.record(edit progress.rankings, by_group)
}

// Ranks each answer that varies. The pilot's rankings are kept if it guessed their measures.
fn Survey.rank(self, edit findings: [Finding], subjects: [Subject], guessed: [Ranking]) {
  var rankings = List<Ranking>(), indexes = List<Size>()
  for index, finding in findings {
    found = finding.summary else continue
    if found.least == found.greatest { continue }
    (answer, measure) = (subjects[index].step, measures.first_choice(found))
    begun = guessed.first_where(each => each.answer == answer and each.measure == measure)
    rankings.push(
      if begun is some(same) {
        same
      } else {
        Ranking.by_measure(@steps, answer, measure, found.percentile(50))
      }
    )

    indexes.push(index)
  }

  ranked = measures.conclude(rankings, @steps, @seed, passes.group_size_for(@trial_count))
  for i, index in indexes { findings[index].ranked = ranked[i] }
}

// Enough to keep the cores busy. The results don't depend on it.
const parts_in_a_round = 16

fn Survey.compile(self, subjects: [Subject]) -> Program {
  compiler.compile(@steps, subjects.map(subject => Output { step: subject.step }))
}

// The first few trials say how to set up the tallies, and how each answer is likely to be ranked.
fn Survey.pilot(self, program: Program, subjects: [Subject]) -> Progress {
  size = min(@pilot_size, @trial_count)
  guesses = @with_results(program, subjects.size, size, (i, results) => {
    valid = Distribution.of(results.filter(x => x.is_finite()))
    tally = Tally.after_pilot(valid, subjects[i].detail, F64(size) / F64(@trial_count))
    (tally, if subjects[i].detail == :summary { Summary.of(results) } else { none })
  })

  // An answer that hasn't varied yet may be a rare event, but it isn't worth a pass of its own.
  any_varies = guesses.any(((_, found)) => found?.least != found?.greatest)
  var progress = Progress { tracer: Tracer.new(subjects.map(subject => subject.step)) }
  for i, (tally, guess) in take guesses {
    progress.tallies.push(tally)
    if any_varies and guess is some(found) {
      measure = measures.guess(found)
      begun = Ranking.by_measure(@steps, subjects[i].step, measure, found.percentile(50))
      progress.rankings.push(begun)
    }
  }

  progress
}

// Runs the first `count` trials, and passes `use` each output's number in every one of them.
fn Survey.with_results<T: Owned>(
  self,
  program: Program,
  output_count: Size,
  count: Size,
  use: pure fn(Size, [F64]) -> T,
) -> List<T> {
  part_size = count.ceil_div(parts_in_a_round).round_up(width)
  parts = parallel.filled_by(count.ceil_div(part_size), i => {
    var engine = Engine.new(program, @seed), results = List.filled(output_count, List<F64>())
    end = min((i + 1) * part_size, count)
    for done in i * part_size..end by width {
      engine.run(done + 1, (output, _, row) => results[output].extend(row.first_items(end - done)))
    }

    results
  })

  parallel.filled_by(output_count, output => {
    var results = List<F64>()
    for part in parts { results.extend(part[output]) }
    use(output, results)
  })
}

type Progress {
  done: Size = 0,
  tallies: List<Tally> = [],
  rankings: List<Ranking> = [],
  tracer: Tracer,
}

// One core's share of a round.
type Part {
  first: Trial,
  last: Size,
  tallies: List<Tally>,
  is_invalid: List<Bool> = [],  // for any subject, as far as the last trial that was
}

fn Part.new(tallies: [Tally], first: Trial, last: Size) -> Part {
  Part { first, last, tallies: tallies.map(tally => tally.blank()) }
}

// Leaves out any trials beyond its last.
fn Part.add_row(edit self, output: Size, row: Lanes, first_trial: Trial) {
  // Each trial is either tallied, if it's valid, or else marked to be traced. No mark is lost.
  spec size = max(min((old @last) - first_trial + 1, width), 0)
  claim @tallies.size == old @tallies.size and every i, tally in @tallies {
    added = if i == output { size } else { 0 }
    identical(tally.numbers, (old @tallies)[i].numbers + valid_among(row[..added]))
  }

  claim every lane in 0..size { row[lane].is_finite() or @is_marked(first_trial + lane) }
  claim every trial: Trial {
    if (old self).is_marked(trial) { @is_marked(trial) }
  }

  count = min(@last - first_trial + 1, width)
  if count <= 0 or @tallies[output].add_row(row, first_trial, count) { return }
  start = first_trial - @first
  if @is_invalid.size < start + count { @is_invalid.grow_to(start + count, false) }
  for lane, x in row[..count] { @is_invalid[start + lane] |= not x.is_finite() }
}

spec fn Part.is_marked(self, trial: Int) -> Bool { @is_invalid.get(trial - @first) == true }

fn Part.invalid_trials(self) -> List<Trial> {
  claim every trial: Trial { result.count_of(trial) == Int(@is_marked(trial)) }

  var trials = List<Trial>()
  for i, is_invalid in @is_invalid {
    if is_invalid { trials.push(@first + i) }
  }

  trials
}

fn Survey.finish_round(self, edit progress: Progress, parts: [Part], done: Size) {
  progress.done = done
  share_done = F64(progress.done) / F64(@trial_count)
  progress.tallies.parallel_each((i, edit tally) => {
    for part in parts { tally.append(part.tallies[i]) }
    if done < @trial_count { tally.narrow(share_done) }
  })

  progress.tracer.trace(@steps, @seed, parts.flat_map(part => part.invalid_trials()))
}

fn Survey.conclude(self, subjects: [Subject], progress: Progress) -> List<Finding> {
  var findings = parallel.filled_by(subjects.size, i => {
    (tally, causes) = (progress.tallies[i], progress.tracer.causes_of(i))
    if tally.count() + causes.sum(cause => cause.count) != @trial_count {
      panic("each trial is either valid or traced to a fault")
    }

    match subjects[i].detail {
      :band => Finding { causes, band: tally.band() }
      :summary => Finding { causes, summary: tally.summary() }
    }
  })

  // Now and then a tally doesn't know. Those subjects are run again, and every result is kept.
  unknown = List.filled_by(subjects.size, i => i).filter(i => {
    progress.tallies[i].count() > 0 and findings[i].band is none and findings[i].summary is none
  })

  for batch in unknown.chunks(@numbers_at_once.ceil_div(@trial_count)) {
    program = @compile(batch.map(i => subjects[i]))
    found = @with_results(program, batch.size, @trial_count, (output, results) => {
      causes = findings[batch[output]].causes
      match subjects[batch[output]].detail {
        :band => Finding { causes, band: Band.of(results.filter(x => x.is_finite())) }
        :summary => Finding { causes, summary: Summary.of(results) }
      }
    })

    for output, finding in take found { findings[batch[output]] = finding }
  }

  findings
}
