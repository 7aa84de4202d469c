// Runs the trials once for all that a report shows, on all cores.
import parallel
import ./compiler { Output }
import ./distribution { Distribution }
import ./engine { Engine, Program }
import ./lanes { width }
import ./luck { Trial }

import ./sample { Cause }
import ./steps { StepId, Steps }
import ./summary { Summary }
import ./tally { Detail, Tally }
import ./timeline { Band }
import ./tracer { Tracer }

pub data Subject { step: StepId, detail: Detail }

// It has the detail that was asked for, unless no trial was valid. Causes come commonest first.
pub data Finding { causes: List<Cause>, band: Band? = none, summary: Summary? = none }

// To bound the memory, the trials are run again for each batch of subjects that needs about
// `numbers_at_once` numbers to be kept.
pub data Survey {
  steps: read Steps,
  seed: u64,
  trial_count: Size,
  pilot_size: Size = 2048,
  numbers_at_once: Size = 1 << 24,
} where trial_count > 0, pilot_size > 0, numbers_at_once > 0

pub fn Survey.findings(self, subjects: [Subject]) -> List<Finding> {
  kept_by_a_tally = min(@trial_count, 4 * @pilot_size + 16 * @trial_count.isqrt())
  subjects.chunks(@numbers_at_once.ceil_div(kept_by_a_tally)).list().flat_map(batch => @run(batch))
}

fn Survey.run(self, subjects: [Subject]) -> List<Finding> {
  program = @compile(subjects)
  var progress = Progress {
    tallies: @pilot(program, subjects),
    tracer: Tracer.new(subjects.map(subject => subject.step)),
  }

  // The tallies narrow after each round, so each can be longer than the last.
  while progress.done < @trial_count {
    size = min(max(progress.done / 2, 4 * @pilot_size), @trial_count - progress.done)
    part_size = size.ceil_div(parts_in_a_round).round_up(width)
    parts = parallel.filled_by(size.ceil_div(part_size), i => {
      var part = Part.new(progress.tallies), engine = Engine.new(program, @seed)
      first = progress.done + i * part_size + 1
      part.run(edit engine, first, min(part_size, size - i * part_size))
      part
    })

    @finish_round(edit progress, parts, size)
  }

  @conclude(subjects, progress)
}

// Enough to keep the cores busy. The results don't depend on it.
const parts_in_a_round = 16

fn Survey.compile(self, subjects: [Subject]) -> Program {
  compiler.compile(@steps, subjects.map(subject => Output { step: subject.step }))
}

fn Survey.pilot(self, program: Program, subjects: [Subject]) -> List<Tally> {
  size = min(@pilot_size, @trial_count)
  @with_results(program, subjects.size, size, (i, results) => {
    valid = Distribution.of(results.filter(x => x.is_finite()))
    Tally.after_pilot(valid, subjects[i].detail, F64(size) / F64(@trial_count))
  })
}

// Runs the first `count` trials, and passes `use` each output's number in every one of them.
fn Survey.with_results<T: Owned>(
  self,
  program: Program,
  output_count: Size,
  count: Size,
  use: pure fn(Size, [F64]) -> T,
) -> List<T> {
  part_size = count.ceil_div(parts_in_a_round).round_up(width)
  parts = parallel.filled_by(count.ceil_div(part_size), i => {
    var engine = Engine.new(program, @seed), results = List.filled(output_count, List<F64>())
    end = min((i + 1) * part_size, count)
    for done in i * part_size..end by width {
      engine.run(done + 1, (output, _, row) => results[output].extend(row.first_items(end - done)))
    }

    results
  })

  parallel.filled_by(output_count, output => {
    var results = List<F64>()
    for part in parts { results.extend(part[output]) }
    use(output, results)
  })
}

type Progress { done: Size = 0, tallies: List<Tally>, tracer: Tracer }

// One core's share of a round. `invalid` has the trials in which any subject was.
type Part { tallies: List<Tally>, invalid: List<Trial> = [] }

fn Part.new(tallies: [Tally]) -> Part { Part { tallies: tallies.map(tally => tally.blank()) } }

fn Part.run(edit self, edit engine: Engine, first_trial: Trial, count: Size) {
  for done in 0..count by width {
    (first, used) = (first_trial + done, min(width, count - done))
    var is_invalid = [false; width]
    engine.run(first, (output, _, row) => {
      if @tallies[output].add_row(row, first, used) { return }
      for lane in 0..used { is_invalid[lane] |= not row[lane].is_finite() }
    })

    if not is_invalid.has(true) { continue }
    for lane in 0..used {
      if is_invalid[lane] { @invalid.push(first + lane) }
    }
  }
}

fn Survey.finish_round(self, edit progress: Progress, parts: [Part], size: Size) {
  progress.done += size
  share_done = F64(progress.done) / F64(@trial_count)
  progress.tallies.parallel_each((i, edit tally) => {
    for part in parts { tally.append(part.tallies[i]) }
    tally.narrow(share_done)
  })

  progress.tracer.trace(@steps, @seed, parts.flat_map(part => part.invalid))
}

fn Survey.conclude(self, subjects: [Subject], progress: Progress) -> List<Finding> {
  var findings = parallel.filled_by(subjects.size, i => {
    (tally, causes) = (progress.tallies[i], progress.tracer.causes_of(i))
    if tally.count() + causes.sum(cause => cause.count) != @trial_count {
      panic("each trial is either valid or traced to a fault")
    }

    match subjects[i].detail {
      :band => Finding { causes, band: tally.band() }
      :summary => Finding { causes, summary: tally.summary() }
    }
  })

  // Now and then a tally doesn't know. Those subjects are run again, and every result is kept.
  unknown = List.filled_by(subjects.size, i => i).filter(i => {
    progress.tallies[i].count() > 0 and findings[i].band is none and findings[i].summary is none
  })

  for batch in unknown.chunks(@numbers_at_once.ceil_div(@trial_count)) {
    program = @compile(batch.map(i => subjects[i]))
    found = @with_results(program, batch.size, @trial_count, (output, results) => {
      causes = findings[batch[output]].causes
      match subjects[batch[output]].detail {
        :band => Finding { causes, band: Band.of(results.filter(x => x.is_finite())) }
        :summary => Finding { causes, summary: Summary.of(results) }
      }
    })

    for output, finding in take found { findings[batch[output]] = finding }
  }

  findings
}
