// What one value came to in a run of trials.
import ./luck { Trial }
import ./rows { Row }
import ./value { Fault }

pub data Invalid { trial: Trial, fault: Fault }

// Both lists are in the order of the trials.
pub type Sample {
  pub readonly numbers: List<F64> = [],
  pub readonly invalid: List<Invalid> = [],
  pub readonly trial_count: Size = 0,
}
  // No trial is lost or counted twice.
  claim @numbers.size + @invalid.size == @trial_count

pub fn Sample.with_room(trial_count: Size) -> Sample {
  var sample = Sample {}
  sample.numbers.reserve(trial_count)
  sample
}

// Adds the trials in the row's first `count` lanes.
pub fn Sample.add_row(edit self, row: Row, first_trial: Trial, count: Size) {
  require count <= rows.width

  claim @trial_count == old @trial_count + count

  if row.has_faults {
    for lane in 0..count {
      if row.fault(lane) is some(fault) {
        @invalid.push(Invalid { trial: first_trial + lane, fault })
      } else {
        @numbers.push(row.numbers[lane])
      }
    }
  } else {
    @numbers.extend(row.numbers[..count])
  }

  @trial_count += count
}

pub fn Sample.append(edit self, later: Sample) {
  claim @trial_count == old @trial_count + later.trial_count

  @numbers.extend(later.numbers)
  @invalid.extend(later.invalid)
  @trial_count += later.trial_count
}

// Returns each trial's number, in order, or a NaN if it's invalid.
pub fn Sample.results(self) -> List<F64> {
  var results = List<F64>()
  for skipped, each in @invalid {
    results.extend(@numbers[results.size - skipped..each.trial - 1 - skipped])
    results.push(F64.nan())
  }

  results.extend(@numbers[results.size - @invalid.size..])
  results
}

pub data Cause { fault: Fault, count: Size, first_trial: Trial }

// Counts the invalid trials by their fault, commonest first.
pub fn Sample.causes(self) -> List<Cause> {
  var by_fault = Map<Fault, Cause>()
  for each in @invalid {
    first = Cause { fault: each.fault, count: 0, first_trial: each.trial }
    by_fault.get_or_insert(each.fault, first).count += 1
  }

  by_fault.values().sorted_by(cause => -cause.count)
}
