// What one value came to in some trials on the tracing machine.
import ./luck { Trial }
import ./tracing_rows { Row }
import ./value { Fault }

pub data Invalid { trial: Trial, fault: Fault }

// Both lists are in the order of the trials. The program itself only reads `invalid`. The valid
// `numbers` are kept for the tests, which run whole sheets on the tracing machine to check the
// engine.
pub type Sample {
  pub readonly numbers: List<F64> = [],
  pub readonly invalid: List<Invalid> = [],
  pub readonly trial_count: Size = 0,
}
  // No trial is lost or counted twice.
  claim @numbers.size + @invalid.size == @trial_count

pub fn Sample.with_room(trial_count: Size) -> Sample {
  var sample = Sample {}
  sample.numbers.reserve(trial_count)
  sample
}

// Adds these trials, which are in the row's first lanes.
pub fn Sample.add_row(edit self, row: Row, trials: [Trial]) {
  require trials.size <= tracing_rows.width

  claim @trial_count == old @trial_count + trials.size

  if row.has_faults {
    for lane, trial in trials {
      if row.fault(lane) is some(fault) {
        @invalid.push(Invalid { trial, fault })
      } else {
        @numbers.push(row.numbers[lane])
      }
    }
  } else {
    @numbers.extend(row.numbers[..trials.size])
  }

  @trial_count += trials.size
}

pub data Cause { fault: Fault, count: Size, first_trial: Trial }

pub spec fn total(causes: [Cause]) -> Int { causes.sum(cause => cause.count) }

pub spec fn blamed_on(causes: [Cause], fault: Fault) -> Int {
  causes.sum(cause => if cause.fault == fault { cause.count } else { 0 })
}

// Counts the invalid trials by their fault, commonest first.
pub fn Sample.causes(self) -> List<Cause> {
  claim total(result) == @invalid.size
  claim every fault: Fault {
    blamed_on(result, fault) == @invalid.count(bad => bad.fault == fault)
  }

  var by_fault = Map<Fault, Cause>()
  for i, each in @invalid {
    invariant total(by_fault.values()) == i
    invariant every fault, cause in by_fault { cause.fault == fault }
    invariant every fault: Fault {
      blamed_on(by_fault.values(), fault) == @invalid[..i].count(bad => bad.fault == fault)
    }

    first = Cause { fault: each.fault, count: 0, first_trial: each.trial }
    by_fault.get_or_insert(each.fault, first).count += 1
  }

  by_fault.values().sorted_by(cause => -cause.count)
}
