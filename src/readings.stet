// Measures one answer in each group of trials, in every version of a lineup, and then says what's
// typical of the groups. An `input` here is an index into the lineup's inputs.
import ./clusters { Clusters }
import ./gauge { Gauge, Measure, Spread }
import ./jumps
import ./lanes { Lanes }
import ./lineup { Role }

// Takes one group's readings.
pub type Meter {
  unpinned: Gauge,
  pinned: List<Gauge>,           // by input
  monthly: Map<Size, Clusters>,  // for each input of which the answer uses several months
}

// `gauge` is an empty one.
pub fn Meter.new(gauge: Gauge, input_count: Size, monthly: [Size]) -> Meter {
  Meter {
    unpinned: gauge,
    pinned: List.filled(input_count, gauge),
    monthly: Map.of(monthly, input => (input, Clusters {})),
  }
}

pub fn Meter.add_row(edit self, role: Role, row: Lanes, is_trimmed: Bool) {
  measure = @unpinned.measure
  match role {
    :unpinned => add_to(edit @unpinned, row, is_trimmed)
    :by_group(input) => {
      add_to(edit @pinned[input], row, is_trimmed)
      if edit @monthly.get(input) is some(own) {
        clusters.add_spreads(edit own.by_group, row, measure)
      }
    }
    :by_cluster(input) => if edit @monthly.get(input) is some(own) {
      clusters.add_spreads(edit own.afresh, row, measure)
    }
  }
}

fn add_to(edit gauge: Gauge, row: Lanes, is_trimmed: Bool) {
  gauge.add_row(row)
  if is_trimmed { gauge.trim() }
}

// What a meter found. A spread is none if the group had too few valid trials.
pub data Readings { unpinned: Spread?, pinned: List<Spread?>, monthly: Map<Size, Clusters> }

// Fails if a gauge has trimmed too much.
pub fn Meter.finish(take self) -> Readings {
  var pinned = List<Spread?>()
  pinned.reserve(@pinned.size)
  for edit gauge in @pinned { pinned.push(gauge.spread()) }
  Readings { unpinned: @unpinned.spread(), pinned, monthly: take @monthly }
}

// `jump_excess` is positive if the range ends too near a jump.
pub data Typical { spread: F64, jump_excess: F64 }

pub fn Typical.is_near_a_jump(self) -> Bool { @jump_excess > 0.0 }

// Returns none if no group has a spread.
pub fn unpinned(groups: [Readings], measure: Measure) -> Typical? {
  spreads = groups.filter_map(group => group.unpinned)
  whole = try measure.typical(spreads.map(each => each.size))
  Typical { spread: whole, jump_excess: jumps.excess(spreads, whole) }
}

// Returns none if no group has a spread. `whole` is the typical one with nothing pinned.
pub fn pinned(groups: [Readings], input: Size, measure: Measure, whole: F64) -> Typical? {
  spreads = groups.filter_map(group => group.pinned[input])
  of_pins = try measure.typical(spreads.map(each => each.size))
  Typical {
    spread: corrected_for_months(of_pins, groups, input, measure),
    jump_excess: jumps.excess(spreads, whole),
  }
}

// An input that isn't monthly has no clusters, and so keeps its spread.
fn corrected_for_months(spread: F64, groups: [Readings], input: Size, measure: Measure) -> F64 {
  var all = Clusters {}
  for group in groups {
    own = group.monthly.get(input) else return spread
    all.by_group.extend(own.by_group)
    all.afresh.extend(own.afresh)
  }

  max(spread + clusters.shift(all, measure), 0.0)  // Luck could take it just below zero.
}
