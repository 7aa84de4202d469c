// Measures an answer's spread within one group of trials, and keeps only the numbers that it needs.
import math
import cpu/simd512
import sorted/numbers
import ./distribution { Distribution }
import ./jumps { Gaps }
import ./lanes { Lanes, width }
import ./window { lanes_where }

pub table Measure | title: Str {
  range           | "90% range"
  deviation       | "standard deviation"
}

// For ranges, this is the mean of the middle half. When inputs span orders of magnitude, the plain
// mean is swamped by the few groups that were pinned high, and puts the widest input last.
pub fn Measure.typical(self, take spreads: List<F64>) -> F64? {
  numbers.sort_floats(edit spreads)
  trimmed = if self == :range { spreads.size / 4 } else { 0 }
  Distribution.of(copy spreads[trimmed..spreads.size - trimmed])?.mean()
}

// Valid numbers between the cuts are only counted. A range needs just the two ends of the group, so
// its cuts move out as the ends become clear. A deviation's cuts are on either side of one number.
pub type Gauge {
  pub readonly measure: Measure,
  usual: F64,
  group_size: Size,
  low_cut: F64 = F64.infinity(),
  high_cut: F64 = -F64.infinity(),
  kept: List<F64> = [],
  valid_count: Size = 0,
  trial_count: Size = 0,
}

// `usual` is a guess at the commonest number, which only saves memory.
pub fn Gauge.new(measure: Measure, usual: F64, group_size: Size) -> Gauge {
  var gauge = Gauge { measure, usual, group_size }
  if measure == :deviation {
    gauge.low_cut = usual.nextafter(-F64.infinity())
    gauge.high_cut = usual.nextafter(F64.infinity())
  }

  gauge
}

pub simd fn Gauge.add_row(edit self, row: Lanes) {
  simd512.enable()
  if @trial_count == 0 and @measure == :range { @kept.reserve(max(@group_size * 3 / 16, width)) }
  (low_cut, high_cut) = (@low_cut, @high_cut)
  for start in 0..width by 64 {
    valid = lanes_where(row, start, x => x.is_finite())
    @valid_count += valid.count_ones()
    var outer = valid & lanes_where(row, start, x => (x <= low_cut) | (x >= high_cut))
    while outer != 0 {
      @kept.push(row[start + outer.trailing_zeros()])
      outer &= outer - 1
    }
  }

  @trial_count += width
}

// Lets go of the numbers that are very unlikely to be at the ends of the whole group.
pub fn Gauge.trim(edit self) {
  if @measure == :deviation or @trial_count / width is not (1 | 3 | 7) { return }
  share_done = min(F64(@trial_count) / F64(@group_size), 1.0)
  (_, to_the_end) = window.likely_ranks(5, @valid_count, share_done)

  // These trials have only their share of the results that are near an end of the whole group.
  near = jumps.near_count(@valid_count * min(@trial_count, @group_size) / @group_size)
  at_each_end = to_the_end + near
  if 2 * at_each_end >= @kept.size { return }

  numbers.sort_floats(edit @kept)
  @low_cut = min(@low_cut, @kept[at_each_end - 1])
  @high_cut = max(@high_cut, @kept[@kept.size - at_each_end])
  start = @kept.partition_point(x => x <= @low_cut)
  @kept.remove_range(start, max(start, @kept.partition_point(x => x < @high_cut)))
}

// The gauge has trimmed away a number that it needs.
pub data Overtrimmed {}

// With fewer, the 5th and 95th percentiles are just the ends.
pub const fewest_valid = 21

// Only ratios of spreads are used, so both measures are halved, which keeps them finite. Only a
// range has gaps.
pub data Spread { size: F64, gaps: Gaps = Gaps {} }

// Returns none if there are too few valid trials.
pub fn Gauge.spread(edit self) -> Spread? {
  if @valid_count < fewest_valid { return none }
  if @measure == :deviation {
    all_valid = @kept + List.filled(@valid_count - @kept.size, @usual)
    return Spread { size: half_deviation(try Distribution.of(all_valid)) }
  }

  numbers.sort_floats(edit @kept)
  above_p95 = @valid_count - distribution.rank(95, @valid_count)
  (low, high) = (distribution.rank(5, @valid_count) - 1, @kept.size - 1 - above_p95)
  near = jumps.near_count(@valid_count)
  inner_low = @kept.get(low + near) else fail Overtrimmed {}
  inner_high = @kept.get(high - near) else fail Overtrimmed {}
  if @kept.size < @valid_count and (inner_low > @low_cut or inner_high < @high_cut) {
    fail Overtrimmed {}
  }

  Spread { size: @kept[high] / 2.0 - @kept[low] / 2.0, gaps: Gaps.near(@kept, low, high, near) }
}

fn half_deviation(valid: Distribution) -> F64 {
  scale = valid.greatest() / 2.0 - valid.least() / 2.0
  if scale == 0.0 { return 0.0 }
  half_mean = valid.mean() / 2.0
  squares = math.sum_of(valid.ascending, x => ((x / 2.0 - half_mean) / scale).powi(2))
  scale * (squares / F64(valid.ascending.size)).sqrt()
}
