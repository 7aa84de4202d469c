// The mean and the standard deviation of some valid results, in a form that can be joined.
import math
import ./lanes { Lanes }

// The figures are halved, which keeps them and their gaps finite.
pub data Moments { count: F64 = 0.0, half_mean: F64 = 0.0, half_deviation: F64 = 0.0 }

// Leaves out the invalid lanes.
pub fn Moments.of(row: Lanes) -> Moments { Moments.of_valid(row.filter(x => x.is_finite())) }

pub fn Moments.of_valid(valid: [F64]) -> Moments {
  first = valid.first() else return Moments {}
  var scale = 0.0
  for x in valid { scale = max(scale, (x / 2.0 - first / 2.0).abs()) }
  count = F64(valid.size)
  if scale == 0.0 { return Moments { count, half_mean: first / 2.0 } }

  scaled = valid.map(x => (x / 2.0 - first / 2.0) / scale)
  mean = math.sum(scaled) / count
  Moments {
    count,
    half_mean: first / 2.0 + scale * mean,
    half_deviation: scale * (math.sum_of(scaled, x => (x - mean).powi(2)) / count).sqrt(),
  }
}

// Counts each result this many times.
pub fn Moments.times(self, weight: F64) -> Moments { Moments { ..self, count: @count * weight } }

// The moments of both sets of results together.
pub fn Moments.with(self, other: Moments) -> Moments {
  if other.count == 0.0 { return self }
  if @count == 0.0 { return other }
  (count, gap) = (@count + other.count, other.half_mean - @half_mean)
  scale = max(gap.abs(), max(@half_deviation, other.half_deviation))
  if scale == 0.0 { return Moments { ..self, count } }

  share = other.count / count
  within = blend((@half_deviation / scale).powi(2), (other.half_deviation / scale).powi(2), share)
  between = share * (@count / count) * (gap / scale).powi(2)
  Moments {
    count,
    half_mean: blend(@half_mean, other.half_mean, share),
    half_deviation: scale * (within + between).sqrt(),
  }
}

// A mean in which b has this share of the weight. If the two are equal, it's exactly that number.
pub fn blend(a: F64, b: F64, share: F64) -> F64 { a + share * (b - a) }
