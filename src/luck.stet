// The random numbers. There's no generator to advance: a draw is a hash of the seed, the trial's
// number and the input's name. So a trial doesn't depend on the others, or on its lane, and editing
// one line of a sheet doesn't change the luck of the rest.
import splitmix
import xxh

// Trials are numbered from 1.
pub type Trial = Int where it >= 1

// A draw says where an input falls, on a scale that has its low at 0 and its high at 1.
pub type Shape =
  | flat  // evenly between 0 and 1
  | bell  // normally, with 5% below 0 and 5% above 1

// `line` is the input's. A monthly input has a draw for each month, each with its own stream.
// Those that are pinned together each get a `turn`, from 0 up, which only affects their pins.
pub data Draw { stream: u64, shape: Shape, line: Size, turn: u32 = 0 }

pub fn Draw.of(name: Str, shape: Shape, line: Size) -> Draw {
  Draw { stream: xxh.xxh64(name), shape, line }
}

pub fn Draw.in_trial(self, key: u64) -> F64 { @shape.at_fraction(fraction(key, @stream)) }

// To rank an input, the trials are split into groups, and it's pinned at one value in each.
pub const group_count = 64
pub type Group = Int where 0 <= it < group_count

// What a pinned input is taken to be. Only a chance is ever pinned as one of its outcomes.
pub type PinnedAs = in_group(Group) | yes | no

// A chance is yes when its draw is below its odds.
pub fn Draw.pinned(self, pinned_as: PinnedAs) -> F64 {
  match pinned_as {
    :in_group(group) => @pinned_in(group)
    :yes => @shape.at_fraction(least_fraction)
    :no => @shape.at_fraction(1.0 - least_fraction)
  }
}

// The groups take evenly spaced percentiles. Each stream shuffles them in its own way, so that the
// months of a monthly input aren't all high in the same group.
pub fn Draw.pinned_in(self, group: Group) -> F64 {
  own = splitmix.mix(@stream +% u64(group))
  var place = 0
  for other in 0..group_count { place += Int(splitmix.mix(@stream +% u64(other)) < own) }
  @shape.at_fraction((F64(place) + @pin_offset()) / F64(group_count))
}

// These are neighbors among the Fibonacci numbers. The count is odd, so that it has a middle.
const offset_count = 1_346_269
const offset_stride = 832_040

// Where each pin is within its group's share of the percentiles. It starts in the middle, and moves
// on by the golden ratio each turn, so that the months fill the gaps evenly and reach the tails.
fn Draw.pin_offset(self) -> F64 {
  offset = (offset_count / 2 + Int(@turn) * offset_stride) % offset_count
  (F64(offset) + 0.5) / F64(offset_count)
}

// All of a trial's luck comes from this number.
pub inline fn trial_key(seed: u64, trial: u64) -> u64 {
  splitmix.mix(splitmix.mix(seed) +% trial *% splitmix.increment)
}

// A monthly input is also pinned afresh for each cluster of this many trials.
pub const cluster_size = 32

// Those pins come from this number, which is no trial's own.
pub inline fn cluster_key(first_trial_key: u64) -> u64 { splitmix.mix(first_trial_key) }

// Returns the middle of one of 2^52 equal parts of the range from 0 to 1, so never 0 or 1 itself.
pub inline fn fraction(key: u64, stream: u64) -> F64 {
  from_one_to_two = F64.from_bits((splitmix.mix(key +% stream) >> 12) | 0x3ff0_0000_0000_0000)
  from_one_to_two - (1.0 - F64.epsilon() / 2.0)
}

// Returns the position that has this fraction of the draws below it.
pub inline fn Shape.at_fraction(self, below: F64) -> F64 {
  match self {
    :flat => below
    :bell => if is_in_tail(below) { bell_tail(below) } else { bell_middle(below) }
  }
}

// A bell is Peter Acklam's approximation of the normal quantile, whose relative error is about
// 1e-9. Its parts are public so that vector code can run the costly one on just the lanes that need
// it.
pub inline fn is_in_tail(below: F64) -> Bool { (below - 0.5).abs() > 0.47575 }

pub inline fn bell_middle(below: F64) -> F64 {
  centered = below - 0.5
  square = centered * centered
  position_of(
    centered * polynomial(middle_numerator, square) / polynomial(middle_denominator, square)
  )
}

pub inline fn bell_tail(below: F64) -> F64 {
  beyond = if below < 0.5 { below } else { 1.0 - below }
  depth = (-2.0 * beyond.ln()).sqrt()
  z = polynomial(tail_numerator, depth) / polynomial(tail_denominator, depth)
  position_of(z.copysign(below - 0.5))
}

// These two turn a position into the one that's at the same percentile of the other shape. Like a
// draw, a fraction is never 0 or 1 itself, so a bell is finite and a chance of 100% is always yes.
pub inline fn flat_to_bell(below: F64) -> F64 {
  inside = within(least_fraction, below, 1.0 - least_fraction)
  (middle, tail) = (bell_middle(inside), bell_tail(inside))
  if is_in_tail(inside) { tail } else { middle }
}

// This is John Hart's approximation, whose relative error is about 1e-8 in the farthest tail.
// Unlike `erfc`, it runs in vectors.
pub inline fn bell_to_flat(position: F64) -> F64 {
  depth = within(0.0, (position - 0.5).abs() * (2.0 * z_95), z_beyond_any_draw)
  ratio = long_polynomial(share_numerator, depth) / long_polynomial(share_denominator, depth)
  beyond = within(least_fraction, (-0.5 * depth * depth).exp() * ratio, 0.5)
  if position < 0.5 { beyond } else { 1.0 - beyond }
}

const least_fraction = F64.epsilon() / 2.0
const z_beyond_any_draw = 9.0

inline fn within(low: F64, x: F64, high: F64) -> F64 {
  raised = if x > low { x } else { low }
  if raised < high { raised } else { high }
}

// The 95th percentile of the standard normal distribution.
const z_95 = 1.6448536269514722

inline fn position_of(z: F64) -> F64 { 0.5 + z * (0.5 / z_95) }

// The coefficients go from the highest power to the lowest.
inline fn polynomial(c: [F64; 6], x: F64) -> F64 {
  ((((c[0] * x + c[1]) * x + c[2]) * x + c[3]) * x + c[4]) * x + c[5]
}

inline fn long_polynomial(c: [F64; 8], x: F64) -> F64 {
  (polynomial([c[0], c[1], c[2], c[3], c[4], c[5]], x) * x + c[6]) * x + c[7]
}

const middle_numerator = [
  -39.69683028665376, 220.9460984245205, -275.9285104469687,
  138.357751867269, -30.66479806614716, 2.506628277459239,
]

const middle_denominator = [
  -54.47609879822406, 161.5858368580409, -155.6989798598866,
  66.80131188771972, -13.28068155288572, 1.0,
]

const tail_numerator = [
  -0.007784894002430293, -0.3223964580411365, -2.400758277161838,
  -2.549732539343734, 4.374664141464968, 2.938163982698783,
]

const tail_denominator = [
  0.0, 0.007784695709041462, 0.3224671290700398,
  2.445134137142996, 3.754408661907416, 1.0,
]

const share_numerator = [
  0.0, 0.0352624965998911, 0.700383064443688, 6.37396220353165,
  33.912866078383, 112.079291497871, 221.213596169931, 220.206867912376,
]

const share_denominator = [
  0.0883883476483184, 1.75566716318264, 16.064177579207, 86.7807322029461,
  296.564248779674, 637.333633378831, 793.826512519948, 440.413735824752,
]
