// Raises a row to several whole powers, as `growth ^ m` does, with exactly the results of `pow`.
//
// Multiplying with twice a float's precision gives a power far more closely than `pow` does. The
// error of `pow` is under 0.56 of the gap between floats, so if the power is within 0.44 of a gap
// of one float, then `pow` can't return any other. It's only called for the other eighth of the
// lanes.
import masks
import cpu/simd512
import ./lanes { Lanes, Leftovers, Row, RowId, batch_size, width }

// Up to here, the products' error is under a ten-thousandth of a gap.
pub type Exponent = Int where 1 <= it <= 1 << 16

pub fn whole_exponent(x: F64) -> Exponent? {
  if x == x.floor() { Exponent.of(try x.to_int()) } else { none }
}

pub data PowerInto { exponent: Exponent, row: RowId }

// In each lane, `high + low` is the base to the power of `exponent`.
type Power { high: Lanes, low: Lanes = [0.0; width], exponent: Exponent = 1 }

// It's quickest if each exponent is just above the last.
pub simd fn raise(edit rows: [Row], base_row: RowId, batch: [PowerInto], edit unsure: Leftovers) {
  require batch.size <= batch_size

  simd512.enable()
  base: Lanes = copy rows[base_row]
  var power = Power { high: base }, count = 0, exponent_at = [0.0; batch_size]
  for position, target in batch {
    exponent_at[position] = F64(target.exponent)
    power.advance(base, target.exponent)
    edit row = rows[target.row]
    for start in 0..width by 16 {
      var high = [0.0; 16], low = [0.0; 16]
      for k in 0..16 {
        (high[k], low[k]) = (power.high[start + k], power.low[start + k])
      }

      for k in 0..16 { row[start + k] = high[k] + low[k] }
      is_sure = masks.bitmask_x16(k => is_near_a_float(high[k], low[k]))
      count = unsure.add(count, u32(position * width + start), ~is_sure)
    }
  }

  for i, place in unsure.places[..count] {
    unsure.numbers[i] = base[place % width]
    unsure.exponents[i] = exponent_at[place / width]
  }

  lanes.apply_power(edit unsure.numbers[..count.round_up(8)], unsure.exponents[..count.round_up(8)])
  for i, place in unsure.places[..count] {
    rows[batch[place / width].row][place % width] = unsure.numbers[i]
  }
}

// The products lose precision near the least floats. A NaN or an infinity isn't near one either.
inline fn is_near_a_float(high: F64, low: F64) -> Bool {
  nearest = high + low
  beyond = low - (nearest - high)
  (beyond.mul_add(0.5 / 0.4395, nearest) == nearest) & (nearest.abs() > 1e-250)
}

inline fn Power.advance(edit self, base: Lanes, exponent: Exponent) {
  if @exponent <= exponent <= @exponent + 8 {
    for _ in @exponent..exponent { @multiply(base) }
  } else {
    (@high, @low) = (base, [0.0; width])
    for bit in reverse 0..u64(exponent).bit_width() - 1 {
      @square()
      if (exponent >> bit) & 1 == 1 { @multiply(base) }
    }
  }

  @exponent = exponent
}

// A fused multiply-add gives just what rounding took from a product.
inline fn Power.multiply(edit self, base: Lanes) {
  for lane in 0..width {
    (high, x) = (@high[lane], base[lane])
    @high[lane] = high * x
    @low[lane] = @low[lane].mul_add(x, high.mul_add(x, -(high * x)))
  }
}

inline fn Power.square(edit self) {
  for lane in 0..width {
    high = @high[lane]
    @high[lane] = high * high
    @low[lane] = @low[lane].mul_add(high + high, high.mul_add(high, -(high * high)))
  }
}
