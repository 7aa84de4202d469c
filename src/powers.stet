// Raises a row to several whole powers, as `growth ^ m` does, with exactly the results of `pow`.
//
// Multiplying with twice a float's precision gives a power far more closely than `pow` does. The
// error of `pow` is under 0.56 of the gap between floats, so if the power is within 0.44 of a gap
// of one float, then `pow` can't return any other. It's only called for the other eighth of the
// lanes.
import masks
import cpu/simd512
import ./lanes { Lane, Lanes, Leftovers, Slot, Row, RowId, batch_size, column, width, with_cell }
import ./premises { Chain, Product }

// Up to here, the products' error is under a ten-thousandth of a gap.
pub type Exponent = Int where 1 <= it <= 1 << 16

pub fn whole_exponent(x: F64) -> Exponent? {
  if x == x.floor() { Exponent.of(try x.to_int()) } else { none }
}

pub data PowerInto { exponent: Exponent, row: RowId }

// One lane's cells, after the first `count` powers of a batch.
pub spec fn with_powers(cells: [F64], base: F64, batch: [PowerInto], count: Int) -> [F64] {
  decreases count
  claim result.size == cells.size

  last = batch.get(count - 1) else return cells
  with_cell(with_powers(cells, base, batch, count - 1), last.row, last.of(base))
}

pub spec fn PowerInto.of(self, base: F64) -> F64 {
  opaque

  base.pow(F64(@exponent))
}

// In each lane, `high + low` is the base to the power of `exponent`.
type Power {
  high: Lanes,
  low: Lanes = [0.0; width],
  exponent: Exponent = 1,
  is_square: ProofOnly<List<Bool>> = proof_only([]),  // for each product in the chain that made it
}

spec fn Power.product(self, lane: Lane) -> Product {
  Product { high: @high[lane], low: @low[lane] }
}

spec fn Power.is_of(self, base: Lanes, exponent: Int) -> Bool {
  every lane: Lane {
    chain = Chain { base: base[lane], is_square: @is_square }
    chain.exponent() == exponent and identical(chain.product(), @product(lane))
  }
}

pub spec fn has_own_rows(batch: [PowerInto]) -> Bool {
  every j in 0..batch.size {
    every i in 0..j { batch[i].row != batch[j].row }
  }
}

// It's quickest if each exponent is just above the last.
pub simd fn raise(edit rows: [Row], base_row: RowId, batch: [PowerInto], edit unsure: Leftovers) {
  require batch.size <= batch_size

  claim if premises.hold() and has_own_rows(batch) {
    every lane: Lane {
      identical(
        column(rows, lane),
        with_powers(
          column(old rows, lane),
          lanes.cell(column(old rows, lane), base_row),
          batch,
          batch.size,
        ),
      )
    }
  }

  simd512.enable()
  base: Lanes = copy rows[base_row]
  count = multiply_out(edit rows, base, batch, edit unsure)
  settle(edit rows, base, batch, edit unsure, count)
  prove every lane: Lane {
    if premises.hold() and has_own_rows(batch) {
      identical(
        column(rows, lane),
        with_powers(column(old rows, lane), base[lane], batch, batch.size),
      )
    }
  } by {
    all_are_raised(old rows, rows, base, batch, lane)
  }
}

proof fn all_are_raised(earlier: [Row], rows: [Row], base: Lanes, batch: [PowerInto], lane: Lane) {
  require has_own_rows(batch), leaves_others(earlier, rows, batch)
  require every target in batch { is_raised(rows, base, target, lane) }

  claim identical(
    column(rows, lane),
    with_powers(column(earlier, lane), base[lane], batch, batch.size),
  )

  prove every n in 0..=batch.size {
    every row in 0..rows.size {
      identical(
        with_powers(column(earlier, lane), base[lane], batch, n)[row],
        if any i in 0..n { batch[i].row == row } { rows[row][lane] } else { earlier[row][lane] },
      )
    }
  }
}

spec fn is_raised(rows: [Row], base: Lanes, target: PowerInto, lane: Lane) -> Bool {
  target.row < rows.size and identical(rows[target.row][lane], target.of(base[lane]))
}

spec fn leaves_others(earlier: [Row], rows: [Row], batch: [PowerInto]) -> Bool {
  rows.size == earlier.size and every row in 0..rows.size {
    identical(rows[row], earlier[row]) or any target in batch { target.row == row }
  }
}

// Each lane of the first `done` powers is right, or else is listed as unsure.
spec fn are_right_or_listed(
  rows: [Row],
  base: Lanes,
  batch: [PowerInto],
  done: Int,
  unsure: Leftovers,
  count: Int,
) -> Bool {
  every slot, target in batch {
    every lane: Lane {
      slot >= done
        or unsure.lists(count, slot * width + lane)
        or is_raised(rows, base, target, lane)
    }
  }
}

// Returns how many lanes it has listed as unsure.
inline fn multiply_out(
  edit rows: [Row],
  base: Lanes,
  batch: [PowerInto],
  edit unsure: Leftovers,
) -> Int {
  require batch.size <= batch_size

  claim leaves_others(old rows, rows, batch)
  claim if premises.hold() and has_own_rows(batch) {
    are_right_or_listed(rows, base, batch, batch.size, unsure, result)
  }

  var power = Power { high: base }, count = 0
  for slot, target in batch {
    power.advance(base, target.exponent)
    prove every lane: Lane {
      if premises.hold() and is_near_a_float(power.high[lane], power.low[lane]) {
        identical(power.high[lane] + power.low[lane], target.of(base[lane]))
      }
    } by {
      a_sure_lane_is_exact(Chain { base: base[lane], is_square: power.is_square }, target)
    }

    count = power.round_into(edit rows[target.row], slot, edit unsure, count)
  }

  count
}

proof fn a_sure_lane_is_exact(chain: Chain, target: PowerInto) {
  require premises.hold(), chain.exponent() == target.exponent
  require is_near_a_float(chain.product().high, chain.product().low)

  claim identical(chain.product().high + chain.product().low, target.of(chain.base))
}

// Adds to the `count` unsure lanes, and returns the new count.
inline fn Power.round_into(
  self,
  edit row: Lanes,
  slot: Slot,
  edit unsure: Leftovers,
  count: Int,
) -> Int {
  proved require 0 <= count <= slot * width

  claim count <= result <= count + width
  claim every place: Int {
    if (old unsure).lists(count, place) { unsure.lists(result, place) }
  }

  claim every lane: Lane {
    unsure.lists(result, slot * width + lane) or @is_rounded(row, lane)
  }

  var so_far = count
  for part in 0..width / 16 {
    invariant every lane in 0..part * 16 {
      unsure.lists(so_far, slot * width + lane) or @is_rounded(row, lane)
    }

    in_doubt = @round_16_lanes(edit row, part * 16)
    so_far = unsure.add(so_far, u32(slot * width + part * 16), in_doubt)
  }

  so_far
}

spec fn Power.is_rounded(self, row: Lanes, lane: Lane) -> Bool {
  is_near_a_float(@high[lane], @low[lane]) and identical(row[lane], @high[lane] + @low[lane])
}

// Returns a bit for each that's unsure.
inline fn Power.round_16_lanes(self, edit row: Lanes, start: Int) -> u16 {
  require 0 <= start <= width - 16

  claim every lane in 0..start { identical(row[lane], (old row)[lane]) }
  claim every lane in start..start + 16 { has_bit(result, lane - start) or @is_rounded(row, lane) }

  var high = [0.0; 16], low = [0.0; 16]
  for k in 0..16 { (high[k], low[k]) = (@high[start + k], @low[start + k]) }

  for k in 0..16 { row[start + k] = high[k] + low[k] }
  ~masks.bitmask_x16(k => is_near_a_float(high[k], low[k]))
}

// Calls `pow` for the first `count` unsure lanes.
inline fn settle(
  edit rows: [Row],
  base: Lanes,
  batch: [PowerInto],
  edit unsure: Leftovers,
  count: Int,
) {
  claim leaves_others(old rows, rows, batch)
  claim if has_own_rows(batch)
      and are_right_or_listed(old rows, base, batch, batch.size, old unsure, count) {
    every target in batch {
      every lane: Lane { is_raised(rows, base, target, lane) }
    }
  }

  for i, place in unsure.places[..count] {
    invariant every done, earlier in unsure.places[..i] {
      earlier / width < batch.size
        and identical(unsure.numbers[done], base[earlier % width])
        and identical(unsure.exponents[done], F64(batch[earlier / width].exponent))
    }

    unsure.numbers[i] = base[place % width]
    unsure.exponents[i] = F64(batch[place / width].exponent)
  }

  lanes.apply_power(edit unsure.numbers[..count.round_up(8)], unsure.exponents[..count.round_up(8)])
  prove every i, place in unsure.places[..count] {
    place / width < batch.size
      and identical(unsure.numbers[i], batch[place / width].of(base[place % width]))
  }

  for i, place in unsure.places[..count] {
    invariant leaves_others(old rows, rows, batch)
    invariant every slot, target in batch {
      every lane: Lane {
        if has_own_rows(batch)
            and (is_raised(old rows, base, target, lane)
              or (old unsure).lists(i, slot * width + lane)) {
          is_raised(rows, base, target, lane)
        }
      }
    }

    rows[batch[place / width].row][place % width] = unsure.numbers[i]
  }
}

// The products lose precision near the least floats. A NaN or an infinity isn't near one either.
inline fn is_near_a_float(high: F64, low: F64) -> Bool {
  nearest = high + low
  beyond = low - (nearest - high)
  (beyond.mul_add(0.5 / 0.4395, nearest) == nearest) & (nearest.abs() > 1e-250)
}

inline fn Power.advance(edit self, base: Lanes, exponent: Exponent) {
  proved require @is_of(base, @exponent)

  claim @exponent == exponent and @is_of(base, exponent)

  if @exponent <= exponent <= @exponent + 8 {
    for reached in @exponent..exponent {
      invariant @is_of(base, reached)

      @multiply(base)
    }
  } else {
    (@high, @low, @is_square) = (base, [0.0; width], proof_only([]))
    for bit in reverse 0..u64(exponent).bit_width() - 1 {
      invariant @is_of(base, exponent >> bit)

      prove exponent >> bit == 2 * (exponent >> (bit + 1)) + ((exponent >> bit) & 1)
        and exponent >> bit <= 65_536
      @square()
      if (exponent >> bit) & 1 == 1 { @multiply(base) }
    }
  }

  @exponent = exponent
}

// A fused multiply-add gives just what rounding took from a product.
inline fn Power.multiply(edit self, base: Lanes) {
  claim every reached in 1..65_536 {
    if (old self).is_of(base, reached) { @is_of(base, reached + 1) }
  }

  @is_square = proof_only(@is_square + [false])
  for lane in 0..width {
    invariant every later in lane..width { identical(@product(later), (old self).product(later)) }
    invariant every done in 0..lane {
      identical(@product(done), (old self).product(done).times(base[done]))
    }

    (high, x) = (@high[lane], base[lane])
    @high[lane] = high * x
    @low[lane] = @low[lane].mul_add(x, high.mul_add(x, -(high * x)))
  }
}

inline fn Power.square(edit self) {
  claim every base: Lanes {
    every reached in 1..=32_768 {
      if (old self).is_of(base, reached) { @is_of(base, 2 * reached) }
    }
  }

  @is_square = proof_only(@is_square + [true])
  for lane in 0..width {
    invariant every later in lane..width { identical(@product(later), (old self).product(later)) }
    invariant every done in 0..lane {
      identical(@product(done), (old self).product(done).squared())
    }

    high = @high[lane]
    @high[lane] = high * high
    @low[lane] = @low[lane].mul_add(high + high, high.mul_add(high, -(high * high)))
  }
}
