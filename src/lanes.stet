// The rows that the engine works on, and what it does to a whole row at a time.
//
// A lane is invalid if its number isn't finite. It doesn't say why, so there's nothing to keep
// track of while all goes well.
import masks
import cpu/filters
import cpu/simd
import cpu/simd512
import ./luck { Draw, cluster_size }
import ./meaning
import ./value { Binary, Unary }

// With AVX-512, a row fills half of the registers.
pub const width = 128

pub type Lane = Int where 0 <= it < width
pub type Lanes = [F64; width]
pub type Keys = [u64; width]
pub type RowId = u32

// An instruction that reads through a pointer is quicker than one that needs an index too.
pub type Row = Box<Lanes>

pub fn new_rows(count: Size) -> List<Row> { List.filled_by(count, _ => Box.of([0.0; width])) }

// One lane's number in each row.
pub spec fn column(rows: [Row], lane: Lane) -> [F64] { rows.map(row => row[lane]) }

pub spec fn cell(cells: [F64], at: Int) -> F64 { cells.get(at) else F64.nan() }

pub spec fn with_cell(cells: [F64], at: Int, x: F64) -> [F64] {
  if 0 <= at < cells.size { cells.with_item_at(at, x) } else { cells }
}

pub simd fn trial_keys(edit keys: Keys, seed: u64, first_trial: u64) {
  claim every lane: Lane { keys[lane] == luck.trial_key(seed, first_trial +% u64(lane)) }

  simd512.enable()
  for lane in 0..width { keys[lane] = luck.trial_key(seed, first_trial +% u64(lane)) }
}

// Each arm names its operation again, so that it's compiled to a loop of its own.
pub simd fn apply_unary(edit row: Lanes, op: Unary) {
  claim every lane: Lane { identical(row[lane], op.compute((old row)[lane])) }

  simd512.enable()
  match op {
    :negate => compute(edit row, :negate)
    :abs => compute(edit row, :abs)
    :sqrt => compute(edit row, :sqrt)
    :exp => compute(edit row, :exp)
    :ln => compute(edit row, :ln)
    :log10 => compute(edit row, :log10)
    :floor => compute(edit row, :floor)
    :ceil => compute(edit row, :ceil)
    :round => compute(edit row, :round)
    :flat_to_bell => compute(edit row, :flat_to_bell)
    :bell_to_flat => compute(edit row, :bell_to_flat)
  }
}

inline fn compute(edit row: Lanes, op: Unary) {
  claim every lane: Lane { identical(row[lane], op.compute((old row)[lane])) }

  for lane in 0..width { row[lane] = op.compute(row[lane]) }
}

pub simd fn apply_power(edit bases: [F64], exponents: [F64]) {
  require bases.size == exponents.size

  claim every i in 0..bases.size { identical(bases[i], (old bases)[i].pow(exponents[i])) }

  simd512.enable()
  simd.enable_gathers()
  for i in 0..bases.size { bases[i] = Binary.power.compute(bases[i], exponents[i]) }
}

pub fn apply_modulo(edit row: Lanes, divisors: Lanes) {
  claim every lane: Lane {
    identical(row[lane], (old row)[lane].floor_mod(divisors[lane]))
  }

  for lane in 0..width { row[lane] = Binary.modulo.compute(row[lane], divisors[lane]) }
}

// Some operations have a quick way that suits most lanes. They fill a batch of rows together, and
// pack the other lanes of all those rows into a few full vectors.
pub const batch_size = 16
const batch_lanes = batch_size * width

// A place is a row's slot in the batch times the width, plus a lane.
pub data Leftovers {
  drawn: [Lanes; batch_size] = [[0.0; width]; batch_size],
  places: [u32; batch_lanes + 16] = [0; batch_lanes + 16],
  numbers: [F64; batch_lanes] = [0.0; batch_lanes],
  exponents: [F64; batch_lanes] = [0.0; batch_lanes],
}

pub fn Leftovers.new() -> Leftovers { Leftovers {} }

pub spec fn Leftovers.lists(self, count: Int, place: Int) -> Bool {
  opaque

  any i in 0..@places.size { i < count and @places[i] == place }
}

// Adds those of 16 places that are in the mask to the `count` that it has, and returns the new
// count.
pub inline fn Leftovers.add(edit self, count: Int, first_place: u32, mask: u16) -> Int {
  proved require 0 <= count <= first_place <= batch_lanes - 16

  claim count <= result <= count + 16
  claim every place: Int {
    @lists(result, place)
      == ((old self).lists(count, place)
        or (first_place <= place < first_place + 16 and has_bit(mask, place - first_place)))
  }

  var places = [u32(0); 16]
  for k in 0..16 { places[k] = first_place +% u32(k) }
  filters.append_selected_u32(places, u64(mask), edit @places, count)
}

// An input comes to `low * exp(log_ratio * draw)` if it's lognormal, and otherwise to its draw.
pub data Input { draw: Draw, lognormal: Lognormal? = none }
pub data Lognormal { low: F64, log_ratio: F64 }
pub data DrawInto { input: Input, row: RowId }

pub spec fn Input.in_trial(self, key: u64) -> F64 {
  drawn = meaning.drawn(@draw, key, none)
  if @lognormal is some(range) { range.low * (range.log_ratio * drawn).exp() } else { drawn }
}

// One lane's cells, after the first `count` inputs of a batch.
pub spec fn with_draws(cells: [F64], batch: [DrawInto], count: Int, key: u64) -> [F64] {
  decreases count
  claim result.size == cells.size

  last = batch.get(count - 1) else return cells
  with_cell(with_draws(cells, batch, count - 1, key), last.row, last.input.in_trial(key))
}

pub simd fn draw(edit rows: [Row], batch: [DrawInto], keys: Keys, edit tails: Leftovers) {
  require batch.size <= batch_size

  claim every lane: Lane {
    identical(column(rows, lane), with_draws(column(old rows, lane), batch, batch.size, keys[lane]))
  }

  simd512.enable()
  tails.draw(batch, keys)
  for slot, target in batch {
    spec earlier = rows
    edit row = rows[target.row]
    drawn = tails.drawn[slot]
    if target.input.lognormal is some(range) {
      spread_by_ratio(edit row, drawn, range.low, range.log_ratio)
    } else {
      for lane in 0..width { row[lane] = drawn[lane] }
    }

    prove every lane: Lane {
      identical(
        column(rows, lane),
        with_cell(column(earlier, lane), target.row, target.input.in_trial(keys[lane])),
      )
    }
  }
}

pub spec fn cluster_key(keys: Keys, lane: Lane) -> u64 {
  luck.cluster_key(keys[lane / cluster_size * cluster_size])
}

pub simd fn pin_by_cluster(edit row: Lanes, input: Input, keys: Keys) {
  claim every lane: Lane {
    identical(row[lane], input.in_trial(cluster_key(keys, lane)))
  }

  simd512.enable()
  for cluster in 0..width / cluster_size {
    first = cluster * cluster_size
    drawn = input.draw.in_trial(luck.cluster_key(keys[first]))
    x = if input.lognormal is some(range) {
      range.low * (range.log_ratio * drawn).exp()
    } else {
      drawn
    }

    for k in 0..cluster_size { row[first + k] = x }
  }
}

inline fn Leftovers.draw(edit self, batch: [DrawInto], keys: Keys) {
  require batch.size <= batch_size

  claim every slot, target in batch {
    every lane: Lane {
      identical(@drawn[slot][lane], meaning.drawn(target.input.draw, keys[lane], none))
    }
  }

  var count = 0
  for slot, target in batch {
    invariant 0 <= count <= slot * width
    invariant every place: Int {
      if @lists(count, place) { place < slot * width }
    }

    invariant every done in 0..slot {
      every lane: Lane {
        identical(
          @finished(count, done, lane),
          meaning.drawn(batch[done].input.draw, keys[lane], none),
        )
      }
    }

    fill_with_fractions(edit @drawn[slot], keys, target.input.draw.stream)
    if target.input.draw.shape == :bell { count = @bend_middle(slot, count) }
  }

  prove every i in 0..count { @lists(count, @places[i]) }
  prove every i in 0..count { @places[i] < batch_lanes } by { prove @lists(count, @places[i]) }
  @bend_tails(count)
}

inline fn fill_with_fractions(edit row: Lanes, keys: Keys, stream: u64) {
  claim every lane: Lane { identical(row[lane], luck.fraction(keys[lane], stream)) }

  for lane in 0..width { row[lane] = luck.fraction(keys[lane], stream) }
}

// Which of a batch's rows.
pub type Slot = Int where 0 <= it < batch_size

// What a lane will hold once the tails are bent.
spec fn Leftovers.finished(self, count: Int, slot: Slot, lane: Lane) -> F64 {
  x = @drawn[slot][lane]
  if @lists(count, slot * width + lane) { luck.bell_tail(x) } else { x }
}

// In these lanes of one row, each fraction is now either bent or listed. Nothing else has changed.
spec fn Leftovers.has_bent(
  self,
  count: Int,
  earlier: Leftovers,
  had: Int,
  slot: Slot,
  start: Int,
  end: Int,
) -> Bool {
  (every other: Slot {
    every lane: Lane {
      identical(
        @drawn[other][lane],
        if other == slot and start <= lane < end {
          bent_unless_tail(earlier.drawn[other][lane])
        } else {
          earlier.drawn[other][lane]
        },
      )
    }
  })
    and every place: Int {
      @lists(count, place)
        == (earlier.lists(had, place)
          or (start <= place - slot * width < end
            and earlier.drawn[slot].get(place - slot * width) is some(x)
            and luck.is_in_tail(x)))
    }
}

spec fn bent_unless_tail(x: F64) -> F64 {
  if luck.is_in_tail(x) { x } else { luck.bell_middle(x) }
}

// About one fraction in twenty is in a bell's tail, which costs several times what the middle does.
// Those are left as they are, and added to the `count` places that it has. Returns the new count.
inline fn Leftovers.bend_middle(edit self, slot: Slot, count: Int) -> Int {
  proved require 0 <= count <= slot * width

  claim count <= result <= count + width
  claim @has_bent(result, old self, count, slot, 0, width)

  var so_far = count
  for part in 0..width / 16 {
    invariant count <= so_far <= count + part * 16
    invariant @has_bent(so_far, old self, count, slot, 0, part * 16)

    in_tail = bend_16_lanes(edit @drawn[slot], part * 16)
    so_far = @add(so_far, u32(slot * width + part * 16), in_tail)
  }

  so_far
}

// Returns a bit for each that's in a tail.
inline fn bend_16_lanes(edit row: Lanes, start: Int) -> u16 {
  require 0 <= start <= width - 16

  claim every k in 0..16 { has_bit(result, k) == luck.is_in_tail((old row)[start + k]) }
  claim every lane: Lane {
    identical(
      row[lane],
      if start <= lane < start + 16 { bent_unless_tail((old row)[lane]) } else { (old row)[lane] },
    )
  }

  var below = [0.0; 16], bent = [0.0; 16]
  for k in 0..16 { below[k] = row[start + k] }
  for k in 0..16 { bent[k] = luck.bell_middle(below[k]) }
  for k in 0..16 {
    row[start + k] = if luck.is_in_tail(below[k]) { below[k] } else { bent[k] }
  }

  masks.bitmask_x16(k => luck.is_in_tail(below[k]))
}

inline fn Leftovers.bend_tails(edit self, count: Int) {
  proved require 0 <= count <= batch_lanes, every i in 0..count { @places[i] < batch_lanes }

  claim every slot: Slot {
    every lane: Lane {
      identical(@drawn[slot][lane], (old self).finished(count, slot, lane))
    }
  }

  for i in 0..count { @numbers[i] = @drawn[@places[i] / width][@places[i] % width] }
  spec gathered = @numbers
  prove every i in 0..count {
    identical(gathered[i], @drawn[@places[i] / width][@places[i] % width])
  }

  for part in 0..count.ceil_div(8) {
    invariant every i in 0..batch_lanes {
      identical(@numbers[i], if i < part * 8 { luck.bell_tail(gathered[i]) } else { gathered[i] })
    }

    bend_8_tails(edit @numbers[part * 8..part * 8 + 8])
  }

  for i in 0..count {
    invariant every slot: Slot {
      every lane: Lane {
        identical(@drawn[slot][lane], (old self).finished(i, slot, lane))
      }
    }

    @drawn[@places[i] / width][@places[i] % width] = @numbers[i]
  }
}

inline fn bend_8_tails(edit vector: [F64]) {
  require vector.size == 8

  claim every k in 0..8 { identical(vector[k], luck.bell_tail((old vector)[k])) }

  for k in 0..8 { vector[k] = luck.bell_tail(vector[k]) }
}

simd fn spread_by_ratio(edit row: Lanes, drawn: Lanes, low: F64, log_ratio: F64) {
  claim every lane: Lane { identical(row[lane], low * (log_ratio * drawn[lane]).exp()) }

  simd512.enable()
  for lane in 0..width { row[lane] = low * (log_ratio * drawn[lane]).exp() }
}
