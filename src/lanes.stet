// The rows that the engine works on, and what it does to a whole row at a time.
//
// A lane is invalid if its number isn't finite. It doesn't say why, so there's nothing to keep
// track of while all goes well.
import masks
import cpu/filters
import cpu/simd
import cpu/simd512
import ./luck { Draw }
import ./value { Binary, Unary }

// With AVX-512, a row fills half of the registers.
pub const width = 128

pub type Lane = Int where 0 <= it < width
pub type Lanes = [F64; width]
pub type Keys = [u64; width]
pub type RowId = u32

// An instruction that reads through a pointer is quicker than one that needs an index too.
pub type Row = Box<Lanes>

pub fn new_rows(count: Size) -> List<Row> { List.filled_by(count, _ => Box.of([0.0; width])) }

// One lane's number in each row.
pub spec fn column(rows: [Row], lane: Lane) -> [F64] { rows.map(row => row[lane]) }

pub spec fn cell(cells: [F64], at: Int) -> F64 { cells.get(at) else F64.nan() }

pub spec fn with_cell(cells: [F64], at: Int, x: F64) -> [F64] {
  if 0 <= at < cells.size { cells.with_item_at(at, x) } else { cells }
}

pub simd fn trial_keys(edit keys: Keys, seed: u64, first_trial: u64) {
  simd512.enable()
  for lane in 0..width { keys[lane] = luck.trial_key(seed, first_trial +% u64(lane)) }
}

// Each arm names its operation again, so that it's compiled to a loop of its own.
pub simd fn apply_unary(edit row: Lanes, op: Unary) {
  simd512.enable()
  match op {
    :negate => compute(edit row, :negate)
    :abs => compute(edit row, :abs)
    :sqrt => compute(edit row, :sqrt)
    :exp => compute(edit row, :exp)
    :ln => compute(edit row, :ln)
    :log10 => compute(edit row, :log10)
    :floor => compute(edit row, :floor)
    :ceil => compute(edit row, :ceil)
    :round => compute(edit row, :round)
  }
}

inline fn compute(edit row: Lanes, op: Unary) {
  for lane in 0..width { row[lane] = op.compute(row[lane]) }
}

pub simd fn apply_power(edit bases: [F64], exponents: [F64]) {
  require bases.size == exponents.size

  simd512.enable()
  simd.enable_gathers()
  for i in 0..bases.size { bases[i] = Binary.power.compute(bases[i], exponents[i]) }
}

pub fn apply_modulo(edit row: Lanes, divisors: Lanes) {
  for lane in 0..width { row[lane] = Binary.modulo.compute(row[lane], divisors[lane]) }
}

// Some operations have a quick way that suits most lanes. They fill a batch of rows together, and
// pack the other lanes of all those rows into a few full vectors.
pub const batch_size = 16
const batch_lanes = batch_size * width

// A place is a row's position in the batch times the width, plus a lane.
pub data Leftovers {
  drawn: [Lanes; batch_size] = [[0.0; width]; batch_size],
  places: [u32; batch_lanes + 16] = [0; batch_lanes + 16],
  numbers: [F64; batch_lanes] = [0.0; batch_lanes],
  exponents: [F64; batch_lanes] = [0.0; batch_lanes],
}

pub fn Leftovers.new() -> Leftovers { Leftovers {} }

// Adds those of 16 places that are in the mask to the `count` that it has, and returns the new
// count.
pub inline fn Leftovers.add(edit self, count: Int, first_place: u32, mask: u16) -> Int {
  var places = [u32(0); 16]
  for k in 0..16 { places[k] = first_place +% u32(k) }
  filters.append_selected_u32(places, u64(mask), edit @places, count)
}

// An input comes to `low * exp(log_ratio * draw)` if it's lognormal, and otherwise to its draw.
pub data Input { draw: Draw, lognormal: Lognormal? = none }
pub data Lognormal { low: F64, log_ratio: F64 }
pub data DrawInto { input: Input, row: RowId }

pub simd fn draw(edit rows: [Row], batch: [DrawInto], keys: Keys, edit tails: Leftovers) {
  require batch.size <= batch_size

  simd512.enable()
  var count = 0
  for position, target in batch {
    edit row = tails.drawn[position]
    stream = target.input.draw.stream
    for lane in 0..width { row[lane] = luck.fraction(keys[lane], stream) }
    if target.input.draw.shape == :bell { count = tails.bend_middle(position, count) }
  }

  tails.bend_tails(count)
  for position, target in batch {
    edit row = rows[target.row]
    drawn = tails.drawn[position]
    if target.input.lognormal is some(range) {
      spread_by_ratio(edit row, drawn, range.low, range.log_ratio)
    } else {
      for lane in 0..width { row[lane] = drawn[lane] }
    }
  }
}

// About one fraction in twenty is in a bell's tail, which costs several times what the middle does.
// Those are left as they are, and added to the `count` places that it has. Returns the new count.
inline fn Leftovers.bend_middle(edit self, position: Int, count: Int) -> Int {
  var so_far = count
  for start in 0..width by 16 {
    var below = [0.0; 16], bent = [0.0; 16]
    for k in 0..16 { below[k] = @drawn[position][start + k] }
    for k in 0..16 { bent[k] = luck.bell_middle(below[k]) }
    for k in 0..16 {
      @drawn[position][start + k] = if luck.is_in_tail(below[k]) { below[k] } else { bent[k] }
    }

    in_tail = masks.bitmask_x16(k => luck.is_in_tail(below[k]))
    so_far = @add(so_far, u32(position * width + start), in_tail)
  }

  so_far
}

inline fn Leftovers.bend_tails(edit self, count: Int) {
  for i in 0..count { @numbers[i] = @drawn[@places[i] / width][@places[i] % width] }
  for start in 0..count by 8 {
    edit vector = @numbers[start..start + 8]
    for k in 0..8 { vector[k] = luck.bell_tail(vector[k]) }
  }

  for i in 0..count { @drawn[@places[i] / width][@places[i] % width] = @numbers[i] }
}

simd fn spread_by_ratio(edit row: Lanes, drawn: Lanes, low: F64, log_ratio: F64) {
  simd512.enable()
  for lane in 0..width { row[lane] = low * (log_ratio * drawn[lane]).exp() }
}
