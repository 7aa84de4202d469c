// The vector code that traces faults. A row holds one step's value in many trials, one in each
// lane, and each function here does to every lane what the value module does to a single value.
import ./luck { Draw, Trial }
import ./value { Binary, Fault, Reason, Unary }

// A row is many vectors long, so that choosing the next instruction costs little beside running it,
// and short enough for a sheet's working rows to stay in the first-level cache.
pub const width = 256

pub type Lane = Int where 0 <= it < width
pub type Keys = [u64; width]

// A fault as one number, so that it fits in a lane.
type Code = Int
const no_fault: Code = 0
const reason_count = Reason.all.size

inline fn encode(line: Size, reason: Reason) -> Code { 1 + line * reason_count + Int(reason) }

fn decode(code: Code) -> Fault {
  Fault { line: (code - 1) / reason_count, reason: Reason.all[(code - 1) % reason_count] }
}

// The number in a lane that has a fault means nothing. Most rows have no faults, and then the
// functions below never touch `faults`.
pub type Row {
  pub readonly numbers: [F64; width] = [0.0; width],
  faults: [Code; width] = [no_fault; width],
  pub readonly has_faults: Bool = false,
}

pub fn Row.new() -> Row { Row {} }

pub fn Row.fault(self, lane: Lane) -> Fault? {
  if @faults[lane] == no_fault { none } else { decode(@faults[lane]) }
}

fn Row.clear_faults(edit self) {
  if @has_faults { @faults.fill(no_fault) }
  @has_faults = false
}

// `code_in` is given each lane, and the number that's in it.
inline fn Row.set_faults(edit self, code_in: fn(Lane, F64) -> Code) {
  var any_code = no_fault
  for lane in 0..width {
    code = code_in(lane, @numbers[lane])
    @faults[lane] = code
    any_code |= code
  }

  @has_faults = any_code != no_fault
}

// Returns whether every number is finite.
inline fn Row.set_numbers(edit self, number_in: fn(Lane) -> F64) -> Bool {
  var non_finite: u64 = 0
  for lane in 0..width {
    number = number_in(lane)
    @numbers[lane] = number
    non_finite |= if number.is_finite() { 0 } else { 1 }
  }

  non_finite == 0
}

inline fn first_fault(first: Code, second: Code) -> Code {
  if first != no_fault { first } else { second }
}

inline fn unless_finite(number: F64, code: Code) -> Code {
  if number.is_finite() { no_fault } else { code }
}

pub simd fn Row.fill(edit self, number: F64) {
  for lane in 0..width { @numbers[lane] = number }
  @clear_faults()
}

pub fn Row.spoil(edit self, fault: Fault) {
  @set_faults((_, _) => encode(fault.line, fault.reason))
}

pub simd fn trial_keys(edit keys: Keys, seed: u64, trials: [Trial]) {
  require trials.size <= width

  for lane, trial in trials { keys[lane] = luck.trial_key(seed, u64(trial)) }
}

pub simd fn Row.draw(edit self, draw: Draw, keys: Keys) {
  for lane in 0..width { @numbers[lane] = luck.fraction(keys[lane], draw.stream) }
  if draw.shape == :bell { bend_into_bell(edit @numbers) }
  @clear_faults()
}

// About one fraction in twenty is in a tail, which costs several times what the middle does. So
// those are packed into a few vectors of their own, and then put back.
inline fn bend_into_bell(edit numbers: [F64; width]) {
  var tails = [0.5; width], tail_lanes = [u8(0); width], tail_count = 0
  for start in 0..width by 32 {
    var in_tail: u32 = 0
    for k in 0..32 {
      in_tail |= if luck.is_in_tail(numbers[start + k]) { u32(1) << k } else { 0 }
    }

    while in_tail != 0 {
      lane = start + in_tail.trailing_zeros()
      (tails[tail_count], tail_lanes[tail_count]) = (numbers[lane], u8(lane))
      tail_count += 1
      in_tail &= in_tail - 1
    }
  }

  for lane in 0..width { numbers[lane] = luck.bell_middle(numbers[lane]) }
  for start in 0..tail_count by 16 {
    edit vector = tails[start..start + 16]
    for k in 0..16 { vector[k] = luck.bell_tail(vector[k]) }
  }

  for i in 0..tail_count { numbers[tail_lanes[i]] = tails[i] }
}

// Each arm names its operation again, so that it's compiled to a loop of its own.
pub simd fn Row.unary(edit self, op: Unary, a: Row, line: Size) {
  is_finite = match op {
    :negate => @compute_unary(:negate, a)
    :abs => @compute_unary(:abs, a)
    :sqrt => @compute_unary(:sqrt, a)
    :exp => @compute_unary(:exp, a)
    :ln => @compute_unary(:ln, a)
    :log10 => @compute_unary(:log10, a)
    :floor => @compute_unary(:floor, a)
    :ceil => @compute_unary(:ceil, a)
    :round => @compute_unary(:round, a)
    :flat_to_bell => @compute_unary(:flat_to_bell, a)
    :bell_to_flat => @compute_unary(:bell_to_flat, a)
  }

  if is_finite and not a.has_faults { return @clear_faults() }
  own = encode(line, op.reason())
  @set_faults((lane, number) => first_fault(a.faults[lane], unless_finite(number, own)))
}

inline fn Row.compute_unary(edit self, op: Unary, a: Row) -> Bool {
  @set_numbers(lane => op.compute(a.numbers[lane]))
}

pub simd fn Row.binary(edit self, op: Binary, a: Row, b: Row, line: Size) {
  match op {
    :add => @apply_binary(:add, a, b, line)
    :subtract => @apply_binary(:subtract, a, b, line)
    :multiply => @apply_binary(:multiply, a, b, line)
    :divide => @apply_binary(:divide, a, b, line)
    :power => @apply_binary(:power, a, b, line)
    :modulo => @apply_binary(:modulo, a, b, line)
    :min => @apply_binary(:min, a, b, line)
    :max => @apply_binary(:max, a, b, line)
    :less => @apply_binary(:less, a, b, line)
    :at_most => @apply_binary(:at_most, a, b, line)
    :greater => @apply_binary(:greater, a, b, line)
    :at_least => @apply_binary(:at_least, a, b, line)
    :equal => @apply_binary(:equal, a, b, line)
    :unequal => @apply_binary(:unequal, a, b, line)
  }
}

inline fn Row.apply_binary(edit self, op: Binary, a: Row, b: Row, line: Size) {
  is_finite = @set_numbers(lane => op.compute(a.numbers[lane], b.numbers[lane]))
  if is_finite and not a.has_faults and not b.has_faults { return @clear_faults() }
  @set_faults((lane, number) => {
    own = encode(line, op.reason(a.numbers[lane], b.numbers[lane]))
    first_fault(first_fault(a.faults[lane], b.faults[lane]), unless_finite(number, own))
  })
}

// Both branches have been worked out in every lane. The condition is a mask that keeps, in each
// lane, the number and the fault of just the branch which that trial takes.
pub simd fn Row.choose(edit self, condition: Row, if_yes: Row, if_no: Row) {
  for lane in 0..width {
    (yes, no) = (if_yes.numbers[lane], if_no.numbers[lane])
    @numbers[lane] = if condition.numbers[lane] != 0.0 { yes } else { no }
  }

  if not (condition.has_faults or if_yes.has_faults or if_no.has_faults) { return @clear_faults() }
  @set_faults((lane, _) => {
    (yes, no) = (if_yes.faults[lane], if_no.faults[lane])
    first_fault(condition.faults[lane], if condition.numbers[lane] != 0.0 { yes } else { no })
  })
}
