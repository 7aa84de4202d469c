// Runs plain arithmetic on a row of trials that stays in the vector registers. A formula's
// operations follow one another there, and only a value that's needed later goes to memory.
import cpu/simd512
import ./lanes { Lane, Row, RowId, width }
import ./value { Binary }

// What an instruction does to the accumulator, with its operand.
pub type Op =
  | load
  | add
  | subtract
  | subtract_from
  | multiply
  | divide
  | divide_into
  | min
  | max
  | less
  | at_most
  | greater
  | at_least
  | equal
  | unequal
  | load_masked  // in just the lanes that pass the mask's test
  | taint        // makes it invalid in the lanes where the operand is

pub type Test = nonzero | zero | positive | not_positive | negative | not_negative

// For valid numbers.
pub table Test.opposite(self) -> Test {
  :nonzero      => :zero
  :zero         => :nonzero
  :positive     => :not_positive
  :not_positive => :positive
  :negative     => :not_negative
  :not_negative => :negative
}

type Mask { test: Test, row: RowId }

// A scalar is the same in every lane.
pub type Instruction =
  | with_row(Op, RowId)
  | with_scalar(Op, u32)
  | store(RowId)
  | set_mask(Test, RowId)

const vector_size = 8
const vector_count = width / vector_size
type Accumulator = [[F64; vector_size]; vector_count]

pub simd fn run(code: [Instruction], edit rows: [Row], scalars: [F64]) {
  simd512.enable()
  var held: Accumulator = [[0.0; vector_size]; vector_count], mask = Mask { test: :zero, row: 0 }
  for instruction in code {
    match instruction {
      :with_row(op, id) => {
        row = rows[id]
        apply(edit held, op, lane => row[lane], rows, mask)
      }
      :with_scalar(op, id) => {
        scalar = scalars[id]
        apply(edit held, op, _ => scalar, rows, mask)
      }
      :store(id) => {
        edit row = rows[id]
        for v in 0..vector_count {
          for k in 0..vector_size { row[v * vector_size + k] = held[v][k] }
        }
      }
      :set_mask(test, row) => mask = Mask { test, row }
    }
  }
}

inline fn apply(edit held: Accumulator, op: Op, operand: fn(Lane) -> F64, rows: [Row], mask: Mask) {
  match op {
    :load => update(edit held, (_, lane) => operand(lane))
    :add => combine(edit held, :add, operand)
    :subtract => combine(edit held, :subtract, operand)
    :subtract_from => update(edit held, (x, lane) => operand(lane) - x)
    :multiply => combine(edit held, :multiply, operand)
    :divide => combine(edit held, :divide, operand)
    :divide_into => update(edit held, (x, lane) => operand(lane) / x)
    :min => combine(edit held, :min, operand)
    :max => combine(edit held, :max, operand)
    :less => combine(edit held, :less, operand)
    :at_most => combine(edit held, :at_most, operand)
    :greater => combine(edit held, :greater, operand)
    :at_least => combine(edit held, :at_least, operand)
    :equal => combine(edit held, :equal, operand)
    :unequal => combine(edit held, :unequal, operand)
    :load_masked => {
      subject = rows[mask.row]
      match mask.test {
        :nonzero => load_where(edit held, lane => subject[lane] != 0.0, operand)
        :zero => load_where(edit held, lane => subject[lane] == 0.0, operand)
        :positive => load_where(edit held, lane => subject[lane] > 0.0, operand)
        :not_positive => load_where(edit held, lane => subject[lane] <= 0.0, operand)
        :negative => load_where(edit held, lane => subject[lane] < 0.0, operand)
        :not_negative => load_where(edit held, lane => subject[lane] >= 0.0, operand)
      }
    }
    // A number less itself is zero if it's finite, and otherwise NaN.
    :taint => update(edit held, (x, lane) => x - (operand(lane) - operand(lane)))
  }
}

inline fn load_where(edit held: Accumulator, passes: fn(Lane) -> Bool, operand: fn(Lane) -> F64) {
  update(edit held, (x, lane) => {
    loaded = operand(lane)
    if passes(lane) { loaded } else { x }
  })
}

inline fn combine(edit held: Accumulator, op: Binary, operand: fn(Lane) -> F64) {
  update(edit held, (x, lane) => op.compute(x, operand(lane)))
}

inline fn update(edit held: Accumulator, new_value: fn(F64, Lane) -> F64) {
  for v in 0..vector_count {
    for k in 0..vector_size { held[v][k] = new_value(held[v][k], v * vector_size + k) }
  }
}
