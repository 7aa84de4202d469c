// Runs plain arithmetic on a row of trials that stays in the vector registers. A formula's
// operations follow one another there, and only a value that's needed later goes to memory.
import cpu/simd512
import ./lanes { Lane, Row, RowId, cell, column, width }
import ./value { Binary }

// What an instruction does to the accumulator, with its operand.
pub type Op =
  | load
  | add
  | subtract
  | subtract_from
  | multiply
  | divide
  | divide_into
  | min
  | min_from  // Of two zeros, it picks the other one's sign.
  | max
  | max_from
  | less
  | at_most
  | greater
  | at_least
  | equal
  | unequal
  | load_masked  // in just the lanes that pass the mask's test
  | taint        // makes it invalid in the lanes where the operand is

pub type Test = nonzero | zero | positive | not_positive | negative | not_negative

// For valid numbers.
pub table Test.opposite(self) -> Test {
  :nonzero      => :zero
  :zero         => :nonzero
  :positive     => :not_positive
  :not_positive => :positive
  :negative     => :not_negative
  :not_negative => :negative
}

pub data Mask { test: Test, row: RowId }
pub const first_mask = Mask { test: :zero, row: 0 }

// A scalar is the same in every lane.
pub type Instruction =
  | with_row(Op, RowId)
  | with_scalar(Op, u32)
  | store(RowId)
  | set_mask(Test, RowId)

const vector_size = 8
const vector_count = width / vector_size
type Accumulator = [[F64; vector_size]; vector_count]

// What the instructions do in just one lane. `cells` has its number in each row.
pub spec data OneLane { held: F64, mask: Mask, cells: List<F64> }

pub spec fn OneLane.after(self, instruction: Instruction, scalars: [F64]) -> OneLane {
  is_masked = @mask.test.passes(cell(@cells, @mask.row))
  match instruction {
    :with_row(op, id) => OneLane { ..self, held: op.of(@held, cell(@cells, id), is_masked) }
    :with_scalar(op, id) => OneLane { ..self, held: op.of(@held, cell(scalars, id), is_masked) }
    :store(id) => OneLane { ..self, cells: lanes.with_cell(@cells, id, @held) }
    :set_mask(test, row) => OneLane { ..self, mask: Mask { test, row } }
  }
}

pub spec fn in_one_lane(code: [Instruction], count: Int, cells: [F64], scalars: [F64]) -> OneLane {
  decreases count
  claim result.cells.size == cells.size

  last = code.get(count - 1) else return OneLane { held: 0.0, mask: first_mask, cells }
  in_one_lane(code, count - 1, cells, scalars).after(last, scalars)
}

pub spec fn Op.of(self, held: F64, operand: F64, is_masked: Bool) -> F64 {
  opaque

  if @arithmetic() is some((op, is_swapped)) {
    return if is_swapped { op.compute(operand, held) } else { op.compute(held, operand) }
  }

  if self == :taint { return held - (operand - operand) }
  if self == :load or is_masked { operand } else { held }
}

pub spec fn Test.passes(self, x: F64) -> Bool {
  match self {
    :nonzero => x != 0.0
    :zero => x == 0.0
    :positive => x > 0.0
    :not_positive => x <= 0.0
    :negative => x < 0.0
    :not_negative => x >= 0.0
  }
}

// The operation that it does, and whether the accumulator is that one's right operand.
pub table Op.arithmetic(self) -> (Binary, Bool)? {
  :add                            => (:add, false)
  :subtract                       => (:subtract, false)
  :subtract_from                  => (:subtract, true)
  :multiply                       => (:multiply, false)
  :divide                         => (:divide, false)
  :divide_into                    => (:divide, true)
  :min                            => (:min, false)
  :min_from                       => (:min, true)
  :max                            => (:max, false)
  :max_from                       => (:max, true)
  :less                           => (:less, false)
  :at_most                        => (:at_most, false)
  :greater                        => (:greater, false)
  :at_least                       => (:at_least, false)
  :equal                          => (:equal, false)
  :unequal                        => (:unequal, false)
  :load or :load_masked or :taint => none
}

pub simd fn run(code: [Instruction], edit rows: [Row], scalars: [F64]) {
  // No lane affects another.
  claim every lane: Lane {
    identical(
      column(rows, lane),
      in_one_lane(code, code.size, column(old rows, lane), scalars).cells,
    )
  }

  simd512.enable()
  var held: Accumulator = [[0.0; vector_size]; vector_count], mask = first_mask
  for i, instruction in code {
    invariant every lane: Lane {
      identical(
        one_lane(held, mask, rows, lane),
        in_one_lane(code, i, column(old rows, lane), scalars),
      )
    }

    execute(instruction, edit held, edit mask, edit rows, scalars)
  }
}

spec fn in_lane(held: Accumulator, lane: Lane) -> F64 {
  held[lane / vector_size][lane % vector_size]
}

spec fn one_lane(held: Accumulator, mask: Mask, rows: [Row], lane: Lane) -> OneLane {
  OneLane { held: in_lane(held, lane), mask, cells: column(rows, lane) }
}

inline fn execute(
  instruction: Instruction,
  edit held: Accumulator,
  edit mask: Mask,
  edit rows: [Row],
  scalars: [F64],
) {
  claim every lane: Lane {
    identical(
      one_lane(held, mask, rows, lane),
      one_lane(old held, old mask, old rows, lane).after(instruction, scalars),
    )
  }

  match instruction {
    :with_row(op, id) => {
      row = rows[id]
      apply(edit held, op, lane => row[lane], rows, mask)
    }
    :with_scalar(op, id) => {
      scalar = scalars[id]
      apply(edit held, op, _ => scalar, rows, mask)
    }
    :store(id) => { store(held, edit rows[id]) }
    :set_mask(test, row) => mask = Mask { test, row }
  }
}

inline fn store(held: Accumulator, edit row: lanes.Lanes) {
  claim every lane: Lane { identical(row[lane], in_lane(held, lane)) }

  for v in 0..vector_count {
    for k in 0..vector_size { row[v * vector_size + k] = held[v][k] }
  }
}

inline fn apply(edit held: Accumulator, op: Op, operand: fn(Lane) -> F64, rows: [Row], mask: Mask) {
  claim every lane: Lane {
    identical(
      in_lane(held, lane),
      op.of(
        in_lane(old held, lane),
        operand(lane),
        mask.test.passes(cell(column(rows, lane), mask.row)),
      ),
    )
  }

  match op {
    :load => update(edit held, (_, lane) => operand(lane))
    :add => combine(edit held, :add, operand)
    :subtract => combine(edit held, :subtract, operand)
    :subtract_from => update(edit held, (x, lane) => operand(lane) - x)
    :multiply => combine(edit held, :multiply, operand)
    :divide => combine(edit held, :divide, operand)
    :divide_into => update(edit held, (x, lane) => operand(lane) / x)
    :min => combine(edit held, :min, operand)
    :min_from => update(edit held, (x, lane) => Binary.min.compute(operand(lane), x))
    :max => combine(edit held, :max, operand)
    :max_from => update(edit held, (x, lane) => Binary.max.compute(operand(lane), x))
    :less => combine(edit held, :less, operand)
    :at_most => combine(edit held, :at_most, operand)
    :greater => combine(edit held, :greater, operand)
    :at_least => combine(edit held, :at_least, operand)
    :equal => combine(edit held, :equal, operand)
    :unequal => combine(edit held, :unequal, operand)
    :load_masked => {
      subject = rows[mask.row]
      match mask.test {
        :nonzero => load_where(edit held, lane => subject[lane] != 0.0, operand)
        :zero => load_where(edit held, lane => subject[lane] == 0.0, operand)
        :positive => load_where(edit held, lane => subject[lane] > 0.0, operand)
        :not_positive => load_where(edit held, lane => subject[lane] <= 0.0, operand)
        :negative => load_where(edit held, lane => subject[lane] < 0.0, operand)
        :not_negative => load_where(edit held, lane => subject[lane] >= 0.0, operand)
      }
    }
    // A number less itself is zero if it's finite, and otherwise NaN.
    :taint => update(edit held, (x, lane) => x - (operand(lane) - operand(lane)))
  }
}

inline fn load_where(edit held: Accumulator, passes: fn(Lane) -> Bool, operand: fn(Lane) -> F64) {
  update(edit held, (x, lane) => {
    loaded = operand(lane)
    if passes(lane) { loaded } else { x }
  })
}

inline fn combine(edit held: Accumulator, op: Binary, operand: fn(Lane) -> F64) {
  update(edit held, (x, lane) => op.compute(x, operand(lane)))
}

inline fn update(edit held: Accumulator, new_value: fn(F64, Lane) -> F64) {
  claim every lane: Lane {
    identical(in_lane(held, lane), new_value(in_lane(old held, lane), lane))
  }

  for v in 0..vector_count {
    invariant every later in v..vector_count { identical(held[later], (old held)[later]) }
    invariant every done in 0..v {
      every k in 0..vector_size {
        identical(held[done][k], new_value((old held)[done][k], done * vector_size + k))
      }
    }

    for k in 0..vector_size { held[v][k] = new_value(held[v][k], v * vector_size + k) }
  }
}
