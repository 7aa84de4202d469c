import ./lanes { Lanes }

const some_numbers = [0.0, 1.0, -2.5, 3.0, 1e308, -1e-310, F64.infinity(), 0.1]

fn row_of(number_in: fn(Lane) -> F64) -> Lanes {
  var row = [0.0; width]
  for lane in 0..width { row[lane] = number_in(lane) }
  row
}

fn plainly(x: F64, op: Op, y: F64, condition: F64) -> F64 {
  match op {
    :load => y
    :subtract_from => y - x
    :divide_into => y / x
    :min_from => if x < y { x } else { y }
    :max_from => if x > y { x } else { y }
    :load_masked => if condition != 0.0 { y } else { x }
    :taint => if y.is_finite() { x } else { F64.nan() }
    else => (Binary.from_name(op.name) else panic("it's arithmetic")).compute(x, y)
  }
}

test "an instruction does the same to each lane, with a row or with a scalar" {
  (op, scalar) = (each(Op.all), each(-1..some_numbers.size))
  left = row_of(lane => some_numbers[lane % 8])
  right = row_of(lane => some_numbers.get(scalar) else some_numbers[lane / 8 % 8])
  condition = row_of(lane => F64(lane / 64) * -2.0)
  instruction: Instruction = if scalar < 0 {
    :with_row(op, 1)
  } else {
    :with_scalar(op, u32(scalar))
  }

  var rows = [left, right, condition].map(row => Box.of(row))
  run(
    [:with_row(:load, 0), :set_mask(:nonzero, 2), instruction, :store(0)],
    edit rows,
    some_numbers,
  )
  for lane, x in rows[0] {
    expect x.bits() == plainly(left[lane], op, right[lane], condition[lane]).bits()
  }
}

test "a test and its opposite each load the lanes that the other leaves" {
  (test, passes) = each(
    (Test.nonzero, [1.0, 0.0, 1.0]),
    (:positive, [0.0, 0.0, 1.0]),
    (:negative, [1.0, 0.0, 0.0]),
  )

  var rows = List.filled(3, Box.of(row_of(lane => F64(lane % 3 - 1))))
  for (mask, into) in [(test, u32(1)), (test.opposite(), u32(2))] {
    code: List<Instruction> = [
      :with_scalar(:load, 0),
      :set_mask(mask, 0),
      :with_scalar(:load_masked, 1),
      :store(into),
    ]
    run(code, edit rows, [0.0, 1.0])
  }

  expect rows[1] == Box.of(row_of(lane => passes[lane % 3]))
  expect rows[2] == Box.of(row_of(lane => 1.0 - passes[lane % 3]))
  expect test.opposite().opposite() == test
}
