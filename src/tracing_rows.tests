import ./value { Value }

const odd_numbers = [
  0.0, -0.0, 1.0, -1.0, 0.5, -2.5, 3.0, 12.0, 710.0, -1e-310, 1e308, -1e308, 0.1, -401.0,
]

// There are 16, so a row has room for every pair.
fn odd_value(index: Int) -> Value {
  if odd_numbers.get(index) is some(x) { return :number(x) }
  :invalid(Fault { line: index, reason: Reason.all[index % reason_count] })
}

fn row_of(value_in: fn(Lane) -> Value) -> Row {
  var row = Row.new()
  for lane in 0..width {
    match value_in(lane) {
      :number(x) => row.numbers[lane] = x
      :invalid(fault) => {
        row.faults[lane] = encode(fault.line, fault.reason)
        row.has_faults = true
      }
    }
  }

  row
}

fn Row.value(self, lane: Lane) -> Value {
  if @fault(lane) is some(fault) { :invalid(fault) } else { :number(@numbers[lane]) }
}

// Compares bits, so that it tells 0 from -0.
fn Row.holds(self, expected: Row) -> Bool {
  for lane in 0..width {
    if @faults[lane] != expected.faults[lane] { return false }
    if @fault(lane) is none and @numbers[lane].bits() != expected.numbers[lane].bits() {
      return false
    }
  }

  @has_faults == expected.has_faults
}

// A row is reused, so whatever it held mustn't show through.
fn used_row() -> Row { row_of(lane => odd_value(15 - lane % 16)) }

// Rows that have faults, rows that have none, and rows that can't cause any take different paths.
fn operand(index: fn(Lane) -> Int) -> Row {
  kinds = each(16, 14, 0)
  row_of(lane => if kinds == 0 {
    :number(F64(lane + 1) / 64.0)
  } else {
    odd_value(index(lane) % kinds)
  })
}

test "a unary operation does to each lane what it does to one value" {
  (op, a) = (each(Unary.all), operand(lane => lane))
  var row = used_row()
  row.unary(op, a, 99)
  expect row.holds(row_of(lane => op.apply(a.value(lane), 99)))
}

test "a binary operation does to each lane what it does to one pair" {
  (op, a, b) = (each(Binary.all), operand(lane => lane % 16), operand(lane => lane / 16))
  var row = used_row()
  row.binary(op, a, b, 99)
  expect row.holds(row_of(lane => op.apply(a.value(lane), b.value(lane), 99)))
}

test "a lane only sees the branch that it takes" {
  condition = operand(lane => lane % 16)
  (if_yes, if_no) = (operand(lane => lane / 16), operand(lane => 20 - lane / 16))
  var row = used_row()
  row.choose(condition, if_yes, if_no)
  expect row.holds(
    row_of(lane => value.choose(condition.value(lane), if_yes.value(lane), if_no.value(lane)))
  )
}

test "a lane draws what its trial does alone" (seed: u64, first: u32, draw: Draw) {
  var keys = [u64(0); width], row = used_row()
  trial_keys(edit keys, seed, List.filled_by(width, lane => Int(first) + 1 + lane))
  row.draw(draw, keys)
  expect row.holds(
    row_of(lane => :number(draw.in_trial(luck.trial_key(seed, u64(first + lane + 1)))))
  )
}

test "a constant fills every lane" {
  var row = used_row()
  row.fill(2.5)
  expect row.holds(row_of(_ => :number(2.5)))
  fault = Fault { line: each(0, 1, 1 << 40), reason: each(Reason.all) }
  row.spoil(fault)
  expect row.holds(row_of(_ => :invalid(fault)))
}

test "a row may have no tails, or nothing else" {
  tail_count = each(0, 1, 16, 17, width)
  var numbers = [0.3; width]
  for lane in 0..tail_count { numbers[width - 1 - lane] = F64(lane + 1) * 1e-5 }
  expected = numbers.map(below => luck.Shape.bell.at_fraction(below))
  bend_into_bell(edit numbers)
  expect numbers[..] == expected[..]
}
