// What a formula's operations mean in a single trial.
import ./luck

pub type Finite = F64 where it.is_finite()

pub table Reason   | message: Str {
  too_large        | "a number too large to hold"
  division_by_zero | "division by zero"
  negative_root    | "a root of a negative number"
  bad_logarithm    | "a logarithm of zero or less"
  backward_range   | "a range whose low is above its high"
  no_room          | "a range whose low or high isn't strictly inside its limits"
  bad_chance       | "a chance outside 0% to 100%"
  no_such_month    | "a month that has no value"
}

// Why a value is invalid, and the line of the formula where that began.
pub data Fault { line: Size, reason: Reason }

// A condition is a number too: 0 means no, and anything else means yes.
pub type Value = number(Finite) | invalid(Fault)

pub type Unary =
  | negate
  | abs
  | sqrt
  | exp
  | ln
  | log10
  | floor
  | ceil
  | round
  | flat_to_bell
  | bell_to_flat

// Whether a sheet can call it by its name.
pub fn Unary.is_function(self) -> Bool { self is not (:negate | :flat_to_bell | :bell_to_flat) }

pub type Binary =
  | add
  | subtract
  | multiply
  | divide
  | power
  | modulo
  | min
  | max
  | less
  | at_most
  | greater
  | at_least
  | equal
  | unequal

// The bare arithmetic, which may give an infinity or a NaN.
pub inline fn Unary.compute(self, x: F64) -> F64 {
  match self {
    :negate => -x
    :abs => x.abs()
    :sqrt => x.sqrt()
    :exp => x.exp()
    :ln => x.ln()
    :log10 => x.log10()
    :floor => x.floor()
    :ceil => x.ceil()
    :round => x.round()
    :flat_to_bell => luck.flat_to_bell(x)
    :bell_to_flat => luck.bell_to_flat(x)
  }
}

pub inline fn Binary.compute(self, x: F64, y: F64) -> F64 {
  match self {
    :add => x + y
    :subtract => x - y
    :multiply => x * y
    :divide => x / y
    :power => x.pow(y)
    :modulo => x.floor_mod(y)
    :min => if y < x { y } else { x }
    :max => if y > x { y } else { x }
    :less => one_if(x < y)
    :at_most => one_if(x <= y)
    :greater => one_if(x > y)
    :at_least => one_if(x >= y)
    :equal => one_if(x == y)
    :unequal => one_if(x != y)
  }
}

inline fn one_if(condition: Bool) -> F64 {
  if condition { 1.0 } else { 0.0 }
}

// What went wrong, given that `compute` had no finite result.
pub inline table Unary.reason(self) -> Reason {
  :sqrt         => :negative_root
  :ln or :log10 => :bad_logarithm
  else          => :too_large
}

pub inline fn Binary.reason(self, x: F64, y: F64) -> Reason {
  match self {
    :divide | :modulo if y == 0.0 => :division_by_zero
    :power if x == 0.0 => :division_by_zero
    :power if x < 0.0 and y != y.floor() => :negative_root
    else => :too_large
  }
}

fn finite_or(number: F64, fault: Fault) -> Value {
  if number.is_finite() { :number(number) } else { :invalid(fault) }
}

// `line` is that of the formula which has this operation.
pub fn Unary.apply(self, operand: Value, line: Size) -> Value {
  claim if operand is :invalid(_) { result == operand }
  claim if operand is :number(_) and result is :invalid(fault) { fault.line == line }

  :number(x) = operand else return operand
  finite_or(@compute(x), Fault { line, reason: @reason() })
}

// If both operands are invalid, the left one is blamed.
pub fn Binary.apply(self, left: Value, right: Value, line: Size) -> Value {
  claim if left is :invalid(_) { result == left }
  claim if left is :number(_) and right is :invalid(_) { result == right }
  claim if left is :number(_) and right is :number(_) and result is :invalid(fault) {
    fault.line == line
  }

  :number(x) = left else return left
  :number(y) = right else return right
  finite_or(@compute(x, y), Fault { line, reason: @reason(x, y) })
}

pub fn choose(condition: Value, if_yes: Value, if_no: Value) -> Value {
  claim if condition is :invalid(_) { result == condition }
  claim if condition is :number(x) and x != 0.0 { identical(result, if_yes) }
  claim if condition is :number(x) and x == 0.0 { identical(result, if_no) }

  :number(x) = condition else return condition
  if x != 0.0 { if_yes } else { if_no }
}

pub proof fn a_number_less_itself_is_zero(x: Finite, line: Size) {
  claim Binary.subtract.apply(:number(x), :number(x), line) is :number(zero) and zero == 0.0
}
