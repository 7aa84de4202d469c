// Writes numbers for people to read.

pub type Digits = Int where 1 <= it <= 17

// Enough significant digits to show about three of the gap between these two numbers.
pub fn digits_to_tell_apart(low: F64, high: F64) -> Digits {
  if low == high { return 12 }
  3 + (max(low.abs(), high.abs()) / (high - low)).log10().to_int_clamped(0, 14)
}

// Uses the same suffixes as a sheet does, as in 0.25, 1230, 45.6k, 7M and 1.5e20.
// It has more digits if it would otherwise be rounded past one of these limits.
pub fn rounded(x: F64, significant: Digits, limits: [F64] = []) -> Text {
  if x == 0.0 { return "0" }
  var enough = significant
  while enough < 17 and limits.any(limit => rounds_past(x, enough, limit)) { enough += 1 }
  (leading, exponent) = leading_digits(x, enough)
  digits = "{leading}"

  magnitude = digits.size - 1 + exponent
  (scale, suffix) = match magnitude {
    -4..=3 => (0, "")
    4..=5 => (3, "k")
    6..=8 => (6, "M")
    9..=11 => (9, "B")
    else => (magnitude, "e{magnitude}")
  }

  "{if x < 0.0 { "-" } else { "" }}{with_point(digits, magnitude - scale + 1)}{suffix}"
}

// Returns them without a sign, and the power of ten to multiply them by.
fn leading_digits(x: F64, significant: Digits) -> (Int, Int) {
  (all_digits, exponent) = x.abs().decimal_digits() else panic("a valid value is finite")
  dropped = max("{all_digits}".size - significant, 0)
  unit = 10.pow(dropped)
  ((all_digits + unit / 2) / unit, exponent + dropped)
}

fn rounds_past(x: F64, significant: Digits, limit: F64) -> Bool {
  (leading, exponent) = leading_digits(x, significant)
  shown = F64.from_decimal(leading, exponent).copysign(x)
  x <= limit < shown or shown < limit <= x
}

fn with_point(digits: Str, whole_digits: Int) -> Text {
  padded = "0".repeat(max(1 - whole_digits, 0)) + digits.pad_end(max(whole_digits, 0), '0')
  point = max(whole_digits, 1)
  var end = padded.size
  while end > point and padded[end - 1] == '0' { end -= 1 }
  if end == point { padded[..point] } else { "{padded[..point]}.{padded[point..end]}" }
}

// Only shows 0% for none and 100% for all, since a rare case may be the one that matters.
pub fn share(part: Size, whole: Size) -> Text {
  require part <= whole, whole > 0

  if part > 0 and part * 1000 < whole { return "<0.1%" }
  if part < whole and (whole - part) * 1000 < whole { return ">99.9%" }
  "{(100.0 * F64(part) / F64(whole)).to_fixed(1)}%"
}
