// Splits a sheet's text into statements, and each statement into tokens.
import scan
import unicode
import ./value { Finite }

// Why a sheet is refused.
pub data Mistake { line: Size, message: Text }

pub type Kind = name | keyword | symbol | number(Finite)
pub data Token { kind: Kind, text: Str, line: Size }
pub type Statement = List<Token> where it.size > 0

const keywords = ["if", "then", "else", "and", "or", "not", "to", "show"]
const long_symbols = ["<=", ">=", "==", "!="]
const short_symbols = ascii_set("+-*/^()[],<>=")
const digits = ascii_set("0123456789_")

table suffix_exponent(suffix: Str) -> Int? {
  ""   => 0
  "%"  => -2
  "k"  => 3
  "M"  => 6
  "B"  => 9
  else => none
}

// A line that has an `=` or begins with `show` starts a statement. Any other continues the last.
pub fn statements(text: Str) -> List<Statement> {
  var found = List<Statement>()
  for index, line in text.trim_prefix("\u{feff}").lines() {
    tokens = split_line(line.cut('#').0, index + 1)
    if tokens.is_empty() { continue }
    if found.is_empty() or tokens[0].text == "show" or tokens.any(token => token.text == "=") {
      found.push(tokens)
    } else {
      found[found.size - 1].extend(tokens)
    }
  }

  found
}

fn is_name_char(c: Char) -> Bool { unicode.is_letter(c) or c.is_digit() or c == '_' }

fn split_line(text: Str, line: Size) -> List<Token> {
  var input = scan.new(text), tokens = List<Token>()
  while input.skip_to_token() is some(byte) {
    start = input.offset()
    kind: Kind = if byte.is_digit() or byte == '.' {
      :number(read_number(edit input, line))
    } else if long_symbols.any(symbol => input.eat(symbol)) {
      :symbol
    } else if short_symbols.has(byte) {
      _ = input.next()
      :symbol
    } else {
      word = input.eat_chars_while(is_name_char)
      if word.is_empty() {
        _ = input.next()
        fail Mistake { line, message: "`{input.text_since(start)}` has no meaning here" }
      }

      if keywords.has(word) { :keyword } else { :name }
    }

    tokens.push(Token { kind, text: input.text_since(start), line })
  }

  tokens
}

// Reads a number such as 1_000, 2.5e-3, 15% or 3k. A suffix becomes an exponent, and isn't
// multiplied in, so that 7% is exactly the same number as 0.07.
fn read_number(edit input: scan.Scanner, line: Size) -> Finite {
  start = input.offset()
  input.skip_while(digits)
  if input.eat(".") { input.skip_while(digits) }
  mantissa = input.text_since(start).replace("_", "")

  // Otherwise `max(1,500, x)` would quietly have three arguments.
  if input.rest.starts_with(",") and input.rest.skip(1, digits) == 4 {
    message =
      "write thousands as in 1_500 or 1.5k, or put a space after a comma between two numbers"
    fail Mistake { line, message }
  }

  var ending: Text = input.eat_chars_while(c => is_name_char(c) or c == '%')
  if ending == "e" or ending == "E" {
    sign_start = input.offset()
    if input.eat("-") or input.eat("+") { input.skip_while(digits) }
    ending.add(input.text_since(sign_start))
  }

  spelled = if suffix_exponent(ending) is some(n) { "{mantissa}e{n}" } else { mantissa + ending }
  if spelled.to_float() is some(number) and number.is_finite() { return number }
  fail Mistake { line, message: "can't read `{input.text_since(start)}` as a number" }
}
