// Parses a sheet into its formulas.
import ./tokens { Mistake, Token }
import ./value { Binary, Finite, Unary }

pub data Sheet { formulas: List<Formula>, shown: List<Request> }

// One of the names after `show`.
pub data Request { name: Text, month: Month?, line: Size }

// `title` is the left side as it was written, such as `users[m]`.
pub data Formula {
  name: Text,
  title: Text,
  scope: Scope,
  body: Body,
  limits: Limits = Limits {},
  membership: Membership? = none,
  line: Size,
}

// The numbers after a range's `at least` and `at most`.
pub data Limits { least: Finite? = none, most: Finite? = none }
  where if least is some(lower) and most is some(upper) { lower < upper } else { true }

// An ending such as `with market`, which makes a range or a chance a member of that link.
pub data Membership { link: Text, is_against: Bool }

pub type Scope = once | every_month(variable: Text) | one_month(Month)

// These are written as in `users[3]`, `users[m - 1]` and `users[months]`.
pub type Month = numbered(i32) | from_current(i32) | from_last(i32)

// The formula with this name says how many months there are.
pub const months_name = "months"

// A range, a chance or a link is an input. It's always a whole formula, so that it has a name to be
// ranked by, and has just one value in a trial.
pub type Body =
  | expression(Expr)
  | range(RangeKind, low: Expr, high: Expr)
  | chance(Expr)
  | link(Strength)

// A natural range is written with no function around it, as in `10 to 20`.
pub type RangeKind = natural | normal | uniform

// The correlation between two of a link's members.
pub type Strength = F64 where 0.0 <= it <= 1.0

// A run of operators such as `a + b - c` is one flat list, so a long sum doesn't make a deep tree.
pub type Expr =
  | number(Finite)
  | name(Text)
  | in_month(Text, Month)
  | current_month
  | total(Total, Text)
  | unary(Unary, Expr)
  | chain(Expr, List<Operation>)
  | all(List<Expr>)
  | any(List<Expr>)
  | choice(Expr, Expr, Expr)

pub type Total = sum | mean | min | max

// An operator in a chain, and the operand after it.
pub data Operation { op: Binary, operand: Expr }

pub fn parse(text: Str) -> Sheet {
  var sheet = Sheet { formulas: [], shown: [] }
  for statement in tokens.statements(text) {
    var parser = Parser { tokens: statement }
    if parser.eat("show") {
      sheet.shown.push(parser.request())
      while parser.eat(",") { sheet.shown.push(parser.request()) }
      if parser.peek() is not none { fail parser.unexpected("`,` or the end of the line") }
      continue
    }

    formula = parser.formula() catch TooDeep(_) {
      fail Mistake { line: statement[0].line, message: "this formula is nested too deeply" }
    }

    sheet.formulas.push(formula)
    if parser.peek() is not none { fail parser.unexpected("an operator or the end of the line") }
  }

  sheet
}

const input_alone =
  "a range or a chance needs a name of its own, as in `x = 1 to 5` or `y = (x - 1) to (x + 1)`"

const link_alone = "a link needs a name of its own, as in `market = link(50%)`"

const limits_in_order =
  "a range can have one `at least` and then one `at most`, which go before any link"

table comparison_named(symbol: Str) -> Binary? {
  "<"  => :less
  "<=" => :at_most
  ">"  => :greater
  ">=" => :at_least
  "==" => :equal
  "!=" => :unequal
  else => none
}

table sum_named(symbol: Str) -> Binary? {
  "+"  => :add
  "-"  => :subtract
  else => none
}

table product_named(symbol: Str) -> Binary? {
  "*"  => :multiply
  "/"  => :divide
  else => none
}

// The methods below go from the operators that bind loosest to those that bind tightest.
type Parser {
  tokens: [Token],
  at: Size = 0,
  month_variable: Text? = none,  // the `m` of `users[m] = …`
} where tokens.size > 0

fn Parser.request(edit self) -> Request {
  name = @name()
  Request { name, month: if @eat("[") { @month() } else { none }, line: @tokens[@at - 1].line }
}

fn Parser.formula(edit self) -> Formula {
  name = @name()
  scope = @scope()
  title = @tokens[..@at].map(token => token.text).join("")
  @need("=")
  (body, line) = (@body(), @tokens[0].line)
  if body is :link(_) and scope is :one_month(_) {
    message = "a link can't be for one month alone, so write `{name}` or `{name}[m]`"
    fail Mistake { line, message }
  }

  Formula { name, title, scope, body, limits: @limits(body), membership: @membership(body), line }
}

// `at`, `least` and `most` aren't keywords, since no name can come just after a formula.
fn Parser.limits(edit self, body: Body) -> Limits {
  (least, most) = (@limit("least", body), @limit("most", body))
  if least is some(lower) and most is some(upper) and lower >= upper {
    fail @mistake("`at least` has to be below `at most`")
  }

  if @eat("at") { fail @mistake(limits_in_order) }
  Limits { least, most }
}

fn Parser.limit(edit self, word: Str, body: Body) -> Finite? {
  if not (@tokens.get(@at + 1)?.text == word and @eat("at") and @eat(word)) { return none }
  if body is not :range(:natural | :normal, _, _) {
    fail @mistake("only a range can have a limit, and not a `uniform` one")
  }

  is_negative = @eat("-")
  if @peek()?.kind is some(:number(x)) {
    @at += 1
    if @peek() is none or @peek()?.kind == :name {
      return if is_negative { -x } else { x }
    }
  }

  fail @mistake("a limit has to be a plain number, as in `at {word} 100`")
}

// `with` and `against` aren't keywords, since no name can come just after a formula.
fn Parser.membership(edit self, body: Body) -> Membership? {
  is_against = @eat("against")
  if not (is_against or @eat("with")) { return none }
  if body is :expression(_) | :link(_) {
    fail @mistake("only a range or a chance can follow a link")
  }

  link = @name()
  if copy @month_variable is some(variable) {
    if not (@eat("[") and @eat(variable) and @eat("]")) {
      fail @mistake(
        "an input for every month needs a monthly link in the same month, as in `{link}[{variable}]`"
      )
    }
  } else if @eat("[") {
    fail @mistake("only an input for every month can follow a monthly link")
  }

  if @eat("at") { fail @mistake(limits_in_order) }
  if @peek() is not none {
    fail @mistake("an input can follow just one link, which ends its line")
  }

  Membership { link, is_against }
}

fn Parser.scope(edit self) -> Scope {
  if not @eat("[") { return :once }
  if @peek()?.kind != :name or @peek()?.text == months_name { return :one_month(@month()) }
  variable = @name()
  @month_variable = variable
  @need("]")
  :every_month(variable)
}

// Reads what follows a `[`.
fn Parser.month(edit self) -> Month {
  month: Month = if @eat(months_name) {
    :from_last(@offset())
  } else if @month_variable is some(variable) and @eat(variable) {
    :from_current(@offset())
  } else {
    :numbered(if @eat("-") { -@month_count() } else { @month_count() })
  }

  @need("]")
  month
}

fn Parser.offset(edit self) -> i32 {
  if @eat("+") { @month_count() } else if @eat("-") { -@month_count() } else { 0 }
}

fn Parser.month_count(edit self) -> i32 {
  if @peek()?.kind is some(:number(x)) and whole_months(x) is some(count) {
    @at += 1
    return count
  }

  fail @unexpected("a whole number of months")
}

pub fn whole_months(x: F64) -> i32? {
  if x == x.floor() { i32(try x.to_int(0, i32.max_value())) } else { none }
}

fn Parser.body(edit self) -> Body {
  start = @at
  input = @input() else {
    @at = start
    return :expression(@expression())
  }

  if @peek() is some(next) and next.kind == :symbol {
    fail @mistake(if input is :link(_) { link_alone } else { input_alone })
  }

  input
}

fn Parser.input(edit self) -> Body? {
  if @eat_call("link") {
    strength = @strength()
    @need(")")
    return :link(strength)
  }

  if @eat_call("chance") {
    probability = @expression()
    @need(")")
    return :chance(probability)
  }

  for kind in [RangeKind.normal, :uniform] {
    if not @eat_call(kind.name) { continue }
    low = @factor()
    @need("to")
    high = @factor()
    @need(")")
    return :range(kind, low, high)
  }

  // The ends are single terms, since `a + 1 to 2` could be read in two ways.
  if @peek()?.kind == :keyword { return none }
  low = @factor()
  if @eat("to") { :range(:natural, low, @factor()) } else { none }
}

fn Parser.strength(edit self) -> Strength {
  if @expression() is :number(x) and Strength.of(x) is some(strength) { return strength }
  fail @mistake("a link's strength has to be a plain number from 0% to 100%, as in `link(50%)`")
}

fn Parser.expression(edit self) -> Expr {
  max_depth 500

  if not @eat("if") { return @disjunction() }
  condition = @expression()
  @need("then")
  if_yes = @expression()
  @need("else")
  :choice(condition, if_yes, @expression())
}

fn Parser.disjunction(edit self) -> Expr {
  var parts: List<Expr> = [@conjunction()]
  while @eat("or") { parts.push(@conjunction()) }
  if parts.size == 1 { parts.remove(0) } else { :any(parts) }
}

fn Parser.conjunction(edit self) -> Expr {
  var parts: List<Expr> = [@negation()]
  while @eat("and") { parts.push(@negation()) }
  if parts.size == 1 { parts.remove(0) } else { :all(parts) }
}

fn Parser.negation(edit self) -> Expr {
  max_depth 500

  if @eat("not") { binary(@negation(), :equal, :number(0.0)) } else { @comparison() }
}

fn Parser.comparison(edit self) -> Expr {
  left = @sum()
  op = @eat_operator(comparison_named) else return left
  right = @sum()
  if @eat_operator(comparison_named) is not none {
    fail @mistake("comparisons don't chain, so write `a < b and b < c`")
  }

  binary(left, op, right)
}

fn Parser.sum(edit self) -> Expr {
  first = @product()
  var operations = List<Operation>()
  while @eat_operator(sum_named) is some(op) {
    operations.push(Operation { op, operand: @product() })
  }

  chain(first, operations)
}

fn Parser.product(edit self) -> Expr {
  first = @factor()
  var operations = List<Operation>()
  while @eat_operator(product_named) is some(op) {
    operations.push(Operation { op, operand: @factor() })
  }

  chain(first, operations)
}

// As in mathematics, -2^2 is -4, and 2^3^2 is 2^9.
fn Parser.factor(edit self) -> Expr {
  max_depth 500

  if @eat("-") { return :unary(:negate, @factor()) }
  base = @term()
  if @eat("^") { binary(base, :power, @factor()) } else { base }
}

fn Parser.term(edit self) -> Expr {
  if @eat("(") {
    inner = @expression()
    @need(")")
    return inner
  }

  match @peek()?.kind {
    some(:number(number)) => {
      @at += 1
      :number(number)
    }
    some(:name) => {
      name = @name()
      if @eat("(") { return @call(name) }
      if @eat("[") { return :in_month(name, @month()) }
      if name == @month_variable { :current_month } else { :name(name) }
    }
    else => fail @unexpected("a number, a name or `(`")
  }
}

fn Parser.call(edit self, function: Str) -> Expr {
  if function is "chance" | "normal" | "uniform" { fail @mistake(input_alone) }
  if function == "link" { fail @mistake(link_alone) }
  var arguments: List<Expr> = [@expression()]
  while @eat(",") { arguments.push(@expression()) }
  @need(")")

  first = arguments.remove(0)
  if Total.from_name(function) is some(total) and first is :name(name) and arguments.is_empty() {
    return :total(total, name)
  }

  if Unary.from_name(function) is some(op) and op.is_function() {
    if not arguments.is_empty() { fail @mistake("`{function}` takes one value") }
    return :unary(op, first)
  }

  match function {
    "mod" => {
      [divisor] = arguments else fail @mistake("`mod` takes two values")
      binary(first, :modulo, divisor)
    }
    "min" | "max" => {
      if arguments.is_empty() {
        fail @mistake("`{function}` takes a monthly name, or several values")
      }

      op: Binary = if function == "min" { :min } else { :max }
      chain(first, arguments.map(operand => Operation { op, operand }))
    }
    "sum" | "mean" => fail @mistake("`{function}` takes a monthly name, as in `{function}(sales)`")
    else => fail @mistake("there's no function called `{function}`")
  }
}

fn binary(take left: Expr, op: Binary, take right: Expr) -> Expr {
  :chain(left, [Operation { op, operand: right }])
}

fn chain(take first: Expr, take operations: List<Operation>) -> Expr {
  if operations.is_empty() { first } else { :chain(first, operations) }
}

fn Parser.peek(self) -> Token? { @tokens.get(@at) }

fn Parser.eat(edit self, text: Str) -> Bool {
  is_next = @peek()?.text == text
  if is_next { @at += 1 }
  is_next
}

fn Parser.eat_call(edit self, function: Str) -> Bool {
  @tokens.get(@at + 1)?.text == "(" and @eat(function) and @eat("(")
}

fn Parser.eat_operator(edit self, named: fn(Str) -> Binary?) -> Binary? {
  op = try named(try @peek()?.text)
  @at += 1
  op
}

fn Parser.need(edit self, text: Str) {
  if not @eat(text) { fail @unexpected("`{text}`") }
}

fn Parser.name(edit self) -> Text {
  if @peek()?.kind != :name { fail @unexpected("a name") }
  @at += 1
  @tokens[@at - 1].text
}

// A mistake in the token that was just read.
fn Parser.mistake(self, message: Str) -> Mistake {
  Mistake { line: @tokens[@at - 1].line, message }
}

fn Parser.unexpected(self, wanted: Str) -> Mistake {
  found = @peek() else return @mistake("expected {wanted}, but the line ends")
  if found.text == "to" { return Mistake { line: found.line, message: input_alone } }
  Mistake { line: found.line, message: "expected {wanted}, but found `{found.text}`" }
}
