// Lays a sheet out as cells. A plain name has one cell, and a monthly name has one for each month.
import ./syntax { Formula, Month, Request, Sheet, months_name }
import ./tokens { Mistake }

// `formula` is an index into the sheet's formulas.
pub data Cell { name: Text, month: Int?, formula: Size, line: Size }
pub type CellId = Size

pub fn Cell.title(self) -> Text {
  if @month is some(month) { "{@name}[{month}]" } else { @name }
}

type Quantity {
  line: Size,  // its first
  single: CellId? = none,
  by_month: Map<Int, CellId> = Map(),
  every_month_line: Size? = none,
  is_link: Bool = false,
}

pub type Layout {
  pub readonly cells: List<Cell> = [],
  month_count: Int?,
  quantities: Map<Text, Quantity> = Map(),
}
  // No formula is ever laid out over more than 12,000 months.
  claim if @month_count is some(count) { count <= 12_000 }

pub fn Layout.of(sheet: Sheet) -> Layout {
  var layout = Layout { month_count: read_month_count(sheet) }
  for index, formula in sheet.formulas { layout.declare(formula, index) }
  for formula in sheet.formulas {
    layout.check_variable(formula)
    layout.check_membership(formula)
  }

  if layout.month_count is some(last) {
    for month in 1..=last {
      for index, formula in sheet.formulas {
        if formula.scope is :every_month(_) { layout.fill(formula, index, month) }
      }
    }
  }

  layout
}

const most_months = 12_000

fn read_month_count(sheet: Sheet) -> Int? {
  formula = try sheet.formulas.first_where(each => each.name == months_name)
  if formula.scope == :once and formula.body is :expression(:number(x)) {
    if x > F64(most_months) {
      message = "`months` can't be over {most_months.with_commas()}"
      fail Mistake { line: formula.line, message }
    }

    if syntax.whole_months(x) is some(count) and count >= 1 { return Int(count) }
  }

  message = "`months` has to be a whole number from 1 up, as in `months = 12`"
  fail Mistake { line: formula.line, message }
}

fn Layout.declare(edit self, formula: Formula, index: Size) {
  (name, line) = (formula.name, formula.line)
  if @quantities.get(name) is some(earlier)
      and (formula.scope == :once or earlier.single is not none) {
    fail defined_twice(name, line, earlier.line)
  }

  edit quantity = @quantities.get_or_insert(name, Quantity { line })
  if formula.body is :link(_) { quantity.is_link = true }
  match formula.scope {
    :once => {
      quantity.single = @cells.size
      @cells.push(Cell { name, month: none, formula: index, line })
    }
    :every_month(_) => {
      if quantity.every_month_line is some(first) { fail defined_twice(formula.title, line, first) }
      quantity.every_month_line = line
      _ = @last_month(line)
    }
    :one_month(month) => {
      number = @month_number(month, none, line)
      if @monthly(name, line).get(number) is some(id) {
        fail defined_twice(@cells[id].title(), line, @cells[id].line)
      }

      @fill(formula, index, number)
    }
  }
}

// After `n = 3`, the line `x[n] = 1` looks as if it were about one month, and not all of them.
fn Layout.check_variable(self, formula: Formula) {
  if formula.scope is :every_month(variable) and @quantities.get(variable) is some(other) {
    message = "`{variable}` can't stand for the month, since it's defined on line {other.line}"
    fail Mistake { line: formula.line, message }
  }
}

fn Layout.check_membership(self, formula: Formula) {
  (name, line) = (formula.membership?.link else return, formula.line)
  followed = @quantity(name, line)
  if not followed.is_link {
    fail Mistake { line, message: "`{name}` isn't a link, such as `link(50%)`" }
  }

  if formula.scope is :every_month(_) {
    _ = @monthly(name, line)
  } else if followed.single is none {
    fail Mistake {
      line,
      message: "`{name}` is monthly, so only an input for every month can follow it",
    }
  }
}

fn defined_twice(title: Str, line: Size, first_line: Size) -> Mistake {
  Mistake { line, message: "`{title}` is already defined on line {first_line}" }
}

// Gives a month this formula, unless it already has one of its own.
fn Layout.fill(edit self, formula: Formula, index: Size, month: Int) {
  edit quantity = @quantities.get(formula.name) else panic("the name was declared")
  if quantity.by_month.has(month) { return }
  quantity.by_month[month] = @cells.size
  @cells.push(Cell { name: formula.name, month, formula: index, line: formula.line })
}

// Returns every cell, with each name's months together.
pub fn Layout.in_reading_order(self) -> List<CellId> {
  var ids = List<CellId>()
  for _, quantity in @quantities { ids.append(quantity.cells()) }
  ids
}

fn Quantity.cells(self) -> List<CellId> {
  if @single is some(id) { return [id] }
  @by_month.entry_list().sorted_by(entry => entry.key).map(entry => entry.value)
}

// Returns the one of an answer's cells to report in full. It's month `months`, since a later one is
// usually just a closing value, or else the last of them.
pub fn Layout.reported_in_full(self, answer: [CellId]) -> CellId {
  require not answer.is_empty()

  answer.first_where(id => @cells[id].month == @month_count) else answer[answer.size - 1]
}

// The cell that a name stands for, wherever it's used.
pub spec fn Layout.cell_of(self, name: Str, month: Int?) -> CellId? {
  quantity = try @quantities.get(name)
  if month is some(number) { quantity.by_month.get(number) } else { quantity.single }
}

// Each lookup below is given the line to blame if it fails.

pub fn Layout.last_month(self, line: Size) -> Int {
  @month_count
    else fail Mistake { line, message: "say how many months there are, as in `months = 12`" }
}

pub fn Layout.month_number(self, month: Month, current: Int?, line: Size) -> Int {
  match month {
    :numbered(number) => number
    :from_current(offset) => (current else panic("only a monthly formula has a variable")) + offset
    :from_last(offset) => @last_month(line) + offset
  }
}

// Returns the cell that a request names, or all the months in order if it names no one month.
pub fn Layout.requested(self, request: Request) -> List<CellId> {
  (name, line) = (request.name, request.line)
  month = request.month else return @quantity(name, line).cells()
  [@in_month(name, @month_number(month, none, line), line)]
}

fn Layout.quantity(self, name: Str, line: Size) -> read Quantity {
  @quantities.get(name) else fail Mistake { line, message: "`{name}` isn't defined" }
}

pub fn Layout.single(self, name: Str, line: Size) -> CellId {
  @quantity(name, line).single else fail Mistake {
    line,
    message: "`{name}` is monthly, so say which month, as in `{name}[1]`",
  }
}

pub fn Layout.monthly(self, name: Str, line: Size) -> read Map<Int, CellId> {
  quantity = @quantity(name, line)
  if quantity.single is not none { fail Mistake { line, message: "`{name}` isn't monthly" } }
  quantity.by_month
}

pub fn Layout.in_month(self, name: Str, month: Int, line: Size) -> CellId {
  @monthly(name, line).get(month) else {
    title = "{name}[{month}]"
    message = "`{title}` isn't defined, so give it a line of its own, such as `{title} = 0`"
    fail Mistake { line, message }
  }
}
