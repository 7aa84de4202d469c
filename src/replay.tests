// Compares the lanes and the replay with a plain model, on random sheets. The model has its own
// formulas and arithmetic. It looks a name up afresh at each use, and only enters the branch that a
// trial takes. All that it gets from the program is what the inputs drew.
import random
import ./bounds
import ./compiler
import ./engine { Engine }
import ./sample { Sample }
import ./sheets { samples_of }
import ./value { Value }

const month_count = 3
const name_count = 6
const inputs = ["-2 to 2", "0.5 to 3", "chance(50%)"]

// Every name is monthly, and they're called v0, v1 and so on. The first few are the inputs.
type Term =
  | literal(F64)
  | month
  | name(Int, months_back: Int)
  | call(Text, Term)
  | infix(Term, Text, Term)
  | branch(Term, Term, Term)

// A formula uses earlier names in this month, or any name in the last, so there's no circle.
fn any_term(edit rng: random.Rng, own_name: Int, depth: Int) -> Term {
  if depth == 0 {
    return match rng.below(8) {
      0 => :literal([0.0, 1.0, 2.5, 1e300][rng.below(4)])
      1 => :month
      2 | 3 => :name(rng.below(name_count), 1)
      else => :name(rng.below(own_name), 0)
    }
  }

  first = any_term(edit rng, own_name, depth - 1)
  second = any_term(edit rng, own_name, rng.below(depth))
  match rng.below(8) {
    0 | 1 => :call(pick(edit rng, "- not abs sqrt exp ln log10 floor ceil round"), first)
    2 | 3 => :branch(first, second, any_term(edit rng, own_name, depth - 1))
    4 => :infix(first, pick(edit rng, "< <= > >= == != and or"), second)
    else => :infix(first, pick(edit rng, "+ - * / ^ min max mod"), second)
  }
}

fn pick(edit rng: random.Rng, words: Str) -> Text {
  rng.choice(words.words().list()) else panic("there are words")
}

fn Term.written(self) -> Text {
  match self {
    :literal(x) => "{x}"
    :month => "m"
    :name(name, back) => "v{name}[m - {back}]"
    :call(function, a) => "({function}({a.written()}))"
    :infix(a, op, b) if op is "min" | "max" | "mod" => "{op}({a.written()}, {b.written()})"
    :infix(a, op, b) => "({a.written()} {op} {b.written()})"
    :branch(a, b, c) => "(if {a.written()} then {b.written()} else {c.written()})"
  }
}

// The name whose formula first failed to give a finite number.
type Blame { name: Int }

// `drawn` has each input's value in each month.
type Model { formulas: [Term], drawn: Map<Text, F64> }

fn Model.cell(self, name: Int, month: Int) -> F64 {
  if month == 0 { return F64(name) }
  if name < inputs.size { return @drawn.get("v{name}[{month}]") else panic("an input") }
  @term(@formulas[name - inputs.size], name, month)
}

fn Model.term(self, term: Term, owner: Int, month: Int) -> F64 {
  x = match term {
    :literal(number) => number
    :month => F64(month)
    :name(name, back) => @cell(name, month - back)
    :call(function, a) => call(function, @term(a, owner, month))
    :infix(a, "and", b) => truth(@term(a, owner, month) != 0.0 and @term(b, owner, month) != 0.0)
    :infix(a, "or", b) => truth(@term(a, owner, month) != 0.0 or @term(b, owner, month) != 0.0)
    :infix(a, op, b) => infix(@term(a, owner, month), op, @term(b, owner, month))
    :branch(a, b, c) => @term(if @term(a, owner, month) != 0.0 { b } else { c }, owner, month)
  }

  if not x.is_finite() { fail Blame { name: owner } }
  x
}

fn truth(condition: Bool) -> F64 {
  if condition { 1.0 } else { 0.0 }
}

table call(function: Str, x: F64) -> F64 {
  "-"     | _ => -x
  "not"   | _ => truth(x == 0.0)
  "abs"   | _ => x.abs()
  "sqrt"  | _ => x.sqrt()
  "exp"   | _ => x.exp()
  "ln"    | _ => x.ln()
  "log10" | _ => x.log10()
  "floor" | _ => x.floor()
  "ceil"  | _ => x.ceil()
  "round" | _ => x.round()
  _       | _ => panic("an unknown function")
}

fn infix(x: F64, op: Str, y: F64) -> F64 {
  match op {
    "+" => x + y
    "-" => x - y
    "*" => x * y
    "/" => x / y
    "^" => x.pow(y)
    "min" => min(x, y)
    "max" => max(x, y)
    "mod" => x.floor_mod(y)
    "<" => truth(x < y)
    "<=" => truth(x <= y)
    ">" => truth(x > y)
    ">=" => truth(x >= y)
    "==" => truth(x == y)
    "!=" => truth(x != y)
    else => panic("an unknown operator")
  }
}

fn shuffled_lines(edit rng: random.Rng, formulas: [Term]) -> List<Text> {
  var lines: List<Text> = ["months = {month_count}"]
  for name in 0..name_count {
    body: Text = inputs.get(name) else formulas[name - inputs.size].written()
    lines += ["v{name}[0] = {name}", "v{name}[m] = {body}"]
  }

  rng.shuffle(edit lines)
  lines
}

test "a trial comes to what the model says, alone or in its lane" (seed: u64) {
  var rng = random.new(seed), formulas = List<Term>()
  for name in inputs.size..name_count { formulas.push(any_term(edit rng, name, 3)) }
  lines = shuffled_lines(edit rng, formulas)
  sheet = Plan.of(lines.join("\n"))
  samples = samples_of(sheet.steps, sheet.cell_steps, 12, seed)
  program = compiler.compile(sheet.steps, sheet.cell_steps.map(step => compiler.Output { step }))
  var engine = Engine.new(program, seed), rows = List.filled(sheet.cell_steps.size, List<F64>())
  engine.run(1, (output, _, row) => rows[output].extend(row))
  spans = bounds.spans(sheet.steps)

  for trial in 1..=12 {
    values = sheet.steps.evaluate(seed, trial)
    for id, known in spans {
      if known is some(span) {
        expect values[id] is :number(x) and span.low <= x <= span.high
      }
    }

    printed = replay(sheet, seed, trial)
    var model = Model { formulas, drawn: Map() }
    for id, cell in sheet.layout.cells {
      if values[sheet.cell_steps[id]] is :number(x) { model.drawn[cell.title()] = x }
    }

    for id, cell in sheet.layout.cells {
      month = cell.month else continue
      name = cell.name[1..].to_int() else panic("it's numbered")
      in_lane = value_in(samples[id], trial)
      expect in_lane == values[sheet.cell_steps[id]]

      expected = model.cell(name, month) catch blame {
        expect in_lane is :invalid(fault) and lines[fault.line - 1].starts_with("v{blame.name}[m]")
        expect printed.contains("  {cell.title()} = invalid")
        expect not rows[id][trial - 1].is_finite()
        continue
      }

      expect in_lane == :number(expected) and rows[id][trial - 1] == expected
      expect printed.contains("  {cell.title()} = {expected + 0.0}\n")
    }
  }
}

fn value_in(run: Sample, trial: Int) -> Value {
  if run.invalid.first_where(bad => bad.trial == trial) is some(bad) { return :invalid(bad.fault) }
  :number(run.numbers[trial - 1 - run.invalid.count(bad => bad.trial < trial)])
}
