// Writes the nodes for an expression: its names, months, totals, operators and conditions.
part of draft

// Where an expression stands. One that's in a branch may never be evaluated.
type Place { line: Size, month: Int?, is_in_branch: Bool = false }

fn Draft.lower(edit self, expr: Expr, place: Place) -> NodeId {
  claim identical(@layout, old @layout)

  // Every use of a name is that name's cell, and not a copy of its formula.
  claim if succeeds and expr is :name(name) { result == @layout.cell_of(name, none) }

  line = place.line
  branch = Place { ..place, is_in_branch: true }
  match expr {
    :number(x) => @number(x)
    :name(name) => @layout.single(name, line)
    :in_month(name, month) => @in_month(name, month, place)
    :current_month => @number(F64(place.month else panic("only a monthly formula has a variable")))
    :total(total, name) => @total(total, name, Place { ..place, month: none })
    :unary(op, operand) => @push(:unary(op, @lower(operand, place), line))
    :chain(first, operations) => {
      var so_far = @lower(first, place)
      for operation in operations {
        so_far = @binary(so_far, operation.op, @lower(operation.operand, place), line)
      }

      so_far
    }
    :all(parts) => {
      no = @number(0.0)
      var rest = @number(1.0)
      for i, part in reverse parts {
        rest = @push(:choice(@lower(part, if i == 0 { place } else { branch }), rest, no))
      }

      rest
    }
    :any(parts) => {
      yes = @number(1.0)
      var rest = @number(0.0)
      for i, part in reverse parts {
        rest = @push(:choice(@lower(part, if i == 0 { place } else { branch }), yes, rest))
      }

      rest
    }
    :choice(condition, if_yes, if_no) => {
      @push(:choice(@lower(condition, place), @lower(if_yes, branch), @lower(if_no, branch)))
    }
  }
}

// A missing month is sure to be a mistake unless it's in a branch, as it is in
// `if m > 3 then orders[m - 3] else 0`. There it only spoils a trial that takes the branch.
fn Draft.in_month(edit self, name: Str, month: Month, place: Place) -> NodeId {
  // However a month is written, every use of it is the same cell.
  claim if succeeds
      and @layout.month_number(month, place.month, place.line) returns wanted
      and @layout.cell_of(name, wanted) is some(cell) {
    result == cell
  }

  number = @layout.month_number(month, place.month, place.line)
  if place.is_in_branch and not @layout.monthly(name, place.line).has(number) {
    return @push(:fault(Fault { line: place.line, reason: :no_such_month }))
  }

  @layout.in_month(name, number, place.line)
}

table combining_op(total: Total) -> Binary {
  :sum or :mean => :add
  :min          => :min
  :max          => :max
}

fn Draft.total(edit self, total: Total, name: Text, place: Place) -> NodeId {
  if @totals.get((total, name, place)) is some(node) { return node }
  line = place.line
  last = @layout.last_month(line)
  var so_far = @in_month(name, :numbered(1), place)
  for month in 2..=last {
    term = @in_month(name, :numbered(i32(month)), place)
    so_far = @binary(so_far, combining_op(total), term, line)
  }

  if total == :mean { so_far = @binary(so_far, :divide, @number(F64(last)), line) }
  @totals[(total, name, place)] = so_far
  so_far
}
