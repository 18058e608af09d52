// The arithmetic that gives a word or a combination its value.
import ./fraction { Fraction, Ratio }

pub table Operator | symbol: Str | precedence: Int {
  plus             | "+"         | 1
  minus            | "-"         | 1
  times            | "×"         | 2
}

spec fn Operator.exact(self, a: Ratio, b: Ratio) -> Ratio {
  top = match self {
    :plus => a.top * b.bottom + b.top * a.bottom
    :minus => a.top * b.bottom - b.top * a.bottom
    :times => a.top * b.top
  }

  Ratio { top, bottom: a.bottom * b.bottom }
}

// An operation has the same value however its operands are written.
proof fn equal_operands(operator: Operator, value: Ratio, a: Ratio, b: Ratio, c: Ratio, d: Ratio) {
  require a.bottom > 0, b.bottom > 0, a.equals(c), b.equals(d), value.equals(operator.exact(a, b))
  claim value.equals(operator.exact(c, d))
}

pub fn Operator.apply(self, left: Fraction, right: Fraction) -> Fraction {
  claim result.is_exactly(@exact(left.ratio(), right.ratio()))

  match self {
    :plus => left.plus(right)
    :minus => left.minus(right)
    :times => left.times(right)
  }
}

// A variable is a position in the list of values that the formula is evaluated with.
pub type Formula = number(Fraction) | variable(Size) | operation(Operator, Formula, Formula)

// The formula's value by the school rules. A variable that has no value counts as 0.
pub spec fn Formula.exact(self, values: [Fraction]) -> Ratio {
  claim result.bottom > 0

  match self {
    :number(value) => value.ratio()
    :variable(index) => if index < values.size {
      values[index].ratio()
    } else {
      Ratio { top: 0, bottom: 1 }
    }
    :operation(operator, left, right) => operator.exact(left.exact(values), right.exact(values))
  }
}

pub fn Formula.evaluate(self, values: [Fraction]) -> Fraction {
  claim result.is_exactly(@exact(values))

  match self {
    :number(value) => value
    :variable(index) => values[index]
    :operation(operator, left, right) => {
      a = left.evaluate(values)
      b = right.evaluate(values)
      value = operator.apply(a, b)
      proof equal_operands(
        operator,
        value.ratio(),
        a.ratio(),
        b.ratio(),
        left.exact(values),
        right.exact(values),
      )
      value
    }
  }
}

pub fn Formula.mentions(self, variable: Size) -> Bool {
  match self {
    :number(_) => false
    :variable(index) => index == variable
    :operation(_, left, right) => left.mentions(variable) or right.mentions(variable)
  }
}

// Replaces each variable with a formula.
pub fn Formula.substitute(self, formulas: [Formula]) -> Formula {
  match self {
    :number(_) => self
    :variable(index) => formulas[index]
    :operation(operator, left, right) =>
      :operation(operator, left.substitute(formulas), right.substitute(formulas))
  }
}

// Writes the formula, with a label for each variable.
pub fn Formula.show(self, labels: [Text]) -> Text {
  match self {
    :number(value) => value.text()
    :variable(index) => labels[index]
    :operation(operator, left, right) => {
      left_text = left.show_operand(labels, operator.precedence)
      right_text = right.show_operand(labels, operator.precedence + 1)
      "{left_text} {operator.symbol} {right_text}"
    }
  }
}

fn Formula.show_operand(self, labels: [Text], least_precedence: Int) -> Text {
  binds_loosely = self is :operation(operator, _, _) and operator.precedence < least_precedence
  if binds_loosely { "({@show(labels)})" } else { @show(labels) }
}

pub table Comparison | symbol: Str {
  below              | "<"
  at_most            | "<="
  equal              | "="
  unequal            | "!="
  at_least           | ">="
  above              | ">"
}

pub data Condition { left: Formula, comparison: Comparison, right: Formula }

pub fn Condition.holds(self, values: [Fraction]) -> Bool {
  left = @left.evaluate(values)
  right = @right.evaluate(values)
  match @comparison {
    :below => left.is_below(right)
    :at_most => not right.is_below(left)
    :equal => left == right
    :unequal => left != right
    :at_least => not left.is_below(right)
    :above => right.is_below(left)
  }
}
