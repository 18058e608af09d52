// The arithmetic that gives a word or a combination its value.
import ./fraction { Fraction }

pub table Operator | symbol: Str | precedence: Int {
  plus             | "+"         | 1
  minus            | "-"         | 1
  times            | "×"         | 2
}

pub fn Operator.apply(self, left: Fraction, right: Fraction) -> Fraction {
  match self {
    :plus => left.plus(right)
    :minus => left.minus(right)
    :times => left.times(right)
  }
}

// A variable is a position in the list of values that the formula is evaluated with.
pub type Formula = number(Fraction) | variable(Size) | operation(Operator, Formula, Formula)

pub fn Formula.evaluate(self, values: [Fraction]) -> Fraction {
  match self {
    :number(value) => value
    :variable(index) => values[index]
    :operation(operator, left, right) =>
      operator.apply(left.evaluate(values), right.evaluate(values))
  }
}

pub fn Formula.mentions(self, variable: Size) -> Bool {
  match self {
    :number(_) => false
    :variable(index) => index == variable
    :operation(_, left, right) => left.mentions(variable) or right.mentions(variable)
  }
}

// Replaces each variable with a formula.
pub fn Formula.substitute(self, formulas: [Formula]) -> Formula {
  match self {
    :number(_) => self
    :variable(index) => formulas[index]
    :operation(operator, left, right) =>
      :operation(operator, left.substitute(formulas), right.substitute(formulas))
  }
}

// Writes the formula, with a label for each variable.
pub fn Formula.show(self, labels: [Text]) -> Text {
  match self {
    :number(value) => value.text()
    :variable(index) => labels[index]
    :operation(operator, left, right) => {
      left_text = left.show_operand(labels, operator.precedence)
      right_text = right.show_operand(labels, operator.precedence + 1)
      "{left_text} {operator.symbol} {right_text}"
    }
  }
}

fn Formula.show_operand(self, labels: [Text], least_precedence: Int) -> Text {
  binds_loosely = self is :operation(operator, _, _) and operator.precedence < least_precedence
  if binds_loosely { "({@show(labels)})" } else { @show(labels) }
}

pub table Comparison | symbol: Str {
  below              | "<"
  at_most            | "<="
  equal              | "="
  unequal            | "!="
  at_least           | ">="
  above              | ">"
}

pub data Condition { left: Formula, comparison: Comparison, right: Formula }

pub fn Condition.holds(self, values: [Fraction]) -> Bool {
  left = @left.evaluate(values)
  right = @right.evaluate(values)
  match @comparison {
    :below => left.is_below(right)
    :at_most => not right.is_below(left)
    :equal => left == right
    :unequal => left != right
    :at_least => not left.is_below(right)
    :above => right.is_below(left)
  }
}
