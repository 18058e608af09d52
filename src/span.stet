// Evenly spaced sets of values, which bound what a formula can come to. A span may hold values that
// never occur, but it must not leave one out, or the search for a phrase would miss it.
import ./formula { Condition, Formula }
import ./fraction { Fraction, greatest, least, whole }

// The values low, low + step and so on, up to high. The step of a single value is 0.
pub type Span { pub readonly low: Fraction, pub readonly high: Fraction, step: Fraction }

pub fn single(value: Fraction) -> Span { Span { low: value, high: value, step: whole(0) } }

// `high` has to be a whole number of steps above `low`.
pub fn stepping(low: Fraction, high: Fraction, step: Fraction) -> Span {
  if low == high { single(low) } else { Span { low, high, step } }
}

pub fn Span.is_single(self) -> Bool { @low == @high }
pub fn Span.width(self) -> Fraction { @high.minus(@low) }

pub fn Span.count(self) -> Fraction {
  steps = @width().over(@step) else return whole(1)
  steps.plus(whole(1))
}

pub fn Span.has(self, value: Fraction) -> Bool {
  if value.is_below(@low) or @high.is_below(value) { return false }
  @is_single() or (value.minus(@low).over(@step) is some(steps) and steps.is_whole())
}

// Returns the lower and the upper half, or none for a single value.
pub fn Span.halves(self) -> (Span, Span)? {
  steps = (try @width().over(@step.plus(@step))).floor()
  middle = @low.plus(steps.times(@step))
  (stepping(@low, middle, @step), stepping(middle.plus(@step), @high, @step))
}

pub fn Span.union(self, other: Span) -> Span {
  step = @step.gcd(other.step).gcd(@low.minus(other.low))
  stepping(least(@low, other.low), greatest(@high, other.high), step)
}

fn Span.plus(self, other: Span) -> Span {
  stepping(@low.plus(other.low), @high.plus(other.high), @step.gcd(other.step))
}

fn Span.minus(self, other: Span) -> Span {
  stepping(@low.minus(other.high), @high.minus(other.low), @step.gcd(other.step))
}

fn Span.times(self, other: Span) -> Span {
  var low = @low.times(other.low), high = low
  for corner in [@low.times(other.high), @high.times(other.low), @high.times(other.high)] {
    low = least(low, corner)
    high = greatest(high, corner)
  }

  // (a + is)(b + jt) is ab plus whole multiples of at, bs and st.
  step = @low.times(other.step).gcd(other.low.times(@step)).gcd(@step.times(other.step))
  stepping(low, high, step)
}

// Holds every value that the formula has while each variable is in its span.
pub fn of_formula(formula: Formula, variables: [Span]) -> Span {
  match formula {
    :number(value) => single(value)
    :variable(index) => variables[index]
    :operation(operator, left, right) => {
      a = of_formula(left, variables)
      b = of_formula(right, variables)
      match operator {
        :plus => a.plus(b)
        :minus => a.minus(b)
        :times => a.times(b)
      }
    }
  }
}

// Returns false only if no values in these spans meet the condition.
pub fn may_hold(condition: Condition, variables: [Span]) -> Bool {
  excess = of_formula(condition.left, variables).minus(of_formula(condition.right, variables))
  zero = whole(0)
  match condition.comparison {
    :below => excess.low.is_below(zero)
    :at_most => not zero.is_below(excess.low)
    :equal => excess.has(zero)
    :unequal => excess != single(zero)
    :at_least => not excess.high.is_below(zero)
    :above => zero.is_below(excess.high)
  }
}
