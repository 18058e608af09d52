// Runs a rule backward: finds the values for its slots that make a given number. It narrows the
// slots by bisection, so a class with a trillion values is never listed.
import ./formula { Condition, Formula }
import ./fraction { Fraction, whole }
import ./grammar { Form, Grammar, Rule }
import ./span { Span }

// A rule's values are listed only up to this many. It affects the speed, and not what can be found.
const max_listed = 10_000

// The values that a class may have. If there are branches, each value is in one of them, which
// keeps a sparse class, such as one of units, from looking like everything between its ends.
pub type Reach {
  bounds: Span,
  count: Fraction,  // It has no more values than this.
  branches: List<Frozen<Reach>> = [],
}

fn within(take bounds: Span) -> Frozen<Reach> { Frozen.of(Reach { count: bounds.count(), bounds }) }

fn any_of(take branches: List<Frozen<Reach>>) -> Frozen<Reach> {
  if branches is [only] { return only }
  var bounds = branches[0].bounds, count = whole(0)
  for branch in branches {
    bounds = bounds.union(branch.bounds)
    count = count.plus(branch.count)
  }

  Frozen.of(Reach { bounds, count, branches })
}

// Just these values, which are in order. As in a span, the upper half is tried first.
fn one_of(values: [Fraction]) -> Frozen<Reach> {
  if values is [only] { return within(span.single(only)) }
  middle = values.size / 2
  any_of([one_of(values[middle..]), one_of(values[..middle])])
}

fn Reach.narrowings(self) -> List<Frozen<Reach>> {
  if not @branches.is_empty() { return @branches }
  (lower, upper) = @bounds.halves() else panic("a single value isn't narrowed")
  [within(upper), within(lower)]
}

fn Reach.values(self) -> List<Fraction> {
  if @bounds.is_single() { [@bounds.low] } else { @narrowings().flat_map(part => part.values()) }
}

// A digit times a unit has few values, far apart. They're listed, or a search would try everything
// in between.
fn reach_of_formula(formula: Formula, variables: [Frozen<Reach>]) -> Frozen<Reach> {
  if formula is :variable(index) { return variables[index] }
  bounds = span.of_formula(formula, variables.map(each => each.bounds))
  var count = whole(1)
  for variable in variables { count = count.times(variable.count) }
  is_sparse = count.plus(count).is_below(bounds.count())
  if not is_sparse or whole(max_listed).is_below(count) { return within(bounds) }

  var combinations: List<List<Fraction>> = [[]]
  for variable in variables {
    values = variable.values()
    combinations = combinations.flat_map(chosen => values.map(value => chosen + [value]))
  }

  var results = Set.of(combinations.map(values => formula.evaluate(values))).keys()
  results.sort_with((a, b) => a.is_below(b))
  one_of(results)
}

// The reach of each of a rule's variables.
fn variables_of(rule: Rule, classes: [Frozen<Reach>], units: [Fraction]) -> List<Frozen<Reach>> {
  slots =
    rule.pattern.filter_map(piece => if piece is :slot(class) { classes[class] } else { none })
  slots + units.map(unit => within(span.single(unit)))
}

fn reach_of_form(form: Form, classes: [Frozen<Reach>]) -> Frozen<Reach> {
  match form {
    :word(word) => any_of(word.senses.map(sense => within(span.single(sense.amount))))
    :figures(range) => within(span.stepping(range.low, range.high, whole(1)))
    :rule(rule) => any_of(rule.unit_choices.map(units => {
      reach_of_formula(rule.formula, variables_of(rule, classes, units.values()))
    }))
  }
}

pub fn reach_of_classes(system: Grammar) -> List<Frozen<Reach>> {
  var reaches = List<Frozen<Reach>>()
  for class in system.classes {
    reaches.push(any_of(class.forms.map(form => reach_of_form(form, reaches))))
  }

  reaches
}

// Yields each list of values for which a rule gives the target. A slot's value is within its
// class's reach, but the class may still have no phrase for it.
pub type Splits {
  rule: read Rule,
  target: Fraction,
  conditions: List<Condition>,  // The rule's, both as written and as they bear on the target.
  pending: List<List<Frozen<Reach>>>,
  seen: Set<List<Fraction>> = Set(),  // Branches overlap, so a split can turn up twice.
}

pub fn Splits.new(
  rule: Rule,
  classes: [Frozen<Reach>],
  units: [Fraction],
  target: Fraction,
) -> Splits {
  from rule

  conditions = rule.conditions
    + rule.conditions.map(condition => given_result(condition, rule.formula, target))
  Splits { rule, target, conditions, pending: [variables_of(rule, classes, units)] }
}

// Restates a condition for the splits in which the formula gives the target. Spans alone can't tell
// that "b - a if a < b" never gives 0, short of trying each a.
fn given_result(condition: Condition, formula: Formula, target: Fraction) -> Condition {
  known = Formula.number(target)
  zero = Formula.number(whole(0))
  if formula == condition.left {
    Condition { ..condition, left: known }
  } else if formula == condition.right {
    Condition { ..condition, right: known }
  } else if formula == :operation(:minus, condition.left, condition.right) {
    Condition { ..condition, left: known, right: zero }
  } else if formula == :operation(:minus, condition.right, condition.left) {
    Condition { ..condition, left: zero, right: known }
  } else {
    condition
  }
}

// The unsettled variable that matters most, in that settling it leaves the narrowest result.
fn most_significant(rule: Rule, bounds: [Span]) -> Size? {
  var best: (Size, Fraction)? = none
  for index, variable in bounds {
    if variable.is_single() { continue }
    var settled = copy bounds
    settled[index] = span.single(variable.high)
    width = span.of_formula(rule.formula, settled).width()
    if best is some((_, narrowest)) and not width.is_below(narrowest) { continue }
    best = (index, width)
  }

  (try best).0
}

fn Splits.is_possible(self, bounds: [Span]) -> Bool {
  bounds.all(variable => not variable.high.is_negative())
    and span.of_formula(@rule.formula, bounds).has(@target)
    and @conditions.all(condition => span.may_hold(condition, bounds))
}

fn Splits.narrow(edit self, variables: [Frozen<Reach>], index: Size) {
  for narrower in reverse variables[index].narrowings() {
    var narrowed = copy variables
    narrowed[index] = narrower
    @pending.push(narrowed)
  }
}

pub Splits is Iterator {
  fn next(edit self) -> List<Fraction>? {
    loop {
      variables = try @pending.pop()
      bounds = variables.map(each => each.bounds)
      if not @is_possible(bounds) { continue }
      if most_significant(@rule, bounds) is some(index) {
        @narrow(variables, index)
      } else {
        values = bounds.map(each => each.low)
        if @rule.apply(values) == @target and @seen.add(values) { return values }
      }
    }
  }
}
