import ./formula { Comparison, Operator }

type Start = Int where -12 <= it <= 12
type Few = Int where 1 <= it <= 6

// A span in sixths.
type Sample { start: Start, step: Few, count: Few }

fn sixths(count: Int) -> Fraction { whole(count).over(whole(6)) else panic("6 is above zero") }

fn Sample.values(self) -> List<Fraction> { List.filled_by(@count, i => sixths(@start + i * @step)) }

fn Sample.span(self) -> Span {
  stepping(sixths(@start), sixths(@start + (@count - 1) * @step), sixths(@step))
}

test "a span has its own values and no others" (sample: Sample) {
  expect sample.span().count() == whole(sample.count)
  for count in -15..45 {
    expect sample.span().has(sixths(count)) == sample.values().has(sixths(count))
  }
}

test "each value is in exactly one half" (sample: Sample) {
  expect (sample.span().halves() is none) == (sample.count == 1)
  (lower, upper) = sample.span().halves() else return
  expect lower != sample.span() and upper != sample.span()
  for value in sample.values() { expect lower.has(value) != upper.has(value) }
}

test "a union leaves out no value" (a: Sample, b: Sample) {
  for value in a.values() + b.values() { expect a.span().union(b.span()).has(value) }
}

test "arithmetic leaves out no result" (a: Sample, operator: Operator, b: Sample) {
  results = of_formula(:operation(operator, :variable(0), :variable(1)), [a.span(), b.span()])
  for x in a.values() {
    for y in b.values() { expect results.has(operator.apply(x, y)) }
  }
}

test "a condition that can hold isn't ruled out" (a: Sample, comparison: Comparison, b: Sample) {
  condition = Condition { left: :variable(0), comparison, right: :variable(1) }
  if a.values().any(x => b.values().any(y => condition.holds([x, y]))) {
    expect may_hold(condition, [a.span(), b.span()])
  }
}
