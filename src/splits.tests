import ./grammar_file

const classes_above = """
  [d]
  zero = 0
  one = 1
  two = 2
  three = 3
  [unit]
  score = 20
  myriad = 10000
  vast = 1000000000000000000000000
  [any]
  1..999999999999
  [number]
  """

fn splits_of(line: Str, target: Str) -> List<Text> {
  system = grammar_file.parse("f", "{classes_above}\n{line}")
  [:rule(rule)] = system.classes[system.start].forms else panic("the line is a rule")
  value = fraction.parse(target) else panic("the target is a number")
  Splits(rule, reach_of_classes(system), rule.unit_choices[0].values(), value)
    .map(values => values.map(each => each.text()).join(" "))
    .sorted()
}

expect splits_of("<a:d> <b:d> = a + b", "4") == ["1 3", "2 2", "3 1"]
expect splits_of("<a:d> <b:d> = a + b if b < a", "4") == ["3 1"]
expect splits_of("<a:d> <b:d> = a + b", each("7", "1/2")) == []
expect splits_of("<a:d> from <b:d> <unit> = b * unit - a", "58") == ["2 3 20"]
expect splits_of("half <d> <unit> = (d - 1/2) * unit", "50") == ["3 20"]
expect splits_of("<a:d> <b:d> = a * b if b > 1", "0") == ["0 2", "0 3"]
expect splits_of("<d> squared = d * d", "9") == ["3"]
expect splits_of("<a:unit> <b:unit> = a + b", "500000000000000000000000") == []
expect splits_of("<d>=d*vast", "2000000000000000000000000") == ["2 1000000000000000000000000"]

// Stops at the first split, since there may be a trillion.
fn reaches(line: Str, target: Int) -> Bool {
  system = grammar_file.parse("f", "{classes_above}\n{line}")
  [:rule(rule)] = system.classes[system.start].forms else panic("the line is a rule")
  Splits(rule, reach_of_classes(system), rule.unit_choices[0].values(), whole(target)).first()
    is not none
}

expect not reaches("<a:any> less than <b:any> = b - a if a < b", 0)

test "a condition on a rule's own result is decided without trying each split" {
  (symbol, expected) =
    each(("<", ""), ("<=", "0"), ("=", "0"), ("!=", "1"), (">=", "01"), (">", "1"))
  mirrored = if symbol.has('<') { symbol.replace("<", ">") } else { symbol.replace(">", "<") }
  condition = each("b {symbol} a", "a {mirrored} b", "b - a {symbol} 0", "0 {mirrored} b - a")
  reached = [0, 1].filter(n => reaches("<a:any> from <b:any> = b - a if {condition}", n))
  expect reached.map(n => "{n}").join("") == expected
}
