// Shows each alternative and its value, where the variables are 2, 3, 4 and so on.
fn worked(text: Str) -> Text {
  definition = parse(tokenize(text), ["a", "b"], Lexicon()) catch malformed {
    return malformed.message
  }

  values = List.filled_by(definition.variables.size, index => fraction.whole(index + 2))
  definition.alternatives
    .map(each => "{each.show(definition.variables)} = {each.evaluate(values)}")
    .join("; ")
}

expect worked("a + b * 20") == "a + b × 20 = 62"
expect worked("(b - 1/2) × 20") == "(b - 1/2) × 20 = 50"
expect worked("10 - b - a") == "10 - b - a = 5"
expect worked("10 - (b - a)") == "10 - (b - a) = 9"
expect worked("5 score or 6 Score") == "5 × score = 20; 6 × score = 24"
expect worked("2 1/2 great gross") == "2 1/2 × great gross = 10"
expect worked("b/20/12") == "b × 1/20 × 1/12 = 1/80"
expect worked("b-a") == "b - a = 1" and worked("centum-a") == "centum - a = 2"
expect worked(each("ninety - six", "ninety -six", "ninety- six")) == "ninety - six = -1"
expect worked("0.25") == "1/4 = 1/4"

expect worked("") == "expected a number or a name at the end"
expect worked("(a + b") == "expected \")\" at the end"
expect worked("a / b") == "expected a number at \"b\""
expect worked("a / 0") == "can't divide by zero"
expect worked("1,000") == "expected an operator at \",\""
expect worked("1 000") == "expected \"/\" at the end"
expect worked("a if b") == "expected a comparison such as < at the end"
expect worked("(".repeat(5000)) == "the parentheses are nested too deeply"

test "each comparison holds for the right ones of 1, 2 and 3" {
  (symbol, expected) =
    each(("<", "1"), ("<=", "12"), ("=", "2"), ("!=", "13"), (">=", "23"), (">", "3"))
  conditions = parse(tokenize("a if a > 0 and a {symbol} 2"), ["a"], Lexicon()).conditions
  passing = [0, 1, 2, 3].filter(a => conditions.all(test => test.holds([fraction.whole(a)])))
  expect passing.map(a => "{a}").join("") == expected
}
