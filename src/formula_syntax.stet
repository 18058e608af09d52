// Parses what follows the `=` of a definition:
//
//   definition = sum {"or" sum} ["if" condition {"and" condition}]
//   condition  = sum comparison sum
//   sum        = product {("+" | "-") product}
//   product    = factor {"*" factor | "/" figure}
//   factor     = number [name] | name | "(" sum ")"
import unicode
import ./formula { Comparison, Condition, Formula }
import ./fraction { Fraction }
import ./letters

pub data Definition {
  alternatives: List<Formula>,
  conditions: List<Condition>,
  variables: List<Text>,  // The slots, and then the words that the formulas name.
}

pub data Malformed { message: Text }

type Kind = figure | name | symbol
type Token { kind: Kind, text: Text }

fn is_symbol(letter: Char) -> Bool {
  letter is '+' | '-' | '*' | '×' | '/' | '(' | ')' | '<' | '>' | '=' | '!' | ','
}

// The text can't be empty or begin with a space.
fn first_token(text: Str) -> Token {
  if text.first_bytes(2) is "<=" | ">=" | "!=" { return Token { kind: :symbol, text: text[..2] } }
  (letter, size) = text.bytes.decode_char(0) else panic("there's a token to read")
  if is_symbol(letter) { return Token { kind: :symbol, text: text[..size] } }
  (word, _) = unicode.split_prefix_where(text, next => not is_symbol(next) and not next.is_space())
  if word is "or" | "if" | "and" { return Token { kind: :symbol, text: word } }
  Token { kind: if letter.is_digit() { :figure } else { :name }, text: word }
}

fn tokenize(text: Str) -> List<Token> {
  var tokens = List<Token>(), rest = unicode.trim(text)
  while not rest.is_empty() {
    token = first_token(rest)
    rest = unicode.trim(rest[token.text.size..])
    tokens.push(token)
  }

  tokens
}

type Parser { tokens: List<Token>, at: Size = 0, variables: List<Text> }

fn Parser.sees(self, kind: Kind) -> Bool { @tokens.get(@at)?.kind == kind }

fn Parser.eat(edit self, symbol: Str) -> Bool {
  is_next = @sees(:symbol) and @tokens[@at].text == symbol
  if is_next { @at += 1 }
  is_next
}

fn Parser.expected(self, what: Str) -> Malformed {
  place = if @tokens.get(@at) is some(token) { "\"{token.text}\"" } else { "the end" }
  Malformed { message: "expected {what} at {place}" }
}

fn Parser.figure(edit self) -> Fraction {
  if not @sees(:figure) { fail @expected("a number") }
  value = fraction.parse(@tokens[@at].text) else fail @expected("a number")
  @at += 1
  value
}

// Reads the figure after a slash, and returns one over it.
fn Parser.reciprocal(edit self) -> Fraction {
  fraction.whole(1).over(@figure()) else fail Malformed { message: "can't divide by zero" }
}

fn Parser.number(edit self) -> Fraction {
  first = @figure()
  if @eat("/") { return first.times(@reciprocal()) }
  if not @sees(:figure) { return first }
  top = @figure()
  if not @eat("/") { fail @expected("\"/\"") }
  first.plus(top.times(@reciprocal()))
}

// A name may have several words, as "great gross" does.
fn Parser.variable(edit self) -> Formula {
  var words = List<Text>()
  while @sees(:name) {
    words.push(@tokens[@at].text)
    @at += 1
  }

  name = letters.key(words.join(" "))
  if @variables.find(name) is some(index) { return :variable(index) }
  @variables.push(name)
  :variable(@variables.size - 1)
}

fn Parser.factor(edit self) -> Formula {
  max_depth 1000  // This only keeps a damaged file from overflowing the stack.

  if @sees(:name) { return @variable() }
  if @sees(:figure) {
    count = Formula.number(@number())
    return if @sees(:name) { :operation(:times, count, @variable()) } else { count }
  }

  if not @eat("(") { fail @expected("a number or a name") }
  inner = @sum()
  if not @eat(")") { fail @expected("\")\"") }
  inner
}

fn Parser.product(edit self) -> Formula {
  var left = @factor()
  loop {
    if @eat("*") or @eat("×") {
      left = :operation(:times, left, @factor())
    } else if @eat("/") {
      left = :operation(:times, left, :number(@reciprocal()))
    } else {
      return left
    }
  }
}

fn Parser.sum(edit self) -> Formula {
  var left = @product()
  loop {
    if @eat("+") {
      left = :operation(:plus, left, @product())
    } else if @eat("-") {
      left = :operation(:minus, left, @product())
    } else {
      return left
    }
  }
}

fn Parser.condition(edit self) -> Condition {
  left = @sum()
  for comparison in Comparison.all {
    if @eat(comparison.symbol) { return Condition { left, comparison, right: @sum() } }
  }

  fail @expected("a comparison such as <")
}

fn Parser.definition(edit self) -> Definition {
  var alternatives: List<Formula> = [@sum()], conditions = List<Condition>()
  while @eat("or") { alternatives.push(@sum()) }
  if @eat("if") {
    conditions.push(@condition())
    while @eat("and") { conditions.push(@condition()) }
  }

  if @at < @tokens.size { fail @expected("an operator") }
  Definition { alternatives, conditions, variables: @variables }
}

pub fn parse(text: Str, slots: [Text]) -> Definition {
  var parser = Parser { tokens: tokenize(text), variables: copy slots }
  parser.definition() catch TooDeep(_) {
    fail Malformed { message: "the parentheses are nested too deeply" }
  }
}
