// Parses what follows the `=` of a definition:
//
//   definition = sum {"or" sum} ["if" condition {"and" condition}]
//   condition  = sum comparison sum
//   sum        = product {("+" | "-") product}
//   product    = factor {"*" factor | "/" figure}
//   factor     = number [name] | name | "(" sum ")"
import unicode
import ./formula { Comparison, Condition, Formula }
import ./fraction { Fraction }
import ./letters
import ./lexicon { Lexicon }

pub data Definition {
  alternatives: List<Formula>,
  conditions: List<Condition>,
  variables: List<Text>,  // The slots, and then the words that the formulas name.
}

pub data Malformed { message: Text }

type Kind = figure | name | symbol
type Token { kind: Kind, text: Text, follows_space: Bool = false }

fn is_symbol(letter: Char) -> Bool {
  letter is '+' | '-' | '*' | '×' | '/' | '(' | ')' | '<' | '>' | '=' | '!' | ','
}

// The text can't be empty or begin with a space.
fn first_token(text: Str) -> Token {
  if text.first_bytes(2) is "<=" | ">=" | "!=" { return Token { kind: :symbol, text: text[..2] } }
  (letter, size) = text.bytes.decode_char(0) else panic("there's a token to read")
  if is_symbol(letter) { return Token { kind: :symbol, text: text[..size] } }
  (word, _) = unicode.split_prefix_where(text, next => not is_symbol(next) and not next.is_space())
  if word is "or" | "if" | "and" { return Token { kind: :symbol, text: word } }
  Token { kind: if letter.is_digit() { :figure } else { :name }, text: word }
}

// A definition that hasn't been parsed, and may be malformed.
pub type Tokens { list: List<Token> }

pub fn tokenize(text: Str) -> Tokens {
  var tokens = List<Token>(), rest = unicode.trim(text)
  while not rest.is_empty() {
    trimmed = unicode.trim(rest)
    token = Token { ..first_token(trimmed), follows_space: trimmed.size < rest.size }
    rest = trimmed[token.text.size..]
    tokens.push(token)
  }

  Tokens { list: tokens }
}

pub fn Tokens.has_or(self) -> Bool { @list.any(token => token.text == "or") }

type Parser {
  tokens: [Token],
  at: Size = 0,
  variables: List<Text>,
  slots: [Text],
  words: read Lexicon,
}

fn Parser.sees(self, kind: Kind) -> Bool { @tokens.get(@at)?.kind == kind }

fn Parser.eat(edit self, symbol: Str) -> Bool {
  is_next = @sees(:symbol) and @tokens[@at].text == symbol
  if is_next { @at += 1 }
  is_next
}

fn Parser.expected(self, what: Str) -> Malformed {
  place = if @tokens.get(@at) is some(token) { "\"{token.text}\"" } else { "the end" }
  Malformed { message: "expected {what} at {place}" }
}

fn Parser.figure(edit self) -> Fraction {
  if not @sees(:figure) { fail @expected("a number") }
  value = fraction.parse(@tokens[@at].text) else fail @expected("a number")
  @at += 1
  value
}

// Reads the figure after a slash, and returns one over it.
fn Parser.reciprocal(edit self) -> Fraction {
  fraction.whole(1).over(@figure()) else fail Malformed { message: "can't divide by zero" }
}

fn Parser.number(edit self) -> Fraction {
  first = @figure()
  if @eat("/") { return first.times(@reciprocal()) }
  if not @sees(:figure) { return first }
  top = @figure()
  if not @eat("/") { fail @expected("\"/\"") }
  first.plus(top.times(@reciprocal()))
}

// Whether this token is a "-" that touches both the token before it and a name after it.
fn Parser.is_hyphen(self, at: Size) -> Bool {
  @tokens[at..] is [dash, next, ..]
    and dash.text == "-"
    and next.kind == :name
    and not dash.follows_space
    and not next.follows_space
}

fn Parser.after_names(self, start: Size) -> Size {
  var end = start
  while @tokens.get(end)?.kind == :name { end += 1 }
  end
}

fn Parser.written(self, start: Size, end: Size) -> Text {
  @tokens[start..end]
    .map(token => if token.follows_space { " {token.text}" } else { token.text })
    .join("")
    .trim()
}

// Returns the name that starts here, and where it ends. It may have several words, as "great gross"
// does, and it takes in hyphens if that spells a slot or a word, such as "dix-sept".
fn Parser.name_at(self, start: Size) -> (Text, Size) {
  var end = @after_names(start), further = end
  while @is_hyphen(further) {
    further = @after_names(further + 1)
    longer = letters.key(@written(start, further))
    if @slots.has(longer) or not @words.spelled(longer).is_empty() { end = further }
  }

  (letters.key(@written(start, end)), end)
}

fn Parser.variable(edit self) -> Formula {
  (name, end) = @name_at(@at)

  // With a slot, "centum-lack" is a subtraction. But nobody means 84 by "ninety-six".
  if @is_hyphen(end) {
    (next, next_end) = @name_at(end + 1)
    if not @slots.has(name) and not @slots.has(next) {
      fail Malformed {
        message: "\"{@written(@at, next_end)}\" isn't a word that's defined earlier. "
          + `To subtract, put spaces around "-"`,
      }
    }
  }

  @at = end
  if @variables.find(name) is some(index) { return :variable(index) }
  @variables.push(name)
  :variable(@variables.size - 1)
}

fn Parser.factor(edit self) -> Formula {
  max_depth 1000  // This only keeps a damaged file from overflowing the stack.

  if @sees(:name) { return @variable() }
  if @sees(:figure) {
    count = Formula.number(@number())
    return if @sees(:name) { :operation(:times, count, @variable()) } else { count }
  }

  if not @eat("(") { fail @expected("a number or a name") }
  inner = @sum()
  if not @eat(")") { fail @expected("\")\"") }
  inner
}

fn Parser.product(edit self) -> Formula {
  var left = @factor()
  loop {
    if @eat("*") or @eat("×") {
      left = :operation(:times, left, @factor())
    } else if @eat("/") {
      left = :operation(:times, left, :number(@reciprocal()))
    } else {
      return left
    }
  }
}

fn Parser.sum(edit self) -> Formula {
  var left = @product()
  loop {
    if @eat("+") {
      left = :operation(:plus, left, @product())
    } else if @eat("-") {
      left = :operation(:minus, left, @product())
    } else {
      return left
    }
  }
}

fn Parser.condition(edit self) -> Condition {
  left = @sum()
  for comparison in Comparison.all {
    if @eat(comparison.symbol) { return Condition { left, comparison, right: @sum() } }
  }

  fail @expected("a comparison such as <")
}

fn Parser.definition(edit self) -> Definition {
  var alternatives: List<Formula> = [@sum()], conditions = List<Condition>()
  while @eat("or") { alternatives.push(@sum()) }
  if @eat("if") {
    conditions.push(@condition())
    while @eat("and") { conditions.push(@condition()) }
  }

  if @at < @tokens.size { fail @expected("an operator") }
  Definition { alternatives, conditions, variables: @variables }
}

pub fn parse(tokens: Tokens, slots: [Text], words: Lexicon) -> Definition {
  var parser = Parser { tokens: tokens.list, variables: copy slots, slots, words }
  parser.definition() catch TooDeep(_) {
    fail Malformed { message: "the parentheses are nested too deeply" }
  }
}
