// Parses a system file. README.md describes the format.
import unicode
import ./formula { Formula }
import ./formula_syntax { Definition, Tokens }
import ./fraction { Fraction }
import ./grammar { Class, Figures, Form, Grammar, Piece, Rule, Spelling, Word }
import ./letters
import ./lexicon { Lexicon }
import ./reading { Reading, Selection, selections }
import ./source { Line, Mistake }
import ./usage { Meaning, Usage }

type Builder {
  redefinitions: List<Redefinition>,
  // These two hold what's defined above the current line.
  classes: List<Class> = [],
  words: Lexicon = Lexicon(),
}

// A line such as "hundred = 100 or 120", cut at its first "=".
type Equation { line: Line, left: Text, right: Tokens }

fn Equation.new(line: Line) -> Equation {
  (left, some(right)) = line.text.cut('=') else fail line.mistake("expected WORD = VALUE")
  Equation { line, left: unicode.trim(left), right: formula_syntax.tokenize(right) }
}

// An equation from outside the file, which replaces the values of the word with this key.
type Redefinition { key: Text, equation: Equation }

fn Redefinition.new(line: Line) -> Redefinition {
  equation = Equation(line)
  Redefinition { key: letters.key(equation.left), equation }
}

fn Builder.parse_definition(self, equation: Equation, slots: [Text]) -> Definition {
  formula_syntax.parse(equation.right, slots, @words) catch malformed {
    fail equation.line.mistake(malformed.message)
  }
}

// Spellings are joined to make phrases. These checks make sure that joining them can't change their
// keys, or a generated phrase might not read back.
fn check_edges(line: Line, text: Str) {
  key = letters.key(text)
  if key.is_empty() { fail line.mistake("a spelling is missing") }
  if key.starts_with(" ") or key.ends_with(" ") {
    fail line.mistake("\"{text}\" can't begin or end with a hyphen or a comma")
  }
}

fn parse_spelling(line: Line, text: Str) -> Spelling {
  if text.char_list().first() is some(letter) and letters.is_mark(letter) {
    fail line.mistake("a spelling can't begin with a combining mark")
  }

  // Printing would replace these characters, and then the printed phrase wouldn't read back.
  var printable = ""
  for letter in text.chars {
    if not letter.is_unsafe_to_print() {
      printable.push_char(letter)
    } else if letter.is_space() {
      printable.push(' ')
    } else {
      code = Int(letter).hex(4).upper_ascii()
      fail line.mistake("a spelling can't have the invisible character U+{code}")
    }
  }

  Spelling(printable)
}

fn Builder.senses_of(self, line: Line, name: Str) -> List<Frozen<Reading>> {
  match @words.spelled(name) {
    [word] => word.senses
    [] => fail line.mistake("\"{name}\" isn't a slot or a word that's defined earlier")
    else => fail line.mistake("\"{name}\" is defined more than once, so a formula can't name it")
  }
}

fn Builder.unit_choices(self, line: Line, names: [Text]) -> List<Selection> {
  selections(names.map(name => @senses_of(line, name)))
}

fn make_sense(
  name: Str,
  original: Line,
  is_open: Bool,
  formula: Formula,
  units: Selection,
) -> Frozen<Reading> {
  claim result.follows_its_parts()
  claim result.amount.is_exactly(formula.exact(units.values()))
    and result.usage.settles(units.usage)

  value = formula.evaluate(units.values())
  own = if is_open {
    Usage.of(Meaning { line: original.number, word: name, value })
  } else {
    Usage()
  }

  assumed = units.usage.merge(own) else panic("a word's units come from earlier lines")
  Frozen.of(Reading(name, value, Frozen.of(formula), units: units.readings, usage: assumed))
}

// "100 or 5 score" is one sense. A value that repeats under other meanings is another.
fn without_repeats(senses: [Frozen<Reading>]) -> List<Frozen<Reading>> {
  claim every sense in result { senses.has(sense) }
  claim every sense in senses { has_sense(result, sense.amount, sense.usage) }

  var kept = List<Frozen<Reading>>(), seen = Set<(Fraction, Usage)>()
  for sense in senses {
    invariant every key in seen { has_sense(kept, key.0, key.1) }

    if seen.add((sense.amount, sense.usage)) { kept.push(sense) }
  }

  kept
}

spec fn has_sense(senses: [Frozen<Reading>], amount: Fraction, assumed: Usage) -> Bool {
  any sense in senses { sense.amount == amount and sense.usage.settles(assumed) }
}

spec fn has_alternative(senses: [Frozen<Reading>], formula: Formula, choices: [Selection]) -> Bool {
  every units in choices {
    any sense in senses {
      sense.amount.is_exactly(formula.exact(units.readings.map(unit => unit.amount)))
        and sense.usage.settles(units.usage)
    }
  }
}

proof fn repeats_add_nothing(
  all: [Frozen<Reading>],
  kept: [Frozen<Reading>],
  formula: Formula,
  choices: [Selection],
) {
  require has_alternative(all, formula, choices)
  require every sense in all { has_sense(kept, sense.amount, sense.usage) }
  claim has_alternative(kept, formula, choices)
}

fn Builder.parse_senses(
  self,
  name: Str,
  original: Equation,
  replacement: Equation?,
) -> List<Frozen<Reading>> {
  claim if succeeds {
    every sense in result { sense.follows_its_parts() }
  }

  // Each alternative is kept under every meaning of the words that it's built on.
  claim if succeeds {
    used = replacement else original
    parsed = @parse_definition(used, [])
    every formula in parsed.alternatives {
      has_alternative(result, formula, @unit_choices(used.line, parsed.variables))
    }
  }

  equation = replacement else original
  line = equation.line
  definition = @parse_definition(equation, [])
  if not definition.conditions.is_empty() {
    fail line.mistake("only a line with slots takes \"if\"")
  }

  // A value from outside is an assumption, and is reported as one even if it's the only one.
  is_open = definition.alternatives.size > 1 or replacement is not none
  choices = @unit_choices(line, definition.variables)
  var senses = List<Frozen<Reading>>()
  for at, formula in definition.alternatives {
    invariant every sense in senses { sense.follows_its_parts() }
    invariant every earlier in definition.alternatives[..at] {
      has_alternative(senses, earlier, choices)
    }

    added = choices.map(units => make_sense(name, original.line, is_open, formula, units))
    prove every index, units in choices {
      added[index].amount.is_exactly(formula.exact(units.values()))
        and added[index].usage.settles(units.usage)
    }

    senses.append(added)
  }

  if senses.first_where(sense => sense.amount.is_negative()) is some(sense) {
    fail line.mistake("\"{name}\" would be {sense.amount}, which is below zero")
  }

  distinct = without_repeats(senses)
  prove every formula in definition.alternatives {
    has_alternative(distinct, formula, choices)
  } by {
    repeats_add_nothing(senses, distinct, formula, choices)
  }

  distinct
}

fn parse_spellings(equation: Equation) -> List<Spelling> {
  var spellings = List<Spelling>()
  for text in equation.left.split('|').map(each => unicode.trim(each)) {
    check_edges(equation.line, text)
    spelling = parse_spelling(equation.line, text)
    if spellings.all(other => other.key != spelling.key) { spellings.push(spelling) }
  }

  spellings
}

fn Builder.parse_word(edit self, line: Line) -> Word {
  equation = Equation(line)
  spellings = parse_spellings(equation)
  has_or = equation.right.has_or()
  if @words.conflict(line.number, spellings, is_disputed: has_or) is some(conflict) {
    fail line.mistake(
      "\"{conflict.spelling}\" is also defined on line {conflict.other_line}, but a word with "
        + `"or" can have only one line. Put any second spellings on that line, after "|"`
    )
  }

  replacement = @redefinitions
    .last_where(each => spellings.any(spelling => spelling.key == each.key))
    .map(each => each.equation)
  senses = @parse_senses(spellings[0].text, equation, replacement)
  word = Word {
    line: line.number,
    spellings,
    has_or,
    senses,
    redefined_at: replacement?.line.place,
  }

  @words.add(Frozen.of(word))
  word
}

type Pattern { pieces: List<Piece> = [], slot_names: List<Text> = [] }

// Parses the inside of `<digit>` or `<count:digit>`, and returns the slot's name and class.
fn Builder.parse_slot(self, line: Line, text: Str) -> (Text, Size) {
  (name, labeled) = text.cut(':')
  class_name = letters.key(unicode.trim(labeled else name))
  class =
    @find_class(class_name) else fail line.mistake("there's no class [{class_name}] above this one")

  (letters.key(unicode.trim(name)), class)
}

fn Builder.parse_pattern(self, line: Line, text: Str) -> Pattern {
  check_edges(line, text)
  if text.has('|') {
    fail line.mistake("give each pattern its own line, without \"|\"")
  }

  var pattern = Pattern {}, rest = text
  loop {
    (literal, opened) = rest.cut('<')
    if not literal.is_empty() { pattern.pieces.push(:literal(parse_spelling(line, literal))) }
    inside = opened else return pattern
    (slot, some(after)) = inside.cut('>') else fail line.mistake("a slot has no closing \">\"")
    (name, class) = @parse_slot(line, slot)
    if pattern.slot_names.has(name) {
      fail line.mistake("two slots are called \"{name}\", so name one as in <other:class>")
    }

    pattern.slot_names.push(name)
    pattern.pieces.push(:slot(class))
    rest = after
  }
}

fn Builder.parse_rule(self, line: Line) -> Rule {
  (left, right) = line.text.cut('=')
  pattern = @parse_pattern(line, unicode.trim(left))
  definition = if right is not none {
    @parse_definition(Equation(line), pattern.slot_names)
  } else if pattern.pieces.size == 1 {
    Definition { alternatives: [:variable(0)], conditions: [], variables: pattern.slot_names }
  } else {
    fail line.mistake("expected PATTERN = FORMULA")
  }

  [formula] = definition.alternatives else fail line.mistake("only a word takes \"or\"")
  for index, name in pattern.slot_names {
    if not formula.mentions(index) {
      fail line.mistake("the formula leaves out the slot \"{name}\"")
    }
  }

  Rule {
    pattern: pattern.pieces,
    formula: Frozen.of(formula),
    conditions: definition.conditions,
    unit_choices: @unit_choices(line, definition.variables[pattern.slot_names.size..]),
  }
}

fn parse_figures(text: Str) -> Figures? {
  (first, last) = text.cut_text("..")
  low = try fraction.parse_digits(unicode.trim(first))
  high = try fraction.parse_digits(unicode.trim(try last))
  Figures { low, high }
}

fn Builder.parse_form(edit self, line: Line) -> Form {
  if parse_figures(line.text) is some(range) {
    if range.high.is_below(range.low) { fail line.mistake("the range is empty") }
    return :figures(range)
  }

  if line.text.cut('=').0.has('<') { :rule(@parse_rule(line)) } else { :word(@parse_word(line)) }
}

fn Builder.find_class(self, name: Str) -> Size? { @classes.find_where(class => class.name == name) }

fn Builder.add_class(edit self, section: source.Section) {
  name = letters.key(section.name)
  if @find_class(name) is not none { fail section.heading.mistake("[{name}] is defined twice") }
  if section.lines.is_empty() { fail section.heading.mistake("[{name}] is empty") }
  var forms = List<Form>()
  for line in section.lines { forms.push(@parse_form(line)) }
  @classes.push(Class { name, forms })
}

// Each has to name a word of the system that can be disputed, and a different one.
fn Builder.check_redefinitions(self, redefinitions: [Redefinition]) {
  var named = Set<Int>()
  for each in redefinitions {
    line = each.equation.line
    spelled = @words.spelled(each.key)
    word = spelled.first() else fail line.mistake("the system has no word \"{each.key}\"")
    name = word.spellings[0].text
    if @words.conflict(word.line, word.spellings, is_disputed: true) is some(conflict) {
      fail line.mistake(
        if spelled.size > 1 {
          "the system defines \"{each.key}\" more than once"
        } else {
          "\"{name}\" can't be disputed, since the system defines "
            + "\"{conflict.spelling}\" more than once"
        }
      )
    }

    if not named.add(word.line) {
      fail line.mistake("\"{name}\" is given twice, so join its values with \"or\"")
    }
  }
}

// A text's `let` lines replace the values of the system's words, and `overrides`, which come from
// --let, replace those in turn.
pub fn parse(
  file_name: Str,
  contents: Str,
  text_lets: [Line] = [],
  overrides: [Line] = [],
) -> Grammar {
  outline = source.outline(file_name, contents, :system)
  if outline.preamble is [line, ..] { fail line.mistake("expected a heading such as [digit]") }
  var builder = Builder { redefinitions: (text_lets + overrides).map(line => Redefinition(line)) }
  for section in outline.sections { builder.add_class(section) }
  builder.check_redefinitions(builder.redefinitions[..text_lets.size])
  builder.check_redefinitions(builder.redefinitions[text_lets.size..])
  start = builder.find_class("number")
    else fail Mistake { place: file_name, message: "there's no [number] class for whole phrases" }

  Grammar { classes: builder.classes, start }
}
