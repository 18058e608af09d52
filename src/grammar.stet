// A counting system, as the instructor described it.
import ./formula { Condition, Formula }
import ./fraction { Fraction }
import ./letters
import ./reading { Reading, Selection, selections }
import ./usage { Usage }

pub data Spelling { text: Text, key: Text }

pub fn Spelling.new(text: Str) -> Spelling { Spelling { text, key: letters.key(text) } }

pub data Word {
  line: Int,
  spellings: List<Spelling>,  // Any of these is read, and the first is written.
  has_or: Bool,  // Whether its line in the file has "or", even if a `let` replaced that.
  senses: List<Frozen<Reading>>,
  redefined_at: Text?,  // Where its values came from, if it wasn't the system's file.
}

pub fn Word.is_disputed(self) -> Bool { @senses.any(sense => not sense.usage.meanings.is_empty()) }

pub spec fn Word.is_settled_by(self, chosen: Usage) -> Bool {
  any sense in @senses { chosen.settles(sense.usage) }
}

pub type Piece = literal(Spelling) | slot(class: Size)

// A way to combine smaller phrases. Its variables are its slots, and then its units.
pub data Rule {
  pattern: List<Piece>,
  formula: Frozen<Formula>,
  conditions: List<Condition>,
  unit_choices: List<Selection>,  // Each consistent way to understand its units.
}

// The value of the combined phrase, or none if these values can't be combined this way.
pub fn Rule.apply(self, values: [Fraction]) -> Fraction? {
  if not @conditions.all(condition => condition.holds(values)) { return none }
  amount = @formula.evaluate(values)
  if amount.is_negative() { none } else { amount }
}

// Whether the rule only includes another class, and so adds nothing to a phrase's structure.
pub fn Rule.is_inclusion(self) -> Bool { @pattern is [:slot(_)] and @formula is :variable(0) }

// A range of whole numbers that are written in figures.
pub data Figures { low: Fraction, high: Fraction }

pub fn Figures.has(self, value: Fraction) -> Bool {
  value.is_whole() and not value.is_below(@low) and not @high.is_below(value)
}

// One line of a class.
pub type Form = word(Word) | figures(Figures) | rule(Rule)

fn Form.has_colon(self) -> Bool {
  match self {
    :word(word) => word.spellings.any(spelling => spelling.key.has(':'))
    :figures(_) => false
    :rule(rule) => rule.pattern.any(piece => piece is :literal(spelling) and spelling.key.has(':'))
  }
}

pub data Class { name: Text, forms: List<Form> }

// A slot only refers to an earlier class. So a system has finitely many phrases, and a search of
// them always ends.
pub data Grammar {
  classes: List<Class>,
  start: Size,  // The class of whole phrases.
}

pub fn Grammar.words(self) -> List<Word> {
  @classes.flat_map(class => class.forms.filter_map(form => if form is :word(word) {
    word
  } else {
    none
  }))
}

// Whether a phrase may have a colon in it, as "1:20" and "fi:f" do.
pub fn Grammar.has_colon(self) -> Bool {
  @classes.any(class => class.forms.any(form => form.has_colon()))
}

// Every way to settle the meanings of these words, and of the words that they're built on.
pub fn usages(words: [Word]) -> List<Usage> {
  claim every chosen in result {
    every word in words { word.is_settled_by(chosen) }
  }

  claim every meant: Usage {
    if words.all(word => word.is_settled_by(meant)) { result.any(chosen => meant.settles(chosen)) }
  }

  selections(words.map(word => word.senses)).map(selection => selection.usage)
}

// Adds to `chosen` the first meaning of each word that it leaves open. The words go from the top of
// the file, so a word's units are settled before it is.
pub fn Grammar.completed(self, chosen: Usage) -> Usage {
  claim result.settles(chosen)
  claim every word in @words() { word.is_settled_by(result) }

  var all = chosen
  for word in @words() {
    all = word.senses.filter_map(sense => all.merge(sense.usage)).first()
      else panic("a word has a value under each meaning of its units")
  }

  all
}
