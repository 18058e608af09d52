// Parses a text file, which has lists with stated totals. README.md describes the format.
import unicode
import ./fraction { Fraction }
import ./grammar { Grammar }
import ./letters
import ./reader
import ./source { Line, Mistake, Section }
import ./usage { Usage }

// A value that a phrase has, so long as its words mean what the usage says.
pub data Possibility { amount: Fraction, usage: Usage }

pub data Entry {
  line: Int,
  phrase: Text,
  possibilities: List<Possibility>,
  plain_number: Fraction?,  // Its value under a candidate that leaves it no possibility.
}

// Something that a sum counts.
pub data Term { entry: Entry, is_deducted: Bool }

// What the term adds to its sum if its phrase has this value. It also turns that back into the
// value.
pub fn Term.signed(self, value: Fraction) -> Fraction {
  if @is_deducted { value.negated() } else { value }
}

// A list and its stated total.
pub data Account { title: Text, terms: List<Term>, total: Entry }

pub fn Account.phrases(self) -> List<Entry> { @terms.map(term => term.entry) + [@total] }

// A text whose phrases haven't been read, since its `let` lines have to go into the system first.
pub data Document { lets: List<Line>, sections: List<Section> }

pub fn parse(file_name: Str, contents: Str) -> Document {
  // Every line after the `let` lines is in a list.
  claim if succeeds {
    result.sections.size > 0
      and source.has_no_heading(source.lines(file_name, contents)[..result.lets.size])
      and source.are_cut_from(
        result.sections,
        source.lines(file_name, contents)[result.lets.size..],
      )
  }

  outline = source.outline(file_name, contents)
  lets = outline.preamble.map(line => {
    text = line.text.strip_prefix("let ")
      else fail line.mistake("expected \"let WORD = VALUES\" or a heading such as [Rents]")

    Line { ..line, text }
  })

  // With no totals, any value would fit.
  if outline.sections.is_empty() {
    fail Mistake { place: file_name, message: "there's no list to test" }
  }

  Document { lets, sections: outline.sections }
}

// A line may have several labels, as "folio 2: cod: a hundred" does.
fn labels(text: Str) -> List<Text> {
  (before, some(_)) = text.cut_last(':') else return []
  before.split(':').map(label => letters.key(unicode.trim(label)))
}

fn is_total(line: Line) -> Bool { labels(line.text).any(label => label == "total") }

// Adding up a subtotal would count its entries twice, and leave it unchecked.
fn resembles_total(line: Line) -> Bool { labels(line.text).any(label => label.contains("total")) }

// The phrase is cut off first, since it may have "less" and a colon of its own.
fn is_deduction(line: Line, phrase: Str) -> Bool {
  labels(line.text.trim_suffix(phrase)).any(label => label.words().first() == "less")
}

// Whether the colon between these two texts can end a label. Those in "2:13:4" can't.
fn may_end_label(system: Grammar, before: Str, after: Str) -> Bool {
  (next, _) = after.bytes.decode_char(0) else return true
  is_in_figures = next.is_digit() and before.bytes.last() is some(last) and last.is_digit()
  next.is_space() or not (is_in_figures or system.has_colon())
}

// What the line's phrase may be: the whole line, and then what follows each label.
fn possible_phrases(system: Grammar, line: Line) -> List<Text> {
  var phrases: List<Text> = [line.text], rest = line.text[..]
  while rest.cut(':') is (before, some(after)) {
    if may_end_label(system, before, after) { phrases.push(unicode.trim(after)) }
    rest = after
  }

  phrases
}

// Whether the entry has all that the reader makes of the phrase, and nothing else.
spec fn Entry.is_reading_of(self, phrase: Str, system: Grammar) -> Bool {
  derivations = reader.analyze(system, phrase).derivations
  @phrase == phrase
    and @plain_number == fraction.parse(phrase)
    and @possibilities.size == derivations.size
    and every at, each in derivations {
      @possibilities[at].amount == each.amount and @possibilities[at].usage == each.usage
    }
}

fn read_phrase(system: Grammar, line: Line, phrase: Str) -> Entry? {
  claim (result is not none) == is_readable(phrase, system)
  claim if result is some(entry) { entry.is_reading_of(phrase, system) }

  derivations = reader.analyze(system, phrase).derivations
  possibilities = derivations.map(each => Possibility { amount: each.amount, usage: each.usage })
  plain_number = fraction.parse(phrase)
  if possibilities.is_empty() and plain_number is none { return none }
  Entry { line: line.number, phrase, possibilities, plain_number }
}

spec fn is_readable(phrase: Str, system: Grammar) -> Bool {
  reader.analyze(system, phrase).readings.size > 0 or fraction.parse(phrase) is not none
}

// Whether the entry has the line's phrase, and no other place to end the label gives a reading.
spec fn Entry.is_read_from(self, line: Line, system: Grammar) -> Bool {
  phrases = possible_phrases(system, line)
  (any phrase in phrases { @is_reading_of(phrase, system) })
    and every phrase in phrases { phrase == @phrase or not is_readable(phrase, system) }
}

fn read_entry(system: Grammar, line: Line) -> Entry {
  claim if succeeds { result.is_read_from(line, system) }

  phrases = possible_phrases(system, line)
  match phrases.filter_map(phrase => read_phrase(system, line, phrase)) {
    [entry] => entry
    [longer, shorter, ..] => fail line.mistake(
      "can't tell where the label ends: is the phrase \"{longer.phrase}\" or \"{shorter.phrase}\"?"
    )
    // A typo has to stop the test. It isn't evidence against the candidates.
    [] => {
      phrase = phrases[phrases.size - 1]
      fail line.mistake(reader.analyze(system, phrase).complaint(phrase))
    }
  }
}

spec fn Term.is_read_from(self, line: Line, system: Grammar) -> Bool {
  @entry.is_read_from(line, system) and @is_deducted == is_deduction(line, @entry.phrase)
}

fn read_term(system: Grammar, line: Line) -> Term {
  claim if succeeds { result.is_read_from(line, system) }

  entry = read_entry(system, line)
  Term { is_deducted: is_deduction(line, entry.phrase), entry }
}

fn check_roles(system: Grammar, line: Line) {
  // The line is read only if it might be a deduction.
  if is_total(line) and is_deduction(line, "") and read_term(system, line).is_deducted {
    fail line.mistake("a line can have only one of the roles total, subtotal and less")
  }
}

// Whether the account has the section's only total, and a term for each of its other lines.
spec fn Account.is_read_from(self, section: Section, system: Grammar) -> Bool {
  totals = section.lines.filter(line => is_total(line))
  others = section.lines.filter(line => not is_total(line))
  totals.size == 1
    and @total.is_read_from(totals[0], system)
    and @terms.size == others.size
    and every at in 0..others.size { @terms[at].is_read_from(others[at], system) }
}

fn read_account(system: Grammar, section: Section) -> Account {
  claim if succeeds { result.is_read_from(section, system) }

  for line in section.lines { check_roles(system, line) }
  others = section.lines.filter(line => not is_total(line))
  if others.first_where(line => resembles_total(line)) is some(line) {
    fail line.mistake(
      "if this is a total, label it \"total\" in a list of its own, or else reword its label"
    )
  }

  [total] = section.lines.filter(line => is_total(line))
    else fail section.heading.mistake("[{section.name}] needs exactly one line \"total: PHRASE\"")

  terms = others.map(line => read_term(system, line))
  if terms.is_empty() {
    fail section.heading.mistake("[{section.name}] has nothing to add up")
  }

  Account { title: section.name, terms, total: read_entry(system, total) }
}

// Whether there's an account for each of the text's lists.
pub spec fn Document.reads_as(self, lists: [Account], system: Grammar) -> Bool {
  lists.size == @sections.size
    and every at in 0..lists.size { lists[at].is_read_from(@sections[at], system) }
}

pub fn Document.read(self, system: Grammar) -> List<Account> {
  claim if succeeds { @reads_as(result, system) }

  @sections.map(section => read_account(system, section))
}
