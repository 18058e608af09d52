// Takes apart one line of a list, such as "folio 2: less tithe: 2s". The line has any number of
// labels, which give it a role, and then its amount.
import unicode
import ./fraction
import ./grammar { Grammar }
import ./ledger { Entry, Possibility }
import ./letters
import ./reader
import ./source { Line }

type Label {
  key: Text,
  colon: Size,      // Where it ends in the line.
  is_spaced: Bool,  // Whether a space, or the end of the line, follows that colon.
}

pub type Role = entry | subtotal | total

pub type Amount =
  | phrase(Entry)
  | name(Text)  // The "[Name]" of a list whose total is carried.

// What can be told from the line alone. It takes the system to tell where the amount begins, so the
// last labels may turn out to be inside it.
pub type ListLine {
  pub readonly line: Line,
  pub readonly role: Role,
  labels: List<Label>,
  brackets: Text,  // Those that end the line, which may be a name. It's empty if there are none.
}

pub fn ListLine.new(line: Line) -> ListLine {
  claim result.line == line

  labels = find_labels(line.text)
  brackets = final_brackets(line.text, labels)

  // A list's name may have colons, and "total" too.
  outside = labels_before(brackets, line.text, labels)
  role: Role = if outside.any(label => label.means_total()) {
    :total
  } else if outside.any(label => label.means_subtotal()) {
    :subtotal
  } else {
    :entry
  }

  ListLine { line, role, labels, brackets }
}

// Every colon ends a label, unless it's between digits, as in "2:13:4".
fn find_labels(text: Str) -> List<Label> {
  var labels = List<Label>(), start: Size = 0
  for colon, byte in text.bytes {
    if byte != ':' { continue }
    next = text.bytes.decode_char(colon + 1)?.0 else ' '
    if next.is_digit() and text.get(colon - 1) is some(last) and last.is_digit() { continue }
    key = letters.key(unicode.trim(text[start..colon]))
    labels.push(Label { key, colon, is_spaced: next.is_space() })
    start = colon + 1
  }

  labels
}

fn Label.means_total(self) -> Bool { @key == "total" }
fn Label.means_subtotal(self) -> Bool { @key is "subtotal" | "sub total" }
fn Label.means_less(self) -> Bool { letters.first_word(@key) == "less" }

// Whether a phrase may begin after it. That needs a space if the system spells something with a
// colon, as in "twa:-hund". A role never needs one, or "folio:total: 2" would be added up.
fn Label.can_be_last(self, system: Grammar) -> Bool { @is_spaced or not system.has_colon() }

fn Label.rest_of(self, text: Str) -> Str {
  from text

  unicode.trim(text[@colon + 1..])
}

// The labels that are left if this ending is cut from the text.
fn labels_before(ending: Str, text: Str, labels: [Label]) -> [Label] {
  from labels

  labels[..labels.count(label => label.colon < text.size - ending.size)]
}

// For "folio 2: [torn]: [Rents: [sic]]", this is "[Rents: [sic]]".
fn final_brackets(text: Str, labels: [Label]) -> Text {
  if not text.ends_with("]") { return "" }
  opened = labels.map(label => label.rest_of(text)).filter(rest => rest.starts_with("["))
  opened.last_where(rest => rest.count("[") >= rest.count("]")) else opened.first() else ""
}

fn ListLine.labels_before(self, ending: Str) -> [Label] {
  from self

  labels_before(ending, @line.text, @labels)
}

// Adding up a "page total" would count its entries twice, and leave it unchecked.
pub fn ListLine.resembles_total(self) -> Bool {
  @role is not :total
    and @labels_before(@brackets)
      .any(label => label.key.contains("total") and not label.means_subtotal())
}

// This takes the line's phrase or name, since that may have "less" and a colon of its own.
fn ListLine.deducts(self, counted: Str) -> Bool {
  @labels_before(counted).any(label => label.means_less())
}

// What the line's phrase may be: the whole line, and then what follows each label.
fn ListLine.possible_phrases(self, system: Grammar) -> List<Text> {
  var phrases: List<Text> = [@line.text]
  for label in @labels {
    if label.can_be_last(system) { phrases.push(label.rest_of(@line.text)) }
  }

  phrases
}

// The labels that aren't counted, as they were typed. Any that could be one phrase stay together.
fn ListLine.passed_over(self, counted: Str, system: Grammar) -> List<Text> {
  labels = @labels_before(counted)
  var typed = List<Text>(), start: Size = 0
  for at, label in labels {
    if label.can_be_last(system) or at == labels.size - 1 {
      typed.push(unicode.trim(@line.text[start..label.colon]))
      start = label.colon + 1
    }
  }

  typed
}

// Whether no amount is lost by counting only this much of the line. Plain figures may be a date or
// a folio.
spec fn ListLine.drops_no_amount(self, counted: Str, system: Grammar) -> Bool {
  every label in @passed_over(counted, system) {
    reader.analyze(system, label).readings.is_empty() or fraction.parse(label) is not none
  }
}

fn ListLine.check_nothing_dropped(self, counted: Str, system: Grammar) {
  claim succeeds == @drops_no_amount(counted, system)

  for label in @passed_over(counted, system) {
    if fraction.parse(label) is none and not reader.analyze(system, label).readings.is_empty() {
      fail @line.mistake(
        "the label \"{label}\" is a phrase, and wouldn't be counted. "
          + "Make it part of the amount, or else reword it"
      )
    }
  }
}

spec fn is_readable(phrase: Str, system: Grammar) -> Bool {
  reader.analyze(system, phrase).readings.size > 0 or fraction.parse(phrase) is not none
}

// Whether the entry has all that the reader makes of the phrase, and nothing else.
spec fn has_readings_of(entry: Entry, phrase: Str, system: Grammar) -> Bool {
  derivations = reader.analyze(system, phrase).derivations
  entry.phrase == phrase
    and entry.plain_number == fraction.parse(phrase)
    and entry.possibilities.size == derivations.size
    and every at, each in derivations {
      entry.possibilities[at].amount == each.amount and entry.possibilities[at].usage == each.usage
    }
}

fn ListLine.read_phrase(self, phrase: Str, system: Grammar) -> Entry? {
  claim (result is not none) == is_readable(phrase, system)
  claim if result is some(entry) { has_readings_of(entry, phrase, system) }

  analysis = reader.analyze(system, phrase)
  plain_number = fraction.parse(phrase)
  if analysis.readings.is_empty() and plain_number is none { return none }
  possibilities =
    analysis.derivations.map(each => Possibility { amount: each.amount, usage: each.usage })
  Entry { line: @line.number, phrase, possibilities, plain_number }
}

// Whether the entry has the line's phrase, no other place to end the label gives a reading, and no
// label is an amount.
pub spec fn ListLine.has_entry(self, entry: Entry, system: Grammar) -> Bool {
  opaque

  phrases = @possible_phrases(system)
  (any phrase in phrases { has_readings_of(entry, phrase, system) })
    and @drops_no_amount(entry.phrase, system)
    and every phrase in phrases { phrase == entry.phrase or not is_readable(phrase, system) }
}

fn ListLine.read_entry(self, system: Grammar) -> Entry {
  claim if succeeds { @has_entry(result, system) }

  phrases = @possible_phrases(system)
  match phrases.filter_map(phrase => @read_phrase(phrase, system)) {
    [entry] => {
      @check_nothing_dropped(entry.phrase, system)
      entry
    }
    [longer, shorter, ..] => fail @line.mistake(
      "can't tell where the label ends: is the phrase \"{longer.phrase}\" or \"{shorter.phrase}\"?"
    )
    // A typo has to stop the test. It isn't evidence against the candidates.
    [] => {
      phrase = phrases[phrases.size - 1]
      fail @line.mistake(reader.analyze(system, phrase).complaint(phrase))
    }
  }
}

// Brackets that the system reads are a phrase, and not a name.
fn ListLine.ends_in_name(self, system: Grammar) -> Bool {
  not @brackets.is_empty()
    and @possible_phrases(system).all(phrase => @read_phrase(phrase, system) is none)
}

// An entry's line has either a phrase or a name.
pub spec fn ListLine.has_phrase(self, entry: Entry, is_deducted: Bool, system: Grammar) -> Bool {
  not @ends_in_name(system) and @has_entry(entry, system) and is_deducted == @deducts(entry.phrase)
}

pub spec fn ListLine.has_name(self, is_deducted: Bool, system: Grammar) -> Bool {
  @ends_in_name(system)
    and @drops_no_amount(@brackets, system)
    and is_deducted == @deducts(@brackets)
}

// Returns an entry's amount, and whether it's deducted.
pub fn ListLine.amount(self, system: Grammar) -> (Amount, Bool) {
  claim if succeeds {
    match result.0 {
      :phrase(entry) => @has_phrase(entry, result.1, system)
      :name(name) => name == @brackets and @has_name(result.1, system)
    }
  }

  if @ends_in_name(system) {
    @check_nothing_dropped(@brackets, system)
    return (:name(@brackets), @deducts(@brackets))
  }

  entry = @read_entry(system)
  is_deducted = @deducts(entry.phrase)
  (:phrase(entry), is_deducted)
}

// The amount of a subtotal or a total. It's left unread if its role is clear without that, so that
// a mistake in the sum's entries is reported first.
pub type Stated = read(Entry) | unread(ListLine)

pub spec fn ListLine.states(self, stated: Stated, system: Grammar) -> Bool {
  match stated {
    :read(entry) => @has_entry(entry, system)
    :unread(own) => own == self
  }
}

// Refuses a subtotal or a total that carries a list, or has a second role.
pub fn ListLine.stated(self, system: Grammar) -> Stated {
  claim if succeeds { @states(result, system) }

  if @ends_in_name(system) {
    fail @line.mistake("a total or a subtotal needs a phrase, so carry {@brackets} as an entry")
  }

  // Only reading the line can tell whether a "less" is a label or a part of the phrase.
  has_less = @labels.any(label => label.means_less())
  stated: Stated = if has_less { :read(@read_entry(system)) } else { :unread(self) }
  is_deducted = stated is :read(entry) and @deducts(entry.phrase)
  is_both = @role is :total and @labels_before(@brackets).any(label => label.means_subtotal())
  if is_deducted or is_both {
    fail @line.mistake("a line can have only one of the roles total, subtotal and less")
  }

  stated
}

pub fn Stated.entry(self, system: Grammar) -> Entry {
  match self {
    :read(entry) => entry
    :unread(line) => line.read_entry(system)
  }
}
