// Parses a text file, which has lists with stated totals. README.md describes the format.
import unicode
import ./fraction
import ./grammar { Grammar }
import ./ledger { Entry, Possibility, Sum, Term }
import ./letters
import ./reader
import ./source { Line, Mistake, Section }

// A text whose phrases haven't been read, since its `let` lines have to go into the system first.
pub data Document { lets: List<Line>, sections: List<Section> }

pub fn parse(file_name: Str, contents: Str) -> Document {
  // Every line after the `let` lines is in a list.
  claim if succeeds {
    result.sections.size > 0
      and source.has_no_heading(source.lines(file_name, contents)[..result.lets.size], :text)
      and source.are_cut_from(
        result.sections,
        source.lines(file_name, contents)[result.lets.size..],
        :text,
      )
  }

  outline = source.outline(file_name, contents, :text)
  lets = outline.preamble.map(line => {
    text = line.text.strip_prefix("let ")
      else fail line.mistake("expected \"let WORD = VALUES\" or a heading such as [Rents]")

    Line { ..line, text }
  })

  // With no totals, any value would fit.
  if outline.sections.is_empty() {
    fail Mistake { place: file_name, message: "there's no list to test" }
  }

  Document { lets, sections: outline.sections }
}

// Whether the colon between these two texts can end a label. Those in "2:13:4" can't.
fn may_end_label(before: Str, after: Str, needs_space: Bool) -> Bool {
  (next, _) = after.bytes.decode_char(0) else return true
  is_in_figures = next.is_digit() and before.bytes.last() is some(last) and last.is_digit()
  next.is_space() or not (is_in_figures or needs_space)
}

// A line may have several labels, as "folio 2: cod: a hundred" does.
fn typed_labels(text: Str, needs_space: Bool) -> List<Text> {
  var found = List<Text>(), label = "", rest = text
  while rest.cut(':') is (before, some(after)) {
    label.add(before)
    if may_end_label(before, after, needs_space) {
      found.push(unicode.trim(label))
      label.clear()
    } else {
      label.push(':')
    }

    rest = after
  }

  found
}

// The keys of the labels, any of which can give the line a role.
fn labels(text: Str) -> List<Text> {
  typed_labels(text, needs_space: false).map(label => letters.key(label))
}

// The brackets that end a line such as "folio 2: [torn]: [Rents: [sic]]", from after its last
// label.
fn bracketed(line: Line) -> Str? {
  if not line.text.ends_with("]") { return none }
  var found: Str? = none, rest = line.text[..]
  while rest.cut(':') is (_, some(after)) {
    rest = unicode.trim(after)
    if rest.starts_with("[") and (found is none or rest.count("[") >= rest.count("]")) {
      found = rest
    }
  }

  found
}

// A list's name may have colons, and "total" too.
fn labels_outside_brackets(line: Line) -> List<Text> {
  labels(line.text.trim_suffix(bracketed(line) else ""))
}

fn is_total(line: Line) -> Bool { labels_outside_brackets(line).any(label => label == "total") }

fn is_subtotal(line: Line) -> Bool {
  labels_outside_brackets(line).any(label => means_subtotal(label))
}

fn means_subtotal(label: Str) -> Bool { label is "subtotal" | "sub total" }

// Adding up a "page total" would count its entries twice, and leave it unchecked.
fn resembles_total(line: Line) -> Bool {
  labels_outside_brackets(line).any(label => label.contains("total") and not means_subtotal(label))
}

// The phrase is cut off first, since it may have "less" and a colon of its own.
fn is_deduction(line: Line, phrase: Str) -> Bool {
  labels(line.text.trim_suffix(phrase)).any(label => letters.first_word(label) == "less")
}

// What the line's phrase may be: the whole line, and then what follows each label.
fn possible_phrases(system: Grammar, line: Line) -> List<Text> {
  var phrases: List<Text> = [line.text], rest = line.text[..]
  while rest.cut(':') is (before, some(after)) {
    if may_end_label(before, after, needs_space: system.has_colon()) {
      phrases.push(unicode.trim(after))
    }

    rest = after
  }

  phrases
}

// The labels that come before the line's phrase or carried name, as they were typed.
fn labels_before(system: Grammar, line: Line, phrase: Str) -> List<Text> {
  typed_labels(line.text.trim_suffix(phrase), needs_space: system.has_colon())
}

// Whether no amount is lost by counting only this much of the line. Plain figures may be a date or
// a folio.
spec fn drops_no_amount(line: Line, counted: Str, system: Grammar) -> Bool {
  every label in labels_before(system, line, counted) {
    reader.analyze(system, label).readings.is_empty() or fraction.parse(label) is not none
  }
}

fn check_nothing_dropped(system: Grammar, line: Line, counted: Str) {
  claim succeeds == drops_no_amount(line, counted, system)

  for label in labels_before(system, line, counted) {
    if fraction.parse(label) is none and not reader.analyze(system, label).readings.is_empty() {
      fail line.mistake(
        "the label \"{label}\" is a phrase, and wouldn't be counted. "
          + "Make it part of the amount, or else reword it"
      )
    }
  }
}

// Whether the entry has all that the reader makes of the phrase, and nothing else.
spec fn has_readings_of(entry: Entry, phrase: Str, system: Grammar) -> Bool {
  derivations = reader.analyze(system, phrase).derivations
  entry.phrase == phrase
    and entry.plain_number == fraction.parse(phrase)
    and entry.possibilities.size == derivations.size
    and every at, each in derivations {
      entry.possibilities[at].amount == each.amount and entry.possibilities[at].usage == each.usage
    }
}

fn read_phrase(system: Grammar, line: Line, phrase: Str) -> Entry? {
  claim (result is not none) == is_readable(phrase, system)
  claim if result is some(entry) { has_readings_of(entry, phrase, system) }

  derivations = reader.analyze(system, phrase).derivations
  possibilities = derivations.map(each => Possibility { amount: each.amount, usage: each.usage })
  plain_number = fraction.parse(phrase)
  if possibilities.is_empty() and plain_number is none { return none }
  Entry { line: line.number, phrase, possibilities, plain_number }
}

spec fn is_readable(phrase: Str, system: Grammar) -> Bool {
  reader.analyze(system, phrase).readings.size > 0 or fraction.parse(phrase) is not none
}

// Whether the entry has the line's phrase, no other place to end the label gives a reading, and no
// label is an amount.
spec fn is_entry_of(entry: Entry, line: Line, system: Grammar) -> Bool {
  opaque

  phrases = possible_phrases(system, line)
  (any phrase in phrases { has_readings_of(entry, phrase, system) })
    and drops_no_amount(line, entry.phrase, system)
    and every phrase in phrases { phrase == entry.phrase or not is_readable(phrase, system) }
}

fn read_entry(system: Grammar, line: Line) -> Entry {
  claim if succeeds { is_entry_of(result, line, system) }

  phrases = possible_phrases(system, line)
  match phrases.filter_map(phrase => read_phrase(system, line, phrase)) {
    [entry] => {
      check_nothing_dropped(system, line, entry.phrase)
      entry
    }
    [longer, shorter, ..] => fail line.mistake(
      "can't tell where the label ends: is the phrase \"{longer.phrase}\" or \"{shorter.phrase}\"?"
    )
    // A typo has to stop the test. It isn't evidence against the candidates.
    [] => {
      phrase = phrases[phrases.size - 1]
      fail line.mistake(reader.analyze(system, phrase).complaint(phrase))
    }
  }
}

// The "[Name]" that the line has in place of a phrase. Brackets that the system reads are a phrase.
fn carried_name(system: Grammar, line: Line) -> Str? {
  name = try bracketed(line)
  is_phrase =
    possible_phrases(system, line).any(each => read_phrase(system, line, each) is not none)
  if is_phrase { none } else { name }
}

// The lists above the one that's being read. Each is known by its total's position among the sums.
type Above {
  totals: Map<Text, List<Size>> = Map(),  // By the key of the heading.
  carrying_lines: Map<Size, Int> = Map(),
}

fn Above.carry(edit self, line: Line, name: Str) -> Size {
  key = letters.key(unicode.trim(name[1..name.size - 1]))
  totals = @totals.get(key) else fail line.mistake("there's no list {name} above this one")
  [total] = totals else fail line.mistake("there's more than one list {name} above this one")
  if @carrying_lines.get(total) is some(earlier) {
    fail line.mistake("{name} is already carried on line {earlier}")
  }

  @carrying_lines[total] = line.number
  total
}

spec fn is_term_of(term: Term, line: Line, system: Grammar) -> Bool {
  match term.origin {
    :own(entry) => carried_name(system, line) is none
      and is_entry_of(entry, line, system)
      and term.is_deducted == is_deduction(line, entry.phrase)
    :stated_by(_) => carried_name(system, line) is some(name)
      and drops_no_amount(line, name, system)
      and term.is_deducted == is_deduction(line, name)
  }
}

spec fn are_terms_of(terms: [Term], lines: [Line], system: Grammar) -> Bool {
  opaque

  terms.size == lines.size
    and every at in 0..lines.size { is_term_of(terms[at], lines[at], system) }
}

fn read_term(system: Grammar, line: Line, edit above: Above) -> Term {
  claim if succeeds { is_term_of(result, line, system) }

  if carried_name(system, line) is some(name) {
    check_nothing_dropped(system, line, name)
    return Term {
      is_deducted: is_deduction(line, name),
      origin: :stated_by(above.carry(line, name)),
    }
  }

  entry = read_entry(system, line)
  Term { is_deducted: is_deduction(line, entry.phrase), origin: :own(entry) }
}

fn read_terms(system: Grammar, lines: [Line], edit above: Above) -> List<Term> {
  claim if succeeds { are_terms_of(result, lines, system) }

  var terms = List<Term>()
  for line in lines { terms.push(read_term(system, line, edit above)) }
  terms
}

fn check_roles(system: Grammar, line: Line) {
  if not is_total(line) and not is_subtotal(line) { return }
  if carried_name(system, line) is some(name) {
    fail line.mistake("a total or a subtotal needs a phrase, so carry {name} as an entry")
  }

  // The line is read only if it might be a deduction.
  is_deducted = is_deduction(line, "") and is_deduction(line, read_entry(system, line).phrase)
  if is_deducted or (is_total(line) and is_subtotal(line)) {
    fail line.mistake("a line can have only one of the roles total, subtotal and less")
  }
}

// Whether these sums have all of the section's lines, if they come at this position in the text.
// Each subtotal counts the run of lines above it. The only total counts each subtotal, and then the
// last run.
spec fn are_sums_of(sums: [Sum], start: Int, section: Section, system: Grammar) -> Bool {
  opaque

  totals = section.lines.filter(line => is_total(line))
  others = section.lines.filter(line => not is_total(line))
  subtotals = others.filter(line => is_subtotal(line))
  runs = others.split_where(line => is_subtotal(line))
  last = subtotals.size
  totals.size == 1
    and sums.size == last + 1
    and runs.size == last + 1
    and sums[last].terms.size >= last
    and is_entry_of(sums[last].stated, totals[0], system)
    and are_terms_of(sums[last].terms[last..], runs[last], system)
    and every at in 0..last {
      is_entry_of(sums[at].stated, subtotals[at], system)
        and are_terms_of(sums[at].terms, runs[at], system)
        and not sums[last].terms[at].is_deducted
        and sums[last].terms[at].origin is :stated_by(position)
        and position == start + at
    }
}

// Returns the list's subtotals and then its total. The lists above it have `start` sums.
fn read_list(system: Grammar, section: Section, start: Size, edit above: Above) -> List<Sum> {
  claim if succeeds { are_sums_of(result, start, section, system) }

  for line in section.lines { check_roles(system, line) }
  others = section.lines.filter(line => not is_total(line))
  if others.first_where(line => resembles_total(line)) is some(line) {
    fail line.mistake(
      "if this is a total, label it \"total\" in a list of its own, or else reword its label"
    )
  }

  [total] = section.lines.filter(line => is_total(line))
    else fail section.heading.mistake("[{section.name}] needs exactly one line \"total: PHRASE\"")

  if others.is_empty() {
    fail section.heading.mistake("[{section.name}] has nothing to add up")
  }

  subtotals = others.filter(line => is_subtotal(line))
  runs = others.split_where(line => is_subtotal(line))
  var sums = List<Sum>(), counted = List<Term>()
  for at, subtotal in subtotals {
    invariant sums.size == at and counted.size == at
    invariant every done in 0..at {
      is_entry_of(sums[done].stated, subtotals[done], system)
        and are_terms_of(sums[done].terms, runs[done], system)
        and not counted[done].is_deducted
        and counted[done].origin is :stated_by(position)
        and position == start + done
    }

    terms = read_terms(system, runs[at], edit above)
    if terms.is_empty() {
      fail subtotal.mistake("this subtotal has no entries to add up")
    }

    stated = read_entry(system, subtotal)
    sums.push(Sum { title: section.name, is_subtotal: true, terms, stated })
    counted.push(Term { origin: :stated_by(start + at) })
  }

  counted.append(read_terms(system, runs[subtotals.size], edit above))
  prove runs.size == subtotals.size + 1
  stated = read_entry(system, total)
  sums.push(Sum { title: section.name, is_subtotal: false, terms: counted, stated })
  sums
}

// Whether these are the sums of each section in turn.
spec fn are_read_from(sums: [Sum], sections: [Section], system: Grammar) -> Bool {
  section = sections.last() else return sums.is_empty()
  subtotals = section.lines.filter(line => not is_total(line)).filter(line => is_subtotal(line))
  start = sums.size - subtotals.size - 1
  start >= 0
    and are_sums_of(sums[start..], start, section, system)
    and are_read_from(sums[..start], sections[..sections.size - 1], system)
}

pub spec fn Document.reads_as(self, sums: [Sum], system: Grammar) -> Bool {
  are_read_from(sums, @sections, system)
}

pub fn Document.read(self, system: Grammar) -> List<Sum> {
  claim if succeeds { @reads_as(result, system) }

  var sums = List<Sum>(), above = Above {}
  for section in @sections {
    sums.append(read_list(system, section, sums.size, edit above))
    above.totals.get_or_insert(letters.key(section.name), []).push(sums.size - 1)
  }

  sums
}
