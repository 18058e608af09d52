// Parses a text file, and assembles its lists into sums. README.md describes the format.
import unicode
import ./grammar { Grammar }
import ./ledger { Sum, Term }
import ./letters
import ./list_line { ListLine, Stated }
import ./source { Line, Mistake, Section }

// A text whose phrases haven't been read, since its `let` lines have to go into the system first.
pub data Document { lets: List<Line>, sections: List<Section> }

pub fn parse(file_name: Str, contents: Str) -> Document {
  // Every line after the `let` lines is in a list.
  claim if succeeds {
    result.sections.size > 0
      and source.has_no_heading(source.lines(file_name, contents)[..result.lets.size], :text)
      and source.are_cut_from(
        result.sections,
        source.lines(file_name, contents)[result.lets.size..],
        :text,
      )
  }

  outline = source.outline(file_name, contents, :text)
  lets = outline.preamble.map(line => {
    text = line.text.strip_prefix("let ")
      else fail line.mistake("expected \"let WORD = VALUES\" or a heading such as [Rents]")

    Line { ..line, text }
  })

  // With no totals, any value would fit.
  if outline.sections.is_empty() {
    fail Mistake { place: file_name, message: "there's no list to test" }
  }

  Document { lets, sections: outline.sections }
}

// The lists above the one that's being read. Each is known by its total's position among the sums.
type Above {
  totals: Map<Text, List<Size>> = Map(),  // By the key of the heading.
  carrying_lines: Map<Size, Int> = Map(),
}

fn Above.carry(edit self, line: Line, name: Str) -> Size {
  key = letters.key(unicode.trim(name[1..name.size - 1]))
  totals = @totals.get(key) else fail line.mistake("there's no list {name} above this one")
  [total] = totals else fail line.mistake("there's more than one list {name} above this one")
  if @carrying_lines.get(total) is some(earlier) {
    fail line.mistake("{name} is already carried on line {earlier}")
  }

  @carrying_lines[total] = line.number
  total
}

spec fn is_term_of(term: Term, line: ListLine, system: Grammar) -> Bool {
  match term.origin {
    :own(entry) => line.has_phrase(entry, term.is_deducted, system)
    :stated_by(_) => line.has_name(term.is_deducted, system)
  }
}

spec fn are_terms_of(terms: [Term], lines: [ListLine], system: Grammar) -> Bool {
  opaque

  terms.size == lines.size
    and every at in 0..lines.size { is_term_of(terms[at], lines[at], system) }
}

fn read_term(system: Grammar, entry_line: ListLine, edit above: Above) -> Term {
  claim if succeeds { is_term_of(result, entry_line, system) }

  (amount, is_deducted) = entry_line.amount(system)
  match take amount {
    :phrase(entry) => Term { origin: :own(entry), is_deducted }
    :name(name) => Term { origin: :stated_by(above.carry(entry_line.line, name)), is_deducted }
  }
}

fn read_terms(system: Grammar, lines: [ListLine], edit above: Above) -> List<Term> {
  claim if succeeds { are_terms_of(result, lines, system) }

  var terms = List<Term>()
  for line in lines { terms.push(read_term(system, line, edit above)) }
  terms
}

spec fn subtotals_of(lines: [ListLine]) -> [ListLine] {
  lines.filter(line => line.role is not :total).filter(line => line.role is :subtotal)
}

spec fn are_stated_by(amounts: [Stated], lines: [ListLine], system: Grammar) -> Bool {
  amounts.size == lines.size and every at in 0..lines.size { lines[at].states(amounts[at], system) }
}

// Returns what the subtotals state, and what the totals do.
fn stated_amounts(system: Grammar, lines: [ListLine]) -> (List<Stated>, List<Stated>) {
  claim if succeeds {
    are_stated_by(result.0, subtotals_of(lines), system)
      and are_stated_by(result.1, lines.filter(line => line.role is :total), system)
  }

  var subtotals = List<Stated>(), totals = List<Stated>()
  for line in lines {
    match line.role {
      :entry => {}
      :subtotal => subtotals.push(line.stated(system))
      :total => totals.push(line.stated(system))
    }
  }

  (subtotals, totals)
}

// Whether these sums have all of the section's lines, if they come at this position in the text.
// Each subtotal counts the run of lines above it. The only total counts each subtotal, and then the
// last run.
spec fn are_sums_of(sums: [Sum], start: Int, section: Section, system: Grammar) -> Bool {
  opaque

  lines = section.lines.map(line => ListLine(line))
  totals = lines.filter(line => line.role is :total)
  subtotals = subtotals_of(lines)
  runs = lines.filter(line => line.role is not :total).split_where(line => line.role is :subtotal)
  last = subtotals.size
  totals.size == 1
    and sums.size == last + 1
    and runs.size == last + 1
    and sums[last].terms.size >= last
    and totals[0].has_entry(sums[last].stated, system)
    and are_terms_of(sums[last].terms[last..], runs[last], system)
    and every at in 0..last {
      subtotals[at].has_entry(sums[at].stated, system)
        and are_terms_of(sums[at].terms, runs[at], system)
        and not sums[last].terms[at].is_deducted
        and sums[last].terms[at].origin is :stated_by(position)
        and position == start + at
    }
}

proof fn one_more_run_than_subtotals(lines: [ListLine]) {
  claim lines.split_where(line => line.role is :subtotal).size
    == lines.filter(line => line.role is :subtotal).size + 1
}

// Returns the list's subtotals and then its total. The lists above it have `start` sums.
fn read_list(system: Grammar, section: Section, start: Size, edit above: Above) -> List<Sum> {
  claim if succeeds { are_sums_of(result, start, section, system) }

  lines = section.lines.map(line => ListLine(line))
  (subtotals, totals) = stated_amounts(system, lines)
  if lines.first_where(line => line.resembles_total()) is some(unclear) {
    fail unclear.line.mistake(
      "if this is a total, label it \"total\" in a list of its own, or else reword its label"
    )
  }

  [total] = totals
    else fail section.heading.mistake("[{section.name}] needs exactly one line \"total: PHRASE\"")

  others = lines.filter(line => line.role is not :total)
  if others.is_empty() {
    fail section.heading.mistake("[{section.name}] has nothing to add up")
  }

  subtotal_lines = others.filter(line => line.role is :subtotal)
  runs = others.split_where(line => line.role is :subtotal)
  proof one_more_run_than_subtotals(others)
  var sums = List<Sum>(), counted = List<Term>()
  for at, subtotal in subtotals {
    invariant sums.size == at and counted.size == at
    invariant every done in 0..at {
      subtotal_lines[done].has_entry(sums[done].stated, system)
        and are_terms_of(sums[done].terms, runs[done], system)
        and not counted[done].is_deducted
        and counted[done].origin is :stated_by(position)
        and position == start + done
    }

    terms = read_terms(system, runs[at], edit above)
    if terms.is_empty() {
      fail subtotal_lines[at].line.mistake("this subtotal has no entries to add up")
    }

    stated = subtotal.entry(system)
    sums.push(Sum { title: section.name, is_subtotal: true, terms, stated })
    counted.push(Term { origin: :stated_by(start + at) })
  }

  counted.append(read_terms(system, runs[subtotals.size], edit above))
  stated = total.entry(system)
  sums.push(Sum { title: section.name, is_subtotal: false, terms: counted, stated })
  sums
}

// Whether these are the sums of each section in turn.
spec fn are_read_from(sums: [Sum], sections: [Section], system: Grammar) -> Bool {
  section = sections.last() else return sums.is_empty()
  subtotals = subtotals_of(section.lines.map(line => ListLine(line)))
  start = sums.size - subtotals.size - 1
  start >= 0
    and are_sums_of(sums[start..], start, section, system)
    and are_read_from(sums[..start], sections[..sections.size - 1], system)
}

pub spec fn Document.reads_as(self, sums: [Sum], system: Grammar) -> Bool {
  are_read_from(sums, @sections, system)
}

pub fn Document.read(self, system: Grammar) -> List<Sum> {
  claim if succeeds { @reads_as(result, system) }

  var sums = List<Sum>(), above = Above {}
  for section in @sections {
    sums.append(read_list(system, section, sums.size, edit above))
    above.totals.get_or_insert(letters.key(section.name), []).push(sums.size - 1)
  }

  sums
}
