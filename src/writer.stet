// Builds phrases for a number, and has the reader confirm each one.
import ./fraction { Fraction }
import ./grammar { Form, Grammar, Rule }
import ./reader { Analysis }
import ./reading { Reading }
import ./splits { Reach, Splits }
import ./usage { Usage }

// A large number may have millions of phrases. This many are compared, unless more were asked for.
// It never affects whether a phrase is found, only which.
const shortlist = 20

// `rank` adds up how far down their own lists the parts were, so 0 uses every first choice.
type Draft { text: Text, usage: Usage = Usage(), rank: Int = 0 }

// The meanings that a search may use.
type Vocabulary =
  | undisputed       // None of a word that has several.
  | agreeing(Usage)  // These, and any meaning of the words that they leave open.

fn Vocabulary.allows(self, needed: Usage) -> Bool {
  match self {
    :undisputed => needed.meanings.is_empty()
    :agreeing(chosen) => chosen.agrees_with(needed)
  }
}

// A search tried to give two meanings, within one phrase, to the word that's defined on this line.
type Clash { line: Int }

// Returns a vocabulary for each meaning of the word, so that it can't clash again.
fn Vocabulary.divide(self, system: Grammar, clash: Clash) -> List<Vocabulary> {
  :agreeing(chosen) = self else panic("undisputed words don't clash")
  words = system.words()
  word = words.first_where(each => each.line == clash.line) else panic("a meaning has a word")
  word.senses.filter_map(sense => Vocabulary.agreeing(try chosen.merge(sense.usage)))
}

type Writer {
  vocabulary: Vocabulary,
  limit: Int,
  reaches: List<Frozen<Reach>>,
  known: Map<(Size, Fraction), List<Draft>> = Map(),  // By class and value.
}

fn Draft.followed_by(self, part: Draft, rank: Int) -> Draft {
  if @usage.disagreement(part.usage) is some(line) { fail Clash { line } }
  usage = @usage.merge(part.usage) else panic("they agree")
  Draft { text: @text + part.text, usage, rank: @rank + rank }
}

// A text that's built in several ways counts once.
fn best_of(take drafts: List<Draft>, limit: Int) -> List<Draft> {
  var seen = Set<Text>()
  drafts.sort_by(draft => (draft.rank, draft.text.char_count()))
  drafts.retain(draft => seen.add(draft.text))
  drafts.truncate(limit)
  drafts
}

// Fills the rule's slots with phrases for these values.
fn Writer.fill(
  edit self,
  system: Grammar,
  rule: Rule,
  values: [Fraction],
  units: Usage,
) -> List<Draft> {
  var drafts: List<Draft> = [Draft { text: "", usage: units }], filled = 0
  for piece in rule.pattern {
    match piece {
      :literal(spelling) => for edit draft in drafts { draft.text.add(spelling.text) }
      :slot(class) => {
        var longer = List<Draft>()
        for rank, part in @write_class(system, class, values[filled]) {
          for draft in drafts { longer.push(draft.followed_by(part, rank)) }
        }

        drafts = best_of(longer, @limit)
        filled += 1
      }
    }
  }

  drafts
}

fn Writer.write_rule(edit self, system: Grammar, rule: Rule, value: Fraction) -> List<Draft> {
  var drafts = List<Draft>(), texts = Set<Text>(), splits_used = 0
  for units in rule.unit_choices {
    if not @vocabulary.allows(units.usage) { continue }
    for values in Splits(rule, @reaches, units.values(), value) {
      found = @fill(system, rule, values, units.usage)
      if not found.is_empty() { splits_used += 1 }
      for draft in found { texts.add(draft.text) }
      drafts.append(found)
      if splits_used >= @limit and texts.size >= @limit { return best_of(drafts, @limit) }
    }
  }

  best_of(drafts, @limit)
}

fn Writer.write_form(edit self, system: Grammar, form: Form, value: Fraction) -> List<Draft> {
  match form {
    :word(word) => word.senses
      .filter(sense => sense.amount == value and @vocabulary.allows(sense.usage))
      .map(sense => Draft { text: word.spellings[0].text, usage: sense.usage })
    :figures(range) => if range.has(value) { [Draft { text: value.text() }] } else { [] }
    :rule(rule) => @write_rule(system, rule, value)
  }
}

// Phrases from a class's earlier lines come first, which lets the instructor choose the usual one.
fn Writer.write_class(edit self, system: Grammar, class: Size, value: Fraction) -> List<Draft> {
  if @known.get((class, value)) is some(earlier) { return earlier }
  var best = List<Draft>(), texts = Set<Text>()
  for form in system.classes[class].forms {
    if best.size >= @limit { break }
    best.append(@write_form(system, form, value).filter(draft => texts.add(draft.text)))
  }

  best.truncate(@limit)
  @known[(class, value)] = best
  best
}

// A generated phrase, with both lists from its `reader.Analysis`.
pub type Phrase {
  pub readonly text: Text,
  pub readonly number: Fraction,
  pub readonly readings: List<Frozen<Reading>>,
  pub readonly derivations: List<Frozen<Reading>>,
}
  // Every generated phrase reads back to the number it came from.
  claim @readings.any(found => found.amount == @number)

fn confirm(system: Grammar, text: Str, number: Fraction) -> Phrase {
  claim result.text == text and result.number == number
  claim result.readings == reader.analyze(system, text).readings
    and result.derivations == reader.analyze(system, text).derivations

  Analysis { readings, derivations, .. } = reader.analyze(system, text)
  if not readings.any(found => found.amount == number) { panic("a phrase didn't read back") }
  Phrase { text, number, readings, derivations }
}

// The readings in which a reader who has chosen these meanings could take the phrase for another
// number.
fn Phrase.misreadings(self, chosen: Usage = Usage()) -> List<Frozen<Reading>> {
  @readings.filter(found => found.amount != @number and chosen.agrees_with(found.usage))
}

pub type Count = Int where it >= 1, "has to be at least 1"

// Whether each phrase is for this number, and has every reading that the reader finds for it.
spec fn are_confirmed(found: [Phrase], system: Grammar, number: Fraction) -> Bool {
  every phrase in found {
    phrase.number == number
      and phrase.readings == reader.analyze(system, phrase.text).readings
      and phrase.derivations == reader.analyze(system, phrase.text).derivations
  }
}

// Returns up to `count` phrases, with those that can't be taken for another number first. The list
// is empty only if the system has no phrase for the number, while the words in `chosen` keep those
// meanings.
pub fn phrases(
  system: Grammar,
  number: Fraction,
  count: Count,
  chosen: Usage = Usage(),
) -> List<Phrase> {
  claim are_confirmed(result, system, number)

  reaches = splits.reach_of_classes(system)
  var clear = List<Phrase>(), ambiguous = List<Phrase>(), seen = Set<Text>()

  // A word's meaning is left open until it clashes, since there may be billions of combinations.
  var pending = List<Vocabulary>()
  if system.words().any(word => word.is_disputed()) { pending.push(:agreeing(chosen)) }
  pending.push(:undisputed)
  while pending.pop() is some(vocabulary) {
    invariant are_confirmed(clear, system, number) and are_confirmed(ambiguous, system, number)

    var writer = Writer { vocabulary, limit: max(count, shortlist), reaches }
    drafts = writer.write_class(system, system.start, number) catch clash {
      pending.append(vocabulary.divide(system, clash).reversed())
      continue
    }

    for draft in drafts {
      if not seen.add(draft.text) { continue }
      phrase = confirm(system, draft.text, number)
      if phrase.misreadings(chosen).is_empty() {
        clear.push(phrase)
      } else {
        ambiguous.push(phrase)
      }

      if clear.size == count { return clear }
    }
  }

  ambiguous.truncate(count - clear.size)
  clear + ambiguous
}
