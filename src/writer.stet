// Builds phrases for a number, and has the reader confirm each one.
import ./fraction { Fraction }
import ./grammar { Grammar, Rule }
import ./reader
import ./reading { Reading }
import ./splits { Reach, Splits }
import ./usage { Usage }

// A large number may have millions of phrases. This many are compared, unless more were asked for.
// It never affects whether a phrase is found, only which.
const shortlist = 20

// `rank` adds up how far down their own lists the parts were, so 0 uses every first choice.
type Draft { text: Text, rank: Int }

type Writer {
  usage: Usage,  // A word with several meanings is used only if this settles it.
  limit: Int,
  reaches: List<Frozen<Reach>>,
  known: Map<(Size, Fraction), List<Text>> = Map(),  // By class and value.
}

// A text that's built in several ways counts once.
fn best_of(take drafts: List<Draft>, limit: Int) -> List<Draft> {
  var seen = Set<Text>()
  drafts.sort_by(draft => (draft.rank, draft.text.char_count()))
  drafts.retain(draft => seen.add(draft.text))
  drafts.truncate(limit)
  drafts
}

// Fills the rule's slots with phrases for these values.
fn Writer.fill(edit self, system: Grammar, rule: Rule, values: [Fraction]) -> List<Draft> {
  var drafts: List<Draft> = [Draft { text: "", rank: 0 }], filled = 0
  for piece in rule.pattern {
    match piece {
      :literal(spelling) => for edit draft in drafts { draft.text.add(spelling.text) }
      :slot(class) => {
        var longer = List<Draft>()
        for rank, part in @write_class(system, class, values[filled]) {
          for draft in drafts {
            longer.push(Draft { text: draft.text + part, rank: draft.rank + rank })
          }
        }

        drafts = best_of(longer, @limit)
        filled += 1
      }
    }
  }

  drafts
}

fn Writer.write_rule(edit self, system: Grammar, rule: Rule, value: Fraction) -> List<Text> {
  units = rule.unit_choices.first_where(choice => @usage.settles(choice.usage)) else return []
  var drafts = List<Draft>(), texts = Set<Text>(), splits_used = 0
  for values in Splits(rule, @reaches, units.values(), value) {
    found = @fill(system, rule, values)
    if not found.is_empty() { splits_used += 1 }
    for draft in found { texts.add(draft.text) }
    drafts.append(found)
    if splits_used >= @limit and texts.size >= @limit { break }
  }

  best_of(drafts, @limit).map(draft => draft.text)
}

// Phrases from a class's earlier lines come first, which lets the instructor choose the usual one.
fn Writer.write_class(edit self, system: Grammar, class: Size, value: Fraction) -> List<Text> {
  if @known.get((class, value)) is some(earlier) { return earlier }
  var texts = Set<Text>()
  for form in system.classes[class].forms {
    if texts.size >= @limit { break }
    match form {
      :word(word) => if word.senses.any(
        sense => sense.amount == value and @usage.settles(sense.usage)
      ) {
        texts.add(word.spellings[0].text)
      }
      :figures(range) => if range.has(value) { texts.add(value.text()) }
      :rule(rule) => texts.extend(@write_rule(system, rule, value))
    }
  }

  best = copy texts.keys().first_items(@limit)
  @known[(class, value)] = best
  best
}

// A generated phrase, with all that the reader makes of it.
pub type Phrase {
  pub readonly text: Text,
  pub readonly number: Fraction,
  pub readonly readings: List<Frozen<Reading>>,
}
  // Every generated phrase reads back to the number it came from.
  claim @readings.any(found => found.amount == @number)

fn confirm(system: Grammar, text: Str, number: Fraction) -> Phrase {
  claim result.text == text and result.number == number
  claim result.readings == reader.analyze(system, text).readings

  readings = reader.analyze(system, text).readings
  if not readings.any(found => found.amount == number) { panic("a phrase didn't read back") }
  Phrase { text, number, readings }
}

// The readings in which a reader would take the phrase for another number.
fn Phrase.misreadings(self) -> List<Frozen<Reading>> {
  @readings.filter(found => found.amount != @number)
}

pub type Count = Int where it >= 1, "has to be at least 1"

// Whether each phrase is for this number, and has every reading that the reader finds for it.
spec fn are_confirmed(found: [Phrase], system: Grammar, number: Fraction) -> Bool {
  every phrase in found {
    phrase.number == number and phrase.readings == reader.analyze(system, phrase.text).readings
  }
}

// Returns up to `count` phrases, with those that can't be taken for another number first. The list
// is empty only if the system has no phrase for the number.
pub fn phrases(system: Grammar, number: Fraction, count: Count) -> List<Phrase> {
  claim are_confirmed(result, system, number)

  reaches = splits.reach_of_classes(system)
  var clear = List<Phrase>(), ambiguous = List<Phrase>(), seen = Set<Text>()

  // The empty usage comes first, to try doing without the words that have several meanings.
  var usages = [Usage()] + grammar.usages(system.words())
  usages.dedup()
  for chosen in usages {
    invariant are_confirmed(clear, system, number) and are_confirmed(ambiguous, system, number)

    var writer = Writer { usage: chosen, limit: max(count, shortlist), reaches }
    for text in writer.write_class(system, system.start, number) {
      if not seen.add(text) { continue }
      phrase = confirm(system, text, number)
      if phrase.misreadings().is_empty() { clear.push(phrase) } else { ambiguous.push(phrase) }
      if clear.size == count { return clear }
    }
  }

  ambiguous.truncate(count - clear.size)
  clear + ambiguous
}
