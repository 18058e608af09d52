// Puts a report's amounts in the system's own words.
import ./fraction { Fraction }
import ./grammar { Grammar }
import ./reader
import ./usage { Usage }
import ./writer

pub type Glossary {
  system: Grammar,
  // A search takes milliseconds, and most amounts come up again under the next candidate.
  known: Map<(Fraction, Usage), Gloss?> = Map(),
  completions: Map<Usage, Usage> = Map(),  // By candidate.
}
  claim every key, gloss in @known { gloss == search(@system, key.0, key.1) }
  claim every candidate, meant in @completions {
    meant.settles(candidate) and meant == @system.completed(candidate)
  }

pub fn Glossary.new(take system: Grammar) -> Glossary { Glossary { system } }

// A phrase for an amount, and each usage under which the reader takes it for that amount.
type Gloss { text: Text, usages: List<Usage> }

fn Gloss.suits(self, meant: Usage) -> Bool { @usages.any(needed => meant.agrees_with(needed)) }

fn search(system: Grammar, amount: Fraction, chosen: Usage) -> Gloss? {
  [phrase, ..] = writer.phrases(system, amount, 1, chosen) else return none
  right = phrase.derivations.filter(found => found.amount == amount)
  Gloss { text: phrase.text, usages: right.map(found => found.usage) }
}

fn Glossary.look_up(edit self, amount: Fraction, chosen: Usage) -> Gloss? {
  claim result == search(@system, amount, chosen)

  @known.get_or_insert_by((amount, chosen), () => search(@system, amount, chosen))
}

fn Glossary.complete(edit self, candidate: Usage) -> Usage {
  claim result.settles(candidate) and result == @system.completed(candidate)

  @completions.get_or_insert_by(candidate, () => @system.completed(candidate))
}

// The phrase that `say` would choose for the amount, if there is one. That may need a meaning which
// the candidate denies, as "two hundred" does for 240 where a hundred is 100. Then it's the one
// that `say` would choose with only the candidate's meanings. A word that the candidate leaves open
// has its first meaning, so that all of a paragraph's phrases agree about it.
pub fn Glossary.phrase(edit self, amount: Fraction, candidate: Usage) -> Text? {
  // Someone who gives the words the candidate's meanings can read the phrase as this amount, and
  // needn't change any other word's meaning from one phrase to the next.
  claim if result is some(text) {
    all = @system.completed(candidate)
    any found in reader.analyze(@system, text).derivations {
      found.amount == amount and all.settles(candidate) and all.agrees_with(found.usage)
    }
  }

  if amount.is_negative() { return none }
  usual = try @look_up(amount, Usage())
  meant = @complete(candidate)
  if usual.suits(meant) { return usual.text }
  other = try @look_up(amount, meant)
  if not other.suits(meant) { panic("a phrase didn't read back under its candidate") }
  other.text
}
