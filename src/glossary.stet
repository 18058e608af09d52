// Puts a report's amounts in the system's own words.
import ./fraction { Fraction }
import ./grammar { Grammar }
import ./reader
import ./usage { Usage }
import ./writer

pub type Glossary {
  system: Grammar,
  // A search takes milliseconds, and most amounts come up again under the next candidate.
  known: Map<(Fraction, Usage), Gloss?> = Map(),
}
  claim every key, gloss in @known { gloss == search(@system, key.0, key.1) }

pub fn Glossary.new(take system: Grammar) -> Glossary { Glossary { system } }

// A phrase for an amount, and each usage under which the reader takes it for that amount.
type Gloss { text: Text, usages: List<Usage> }

fn Gloss.suits(self, candidate: Usage) -> Bool {
  @usages.any(needed => candidate.agrees_with(needed))
}

fn search(system: Grammar, amount: Fraction, chosen: Usage) -> Gloss? {
  text = try writer.phrases(system, amount, 1, chosen).first()?.text
  right = reader.analyze(system, text).derivations.filter(found => found.amount == amount)
  Gloss { text, usages: right.map(found => found.usage) }
}

fn Glossary.look_up(edit self, amount: Fraction, chosen: Usage) -> Gloss? {
  claim result == search(@system, amount, chosen)

  @known.get_or_insert_by((amount, chosen), () => search(@system, amount, chosen))
}

// The phrase that `say` would choose for the amount, if there is one. That may need a meaning which
// the candidate denies, as "two hundred" does for 240 where a hundred is 100. Then it's the one
// that `say` would choose with only the candidate's meanings.
pub fn Glossary.phrase(edit self, amount: Fraction, candidate: Usage) -> Text? {
  // Someone who gives the words the candidate's meanings can read the phrase as this amount.
  claim if result is some(text) {
    any found in reader.analyze(@system, text).derivations {
      found.amount == amount and candidate.agrees_with(found.usage)
    }
  }

  if amount.is_negative() { return none }
  usual = try @look_up(amount, Usage())
  if usual.suits(candidate) { return usual.text }
  other = try @look_up(amount, candidate)
  if not other.suits(candidate) { panic("a phrase didn't read back under its candidate") }
  other.text
}
