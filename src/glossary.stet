// Puts a report's amounts in the system's own words.
import ./fraction { Fraction }
import ./grammar { Grammar }
import ./writer

pub type Glossary { system: Grammar }

pub fn Glossary.new(take system: Grammar) -> Glossary { Glossary { system } }

// The phrase that `say` would choose for the amount, if there is one.
pub fn Glossary.phrase(self, amount: Fraction) -> Text? {
  if amount.is_negative() { return none }
  writer.phrases(@system, amount, 1).first()?.text
}
