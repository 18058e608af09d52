// One way to understand a phrase: its structure, its value and the meanings that it assumes.
import ./formula { Formula }
import ./fraction { Fraction }
import ./usage { Usage }

pub data Reading {
  text: Text,
  amount: Fraction,
  formula: Frozen<Formula>,           // Its variables are the parts, and then the units.
  parts: List<Frozen<Reading>> = [],  // The smaller phrases that this one is made of.
  units: List<Frozen<Reading>> = [],  // The words that its formula names.
  usage: Usage = Usage(),
}

// Readings that can stand together, since they agree on what each word means.
pub data Selection { readings: List<Frozen<Reading>> = [], usage: Usage = Usage() }

pub fn Selection.adding(self, reading: Frozen<Reading>) -> Selection? {
  merged = try @usage.merge(reading.usage)
  Selection { readings: @readings + [reading], usage: merged }
}

pub fn Selection.values(self) -> List<Fraction> { @readings.map(reading => reading.amount) }

// Returns every consistent way to pick one reading from each list.
pub fn selections(choices: [List<Frozen<Reading>>]) -> List<Selection> {
  var found: List<Selection> = [Selection {}]
  for readings in choices {
    found = found.flat_map(selection => readings.filter_map(reading => selection.adding(reading)))
  }

  found
}
