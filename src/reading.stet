// One way to understand a phrase: its structure, its value and the meanings that it assumes.
import ./formula { Formula }
import ./fraction { Fraction }
import ./letters
import ./usage { Usage }

pub type Reading {
  pub readonly text: Text,
  pub readonly amount: Fraction,
  pub readonly formula: Frozen<Formula>,      // Its variables are the parts, and then the units.
  pub readonly parts: List<Frozen<Reading>>,  // The smaller phrases that this one is made of.
  pub readonly units: List<Frozen<Reading>>,  // The words that its formula names.
  pub readonly usage: Usage,
  pub readonly identity: Frozen<Identity>,
}

// What tells one reading from another: its words, grouping, formulas and meanings. It leaves out
// which of the system's lines gave those, and how the lines were typed.
pub data Identity {
  letters: Text,
  formula: Frozen<Formula>,
  parts: List<Frozen<Identity>>,
  units: List<Frozen<Identity>>,
  meanings: List<(Text, Text)>,  // Each word and its value, sorted and without repeats.
}

pub fn Reading.new(
  text: Str,
  take amount: Fraction,
  formula: Frozen<Formula>,
  parts: [Frozen<Reading>] = [],
  units: [Frozen<Reading>] = [],
  take usage: Usage = Usage(),
) -> Reading {
  var meanings = usage.meanings.map(each => (letters.bare(each.word), each.value.text()))
  meanings.sort()
  meanings.dedup()
  identity = Frozen.of(Identity {
    letters: letters.bare(text),
    formula,
    parts: parts.map(part => part.identity),
    units: units.map(unit => unit.identity),
    meanings,
  })

  Reading { text, amount, formula, parts, units, usage, identity }
}

pub fn Reading.with_text(self, text: Str) -> Reading {
  if text == @text { return self }
  Reading(text, @amount, @formula, @parts, @units, @usage)
}

pub fn Reading.with_usage(self, take usage: Usage) -> Reading {
  if usage == @usage { return self }
  Reading(@text, @amount, @formula, @parts, @units, usage)
}

// Whether its value is worked out from its parts and units, and it assumes every meaning that they
// do.
pub spec fn Reading.follows_its_parts(self) -> Bool {
  values = @parts.map(part => part.amount) + @units.map(unit => unit.amount)
  @amount.is_exactly(@formula.exact(values))
    and every inner in @parts + @units { @usage.settles(inner.usage) }
}

// Readings that can stand together, since they agree on what each word means.
pub type Selection { pub readonly readings: List<Frozen<Reading>>, pub readonly usage: Usage }
  claim every reading in @readings { @usage.settles(reading.usage) }

pub fn Selection.new() -> Selection { Selection { readings: [], usage: Usage() } }

pub fn Selection.adding(self, reading: Frozen<Reading>) -> Selection? {
  claim if result is some(longer) { longer.readings == @readings + [reading] }
  claim every meant: Usage {
    if meant.settles(@usage) and meant.settles(reading.usage) {
      result is some(longer) and meant.settles(longer.usage)
    }
  }

  merged = try @usage.merge(reading.usage)
  Selection { readings: @readings + [reading], usage: merged }
}

fn Selection.extensions(self, readings: [Frozen<Reading>]) -> List<Selection> {
  claim every longer in result {
    any reading in readings { longer.readings == @readings + [reading] }
  }

  claim every meant: Usage {
    if meant.settles(@usage) and readings.any(reading => meant.settles(reading.usage)) {
      result.any(longer => meant.settles(longer.usage))
    }
  }

  readings.filter_map(reading => @adding(reading))
}

pub fn Selection.values(self) -> List<Fraction> { @readings.map(reading => reading.amount) }

pub spec fn Selection.is_from(self, choices: [List<Frozen<Reading>>]) -> Bool {
  @readings.size == choices.size and every at in 0..choices.size { choices[at].has(@readings[at]) }
}

// Whether some selection suits these meanings, provided that each list has a reading that does.
pub spec fn covers(found: [Selection], choices: [List<Frozen<Reading>>], meant: Usage) -> Bool {
  if choices.all(readings => readings.any(reading => meant.settles(reading.usage))) {
    found.any(selection => meant.settles(selection.usage))
  }
}

// Returns every consistent way to pick one reading from each list.
pub fn selections(choices: [List<Frozen<Reading>>]) -> List<Selection> {
  claim every selection in result { selection.is_from(choices) }
  claim every meant: Usage { covers(result, choices, meant) }

  var found: List<Selection> = [Selection()]
  for readings in choices {
    found = found.flat_map(selection => selection.extensions(readings))
  }

  found
}
