// Which meaning has been chosen for each word that has several.
import ./fraction { Fraction }

// A word is identified by the line that defines it, since two words may share a spelling.
pub data Meaning { line: Int, word: Text, value: Fraction }

pub type Usage { pub readonly meanings: List<Meaning> }
  // A word means one thing at a time.
  claim every a in @meanings {
    every b in @meanings {
      if a.line == b.line { a.value == b.value }
    }
  }

pub fn Usage.new() -> Usage { Usage { meanings: [] } }
pub fn Usage.of(take meaning: Meaning) -> Usage { Usage { meanings: [meaning] } }

pub fn Usage.agrees_with(self, other: Usage) -> Bool {
  @meanings.all(a => other.meanings.all(b => a.line != b.line or a.value == b.value))
}

// The defining line of a word that the two give different meanings.
pub fn Usage.disagreement(self, other: Usage) -> Int? {
  claim (result is none) == @agrees_with(other)

  @meanings.first_where(a => other.meanings.any(b => a.line == b.line and a.value != b.value))?.line
}

// Whether this makes every choice that `needed` does.
pub fn Usage.settles(self, needed: Usage) -> Bool {
  // Other claims are worded with this function, so it has its own.
  claim result == every meaning in needed.meanings { @meanings.has(meaning) }
  claim if result { @agrees_with(needed) }

  needed.meanings.all(meaning => @meanings.has(meaning))
}

// Returns the choices of both, or none if they disagree about a word.
pub fn Usage.merge(self, other: Usage) -> Usage? {
  claim (result is not none) == @agrees_with(other)
  claim if result is some(merged) {
    (every meaning in @meanings { merged.meanings.has(meaning) })
      and every meaning in other.meanings { merged.meanings.has(meaning) }
  }

  claim if result is some(merged) {
    every meaning in merged.meanings { @meanings.has(meaning) or other.meanings.has(meaning) }
  }

  if not @agrees_with(other) { return none }
  meanings = @meanings + other.meanings.filter(meaning => not @meanings.has(meaning))

  // Sorting makes the same choices equal, whatever order they were made in.
  Usage { meanings: meanings.sorted_by(meaning => meaning.line) }
}

pub Usage is Shown {
  fn text(self) -> Text {
    @meanings.map(each => "{each.word} = {each.value}").join(", ")
  }
}

// The end of a sentence that holds only under this usage. It's empty if nothing was chosen.
pub fn Usage.clause(self) -> Text {
  if @meanings.is_empty() { "" } else { ", where {self}" }
}
