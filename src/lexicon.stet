// The words that a system's file has defined so far.
import ./grammar { Spelling, Word }

pub type Lexicon { by_spelling: Map<Text, List<Frozen<Word>>> }

pub fn Lexicon.new() -> Lexicon { Lexicon { by_spelling: Map() } }

pub fn Lexicon.add(edit self, word: Frozen<Word>) {
  for spelling in word.spellings { @by_spelling.get_or_insert(spelling.key, []).push(word) }
}

// The words that have a spelling with this key, from the top of the file.
pub fn Lexicon.spelled(self, key: Str) -> [Frozen<Word>] {
  from self

  if @by_spelling.get(key) is some(words) { words } else { [] }
}

pub data Conflict { spelling: Text, other_line: Int }

// A disputed word shares no spelling. The other word would keep its own value, so that spelling
// could mean two things at once. Returns the first that breaks this rule, of the word on this line.
pub fn Lexicon.conflict(self, line: Int, spellings: [Spelling], is_disputed: Bool) -> Conflict? {
  for spelling in spellings {
    other = @spelled(spelling.key).first_where(word => word.line != line) else continue
    if is_disputed or other.has_or {
      return Conflict { spelling: spelling.text, other_line: other.line }
    }
  }

  none
}
