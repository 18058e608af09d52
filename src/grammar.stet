// A counting system, as the instructor described it.
import ./letters
import ./reading { Reading }

pub data Spelling { text: Text, key: Text }

pub fn Spelling.new(text: Str) -> Spelling { Spelling { text, key: letters.key(text) } }

pub data Word {
  spellings: List<Spelling>,  // Any of these is read, and the first is written.
  senses: List<Frozen<Reading>>,
}

// One line of a class.
pub type Form = | word(Word)

pub data Class { name: Text, forms: List<Form> }

pub data Grammar {
  classes: List<Class>,
  start: Size,  // The class of whole phrases.
}
