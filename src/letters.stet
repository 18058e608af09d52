// When two spellings count as the same.
import unicode

pub fn is_gap(letter: Char) -> Bool { letter.is_space() or letter is '-' | '‐' | '‑' | ',' }

// Whether this is a combining mark, which belongs to the letter before it.
pub fn is_mark(letter: Char) -> Bool {
  unicode.category(letter) is :nonspacing_mark | :spacing_mark | :enclosing_mark
}

// The form in which spellings are compared. Case doesn't count, nor does how an accent was typed,
// and each run of spaces, hyphens and commas becomes one space.
pub fn key(text: Str) -> Text {
  var folded = ""
  for letter in unicode.nfd(unicode.fold_full(unicode.nfd(text))).chars {
    if not is_gap(letter) {
      folded.push_char(letter)
    } else if not folded.ends_with(" ") {
      folded.push(' ')
    }
  }

  folded
}

expect key("Four-Score,  and TEN") == "four score and ten"
expect key("ÉN") == key("e\u{301}n") and key("én") != key("en")
expect key(" og-") == " og "

// The key without its gaps, so that joined parts match separate ones too.
pub fn bare(text: Str) -> Text { key(text).replace(" ", "") }

expect bare("Four-Score,  and TEN") == "fourscoreandten"

// The first run of letters, with their accents. It's empty if the text has no letter.
pub fn first_word(text: Str) -> Str {
  (_, rest) = unicode.split_prefix_where(text, next => not unicode.is_letter(next))
  unicode.split_prefix_where(rest, next => unicode.is_letter(next) or is_mark(next)).0
}

expect first_word("1. [e\u{301}n]–to") == "e\u{301}n" and first_word("1340") == ""
