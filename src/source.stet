// What the two kinds of input file share: lines, comments, headings and errors.
import unicode

// Something wrong in what the user supplied.
pub data Mistake { place: Text, message: Text }

pub data Line { place: Text, number: Int, text: Text }

// Returns the lines that say something, without their comments.
fn lines(file_name: Str, contents: Str) -> List<Line> {
  var kept = List<Line>()
  for index, line in contents.trim_prefix("\u{feff}").lines() {
    text = unicode.trim(line.cut('#').0)
    number = index + 1
    if not text.is_empty() {
      kept.push(Line { place: "{file_name}:{number}", number, text })
    }
  }

  kept
}

pub fn Line.mistake(self, message: Str) -> Mistake { Mistake { place: @place, message } }

// The name in a line such as `[digit]`.
fn Line.heading(self) -> Str? {
  unicode.trim(try (try @text.strip_prefix("[")).strip_suffix("]"))
}

pub data Section { name: Text, heading: Line, lines: List<Line> = [] }
pub data Outline { preamble: List<Line> = [], sections: List<Section> = [] }

// Groups a file's lines under their headings.
pub fn outline(file_name: Str, contents: Str) -> Outline {
  var found = Outline {}
  for line in lines(file_name, contents) {
    if line.heading() is some(name) {
      found.sections.push(Section { name, heading: line })
    } else if edit found.sections.last() is some(section) {
      section.lines.push(line)
    } else {
      found.preamble.push(line)
    }
  }

  found
}

test "comments, blank lines and a byte-order mark are skipped" {
  found = lines("f", "\u{feff}[ digit ]\r\n\r\n# all\n one = 1  # first")
  expect found.map(line => "{line.place} {line.text}") == ["f:1 [ digit ]", "f:4 one = 1"]
  expect found[0].heading() == "digit" and found[1].heading() is none
}
